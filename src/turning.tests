import ./samples { probe }

test "a station needs a turn for each probe on the shortest way to spare allowance" {
  probes = [probe(0, 1, [0]), probe(1, 2, [1]), probe(2, 3, [2]), probe(4, 3, [3])]
  expect turns_needed(probes, [1, 1, 1, 1, 1]) == [3, 2, 1, 0, 1]
  expect turns_needed(probes + [probe(0, 3, [4])], [2, 1, 1, 1, 1]) == [1, 2, 1, 0, 1]
}

test "turning can't help a station that only receives, or a ring with nothing to spare" {
  ring = [probe(0, 1, [0]), probe(1, 0, [1]), probe(2, 0, [2]), probe(2, 3, [3])]
  expect turns_needed(ring, [1, 1, 9, 0]) == [none, none, 0, none]
}

test "only the probes on the way to spare allowance are turned round" {
  var probes: List<Probe> = [probe(0, 3, [4]), probe(1, 2, [2, 3]), probe(0, 1, [0, 1])]
  turns = turns_needed(probes, [2, 1, 1, 0])
  make_room(edit probes, 0, turns)
  expect probes == [probe(0, 3, [4]), probe(2, 1, [3, 2]), probe(1, 0, [1, 0])]
}
