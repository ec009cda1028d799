import ./samples { probe, star }

test "only the excused station's probes are turned round, and each keeps its place" {
  probes = [probe(0, 2, [0, 2]), probe(1, 0, [1, 0]), probe(1, 2, [1, 2])]
  expect hand_over(probes, 0, star([1, 2, 1]))
    == [probe(2, 0, [2, 0]), probe(1, 0, [1, 0]), probe(1, 2, [1, 2])]
}

test "nothing changes if no station is excused, or one that has nothing to send" {
  probes: List<Probe> = [probe(0, 1, [0, 1])]
  expect hand_over(probes, none, star([1, 0, 0])) == probes
  expect hand_over(probes, each(1, 2), star([1, 0, 0])) == probes
}

test "a receiver has to afford its own probes and all those that it takes over" {
  probes = [probe(0, 1, [0, 1]), probe(0, 1, [0, 1]), probe(1, 2, [1, 2])]
  expect hand_over(probes, 0, star([2, 3, 0])).all(sent => sent.sender == 1)
  expect hand_over(probes, 0, star([2, 2, 9])) fails :over_allowance("place0", "place1")
}

test "the refusal names the first receiver in the file that can't afford it" {
  probes = [probe(0, 2, [0, 2]), probe(0, 1, [0, 1])]
  expect hand_over(probes, 0, star([2, 0, 0])) fails :over_allowance("place0", "place1")
  expect hand_over(probes, 0, star([2, 1, 0])) fails :over_allowance("place0", "place2")
}
