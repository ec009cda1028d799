import ./samples { probe }

fn split_from_nothing(paths: [Probe], allowances: [Allowance], link_count: Size) -> List<Probe> {
  var probes = List<Probe>()
  split(edit probes, paths, allowances, link_count)
  probes
}

test "halving tells seven links apart with three probes" {
  singles: List<Probe> = List.filled_by(7, link => probe(0, 1, [link]))
  halves = [probe(0, 1, [0, 1, 2, 3]), probe(0, 1, [0, 1, 4, 5]), probe(0, 1, [0, 2, 4, 6])]
  expect split_from_nothing(singles + halves, [9, 9], 7) == halves
}

test "splitting stops when the allowances are spent" {
  paths = [probe(0, 1, [0]), probe(0, 1, [1]), probe(1, 0, [1])]
  expect split_from_nothing(paths, [1, 0], 2) == [paths[0]]
  expect split_from_nothing(paths, [0, 0], 2).is_empty()
}

test "a tie goes to the shorter path, and then to the station with more to spare" {
  paths = [probe(0, 1, [0, 1]), probe(0, 1, [0]), probe(1, 0, [0])]
  expect split_from_nothing(paths, [1, 0], 2) == [paths[1]]
  expect split_from_nothing(paths, [1, 2], 2)[0] == paths[2]
}

test "the probes that are already there count against the allowances" {
  paths = [probe(0, 1, [0]), probe(0, 1, [1]), probe(0, 1, [2])]
  var probes: List<Probe> = [paths[2]]
  split(edit probes, paths, [2, 0], 3)
  expect probes == [paths[2], paths[0]]
}
