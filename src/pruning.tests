import ./samples { probe }

fn pruned(take probes: List<Probe>, link_count: Size) -> List<Probe> {
  prune(edit probes, link_count)
  probes
}

test "the longest probe that isn't needed goes first" {
  singles = [probe(0, 1, [0]), probe(0, 1, [1])]
  expect pruned([singles[0], probe(0, 1, [0, 1]), singles[1]], 2) == singles
}

test "of two probes over the same links, one stays" {
  expect pruned([probe(0, 1, [0, 1]), probe(1, 0, [1, 0])], 2) == [probe(0, 1, [0, 1])]
}

test "the only probe that would notice a failure stays" {
  expect pruned([probe(0, 1, [0])], 1).size == 1
  expect pruned([], 1).is_empty()
}

test "a probe is needed from the start only if it alone tells two failures apart" {
  expect needed_probes([probe(0, 1, [0, 1]), probe(0, 1, [1])], 2) == [true, true]

  probes = [probe(0, 1, [0]), probe(0, 1, [0, 1]), probe(0, 1, [1]), probe(0, 1, [2])]
  expect needed_probes(probes, 3) == [false, false, false, true]
}
