import ./samples { probe }

test "links that share the same probes share a row" {
  probes = [probe(0, 1, [0, 1, 2]), probe(0, 2, [0, 3])]
  table = suspect_table(probes, 5)
  expect table.keys() == [[0, 1], [0], [1], []]
  expect table.values() == [[0], [1, 2], [3], [4, 5]]
  expect count_rows(probes, 5) == 4
}

test "with no probes, every link looks like no failure" {
  expect suspect_table([], 2).values() == [[0, 1, 2]]
  expect suspect_table([], 0).values() == [[0]]
}

test "a replacement has to tell the same links apart, and notice the same failures" {
  singles = [probe(0, 1, [0]), probe(0, 1, [1])]
  expect can_replace([probe(0, 1, [0, 1]), probe(0, 1, [1])], singles, 2)
  expect can_replace(singles, [probe(0, 1, [0, 1])], 2)
  expect not can_replace([probe(0, 1, [0, 1])], singles, 2)

  // This tells the two links apart, but wouldn't notice that link 1 had failed.
  expect not can_replace([probe(0, 1, [0])], singles, 2)
}
