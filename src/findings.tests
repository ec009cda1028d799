import ./samples { entry }

test "a link is up if any ok probe crosses it, and a pending probe says nothing" {
  entries = [entry(:failed, [0, 1]), entry(:ok, [0]), entry(:pending, [1, 2])]
  expect Findings(entries, 4).states == [:up, :suspect, :unchecked, :unchecked]
}

test "a link is down once it's the only open link of two failed probes, even the same one twice" {
  alone = entry(:failed, [0, 1])
  shared = entry(:failed, [1, 2])
  expect Findings([entry(:ok, [0]), alone, shared], 3).states == [:up, :suspect, :suspect]
  expect Findings([entry(:ok, [0]), alone, shared, alone], 3).states == [:up, :down, :suspect]
  expect Findings([shared, shared, shared], 3).states == [:unchecked, :suspect, :suspect]
}

test "a failed probe whose links are all up is a stray, and no single failure explains it" {
  entries = [entry(:failed, [0]), entry(:pending, [0]), entry(:ok, [0, 1]), entry(:failed, [1, 0])]
  expect Findings(entries, 2)
    == Findings { states: [:up, :up], strays: [0, 3], single_failures: [] }
}

test "a single failure has to be on every failed probe, and on no ok one" {
  entries = [
    entry(:failed, [3, 2, 1, 0]),
    entry(:failed, [1, 2, 3]),
    entry(:ok, [2]),
    entry(:pending, [3]),
  ]
  expect Findings(entries, 5).single_failures == [1, 3]
}

test "if no probe failed, an unchecked link looks like no failure" {
  expect Findings([entry(:ok, [1]), entry(:pending, [0])], 3).single_failures == [0, 2, 3]
  expect Findings([], 0) == Findings { states: [], strays: [], single_failures: [0] }
}
