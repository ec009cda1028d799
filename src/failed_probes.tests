import random
import ./findings { Findings }
import ./samples { entry, probe }
import ./sheet { Outcome }

fn is_sure_to_fail(links: [Size], entries: [Entry]) -> Bool {
  FailedProbes(entries, Findings(entries, 6).states).rule_out([probe(0, 1, links)]) == [true]
}

test "a path has to hold all the open links of two failed probes, in any order" {
  entries = [entry(:failed, [0, 1, 2]), entry(:failed, [3]), entry(:ok, [1])]
  expect is_sure_to_fail([2, 3, 0], entries)
  expect not is_sure_to_fail([0, 1, 2], entries) and not is_sure_to_fail([0, 1, 3], entries)
}

test "a repeated probe counts twice, and a stray or a pending one doesn't count" {
  failed = entry(:failed, [0, 1])
  expect is_sure_to_fail([1, 0], [failed, failed])
  expect not is_sure_to_fail([0, 1], [failed, entry(:pending, [0, 1])])
  expect not is_sure_to_fail([0, 1, 2], [failed, entry(:failed, [2]), entry(:ok, [2])])
}

fn some_links(edit rng: random.Rng) -> List<Size> {
  var links: List<Size> = [0, 1, 2, 3, 4, 5]
  rng.shuffle(edit links)
  links.truncate(1 + rng.below(5))
  links
}

test "it agrees with comparing each path with each failed probe" {
  var rng = random.new(1), sure_count = 0
  for _ in 0..3000 {
    var entries = List<Entry>()
    for _ in 0..rng.below(10) {
      outcome: Outcome = if rng.below(8) == 0 { :ok } else { :failed }
      entries.push(entry(outcome, some_links(edit rng)))
    }

    up = entries.filter(entry => entry.outcome == :ok).flat_map(entry => entry.probe.links)
    paths: List<Probe> = List.filled_by(1 + rng.below(140), _ => probe(0, 1, some_links(edit rng)))
    held = paths.map(
      path => entries.count(
        entry => not entry.probe.links.all(link => up.has(link))
          and entry.probe.links.all(link => up.has(link) or path.links.has(link))
      )
    )
    expect FailedProbes(entries, Findings(entries, 6).states).rule_out(paths)
      == held.map(count => count >= 2)
    if held[0] >= 2 { sure_count += 1 }
  }

  expect 500 < sure_count < 2500
}
