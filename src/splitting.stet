// Adds probes that split groups of look-alike failures, until no affordable path splits any.
import ./diagnosis { suspect_table }
import ./network { Allowance }
import ./probes { Probe, spare_allowances, within_allowances }

// The groups of failures that look alike. `crossed` is scratch space, and is all zeros between
// calls.
type Groups { group_of: List<Size>, sizes: List<Size>, crossed: List<Size> }

fn Groups.new(probes: [Probe], link_count: Size) -> Groups {
  rows = suspect_table(probes, link_count).values()
  var group_of = List<Size>.filled(link_count + 1, 0)
  for group, failures in rows {
    for failure in failures { group_of[failure] = group }
  }

  Groups { group_of, sizes: rows.map(row => row.size), crossed: List.filled(rows.size, 0) }
}

// Counts the pairs of look-alike failures that the path would tell apart. That's highest for a path
// that cuts large groups in half.
fn Groups.pairs_split_by(edit self, path: Probe) -> Int {
  for link in path.links { @crossed[@group_of[link]] += 1 }

  var pairs = 0
  for link in path.links {
    group = @group_of[link]
    pairs += @crossed[group] * (@sizes[group] - @crossed[group])
    @crossed[group] = 0  // This also keeps the group from being counted twice.
  }

  pairs
}

// Returns the affordable path that splits the most pairs, or none if none splits any. A tie goes to
// the shorter path, then to the sender with more to spare, and then to the earlier path.
fn best_path(paths: [Probe], take groups: Groups, spare: [Int]) -> Size? {
  claim if result is some(at) { at < paths.size and spare[paths[at].sender] > 0 }

  var best: Size? = none, best_rank = (0, 0, 0)
  for at, path in paths {
    if spare[path.sender] <= 0 { continue }
    pairs = groups.pairs_split_by(path)
    rank = (pairs, -path.links.size, spare[path.sender])
    if pairs > 0 and rank > best_rank {
      best = at
      best_rank = rank
    }
  }

  best
}

pub fn split(edit probes: List<Probe>, paths: [Probe], allowances: [Allowance], link_count: Size) {
  proved require within_allowances(probes, allowances)
  claim within_allowances(probes, allowances)
  claim probes.size >= (old probes).size and probes[..(old probes).size] == old probes
  claim every probe in probes { (old probes).has(probe) or paths.has(probe) }

  var spare = spare_allowances(probes, allowances)
  while best_path(paths, Groups(probes, link_count), spare) is some(at) {
    spare[paths[at].sender] -= 1
    probes.push(paths[at])
  }
}
