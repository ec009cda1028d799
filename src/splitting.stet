// Adds probes that split groups of look-alike failures, until no affordable path splits any.
part proofs/splitting

import ./network { Allowance, Network }
import ./probes { Probe, has_no_repeats, spare_allowances, within_allowances }
import ./table {
  a_new_pair_has_a_new_first, keeps_apart, new_firsts, row_count, rows_grow,
  rows_grow_by_new_firsts, signature_of, suspect_table, tells_apart, tells_more_apart,
}
import ./turning {
  can_afford_another, make_room, turning_keeps_the_routes, turning_tells_the_same_apart,
  turns_needed,
}

// The path tells apart two failures that look alike to `probes`.
pub spec fn splits(path: Probe, probes: [Probe], link_count: Int) -> Bool {
  any a in 0..=link_count {
    any b in 0..=link_count {
      path.crosses(a) and not path.crosses(b) and not tells_apart(probes, a, b)
    }
  }
}

// No station with allowance to spare has a path that would tell any more failures apart.
pub spec fn is_fully_split(
  probes: [Probe],
  paths: [Probe],
  allowances: [Allowance],
  link_count: Int,
) -> Bool {
  every path in paths {
    if splits(path, probes, link_count) {
      probes.count(probe => probe.sender == path.sender) == allowances.get(path.sender)
    }
  }
}

// Nor has any station that could afford another probe by turning some round.
pub spec fn leaves_no_affordable_split(
  probes: [Probe],
  paths: [Probe],
  allowances: [Allowance],
  link_count: Int,
) -> Bool {
  every path in paths {
    if splits(path, probes, link_count) { not can_afford_another(path.sender, probes, allowances) }
  }
}

// The groups of failures that look alike. `crossed` is scratch space, and is all zeros between
// calls.
pub type Groups { group_of: List<Size>, sizes: List<Size>, crossed: List<Size> }
  claim @crossed.size == @sizes.size and every count in @crossed { count == 0 }
  claim every group in @group_of { group < @sizes.size }
  claim every group, size in @sizes {
    size == members_among(range_list(0, @group_of.size), @group_of, group)
  }

pub fn Groups.new(probes: [Probe], link_count: Size) -> Groups {
  claim result.describes(probes, link_count)

  suspects = suspect_table(probes, link_count)
  spec signatures = suspects.keys()
  rows = suspects.values()
  var group_of = List<Size>.filled(link_count + 1, 0)
  for group, failures in rows {
    invariant every done in 0..group {
      every failure in rows[done] { group_of[failure] == done }
    }

    spec before = group_of
    for at, failure in failures {
      invariant every other in 0..=link_count {
        group_of[other]
          == if any done in 0..at { failures[done] == other } { group } else { before[other] }
      }

      group_of[failure] = group
    }
  }

  prove every failure in 0..=link_count {
    group_of[failure] < rows.size and rows[group_of[failure]].has(failure)
  }

  prove every failure in 0..=link_count {
    signatures[group_of[failure]] == signature_of(probes, failure)
  }

  prove every group, row in rows {
    row.size == members_among(range_list(0, link_count + 1), group_of, group)
  } by {
    count_same(
      range_list(0, link_count + 1),
      failure => signature_of(probes, failure) == signatures[group],
      failure => is_member(failure, group_of, group),
    )
  }

  Groups { group_of, sizes: rows.map(row => row.size), crossed: List.filled(rows.size, 0) }
}

// With one more probe, the table would have this many rows, and this many more pairs of failures
// would be told apart. A path that cuts large groups in half splits the most pairs.
pub data Worth { rows: Int, pairs: Int }

pub fn Groups.worth_of(edit self, path: Probe) -> Worth {
  proved require path.has_distinct_links(@group_of.size)
  claim (result.pairs > 0) == cuts_a_group(path, @group_of)
  claim result.rows == @rows_with(path)
  claim self == old self

  for hop, link in path.links {
    invariant every group, count in @crossed {
      count == members_among(path.links[..hop], @group_of, group)
    }

    @crossed[@group_of[link]] += 1
  }

  spec counts = @crossed
  prove every group, count in counts {
    count <= @sizes[group] and (count < @sizes[group]) == misses_a_member(path, @group_of, group)
  } by {
    crossed_members(path, @group_of, group)
  }

  var rows: Int = @sizes.size, pairs = 0
  for hop, link in path.links {
    invariant every group, count in @crossed {
      count
        == if any done in 0..hop { @group_of[path.links[done]] == group } {
          0
        } else {
          counts[group]
        }
    }

    // Each group is counted at the first of its links.
    invariant pairs >= 0
    invariant (pairs > 0) == any done in 0..hop {
      misses_a_member(path, @group_of, @group_of[path.links[done]])
    }

    invariant rows == @sizes.size + cut_count(path, hop, @group_of, @sizes.size)

    proof one_more_hop(path, hop, @group_of, @sizes.size)
    group = @group_of[link]
    split_here = @crossed[group] * (@sizes[group] - @crossed[group])
    pairs += split_here
    rows += Int(split_here > 0)
    @crossed[group] = 0  // This also keeps the group from being counted twice.
  }

  Worth { rows, pairs }
}

// Returns the affordable path that splits the most pairs, or none if none splits any. A tie goes to
// the shorter path, then to the sender with more to spare, and then to the earlier path.
fn best_path(paths: [Probe], take groups: Groups, spare: [Int]) -> Size? {
  proved require every path in paths {
    path.sender < spare.size and path.has_distinct_links(groups.group_of.size)
  }

  claim if result is some(at) {
    at < paths.size and spare[paths[at].sender] > 0 and cuts_a_group(paths[at], old groups.group_of)
  }

  claim if result is none {
    every path in paths {
      spare[path.sender] <= 0 or not cuts_a_group(path, old groups.group_of)
    }
  }

  var best: Size? = none, best_rank = (0, 0, 0)
  for at, path in paths {
    invariant if best is none {
      best_rank.0 == 0 and every done in 0..at {
        spare[paths[done].sender] <= 0 or not cuts_a_group(paths[done], groups.group_of)
      }
    }

    if spare[path.sender] <= 0 { continue }
    pairs = groups.worth_of(path).pairs
    rank = (pairs, -path.links.size, spare[path.sender])
    if pairs > 0 and rank > best_rank {
      best = at
      best_rank = rank
    }
  }

  best
}

// Some station with an allowance, spent or not, has a path that would tell more failures apart.
pub fn can_be_split(probes: [Probe], paths: [Probe], network: Network) -> Bool {
  proved require every path in paths { path.is_possible_in(network) }
  claim terminates
  claim result == any path in paths {
    network.allowances[path.sender] > 0 and splits(path, probes, network.links.size)
  }

  allowances = network.allowances.map(allowance => Int(allowance))
  best_path(paths, Groups(probes, network.links.size), allowances) is not none
}

pub fn split(edit probes: List<Probe>, paths: [Probe], allowances: [Allowance], link_count: Size) {
  proved require within_allowances(probes, allowances)
  proved require every path in paths {
    path.sender < allowances.size and path.has_distinct_links(link_count)
  }

  claim terminates
  claim within_allowances(probes, allowances)
  claim is_fully_split(probes, paths, allowances, link_count)
  claim probes.size >= (old probes).size and probes[..(old probes).size] == old probes
  claim if probes.size > (old probes).size { tells_more_apart(probes, old probes, link_count) }
  claim every probe in probes { (old probes).has(probe) or paths.has(probe) }

  var spare = spare_allowances(probes, allowances)
  while best_path(paths, Groups(probes, link_count), spare) is some(at) {
    decreases link_count + 1 - row_count(probes, link_count)

    spec before = probes
    spare[paths[at].sender] -= 1
    probes.push(paths[at])
    proof a_split_adds_a_row(probes, before, paths[at], link_count)
  }
}

// Like `split`, but a station may also pay for a probe by having others turned round.
pub fn split_with_turning(edit probes: List<Probe>, paths: [Probe], network: Network) {
  proved require within_allowances(probes, network.allowances)
  proved require every probe in probes { probe.is_possible_in(network) }
  proved require every path in paths { path.is_possible_in(network) }
  claim terminates
  claim within_allowances(probes, network.allowances)
  claim every probe in probes { probe.is_possible_in(network) }
  claim leaves_no_affordable_split(probes, paths, network.allowances, network.links.size)
  claim keeps_apart(probes, old probes, network.links.size)
  claim probes == old probes
    or (probes.size > (old probes).size
      and tells_more_apart(probes, old probes, network.links.size))

  loop {
    decreases network.links.size + 1 - row_count(probes, network.links.size)
    invariant keeps_apart(probes, old probes, network.links.size)
    invariant probes == old probes
      or (probes.size > (old probes).size
        and tells_more_apart(probes, old probes, network.links.size))

    spec before = probes
    turns = turns_needed(probes, network.allowances)
    room = turns.map(count => if count is none { 0 } else { 1 })
    at = best_path(paths, Groups(probes, network.links.size), room) else return
    make_room(edit probes, paths[at].sender, turns)
    spec turned = probes
    proof turning_keeps_the_routes(turned, before, network)
    proof turning_tells_the_same_apart(turned, before)
    probes.push(paths[at])
    prove splits(paths[at], before, network.links.size)
    prove tells_more_apart(probes, before, network.links.size)
    proof rows_grow(probes, before, network.links.size)
  }
}
