// Measures what one more probe would add to a table. Splitting and exchanging both choose by this.
part proofs/groups

import ./probes { Probe, has_no_repeats }
import ./table {
  a_new_pair_has_a_new_first, new_firsts, row_count, rows_grow_by_new_firsts, signature_of,
  suspect_table, tells_apart,
}

// The groups of failures that look alike, one for each row. `crossed` is scratch space, and is all
// zeros between calls.
pub type Groups { group_of: List<Size>, sizes: List<Size>, crossed: List<Size> }
  claim @crossed.size == @sizes.size and every count in @crossed { count == 0 }
  claim every group in @group_of { group < @sizes.size }
  claim every group, size in @sizes {
    size == members_among(range_list(0, @group_of.size), @group_of, group)
  }

pub fn Groups.new(probes: [Probe], link_count: Size) -> Groups {
  claim result.describes(probes, link_count)

  suspects = suspect_table(probes, link_count)
  spec signatures = suspects.keys()
  rows = suspects.values()
  var group_of = List<Size>.filled(link_count + 1, 0)
  for group, failures in rows {
    invariant every done in 0..group {
      every failure in rows[done] { group_of[failure] == done }
    }

    spec before = group_of
    for at, failure in failures {
      invariant every other in 0..=link_count {
        group_of[other]
          == if any done in 0..at { failures[done] == other } { group } else { before[other] }
      }

      group_of[failure] = group
    }
  }

  prove every failure in 0..=link_count {
    group_of[failure] < rows.size and rows[group_of[failure]].has(failure)
  }

  prove every failure in 0..=link_count {
    signatures[group_of[failure]] == signature_of(probes, failure)
  }

  prove every group, row in rows {
    row.size == members_among(range_list(0, link_count + 1), group_of, group)
  } by {
    count_same(
      range_list(0, link_count + 1),
      failure => signature_of(probes, failure) == signatures[group],
      failure => is_member(failure, group_of, group),
    )
  }

  Groups { group_of, sizes: rows.map(row => row.size), crossed: List.filled(rows.size, 0) }
}

// With one more probe, the table would have this many rows, and this many more pairs of failures
// would be told apart. A path that cuts large groups in half splits the most pairs.
pub data Worth { rows: Int, pairs: Int }

pub fn Groups.worth_of(edit self, path: Probe) -> Worth {
  proved require path.has_distinct_links(@group_of.size)
  claim (result.pairs > 0) == cuts_a_group(path, @group_of)
  claim result.rows == @rows_with(path)
  claim self == old self

  for hop, link in path.links {
    invariant every group, count in @crossed {
      count == members_among(path.links[..hop], @group_of, group)
    }

    @crossed[@group_of[link]] += 1
  }

  spec counts = @crossed
  prove every group, count in counts {
    count <= @sizes[group] and (count < @sizes[group]) == misses_a_member(path, @group_of, group)
  } by {
    crossed_members(path, @group_of, group)
  }

  var rows: Int = @sizes.size, pairs = 0
  for hop, link in path.links {
    invariant every group, count in @crossed {
      count
        == if any done in 0..hop { @group_of[path.links[done]] == group } {
          0
        } else {
          counts[group]
        }
    }

    // Each group is counted at the first of its links.
    invariant pairs >= 0

    // It adds pairs only if the path misses another of its members.
    invariant (pairs > 0) == any done in 0..hop {
      misses_a_member(path, @group_of, @group_of[path.links[done]])
    }

    invariant rows == @sizes.size + cut_count(path, hop, @group_of, @sizes.size)

    proof one_more_hop(path, hop, @group_of, @sizes.size)
    group = @group_of[link]
    split_here = @crossed[group] * (@sizes[group] - @crossed[group])
    pairs += split_here
    rows += Int(split_here > 0)
    @crossed[group] = 0  // This also keeps the group from being counted twice.
  }

  Worth { rows, pairs }
}
