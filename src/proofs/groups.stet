// Why counting a path's links in each group shows which ones it splits, and the rows that it adds.
part of groups

// There's a group for each row, and two failures share one exactly when no probe tells them apart.
pub spec fn Groups.describes(self, probes: [Probe], link_count: Size) -> Bool {
  @sizes.size == row_count(probes, link_count)
    and @group_of.size == link_count + 1
    and every a in 0..=link_count {
      every b in 0..=link_count { (@group_of[a] != @group_of[b]) == tells_apart(probes, a, b) }
    }
}

spec fn members_among(failures: [Int], group_of: [Size], group: Int) -> Int {
  failures.count(failure => is_member(failure, group_of, group))
}

spec fn is_member(failure: Int, group_of: [Size], group: Int) -> Bool {
  0 <= failure < group_of.size and group_of[failure] == group
}

spec fn misses_a_member(path: Probe, group_of: [Size], group: Int) -> Bool {
  any failure in 0..group_of.size { group_of[failure] == group and not path.crosses(failure) }
}

spec fn cuts_a_group(path: Probe, group_of: [Size]) -> Bool {
  any link in path.links {
    link < group_of.size and misses_a_member(path, group_of, group_of[link])
  }
}

// A path crosses as many of a group's members as there are only if it misses none.
proof fn crossed_members(path: Probe, group_of: [Size], group: Int) {
  require path.has_distinct_links(group_of.size)

  spec crossed = members_among(path.links, group_of, group)
  spec size = members_among(range_list(0, group_of.size), group_of, group)
  claim crossed <= size and (crossed < size) == misses_a_member(path, group_of, group)

  members_add_up(path.links, group_of, group)
}

proof fn members_add_up(links: [Int], group_of: [Size], group: Int) {
  require has_no_repeats(links), every link in links { 0 <= link < group_of.size }

  spec all = range_list(0, group_of.size)
  claim members_among(all, group_of, group)
    == members_among(links, group_of, group)
      + all.count(failure => is_member(failure, group_of, group) and not links.has(failure))

  if links.last() is some(last) {
    earlier = links[..links.size - 1]
    members_add_up(earlier, group_of, group)
    count_differs_at(
      all,
      last,
      failure => is_member(failure, group_of, group) and not links.has(failure),
      failure => is_member(failure, group_of, group) and not earlier.has(failure),
    )
  }
}

// One of the path's first links is in the group, and the path misses another of its members.
spec fn is_cut(path: Probe, hops: Int, group_of: [Size], group: Int) -> Bool {
  misses_a_member(path, group_of, group)
    and any hop, link in path.links { hop < hops and is_member(link, group_of, group) }
}

spec fn cut_count(path: Probe, hops: Int, group_of: [Size], group_count: Int) -> Int {
  range_list(0, group_count).count(group => is_cut(path, hops, group_of, group))
}

proof fn one_more_hop(path: Probe, hop: Int, group_of: [Size], group_count: Int) {
  require 0 <= hop < path.links.size, path.links[hop] < group_of.size
  require group_of[path.links[hop]] < group_count

  spec group = group_of[path.links[hop]]
  claim cut_count(path, hop + 1, group_of, group_count)
    == cut_count(path, hop, group_of, group_count)
      + Int(misses_a_member(path, group_of, group) and not is_cut(path, hop, group_of, group))

  count_differs_at(
    range_list(0, group_count),
    group,
    other => is_cut(path, hop + 1, group_of, other),
    other => is_cut(path, hop, group_of, other),
  )
}

pub spec fn Groups.rows_with(self, path: Probe) -> Int {
  @sizes.size + cut_count(path, path.links.size, @group_of, @sizes.size)
}

// Each group that a path cuts gets just one more failure that's the first of its kind.
pub proof fn a_cut_adds_one_row(groups: Groups, probes: [Probe], path: Probe, link_count: Size) {
  require groups.describes(probes, link_count)
  claim groups.rows_with(path) == row_count(probes + [path], link_count)

  after = probes + [path]
  group_of = groups.group_of
  prove every a in 0..=link_count {
    every b in 0..=link_count {
      tells_apart(after, a, b) == (group_of[a] != group_of[b] or path.crosses(a) != path.crosses(b))
    }
  }

  gained = new_firsts(after, probes, link_count)
  rows_grow_by_new_firsts(after, probes, link_count)
  cut = range_list(0, groups.sizes.size)
    .filter(group => is_cut(path, path.links.size, group_of, group))
  theirs = gained.map(failure => Int(group_of[failure]))
  prove every failure in gained {
    any lower in 0..failure {
      group_of[lower] == group_of[failure] and path.crosses(lower) != path.crosses(failure)
    }
  }

  prove every a in gained {
    every b in gained {
      if a < b { group_of[a] != group_of[b] }
    }
  }

  prove theirs.all_distinct(group => group)
  prove every failure in gained { is_cut(path, path.links.size, group_of, group_of[failure]) }
  prove every failure in gained { cut.has(group_of[failure]) } by {
    prove range_list(0, groups.sizes.size)[group_of[failure]] == group_of[failure]
  }

  prove every group in theirs { cut.has(group) }
  prove every a in 0..=link_count {
    every b in 0..=link_count {
      if group_of[a] == group_of[b] and path.crosses(a) and not path.crosses(b) {
        theirs.has(group_of[a])
      }
    }
  } by {
    a_new_pair_has_a_new_first(after, probes, a, b, link_count)
  }

  prove every group in cut { theirs.has(group) }
  pigeonhole(theirs, group => group, cut)
  pigeonhole(cut, group => group, theirs)
}
