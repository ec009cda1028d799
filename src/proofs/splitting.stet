// Why counting a path's links in each group shows whether it splits one.
part of splitting

// Two failures are in one group exactly when no probe tells them apart.
spec fn Groups.describes(self, probes: [Probe], link_count: Int) -> Bool {
  @group_of.size == link_count + 1 and every a in 0..=link_count {
    every b in 0..=link_count { (@group_of[a] != @group_of[b]) == tells_apart(probes, a, b) }
  }
}

spec fn members_among(failures: [Int], group_of: [Size], group: Int) -> Int {
  failures.count(failure => is_member(failure, group_of, group))
}

spec fn is_member(failure: Int, group_of: [Size], group: Int) -> Bool {
  0 <= failure < group_of.size and group_of[failure] == group
}

spec fn misses_a_member(path: Probe, group_of: [Size], group: Int) -> Bool {
  any failure in 0..group_of.size { group_of[failure] == group and not path.crosses(failure) }
}

spec fn cuts_a_group(path: Probe, group_of: [Size]) -> Bool {
  any link in path.links {
    link < group_of.size and misses_a_member(path, group_of, group_of[link])
  }
}

// A path crosses as many of a group's members as there are only if it misses none.
proof fn crossed_members(path: Probe, group_of: [Size], group: Int) {
  require path.has_distinct_links(group_of.size)

  spec crossed = members_among(path.links, group_of, group)
  spec size = members_among(range_list(0, group_of.size), group_of, group)
  claim crossed <= size and (crossed < size) == misses_a_member(path, group_of, group)

  members_add_up(path.links, group_of, group)
}

proof fn members_add_up(links: [Int], group_of: [Size], group: Int) {
  require has_no_repeats(links), every link in links { 0 <= link < group_of.size }

  spec all = range_list(0, group_of.size)
  claim members_among(all, group_of, group)
    == members_among(links, group_of, group)
      + all.count(failure => is_member(failure, group_of, group) and not links.has(failure))

  if links.last() is some(last) {
    earlier = links[..links.size - 1]
    members_add_up(earlier, group_of, group)
    count_differs_at(
      all,
      last,
      failure => is_member(failure, group_of, group) and not links.has(failure),
      failure => is_member(failure, group_of, group) and not earlier.has(failure),
    )
  }
}

proof fn a_split_adds_an_outcome(after: [Probe], before: [Probe], path: Probe, link_count: Size) {
  require after == before + [path], splits(path, before, link_count)
  claim outcome_count(after, link_count) > outcome_count(before, link_count)

  outcomes_grow(after, before, link_count)
}
