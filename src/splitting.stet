// Adds probes that split groups of look-alike failures, until no affordable path splits any.
import ./groups { Groups }
import ./network { Allowance, Network }
import ./probes { Probe, spare_allowances, within_allowances }
import ./safety { can_be_sent, is_safe }
import ./table { keeps_apart, row_count, rows_grow, tells_apart, tells_more_apart }
import ./turning {
  can_afford_another, make_room, turning_keeps_the_routes, turning_tells_the_same_apart,
  turns_needed,
}

// The path tells apart two failures that look alike to `probes`.
pub spec fn splits(path: Probe, probes: [Probe], link_count: Int) -> Bool {
  any a in 0..=link_count {
    any b in 0..=link_count {
      path.crosses(a) and not path.crosses(b) and not tells_apart(probes, a, b)
    }
  }
}

proof fn a_split_adds_a_row(after: [Probe], before: [Probe], path: Probe, link_count: Size) {
  require after == before + [path], splits(path, before, link_count)
  claim row_count(after, link_count) > row_count(before, link_count)

  rows_grow(after, before, link_count)
}

// No station with allowance to spare has a path that would tell any more failures apart.
pub spec fn is_fully_split(
  probes: [Probe],
  paths: [Probe],
  allowances: [Allowance],
  link_count: Int,
) -> Bool {
  every path in paths {
    if splits(path, probes, link_count) {
      probes.count(probe => probe.sender == path.sender) == allowances.get(path.sender)
    }
  }
}

// Nor has any station that could afford another probe by turning some round.
pub spec fn leaves_no_affordable_split(
  probes: [Probe],
  paths: [Probe],
  allowances: [Allowance],
  link_count: Int,
) -> Bool {
  every path in paths {
    if splits(path, probes, link_count) { not can_afford_another(path.sender, probes, allowances) }
  }
}

// What the stations have to pay for one more probe with.
type Budget =
  | spare([Int])    // each one's unspent allowance
  | turns([Size?])  // the allowance that each could free, as `turns_needed` gives it

fn Budget.can_pay(self, station: Size) -> Bool {
  match self {
    :spare(counts) => counts.get(station) is some(count) and count > 0
    :turns(turns) => turns.get(station) is some(some(_))
  }
}

// Of two equally good paths, the one whose sender has more to spare is taken, which leaves more
// stations able to send another. Turns only show room for one more probe, so then all rank alike.
fn Budget.priority(self, station: Size) -> Int {
  match self {
    :spare(counts) => counts[station]
    :turns(_) => 0
  }
}

// Returns the affordable path that splits the most pairs, or none if none splits any. A tie goes to
// the shorter path, then to the sender with the higher priority, and then to the earlier path.
fn best_path(probes: [Probe], paths: [Probe], budget: Budget, link_count: Size) -> Size? {
  proved require every path in paths { path.has_distinct_links(link_count) }
  claim if result is some(at) {
    at < paths.size and budget.can_pay(paths[at].sender) and splits(paths[at], probes, link_count)
  }

  claim if result is none {
    every path in paths {
      not budget.can_pay(path.sender) or not splits(path, probes, link_count)
    }
  }

  var groups = Groups(probes, link_count)
  var best: Size? = none, best_rank = (0, 0, 0)
  for at, path in paths {
    invariant if best is none {
      best_rank.0 == 0 and every done in 0..at {
        not budget.can_pay(paths[done].sender) or not splits(paths[done], probes, link_count)
      }
    }

    if not budget.can_pay(path.sender) { continue }
    pairs = groups.worth_of(path).pairs
    rank = (pairs, -path.links.size, budget.priority(path.sender))
    if pairs > 0 and rank > best_rank {
      best = at
      best_rank = rank
    }
  }

  best
}

pub fn split(edit probes: List<Probe>, paths: [Probe], allowances: [Allowance], link_count: Size) {
  proved require within_allowances(probes, allowances)
  proved require every path in paths {
    path.sender < allowances.size and path.has_distinct_links(link_count)
  }

  claim terminates
  claim within_allowances(probes, allowances)
  claim is_fully_split(probes, paths, allowances, link_count)
  claim probes.size >= (old probes).size and probes[..(old probes).size] == old probes
  claim if probes.size > (old probes).size { tells_more_apart(probes, old probes, link_count) }
  claim every probe in probes { (old probes).has(probe) or paths.has(probe) }

  var spare = spare_allowances(probes, allowances)
  while best_path(probes, paths, :spare(spare), link_count) is some(at) {
    decreases link_count + 1 - row_count(probes, link_count)

    spec before = probes
    spare[paths[at].sender] -= 1
    probes.push(paths[at])
    proof a_split_adds_a_row(probes, before, paths[at], link_count)
  }
}

// Like `split`, but a station may also pay for a probe by having others turned round.
pub fn split_with_turning(edit probes: List<Probe>, paths: [Probe], network: Network) {
  proved require can_be_sent(probes, network)
  proved require every path in paths { path.is_possible_in(network) }
  claim terminates
  claim is_safe(probes, old probes, network)
  claim leaves_no_affordable_split(probes, paths, network.allowances, network.links.size)
  claim probes == old probes
    or (probes.size > (old probes).size
      and tells_more_apart(probes, old probes, network.links.size))

  loop {
    decreases network.links.size + 1 - row_count(probes, network.links.size)
    invariant is_safe(probes, old probes, network)
    invariant probes == old probes
      or (probes.size > (old probes).size
        and tells_more_apart(probes, old probes, network.links.size))

    spec before = probes
    turns = turns_needed(probes, network.allowances)
    at = best_path(probes, paths, :turns(turns), network.links.size) else return
    make_room(edit probes, paths[at].sender, turns)
    spec turned = probes
    proof turning_keeps_the_routes(turned, before, network)
    proof turning_tells_the_same_apart(turned, before)
    probes.push(paths[at])
    prove splits(paths[at], before, network.links.size)
    prove tells_more_apart(probes, before, network.links.size)
    proof rows_grow(probes, before, network.links.size)
  }
}

// Some station with an allowance has a path that would tell more failures apart. The allowance may
// be spent, since an exchange gives one probe up for another.
pub fn can_be_split(probes: [Probe], paths: [Probe], network: Network) -> Bool {
  proved require every path in paths { path.is_possible_in(network) }
  claim terminates
  claim result == any path in paths {
    network.allowances[path.sender] > 0 and splits(path, probes, network.links.size)
  }

  var groups = Groups(probes, network.links.size)
  for path in paths {
    if network.allowances[path.sender] > 0 and groups.worth_of(path).pairs > 0 { return true }
  }

  false
}
