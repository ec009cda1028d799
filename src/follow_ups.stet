// Proposes more probes, to settle the links that a night's results left as suspects.
import ./failed_probes { FailedProbes }
import ./findings { State, crossed_by, is_crossed }
import ./network { Allowance, Network }
import ./old_planner
import ./probes { Probe, is_watched, spare_allowances }
import ./sheet { Entry }

// How many probes the station sends in all, on the sheet and as follow-ups.
spec fn sent_by(station: Int, entries: [Entry], follow_ups: [Probe]) -> Int {
  entries.count(entry => entry.probe.sender == station)
    + follow_ups.count(probe => probe.sender == station)
}

// A sheet may already be over a station's allowance, and then that station gets no follow-up.
spec fn keep_to_allowances(follow_ups: [Probe], entries: [Entry], allowances: [Allowance]) -> Bool {
  every station, allowance in allowances {
    (every probe in follow_ups { probe.sender != station })
      or sent_by(station, entries, follow_ups) <= allowance
  }
}

// A follow-up crosses the suspect, or else no sender of a path over it has any allowance left.
spec fn is_dealt_with(
  suspect: Int,
  follow_ups: [Probe],
  paths: [Probe],
  entries: [Entry],
  allowances: [Allowance],
) -> Bool {
  is_watched(follow_ups, suspect) or every path in paths {
    if path.crosses(suspect) {
      allowances.get(path.sender) is some(allowance)
        and sent_by(path.sender, entries, follow_ups) >= allowance
    }
  }
}

pub fn propose(network: Network, entries: [Entry], states: [State], excused: Size?) -> List<Probe> {
  claim if succeeds { keep_to_allowances(result, entries, network.allowances) }
  claim if succeeds {
    every probe in result { probe.is_possible_in(network) and probe.sender != excused }
  }

  // The follow-ups are chosen from all the usable paths, and from no others.
  claim before choose(_, offered, _, _, _) {
    last usable_paths returned usable and offered == usable
  }

  // Listing the paths takes most of the time, and on most nights they aren't needed.
  suspects = waiting_suspects(entries, states)
  if suspects.is_empty() { return [] }
  paths = usable_paths(old_planner.list_paths(network), FailedProbes(entries, states), excused)
  choose(suspects, paths, entries, states, network.allowances)
}

// Returns the suspects that no pending probe crosses.
fn waiting_suspects(entries: [Entry], states: [State]) -> List<Size> {
  claim result == range_list(0, states.size)
    .filter(link => states[link] == :suspect and not is_crossed(entries, :pending, link))

  has_pending_probe = crossed_by(entries, :pending, states.size)
  links: List<Size> = List.filled_by(states.size, link => link)
  links.filter(link => states[link] == :suspect and not has_pending_probe[link])
}

// Leaves out the paths that are sure to fail, and the excused station's.
fn usable_paths(take paths: List<Probe>, failed: FailedProbes, excused: Size?) -> List<Probe> {
  spec ruled_out = failed.rule_out(old paths)
  claim every probe in result {
    probe.sender != excused and any at, path in old paths { path == probe and not ruled_out[at] }
  }

  claim every at, path in old paths { path.sender == excused or ruled_out[at] or result.has(path) }

  sure_to_fail = failed.rule_out(paths)
  var usable = List<Probe>()
  for at, path in take paths {
    if not sure_to_fail[at] and path.sender != excused { usable.push(path) }
  }

  usable
}

// Gives each suspect in turn the best path that's still affordable, unless an earlier follow-up
// crosses it. That has the fewest links that aren't up, then the fewest hops, and then comes first.
fn choose(
  suspects: [Size],
  paths: [Probe],
  entries: [Entry],
  states: [State],
  allowances: [Allowance],
) -> List<Probe> {
  proved require every suspect in suspects { states.get(suspect) == :suspect }
  proved require every path in paths { path.sender < allowances.size }
  claim keep_to_allowances(result, entries, allowances)
  claim every probe in result { paths.has(probe) }
  claim every suspect in suspects { is_dealt_with(suspect, result, paths, entries, allowances) }

  // Each follow-up crosses a suspect that no earlier one does.
  claim every at, probe in result {
    any suspect in suspects {
      probe.crosses(suspect) and not is_watched(result[..at], suspect)
    }
  }

  candidates = candidates_by_link(paths, states)
  ranks = paths.map(path => (not_up_count(path, states), path.links.size))
  var spare = spare_allowances(entries.map(entry => entry.probe), allowances)
  var chosen = List<Probe>(), covered = Set<Size>()
  for turn, suspect in suspects {
    invariant every link in 0..states.size { covered.has(link) == is_watched(chosen, link) }
    invariant every done in suspects[..turn] {
      is_dealt_with(done, chosen, paths, entries, allowances)
    }

    invariant every station, allowance in allowances {
      spare[station] == allowance - sent_by(station, entries, chosen)
    }

    if covered.has(suspect) { continue }
    affordable = candidates[suspect].filter(at => spare[paths[at].sender] > 0)
    best = affordable.min_by(at => (ranks[at], at)) else continue
    spare[paths[best].sender] -= 1
    covered.extend(paths[best].links)
    chosen.push(paths[best])
  }

  chosen
}

// Returns, for each suspect, the positions of the paths that cross it.
fn candidates_by_link(paths: [Probe], states: [State]) -> List<List<Size>> {
  claim result.size == states.size
  claim every link, positions in result {
    every at in positions { at < paths.size and paths[at].crosses(link) }
  }

  claim every link, positions in result {
    every at, path in paths {
      if states[link] == :suspect and path.crosses(link) { positions.has(at) }
    }
  }

  var candidates = List.filled(states.size, List<Size>())
  for at, path in paths {
    for link in path.links {
      if states[link] == :suspect { candidates[link].push(at) }
    }
  }

  candidates
}

fn not_up_count(path: Probe, states: [State]) -> Int {
  path.links.count(link => states[link] != :up)
}
