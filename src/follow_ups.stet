// Proposes more probes, to settle the links that a night's results left as suspects.
import ./failed_probes { FailedProbes }
import ./findings { State, crossed_by, is_crossed }
import ./network { Allowance, Network }
import ./old_planner
import ./probes { Probe, spare_allowances }
import ./sheet { Entry }

// A sheet may already be over a station's allowance, and then that station gets no follow-up.
spec fn keep_to_allowances(follow_ups: [Probe], entries: [Entry], allowances: [Allowance]) -> Bool {
  every station, allowance in allowances {
    added = follow_ups.count(probe => probe.sender == station)
    added == 0 or entries.count(entry => entry.probe.sender == station) + added <= allowance
  }
}

pub fn propose(network: Network, entries: [Entry], states: [State], excused: Size?) -> List<Probe> {
  claim if succeeds { keep_to_allowances(result, entries, network.allowances) }
  claim if succeeds {
    every probe in result { probe.is_possible_in(network) and probe.sender != excused }
  }

  // Listing the paths takes most of the time, and on most nights they aren't needed.
  suspects = waiting_suspects(entries, states)
  if suspects.is_empty() { return [] }
  paths = old_planner.list_paths(network)
  sure_to_fail = FailedProbes(entries, states).rule_out(paths)
  choose(suspects, paths, sure_to_fail, entries, states, network.allowances, excused)
}

// Returns the suspects that no pending probe crosses.
fn waiting_suspects(entries: [Entry], states: [State]) -> List<Size> {
  claim result == range_list(0, states.size)
    .filter(link => states[link] == :suspect and not is_crossed(entries, :pending, link))

  has_pending_probe = crossed_by(entries, :pending, states.size)
  links: List<Size> = List.filled_by(states.size, link => link)
  links.filter(link => states[link] == :suspect and not has_pending_probe[link])
}

spec fn is_crossed_by_any(probes: [Probe], link: Int) -> Bool {
  any probe in probes { probe.crosses(link) }
}

spec fn is_spent(
  station: Int,
  follow_ups: [Probe],
  entries: [Entry],
  allowances: [Allowance],
) -> Bool {
  allowances.get(station) is some(allowance)
    and entries.count(entry => entry.probe.sender == station)
        + follow_ups.count(probe => probe.sender == station)
      >= allowance
}

// The probe is one of the paths, and isn't sure to fail.
spec fn is_worth_sending(probe: Probe, paths: [Probe], sure_to_fail: [Bool]) -> Bool {
  any at, path in paths { path == probe and sure_to_fail.get(at) == false }
}

fn choose(
  suspects: [Size],
  paths: [Probe],
  sure_to_fail: [Bool],
  entries: [Entry],
  states: [State],
  allowances: [Allowance],
  excused: Size?,
) -> List<Probe> {
  proved require every suspect in suspects { states.get(suspect) == :suspect }
  proved require every path in paths { path.sender < allowances.size }
  proved require sure_to_fail.size == paths.size
  claim keep_to_allowances(result, entries, allowances)
  claim every probe in result { is_worth_sending(probe, paths, sure_to_fail) }
  claim every probe in result { probe.sender != excused }

  // Each follow-up crosses a suspect that no earlier one does.
  claim every at, probe in result {
    any suspect in suspects {
      probe.crosses(suspect) and not is_crossed_by_any(result[..at], suspect)
    }
  }

  // A suspect goes without only if each path that crosses it is sure to fail, can't be paid for, or
  // is the excused station's.
  claim every suspect in suspects {
    is_crossed_by_any(result, suspect) or every at, path in paths {
      if path.crosses(suspect) and path.sender != excused {
        sure_to_fail[at] or is_spent(path.sender, result, entries, allowances)
      }
    }
  }

  candidates = candidates_by_link(paths, sure_to_fail, states)
  ranks = paths.map(path => (not_up_count(path, states), path.links.size))
  var spare = spare_allowances(entries.map(entry => entry.probe), allowances)
  var chosen = List<Probe>(), covered = Set<Size>()
  for turn, suspect in suspects {
    invariant every link in 0..states.size { covered.has(link) == is_crossed_by_any(chosen, link) }

    invariant every done in suspects[..turn] {
      is_crossed_by_any(chosen, done) or every at, path in paths {
        if path.crosses(done) and path.sender != excused {
          sure_to_fail[at] or is_spent(path.sender, chosen, entries, allowances)
        }
      }
    }

    invariant every station, allowance in allowances {
      spare[station]
        == allowance
          - entries.count(entry => entry.probe.sender == station)
          - chosen.count(probe => probe.sender == station)
    }

    if covered.has(suspect) { continue }
    sendable =
      candidates[suspect].filter(at => paths[at].sender != excused and spare[paths[at].sender] > 0)
    best = sendable.min_by(at => (ranks[at], at)) else continue
    spare[paths[best].sender] -= 1
    covered.extend(paths[best].links)
    chosen.push(paths[best])
  }

  chosen
}

// Returns, for each suspect, the positions of the paths that cross it and aren't sure to fail.
fn candidates_by_link(paths: [Probe], sure_to_fail: [Bool], states: [State]) -> List<List<Size>> {
  proved require sure_to_fail.size == paths.size
  claim result.size == states.size
  claim every link, positions in result {
    every at in positions {
      at < paths.size and paths[at].crosses(link) and not sure_to_fail[at]
    }
  }

  claim every link, positions in result {
    every at, path in paths {
      if states[link] == :suspect and path.crosses(link) and not sure_to_fail[at] {
        positions.has(at)
      }
    }
  }

  var candidates = List.filled(states.size, List<Size>())
  for at, path in paths {
    if sure_to_fail[at] { continue }
    for link in path.links {
      if states[link] == :suspect { candidates[link].push(at) }
    }
  }

  candidates
}

fn not_up_count(path: Probe, states: [State]) -> Int {
  path.links.count(link => states[link] != :up)
}
