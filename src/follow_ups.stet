// Proposes more probes, to settle the links that a night's results left as suspects.
import ./failed_probes { FailedProbes }
import ./findings { State, crossed_by, is_crossed }
import ./network { Allowance, Network }
import ./old_planner
import ./probes { Probe, spare_allowances }
import ./sheet { Entry }

// A sheet may already be over a station's allowance, and then that station gets no follow-up.
spec fn keep_to_allowances(follow_ups: [Probe], entries: [Entry], allowances: [Allowance]) -> Bool {
  every station, allowance in allowances {
    added = follow_ups.count(probe => probe.sender == station)
    added == 0 or entries.count(entry => entry.probe.sender == station) + added <= allowance
  }
}

pub fn propose(network: Network, entries: [Entry], states: [State]) -> List<Probe> {
  claim if succeeds { keep_to_allowances(result, entries, network.allowances) }
  claim if succeeds {
    every probe in result { probe.is_possible_in(network) }
  }

  // Listing the paths takes most of the time, and on most nights they aren't needed.
  suspects = waiting_suspects(entries, states)
  if suspects.is_empty() { return [] }
  choose(suspects, old_planner.list_paths(network), entries, states, network.allowances)
}

// Returns the suspects that no pending probe crosses.
fn waiting_suspects(entries: [Entry], states: [State]) -> List<Size> {
  claim result == range_list(0, states.size)
    .filter(link => states[link] == :suspect and not is_crossed(entries, :pending, link))

  has_pending_probe = crossed_by(entries, :pending, states.size)
  links: List<Size> = List.filled_by(states.size, link => link)
  links.filter(link => states[link] == :suspect and not has_pending_probe[link])
}

fn choose(
  suspects: [Size],
  paths: [Probe],
  entries: [Entry],
  states: [State],
  allowances: [Allowance],
) -> List<Probe> {
  claim keep_to_allowances(result, entries, allowances)
  claim every probe in result { paths.has(probe) }

  candidates = candidates_by_link(paths, FailedProbes(entries, states), states)
  var spare = spare_allowances(entries.map(entry => entry.probe), allowances)
  var chosen = List<Probe>(), is_covered = List.filled(states.size, false)
  for suspect in suspects {
    invariant keep_to_allowances(chosen, entries, allowances)
    invariant every station, allowance in allowances {
      spare[station]
        == allowance
          - entries.count(entry => entry.probe.sender == station)
          - chosen.count(probe => probe.sender == station)
    }

    if is_covered[suspect] { continue }
    affordable = candidates[suspect].filter(at => spare[paths[at].sender] > 0)
    best = affordable.min_by(at => (not_up_count(paths[at], states), paths[at].links.size, at))
      else continue
    spare[paths[best].sender] -= 1
    for link in paths[best].links { is_covered[link] = true }
    chosen.push(paths[best])
  }

  chosen
}

// Returns, for each suspect, the positions of the paths that cross it and aren't sure to fail.
fn candidates_by_link(paths: [Probe], failed: FailedProbes, states: [State]) -> List<List<Size>> {
  var candidates = List.filled(states.size, List<Size>())
  for at, path in paths {
    if failed.rule_out(path) { continue }
    for link in path.links {
      if states[link] == :suspect { candidates[link].push(at) }
    }
  }

  candidates
}

fn not_up_count(path: Probe, states: [State]) -> Int {
  path.links.count(link => states[link] != :up)
}
