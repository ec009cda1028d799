// Why a turned probe is as good as it was, and why the search for spare allowance misses none.
part of turning

pub proof fn turning_tells_the_same_apart(turned: [Probe], probes: [Probe]) {
  require is_turning_of(turned, probes)
  claim every a: Int {
    every b: Int { tells_apart(turned, a, b) == tells_apart(probes, a, b) }
  }
}

pub proof fn turning_crosses_the_same_links(turned: [Probe], probes: [Probe]) {
  require is_turning_of(turned, probes)
  claim every at, probe in probes {
    every link: Int { turned[at].crosses(link) == probe.crosses(link) }
  }
}

pub proof fn turning_keeps_the_routes(turned: [Probe], probes: [Probe], network: Network) {
  require is_turning_of(turned, probes), every probe in probes { probe.is_possible_in(network) }
  claim every probe in turned { probe.is_possible_in(network) }

  prove every at, probe in turned { probe.is_possible_in(network) } by {
    if probe != probes[at] { routes_run_both_ways(probe, probes[at], network) }
  }
}

// The search hasn't found a way for this station to send another probe.
spec fn is_stuck(station: Int, turns: [Size?]) -> Bool {
  0 <= station < turns.size and turns[station] is none
}

spec fn stuck_count(turns: [Size?]) -> Int { turns.count(count => count is none) }

spec fn sent_if_stuck(station: Int, probes: [Probe], turns: [Size?]) -> Int {
  if is_stuck(station, turns) { probes.count(probe => probe.sender == station) } else { 0 }
}

// The stuck stations' probes can be counted a station at a time.
proof fn stuck_probes_add_up(probes: [Probe], turns: [Size?]) {
  claim probes.count(probe => is_stuck(probe.sender, turns))
    == range_list(0, turns.size).sum(station => sent_if_stuck(station, probes, turns))

  if probes.last() is some(last) {
    earlier = probes[..probes.size - 1]
    stuck_probes_add_up(earlier, turns)
    if last.sender < turns.size {
      sum_differs_at(
        range_list(0, turns.size),
        last.sender,
        station => sent_if_stuck(station, probes, turns),
        station => sent_if_stuck(station, earlier, turns),
      )
    }
  }
}

// The stuck stations have spent their allowances on probes to each other, so however those are
// turned, they send as many in all. One of them could only have room if another sent too many.
proof fn stuck_stations_have_no_room(
  station: Int,
  turned: [Probe],
  probes: [Probe],
  allowances: [Allowance],
  turns: [Size?],
) {
  require is_turning_of(turned, probes), is_stuck(station, turns)
  require shows_who_has_spare(turns, probes, allowances)
  require every probe in probes {
    if is_stuck(probe.sender, turns) { is_stuck(probe.receiver, turns) }
  }

  claim not has_room_for(station, turned, allowances)

  if has_room_for(station, turned, allowances) {
    stuck_probes_add_up(probes, turns)
    stuck_probes_add_up(turned, turns)
    sum_differs_at(
      range_list(0, turns.size),
      station,
      other => sent_if_stuck(other, turned, turns) + Int(other == station),
      other => sent_if_stuck(other, turned, turns),
    )
    sum_le(
      range_list(0, turns.size),
      other => sent_if_stuck(other, turned, turns) + Int(other == station),
      other => sent_if_stuck(other, probes, turns),
    )
  }
}
