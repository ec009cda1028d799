// Frees a station's allowance by turning probes round, so that their receivers send them instead.
part proofs/turning

import ./network { Allowance, Network }
import ./probes { Probe, routes_run_both_ways, spare_allowances, within_allowances }
import ./table { tells_apart }

// These are the same probes, with some or none of them turned round.
pub spec fn is_turning_of(turned: [Probe], probes: [Probe]) -> Bool {
  turned.size == probes.size
    and every at, probe in probes { turned[at] == probe or turned[at].is_reverse_of(probe) }
}

// The station could send one more probe, and leave every station within its allowance.
pub spec fn has_room_for(station: Int, probes: [Probe], allowances: [Allowance]) -> Bool {
  within_allowances(probes, allowances)
    and allowances.get(station) is some(allowance)
    and probes.count(probe => probe.sender == station) < allowance
}

pub spec fn can_afford_another(station: Int, probes: [Probe], allowances: [Allowance]) -> Bool {
  any turned: List<Probe> {
    is_turning_of(turned, probes) and has_room_for(station, turned, allowances)
  }
}

// The stations that need no turns are those with allowance to spare.
pub spec fn shows_who_has_spare(turns: [Size?], probes: [Probe], allowances: [Allowance]) -> Bool {
  turns.size == allowances.size and every station in 0..allowances.size {
    (turns[station] == 0) == (probes.count(probe => probe.sender == station) < allowances[station])
  }
}

fn senders_by_receiver(probes: [Probe], station_count: Size) -> List<List<Size>> {
  claim result.size == station_count
  claim every probe in probes {
    probe.receiver < station_count and result[probe.receiver].has(probe.sender)
  }

  var senders = List.filled(station_count, List<Size>())
  for probe in probes { senders[probe.receiver].push(probe.sender) }
  senders
}

// Returns, for each station, the fewest probes that have to be turned round before it can send
// another, or none if no turning would do.
//
// A station with nothing to spare has to hand a probe to its receiver, which may have to hand on
// one of its own, and so on. So this searches backward from the stations that have some to spare.
pub fn turns_needed(probes: [Probe], allowances: [Allowance]) -> List<Size?> {
  proved require every probe in probes { max(probe.sender, probe.receiver) < allowances.size }
  claim terminates
  claim shows_who_has_spare(result, probes, allowances)
  claim every station in 0..allowances.size {
    if result[station] is none { not can_afford_another(station, probes, allowances) }
  }

  senders_to = senders_by_receiver(probes, allowances.size)
  spare = spare_allowances(probes, allowances)
  var turns: List<Size?> = spare.map(count => if count > 0 { 0 } else { none })
  var queue = List<Size>.filled_by(spare.size, station => station), next = 0
  queue.retain(station => spare[station] > 0)
  while next < queue.size {
    decreases (stuck_count(turns), queue.size - next)
    invariant shows_who_has_spare(turns, probes, allowances)
    invariant every station in 0..turns.size { is_stuck(station, turns) or queue.has(station) }
    invariant every done in queue[..next] {
      done < senders_to.size and every sender in senders_to[done] { not is_stuck(sender, turns) }
    }

    receiver = queue[next]
    count = turns[receiver] else panic("a station is counted before it's queued")
    spec turns_before = turns
    spec queue_before = queue
    for at, sender in senders_to[receiver] {
      invariant every done in senders_to[receiver][..at] { not is_stuck(done, turns) }
      invariant stuck_count(turns) + queue.size == stuck_count(turns_before) + queue_before.size

      if turns[sender] is none {
        turns[sender] = count + 1
        queue.push(sender)
      }
    }

    next += 1
  }

  prove every probe in probes {
    if is_stuck(probe.sender, turns) { is_stuck(probe.receiver, turns) }
  }

  prove every station in 0..allowances.size {
    every turned: List<Probe> {
      if turns[station] is none and is_turning_of(turned, probes) {
        not has_room_for(station, turned, allowances)
      }
    }
  } by {
    stuck_stations_have_no_room(station, turned, probes, allowances, turns)
  }

  turns
}

// One station sends one probe fewer than before, and another one more, unless they're the same.
pub spec fn has_moved_one(from: Int, to: Int, probes: [Probe], before: [Probe]) -> Bool {
  every station: Int {
    probes.count(probe => probe.sender == station)
      == before.count(probe => probe.sender == station) - Int(station == from) + Int(station == to)
  }
}

// Turns probes round until the station can send another. `turns` comes from `turns_needed`.
pub fn make_room(edit probes: List<Probe>, station: Size, turns: [Size?]) {
  proved require station < turns.size and turns[station] is not none
  claim terminates
  claim is_turning_of(probes, old probes)

  // One probe's cost moves from this station to one that needs no turns, and no other count
  // changes.
  claim any payer in 0..turns.size {
    turns[payer] == 0 and has_moved_one(station, payer, probes, old probes)
  }

  var here = station
  while turns[here] is some(count) and count > 0 {
    decreases turns[here] else 0
    invariant has_moved_one(station, here, probes, old probes)

    at = probes.find_where(probe => probe.sender == here and turns[probe.receiver] == count - 1)
      else panic("a station that needs a turn has a probe to hand on")
    here = probes[at].receiver
    probes[at] = probes[at].turned_round()
  }
}
