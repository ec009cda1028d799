// Frees a station's allowance by turning probes round, so that their receivers send them instead.
import ./network { Allowance }
import ./probes { Probe, spare_allowances, within_allowances }

spec fn is_reverse_of(probe: Probe, other: Probe) -> Bool {
  probe.sender == other.receiver
    and probe.receiver == other.sender
    and probe.links == other.links.reversed()
}

// These are the same probes, with some or none of them turned round.
pub spec fn is_turning_of(turned: [Probe], probes: [Probe]) -> Bool {
  turned.size == probes.size
    and every at, probe in probes { turned[at] == probe or is_reverse_of(turned[at], probe) }
}

// The station could send one more probe, and leave every station within its allowance.
spec fn has_room_for(station: Int, probes: [Probe], allowances: [Allowance]) -> Bool {
  within_allowances(probes, allowances)
    and allowances.get(station) is some(allowance)
    and probes.count(probe => probe.sender == station) < allowance
}

pub spec fn can_afford_another(station: Int, probes: [Probe], allowances: [Allowance]) -> Bool {
  any turned: List<Probe> {
    is_turning_of(turned, probes) and has_room_for(station, turned, allowances)
  }
}

fn turned_round(probe: Probe) -> Probe {
  Probe { sender: probe.receiver, receiver: probe.sender, links: probe.links.reversed() }
}

// Returns, for each station, the fewest probes that have to be turned round before it can send
// another, or none if no turning would do.
//
// A station with nothing to spare has to hand a probe to its receiver, which may have to hand on
// one of its own, and so on. So this searches backward from the stations that have some to spare.
pub fn turns_needed(probes: [Probe], allowances: [Allowance]) -> List<Size?> {
  var senders_to = List.filled(allowances.size, List<Size>())
  for probe in probes { senders_to[probe.receiver].push(probe.sender) }

  var turns = List<Size?>.filled(allowances.size, none), queue = Deque<(Size, Size)>()
  for station, spare in spare_allowances(probes, allowances) {
    if spare > 0 {
      turns[station] = 0
      queue.push_back((station, 0))
    }
  }

  while queue.pop_front() is some((receiver, count)) {
    for sender in senders_to[receiver] {
      if turns[sender] is none {
        turns[sender] = count + 1
        queue.push_back((sender, count + 1))
      }
    }
  }

  turns
}

// Turns probes round until the station can send another. `turns` comes from `turns_needed`.
pub fn make_room(edit probes: List<Probe>, station: Size, turns: [Size?]) {
  var here = station
  while turns[here] is some(count) and count > 0 {
    at = probes.find_where(probe => probe.sender == here and turns[probe.receiver] == count - 1)
      else panic("a station that needs a turn has a probe to hand on")
    here = probes[at].receiver
    probes[at] = turned_round(probes[at])
  }
}
