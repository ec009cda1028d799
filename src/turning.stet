// Frees a station's allowance by turning probes round, so that their receivers send them instead.
import ./network { Allowance }
import ./probes { Probe, within_allowances }

spec fn is_reverse_of(probe: Probe, other: Probe) -> Bool {
  probe.sender == other.receiver
    and probe.receiver == other.sender
    and probe.links == other.links.reversed()
}

// These are the same probes, with some or none of them turned round.
pub spec fn is_turning_of(turned: [Probe], probes: [Probe]) -> Bool {
  turned.size == probes.size
    and every at, probe in probes { turned[at] == probe or is_reverse_of(turned[at], probe) }
}

// The station could send one more probe, and leave every station within its allowance.
spec fn has_room_for(station: Int, probes: [Probe], allowances: [Allowance]) -> Bool {
  within_allowances(probes, allowances)
    and allowances.get(station) is some(allowance)
    and probes.count(probe => probe.sender == station) < allowance
}

pub spec fn can_afford_another(station: Int, probes: [Probe], allowances: [Allowance]) -> Bool {
  any turned: List<Probe> {
    is_turning_of(turned, probes) and has_room_for(station, turned, allowances)
  }
}
