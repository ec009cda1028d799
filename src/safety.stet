// What no stage of the search may give up, whatever it gains: rules 1, 2 and 4 in NOTES.md.
import ./network { Network }
import ./probes { Probe, within_allowances }
import ./table { keeps_apart }

// The probes are possible and affordable.
pub spec fn can_be_sent(probes: [Probe], network: Network) -> Bool {
  within_allowances(probes, network.allowances)
    and every probe in probes { probe.is_possible_in(network) }
}

// They also lose none of the pairs that `reference` tells apart.
pub spec fn is_safe(probes: [Probe], reference: [Probe], network: Network) -> Bool {
  can_be_sent(probes, network) and keeps_apart(probes, reference, network.links.size)
}
