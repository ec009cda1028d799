// Exchanges a station's probes for its other paths, where the allowances leave no room to add any.
import ./diagnosis { keeps_apart, outcome_count }
import ./probes { Probe }

// No station could add a row to the table by exchanging one of its probes for another of its paths,
// without confusing two failures that `reference` tells apart.
pub spec fn leaves_no_better_exchange(
  probes: [Probe],
  paths: [Probe],
  reference: [Probe],
  link_count: Size,
) -> Bool {
  every at, probe in probes {
    every path in paths {
      exchanged = probes.with_item_at(at, path)
      if path.sender == probe.sender and keeps_apart(exchanged, reference, link_count) {
        outcome_count(exchanged, link_count) <= outcome_count(probes, link_count)
      }
    }
  }
}
