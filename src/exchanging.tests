import ./old_planner
import ./samples { network_of, probe }

fn exchanged(network: Network, probes: [Probe], reference: [Probe]) -> List<Probe>? {
  with_more_rows(probes, old_planner.list_paths(network), reference, network)
}

test "a probe is exchanged only if that adds a row" {
  // Links 0 and 1 both lead from station 0 to station 1, and link 2 goes on to station 2.
  network = network_of([2, 0, 0], [(0, 1), (0, 1), (1, 2)])
  best: List<Probe> = [probe(0, 2, [1, 2]), probe(0, 2, [0, 2])]
  expect exchanged(network, [probe(0, 1, [0]), probe(0, 2, [0, 2])], []) == best
  expect exchanged(network, best, []) is none
  expect exchanged(network, [probe(0, 1, [0])], []) is none
}

test "an exchange may leave a link unwatched, unless the reference watches it" {
  network = network_of([2, 0, 0, 0, 0], [(0, 1), (1, 2), (0, 3), (1, 4)])
  probes = [probe(0, 2, [0, 1]), probe(0, 3, [2])]
  expect exchanged(network, probes, probes[..1]) == [probes[0], probe(0, 4, [0, 3])]
  expect exchanged(network, probes, probes) is none
}

test "lengthening one probe can free another to cross a new link" {
  // Station 1 can only go on to link 2 once station 0's probe tells that apart from link 1.
  network = network_of([1, 1, 0, 0], [(0, 1), (1, 2), (2, 3)], 2)
  paths = old_planner.list_paths(network)
  probes = [probe(0, 1, [0]), probe(1, 2, [1])]
  expect exchange_each(probes, :add_rows, paths, probes, network) == probes
  expect exchanged(network, probes, probes) == [probe(0, 2, [0, 1]), probe(1, 3, [1, 2])]
}

test "exchanges that lead to no more rows aren't kept" {
  // One probe gives two rows, whichever links it crosses.
  network = network_of([1, 0, 0], [(0, 1), (1, 2), (1, 2)])
  probes = [probe(0, 1, [0])]
  expect exchange_each(probes, :shorten, old_planner.list_paths(network), [], network) != probes
  expect exchanged(network, probes, []) is none
}
