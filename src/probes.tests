import ./samples { network_of, probe, star }

test "a route follows links from one station to another" {
  network = star([1, 1, 1])
  expect probe(0, 2, [0, 2]).is_route_in(network) and probe(2, 0, [2, 0]).is_route_in(network)
  expect not probe(0, 2, [2, 0]).is_route_in(network)
  expect not probe(0, 1, [0, 2]).is_route_in(network)
  expect not probe(0, 2, [0, 7]).is_route_in(network)
  expect not probe(0, 3, [0]).is_route_in(network) and not probe(3, 0, [0]).is_route_in(network)
}

test "a route isn't empty or too long, and has no loop" {
  ring: List<(Size, Size)> = [(0, 1), (1, 2), (2, 0)]
  expect probe(0, 2, [0, 1]).is_route_in(network_of([1, 1, 1], ring, max_hops: 2))
  expect not probe(0, 2, [0, 1]).is_route_in(network_of([1, 1, 1], ring, max_hops: 1))
  expect not probe(0, 0, []).is_route_in(network_of([1, 1, 1], ring))
  expect not probe(0, 1, [0, 1, 2, 0]).is_route_in(network_of([1, 1, 1], ring))
}

test "only the sender pays for a probe" {
  probes = [probe(0, 1, [0, 1]), probe(0, 2, [0, 2]), probe(1, 2, [1, 2])]
  expect spare_allowances(probes, [1, 3, 0]) == [-1, 2, 0]
}
