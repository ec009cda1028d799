// Probes, and the rules that any selection of them has to keep.
import ./network { Allowance, Network }

// A test packet that one station sends to another. It fails if any of its links has failed.
pub data Probe { sender: Size, receiver: Size, links: List<Size> }

pub spec fn Probe.crosses(self, link: Int) -> Bool {
  any own in @links { own == link }
}

pub spec fn is_watched(probes: [Probe], link: Int) -> Bool {
  any probe in probes { probe.crosses(link) }
}

pub spec fn Probe.is_reverse_of(self, other: Probe) -> Bool {
  @sender == other.receiver and @receiver == other.sender and @links == other.links.reversed()
}

pub fn Probe.turned_round(self) -> Probe {
  Probe { sender: @receiver, receiver: @sender, links: @links.reversed() }
}

// The network has a link with this number between the two places.
spec fn joins(network: Network, number: Int, a: Int, b: Int) -> Bool {
  network.links.get(number) is some(link)
    and ((link.from == a and link.to == b) or (link.from == b and link.to == a))
}

// These places run from the sender to the receiver, and each link leads from one to the next.
spec fn Probe.travels(self, stops: [Int], network: Network) -> Bool {
  stops.size == @links.size + 1
    and stops[0] == @sender
    and stops[@links.size] == @receiver
    and every hop, number in @links { joins(network, number, stops[hop], stops[hop + 1]) }
}

pub spec fn has_no_repeats(numbers: [Int]) -> Bool {
  every later in 0..numbers.size {
    every earlier in 0..later { numbers[earlier] != numbers[later] }
  }
}

// The probe follows the network's links from one station to another, visits no place twice, and
// isn't too long.
pub spec fn Probe.is_possible_in(self, network: Network) -> Bool {
  @sender < network.allowances.size
    and @receiver < network.allowances.size
    and @sender != @receiver
    and @links.size <= network.max_hops
    and any stops: List<Size> { @travels(stops, network) and has_no_repeats(stops) }
}

// The probe crosses only links that exist, and none of them twice.
pub spec fn Probe.has_distinct_links(self, link_count: Int) -> Bool {
  has_no_repeats(@links) and every link in @links { link < link_count }
}

pub proof fn routes_repeat_no_link(probe: Probe, network: Network) {
  require probe.is_possible_in(network)
  claim probe.has_distinct_links(network.links.size)
}

pub proof fn routes_run_both_ways(turned: Probe, probe: Probe, network: Network) {
  require turned.is_reverse_of(probe), probe.is_possible_in(network)
  claim turned.is_possible_in(network)

  prove every stops: List<Size> {
    if probe.travels(stops, network) and has_no_repeats(stops) { turned.is_possible_in(network) }
  } by {
    prove turned.travels(stops.reversed(), network) and has_no_repeats(stops.reversed())
  }
}

pub fn Probe.is_route_in(self, network: Network) -> Bool {
  claim result == @is_possible_in(network)

  if max(@sender, @receiver) >= network.allowances.size { return false }
  if not 1 <= @links.size <= network.max_hops { return false }

  var here = @sender, visited: List<Size> = [@sender]
  for hop, number in @links {
    invariant visited.size == hop + 1 and visited[0] == @sender and visited[hop] == here
    invariant has_no_repeats(visited)
    invariant every done in 0..hop {
      joins(network, @links[done], visited[done], visited[done + 1])
    }

    // The links leave no choice of places, so if this walk goes wrong, no other would do.
    invariant every stops: List<Size> {
      if @travels(stops, network) {
        every at in 0..=hop { stops[at] == visited[at] }
      }
    }

    link = network.links.get(number) else return false
    if here != link.from and here != link.to { return false }
    here = if here == link.from { link.to } else { link.from }
    if visited.has(here) { return false }
    visited.push(here)
  }

  here == @receiver
}

pub spec fn within_allowances(probes: [Probe], allowances: [Allowance]) -> Bool {
  every station in 0..allowances.size {
    probes.count(probe => probe.sender == station) <= allowances[station]
  }
}

// Returns how many more probes each station may send, which is negative if it sends too many.
pub fn spare_allowances(probes: [Probe], allowances: [Allowance]) -> List<Int> {
  claim result.size == allowances.size
  claim every station in 0..allowances.size {
    result[station] == allowances[station] - probes.count(probe => probe.sender == station)
  }

  var spare = allowances.map(allowance => Int(allowance))
  for probe in probes { spare[probe.sender] -= 1 }
  spare
}

pub fn hop_count(probes: [Probe]) -> Int { probes.sum(probe => probe.links.size) }
