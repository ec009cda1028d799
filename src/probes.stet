// Probes, and the rules that any selection of them has to keep.
import ./network { Allowance, Network }

// A test packet that one station sends to another. It fails if any of its links has failed.
pub data Probe { sender: Size, receiver: Size, links: List<Size> }

pub spec fn Probe.crosses(self, link: Int) -> Bool {
  any own in @links { own == link }
}

// Returns true if the probe follows the network's links from one station to another, visits no
// place twice, and isn't too long.
pub fn Probe.is_route_in(self, network: Network) -> Bool {
  claim if result {
    every number in @links { number < network.links.size }
  }

  if max(@sender, @receiver) >= network.allowances.size { return false }
  if not 1 <= @links.size <= network.max_hops { return false }

  var here = @sender, visited: List<Size> = [@sender]
  for number in @links {
    link = network.links.get(number) else return false
    if here != link.from and here != link.to { return false }
    here = if here == link.from { link.to } else { link.from }
    if visited.has(here) { return false }
    visited.push(here)
  }

  here == @receiver
}

pub spec fn within_allowances(probes: [Probe], allowances: [Allowance]) -> Bool {
  every station in 0..allowances.size {
    probes.count(probe => probe.sender == station) <= allowances[station]
  }
}

// Returns how many more probes each station may send, which is negative if it sends too many.
pub fn spare_allowances(probes: [Probe], allowances: [Allowance]) -> List<Int> {
  claim result.size == allowances.size
  claim every station in 0..allowances.size {
    result[station] == allowances[station] - probes.count(probe => probe.sender == station)
  }

  List.filled_by(allowances.size, station => {
    allowances[station] - probes.count(probe => probe.sender == station)
  })
}

pub fn hop_count(probes: [Probe]) -> Int { probes.sum(probe => probe.links.size) }
