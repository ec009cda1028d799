// Networks that the tests of several modules share.
import ./network { Allowance, Link, Network }
import ./probes { Probe }
import ./sheet { Entry, Outcome }

// The places that have an allowance are stations, and the rest are routers.
pub fn network_of(allowances: [Allowance], ends: [(Size, Size)], max_hops: Int = 9) -> Network {
  place_count = max(allowances.size, ends.map(((from, to)) => max(from, to) + 1).max() else 0)
  Network {
    max_hops,
    places: List.filled_by(place_count, place => "place{place}"),
    allowances,
    links: List.filled_by(ends.size, at => Link {
      name: "link{at}",
      from: ends[at].0,
      to: ends[at].1,
    }),
  }
}

// Stations 0, 1 and 2 each have a link, with the same number, to one router.
pub fn star(allowances: [Allowance]) -> Network { network_of(allowances, [(0, 3), (1, 3), (2, 3)]) }

pub fn probe(sender: Size, receiver: Size, links: [Size]) -> Probe {
  Probe { sender, receiver, links }
}

// For the tests that don't look at a probe's ends.
pub fn entry(outcome: Outcome, links: [Size]) -> Entry {
  Entry { probe: probe(0, 1, links), outcome }
}
