// Removes the probes that the others have made unnecessary.
import ./probes { Probe, within_allowances }
import ./table { Signature, can_replace, keeps_apart, signatures }

spec fn only_one_tells_apart(probes: [Probe], at: Int, a: Int, b: Int) -> Bool {
  every other, probe in probes { (probe.crosses(a) != probe.crosses(b)) == (other == at) }
}

// There are two failures that only the probe at this position tells apart.
spec fn is_needed(probes: [Probe], at: Int, link_count: Int) -> Bool {
  any a in 0..=link_count {
    any b in 0..=link_count { only_one_tells_apart(probes, at, a, b) }
  }
}

proof fn still_needed(probes: [Probe], others: [Probe], gone: Int, at: Int, link_count: Int) {
  require 0 <= gone < probes.size, others == probes[..gone] + probes[gone + 1..]
  require 0 <= at < others.size, is_needed(probes, if at < gone { at } else { at + 1 }, link_count)
  claim is_needed(others, at, link_count)
}

pub spec fn is_pruned(probes: [Probe], link_count: Int) -> Bool {
  every at in 0..probes.size { is_needed(probes, at, link_count) }
}

// Says, for each probe, whether two failures' signatures differ by that probe alone.
fn needed_probes(probes: [Probe], link_count: Size) -> List<Bool> {
  claim result.size == probes.size
  claim every at in 0..probes.size {
    if result[at] { is_needed(probes, at, link_count) }
  }

  found = signatures(probes, link_count)
  row_keys = Set<Signature>.of(found)
  prove every at in 0..probes.size {
    every a in probes[at].links {
      every b in 0..=link_count {
        if a <= link_count and found[b] == found[a].filter(other => other != at) {
          only_one_tells_apart(probes, at, a, b)
        }
      }
    }
  }

  List.filled_by(probes.size, at => {
    probes[at].links.any(link => row_keys.has(found[link].filter(other => other != at)))
  })
}

pub fn prune(edit probes: List<Probe>, link_count: Size) {
  claim keeps_apart(probes, old probes, link_count)
  claim is_pruned(probes, link_count)
  claim probes.size <= (old probes).size
  claim every probe in probes { (old probes).has(probe) }
  claim every station: Int {
    probes.count(probe => probe.sender == station)
      <= (old probes).count(probe => probe.sender == station)
  }

  // Long probes cost the most, so they get the first chance to go. One pass is enough, since a
  // probe that's needed is still needed after others have gone.
  probes.sort_by(probe => probe.links.size)
  needed = needed_probes(probes, link_count)
  for at in reverse 0..probes.size {
    invariant every later in at..probes.size { is_needed(probes, later, link_count) }
    invariant every earlier in 0..at {
      if needed[earlier] { is_needed(probes, earlier, link_count) }
    }

    // Trying without a probe is slow, and most are needed from the start.
    if needed[at] { continue }

    var others = probes
    others.remove(at)
    prove every later in at..others.size { is_needed(others, later, link_count) } by {
      still_needed(probes, others, at, later, link_count)
    }

    prove every earlier in 0..at {
      if needed[earlier] { is_needed(others, earlier, link_count) }
    } by {
      still_needed(probes, others, at, earlier, link_count)
    }

    if can_replace(others, probes, link_count) { probes = others }
  }
}
