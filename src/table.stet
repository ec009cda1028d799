// A plan's table: what a selection of probes reveals about a single failed link.
//
// A failure is known by its link's number. The number after the last link's, `link_count`, stands
// for "no failure". No probe crosses it, so noticing a link's failure is the same as telling it
// apart from that one.
part proofs/table

import ./probes { Probe, has_no_repeats }

// The positions of the probes that fail, in rising order.
pub type Signature = List<Size>

pub spec fn signature_of(probes: [Probe], failure: Int) -> [Int] {
  claim every at in result { 0 <= at < probes.size and probes[at].crosses(failure) }
  claim every at, probe in probes {
    if probe.crosses(failure) { result.has(at) }
  }

  last = probes.last() else return []
  earlier = signature_of(probes[..probes.size - 1], failure)
  if last.crosses(failure) { earlier + [probes.size - 1] } else { earlier }
}

pub spec fn tells_apart(probes: [Probe], a: Int, b: Int) -> Bool {
  any probe in probes { probe.crosses(a) != probe.crosses(b) }
}

// No lower failure looks like this one.
spec fn is_first_of_its_kind(probes: [Probe], failure: Int) -> Bool {
  every lower in 0..failure { tells_apart(probes, lower, failure) }
}

// The table has a row for each set of failed probes that can occur.
pub spec fn row_count(probes: [Probe], link_count: Size) -> Int {
  claim 0 <= result <= link_count + 1

  range_list(0, link_count + 1).count(failure => is_first_of_its_kind(probes, failure))
}

pub proof fn signatures_differ_if_told_apart(probes: [Probe], a: Int, b: Int) {
  claim (signature_of(probes, a) != signature_of(probes, b)) == tells_apart(probes, a, b)

  if probes.size > 0 {
    signatures_differ_if_told_apart(probes[..probes.size - 1], a, b)
  }
}

// Returns each failure's signature.
pub fn signatures(probes: [Probe], link_count: Size) -> List<Signature> {
  claim result.size == link_count + 1
  claim every failure in 0..=link_count { result[failure] == signature_of(probes, failure) }

  var found = List.filled(link_count + 1, Signature())
  for at, probe in probes {
    invariant every failure in 0..=link_count {
      found[failure] == signature_of(probes[..at], failure)
    }

    spec before = found
    for hop, link in probe.links {
      invariant every failure in 0..=link_count {
        found[failure]
          == if any own in probe.links[..hop] { own == failure } {
            before[failure] + [at]
          } else {
            before[failure]
          }
      }

      found[link].push_unique(at)
    }
  }

  found
}

// Maps each set of failed probes that can occur to the failures that cause it.
pub fn suspect_table(probes: [Probe], link_count: Size) -> Map<Signature, List<Size>> {
  // Whichever link fails, there's a row for the probes that then fail.
  claim every failure in 0..=link_count {
    any failed, suspects in result {
      failed == signature_of(probes, failure) and suspects.has(failure)
    }
  }

  // A row has only failures that would cause it.
  claim every failed, suspects in result {
    suspects.size > 0 and every failure in suspects {
      failure <= link_count and signature_of(probes, failure) == failed
    }
  }

  // It has each of them once, in order.
  claim every _, suspects in result { has_no_repeats(suspects) }
  claim every failed, suspects in result {
    suspects
      == range_list(0, link_count + 1).filter(failure => signature_of(probes, failure) == failed)
  }

  // Two failures share a row exactly when no probe tells them apart.
  claim every _, suspects in result {
    every a in suspects {
      every b in 0..=link_count { suspects.has(b) == not tells_apart(probes, a, b) }
    }
  }

  claim result.size == row_count(probes, link_count)

  found = signatures(probes, link_count)
  failures: List<Size> = List.filled_by(link_count + 1, failure => failure)
  prove every a in 0..=link_count {
    every b in 0..=link_count { (found[a] != found[b]) == tells_apart(probes, a, b) }
  } by {
    signatures_differ_if_told_apart(probes, a, b)
  }

  rows = failures.group_by(failure => found[failure])
  prove failures == range_list(0, link_count + 1)
  prove every failed, suspects in rows {
    suspects == failures.filter(failure => signature_of(probes, failure) == failed)
  } by {
    filter_same(
      failures,
      failure => found[failure] == failed,
      failure => signature_of(probes, failure) == failed,
    )
  }

  proof one_row_for_each_signature(probes, link_count, found, rows.keys())
  rows
}

pub fn count_rows(probes: [Probe], link_count: Size) -> Int {
  claim result == row_count(probes, link_count)

  suspect_table(probes, link_count).size
}

// `probes` can tell apart any two failures that `reference` can.
pub spec fn keeps_apart(probes: [Probe], reference: [Probe], link_count: Int) -> Bool {
  every a in 0..=link_count {
    every b in 0..=link_count {
      if tells_apart(reference, a, b) { tells_apart(probes, a, b) }
    }
  }
}

// `probes` tells apart two failures that look alike to `reference`.
pub spec fn tells_more_apart(probes: [Probe], reference: [Probe], link_count: Int) -> Bool {
  any a in 0..=link_count {
    any b in 0..=link_count {
      tells_apart(probes, a, b) and not tells_apart(reference, a, b)
    }
  }
}

pub fn can_replace(probes: [Probe], reference: [Probe], link_count: Size) -> Bool {
  claim result == keeps_apart(probes, reference, link_count)

  ours = signatures(probes, link_count)
  theirs = signatures(reference, link_count)
  prove every a in 0..=link_count {
    every b in 0..=link_count { (ours[a] != ours[b]) == tells_apart(probes, a, b) }
  } by {
    signatures_differ_if_told_apart(probes, a, b)
  }

  // The same lemma applies to `reference`.
  prove every a in 0..=link_count {
    every b in 0..=link_count { (theirs[a] != theirs[b]) == tells_apart(reference, a, b) }
  } by {
    signatures_differ_if_told_apart(reference, a, b)
  }

  // Each failure has to look to `reference` like the first one that looks the same to `probes`.
  var first_with = Map<Signature, Size>()
  for failure in 0..link_count + 1 {
    invariant every signature, first in first_with { first < failure and ours[first] == signature }
    invariant every done in 0..failure {
      first_with.get(ours[done]) is some(first) and theirs[first] == theirs[done]
    }

    first = first_with.get_or_insert(ours[failure], failure)
    if theirs[first] != theirs[failure] { return false }
  }

  true
}
