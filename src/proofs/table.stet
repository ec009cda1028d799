// Why `row_count` is the size of the table, and shows which of two selections tells more apart.
part of table

// Returns the lowest failure that looks like this one.
spec fn first_look_alike(probes: [Probe], failure: Int) -> Int {
  decreases max(failure, 0)
  claim min(failure, 0) <= result <= failure
  claim is_first_of_its_kind(probes, result) and not tells_apart(probes, result, failure)

  if failure <= 0 { return failure }
  earlier = range_list(0, failure).find_where(other => not tells_apart(probes, other, failure))
    else return failure
  first_look_alike(probes, earlier)
}

// The failures that are the first of their kind to `probes`, but not to `reference`.
pub spec fn new_firsts(probes: [Probe], reference: [Probe], link_count: Size) -> [Int] {
  claim result.all_distinct(failure => failure)
  claim every failure in result {
    0 <= failure <= link_count
      and is_first_of_its_kind(probes, failure)
      and not is_first_of_its_kind(reference, failure)
  }

  range_list(0, link_count + 1).filter(
    failure => is_first_of_its_kind(probes, failure)
      and not is_first_of_its_kind(reference, failure)
  )
}

pub proof fn rows_grow_by_new_firsts(probes: [Probe], reference: [Probe], link_count: Size) {
  require keeps_apart(probes, reference, link_count)
  claim row_count(probes, link_count)
    == row_count(reference, link_count) + new_firsts(probes, reference, link_count).size
}

pub proof fn a_new_pair_has_a_new_first(
  probes: [Probe],
  reference: [Probe],
  a: Int,
  b: Int,
  link_count: Size,
) {
  require keeps_apart(probes, reference, link_count), 0 <= a <= link_count, 0 <= b <= link_count
  require tells_apart(probes, a, b), not tells_apart(reference, a, b)
  claim any first in new_firsts(probes, reference, link_count) {
    not tells_apart(reference, first, a)
  }

  low = min(first_look_alike(probes, a), first_look_alike(probes, b))
  high = max(first_look_alike(probes, a), first_look_alike(probes, b))
  prove low < high and not tells_apart(reference, low, high)
  prove range_list(0, link_count + 1)[high] == high
  prove new_firsts(probes, reference, link_count).has(high)
}

pub proof fn rows_grow(probes: [Probe], reference: [Probe], link_count: Size) {
  require keeps_apart(probes, reference, link_count)
  claim row_count(probes, link_count) >= row_count(reference, link_count)
  claim (row_count(probes, link_count) > row_count(reference, link_count))
    == tells_more_apart(probes, reference, link_count)

  rows_grow_by_new_firsts(probes, reference, link_count)
  prove every a in 0..=link_count {
    every b in 0..=link_count {
      if tells_apart(probes, a, b) and not tells_apart(reference, a, b) {
        new_firsts(probes, reference, link_count).size > 0
      }
    }
  } by {
    a_new_pair_has_a_new_first(probes, reference, a, b, link_count)
  }
}

proof fn one_row_for_each_signature(
  probes: [Probe],
  link_count: Size,
  found: [Signature],
  keys: [Signature],
) {
  require found.size == link_count + 1, keys.all_distinct(key => key)
  require every key in keys { found.has(key) }
  require every signature in found { keys.has(signature) }
  require every a in 0..=link_count {
    every b in 0..=link_count { (found[a] != found[b]) == tells_apart(probes, a, b) }
  }

  claim keys.size == row_count(probes, link_count)

  firsts = range_list(0, link_count + 1).filter(failure => is_first_of_its_kind(probes, failure))
  prove firsts.all_distinct(failure => failure)
  theirs = firsts.map(failure => found[failure])
  prove every failure in 0..=link_count { theirs.has(found[failure]) } by {
    first = first_look_alike(probes, failure)
    prove range_list(0, link_count + 1)[first] == first
    prove firsts.has(first)
  }

  pigeonhole(theirs, key => key, keys)
  pigeonhole(keys, key => key, theirs)
}
