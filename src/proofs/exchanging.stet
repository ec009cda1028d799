// Why two counts of rows show whether an exchange gains a row, and whether it loses a pair.
part of exchanging

proof fn an_exchange_is_one_more_probe(
  groups: Groups,
  probes: [Probe],
  at: Int,
  path: Probe,
  link_count: Size,
) {
  require 0 <= at < probes.size, groups.describes(probes[..at] + probes[at + 1..], link_count)
  claim groups.rows_with(path) == row_count(probes.with_item_at(at, path), link_count)

  a_cut_adds_one_row(groups, probes[..at] + probes[at + 1..], path, link_count)
}

proof fn a_lost_pair_would_add_a_row(
  with_reference: Groups,
  probes: [Probe],
  at: Int,
  path: Probe,
  reference: [Probe],
  link_count: Size,
) {
  require 0 <= at < probes.size
  require with_reference.describes(probes[..at] + probes[at + 1..] + reference, link_count)

  spec exchanged = probes.with_item_at(at, path)
  claim keeps_apart(exchanged, reference, link_count)
    == (with_reference.rows_with(path) == row_count(exchanged, link_count))

  others = probes[..at] + probes[at + 1..]
  a_cut_adds_one_row(with_reference, others + reference, path, link_count)

  // With the reference added, a pair is told apart if either of the two tells it apart.
  prove every a: Int {
    every b: Int {
      tells_apart(others + reference + [path], a, b)
        == (tells_apart(exchanged, a, b) or tells_apart(reference, a, b))
    }
  }

  rows_grow(others + reference + [path], exchanged, link_count)
}

proof fn only_a_split_adds_a_row(probes: [Probe], at: Int, path: Probe, link_count: Size) {
  require 0 <= at < probes.size, not splits(path, probes, link_count)
  claim row_count(probes.with_item_at(at, path), link_count) <= row_count(probes, link_count)

  rows_grow(probes, probes.with_item_at(at, path), link_count)
}
