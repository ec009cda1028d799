// Why the findings can be trusted: they're true of the links, and agree with the report's table.
part of findings

// The results are those that the broken links would give, but for one probe that may have been
// lost by chance. If none was, `lost` is any number that's not a position on the sheet.
spec fn could_come_from(entries: [Entry], broken: [Int], lost: Int) -> Bool {
  every at, entry in entries {
    meets_a_break = any link in broken { entry.probe.crosses(link) }
    match entry.outcome {
      :ok => not meets_a_break
      :failed => meets_a_break or at == lost
      :pending => true
    }
  }
}

pub proof fn no_link_is_misjudged(
  entries: [Entry],
  link_count: Size,
  broken: [Int],
  lost: Int,
  link: Size,
) {
  require every entry in entries { entry.probe.has_distinct_links(link_count) }
  require could_come_from(entries, broken, lost), link < link_count
  claim if Findings.new(entries, link_count) returns found {
    if broken.has(link) { found.states[link] != :up } else { found.states[link] != :down }
  }

  if not broken.has(link) {
    // A probe that really met a break has that break among its open links.
    prove every at, entry in entries {
      if blames_only(entry, link, entries) { at == lost }
    }

    only_the_lost_probe_blames(entries, entries.size, link, lost)
  }
}

proof fn only_the_lost_probe_blames(entries: [Entry], size: Int, link: Int, lost: Int) {
  require 0 <= size <= entries.size
  require every at, entry in entries {
    if blames_only(entry, link, entries) { at == lost }
  }

  claim entries[..size].count(entry => blames_only(entry, link, entries))
    <= if size > lost { 1 } else { 0 }

  if size > 0 { only_the_lost_probe_blames(entries, size - 1, link, lost) }
}

// The positions of the failed probes, in rising order.
spec fn failed_positions(entries: [Entry]) -> [Int] {
  claim every at in result { 0 <= at < entries.size }

  last = entries.last() else return []
  earlier = failed_positions(entries[..entries.size - 1])
  if last.outcome == :failed { earlier + [entries.size - 1] } else { earlier }
}

// The sheet has these probes, in this order, and none is pending.
spec fn answers(entries: [Entry], probes: [Probe]) -> Bool {
  entries.size == probes.size
    and every at, entry in entries { entry.probe == probes[at] and entry.outcome != :pending }
}

pub proof fn single_failures_are_the_tables_row(
  entries: [Entry],
  probes: [Probe],
  link_count: Size,
) {
  require answers(entries, probes)
  require every entry in entries { entry.probe.has_distinct_links(link_count) }
  claim if Findings.new(entries, link_count) returns found {
    if suspect_table(probes, link_count) returns rows {
      (every failed, suspects in rows {
        if failed == failed_positions(entries) { found.single_failures == suspects }
      })
        and (found.single_failures.is_empty()
          or any failed, _ in rows { failed == failed_positions(entries) })
    }
  }

  failures = range_list(0, link_count + 1)
  prove every failure in failures {
    explains(failure, entries) == (signature_of(probes, failure) == failed_positions(entries))
  } by {
    a_signature_explains(entries, probes, failure)
  }

  filter_same(
    failures,
    failure => explains(failure, entries),
    failure => signature_of(probes, failure) == failed_positions(entries),
  )
}

proof fn a_signature_explains(entries: [Entry], probes: [Probe], failure: Int) {
  require answers(entries, probes)
  claim explains(failure, entries) == (signature_of(probes, failure) == failed_positions(entries))

  if entries.size > 0 {
    a_signature_explains(entries[..entries.size - 1], probes[..probes.size - 1], failure)
  }
}
