// Writes a plan's report as text: the probe list, the table of suspects and both costs.
part proofs/report

import unicode
import ./labels { row_suspects }
import ./network { Network }
import ./probe_list
import ./probes { Probe, has_no_repeats, hop_count }
import ./table { Signature, row_count, signature_of, suspect_table, tells_apart }
import ./turning { is_turning_of, turning_crosses_the_same_links }

// `sent` has the selection's probes as they're to be sent. Only the probe list is made from it, so
// turning one round can't change the table or the costs.
pub fn write(network: Network, old_selection: [Probe], selection: [Probe], sent: [Probe]) -> Text {
  // The table refers to probes by their numbers, so both have to use this one order.
  proved require is_turning_of(sent, in_listed_order(selection))
  claim result
    == probe_list.write(network, sent, 0)
      + "\n"
      + suspects(network, in_listed_order(selection))
      + "\n"
      + costs(network, old_selection, selection)

  sections = [
    probe_list.write(network, sent, 0),
    suspects(network, in_listed_order(selection)),
    costs(network, old_selection, selection),
  ]

  sections.join("\n")
}

pub fn in_listed_order(probes: [Probe]) -> List<Probe> {
  claim is_permutation(result, probes)

  probes.sorted_by(probe => (probe.sender, probe.receiver))
}

// `failed` has the probes' numbers as the list prints them.
data Row { failed: List<Int>, failures: List<Size> }

// These are the printed numbers of the probes that cross the link, and of no others.
spec fn are_failed_by(numbers: [Int], probes: [Probe], failure: Int) -> Bool {
  (every number in numbers { 1 <= number <= probes.size }) and every number in 1..=probes.size {
    numbers.has(number) == probes[number - 1].crosses(failure)
  }
}

fn numbered_rows(probes: [Probe], link_count: Size) -> List<Row> {
  claim every failure in 0..=link_count {
    any row in result { row.failures.has(failure) }
  }

  claim result.size == row_count(probes, link_count)
  claim every row in result {
    every failure in row.failures {
      failure <= link_count and are_failed_by(row.failed, probes, failure)
    }
  }

  claim every row in result {
    every a in row.failures {
      every b in 0..=link_count { row.failures.has(b) == not tells_apart(probes, a, b) }
    }
  }

  claim every row in result { has_no_repeats(row.failures) }

  entries = suspect_table(probes, link_count).entry_list().sorted_by(entry => entry.key)
  prove every entry in entries {
    every failure in entry.value { are_failed_by(entry.key.map(at => at + 1), probes, failure) }
  } by {
    numbering_keeps_the_probes(entry.key, probes, failure)
  }

  entries.map(entry => Row { failed: entry.key.map(at => at + 1), failures: entry.value })
}

const table_header = "failed probes -> suspect links\n"

fn suspects(network: Network, probes: [Probe]) -> Text {
  claim result
    == table_header
      + numbered_rows(probes, network.links.size).map(row => row.line(network)).join("")

  lines = numbered_rows(probes, network.links.size).map(row => row.line(network))
  table_header + lines.join("")
}

fn Row.line(self, network: Network) -> Text {
  claim result
    == (if @failed.is_empty() {
      "none"
    } else {
      @failed.map(number => signed_decimal(number)).join(", ")
    })
      + " -> "
      + row_suspects(network, @failures)
      + "\n"

  failed = if @failed.is_empty() { "none" } else { @failed.map(number => "{number}").join(", ") }
  "{failed} -> {row_suspects(network, @failures)}\n"
}

fn costs(network: Network, old_selection: [Probe], selection: [Probe]) -> Text {
  header: List<Text> = ["cost", "probes", "hops", "links pinpointed"]
  old_row = cost_row("old", old_selection, network.links.size)
  new_row = cost_row("new", selection, network.links.size)
  unicode.format_table([header, old_row, new_row], [])
}

fn cost_row(title: Str, probes: [Probe], link_count: Size) -> List<Text> {
  rows = suspect_table(probes, link_count)
  pinpointed = rows.count((failed, failures) => not failed.is_empty() and failures.size == 1)
  [title, "{probes.size}", "{hop_count(probes)}", "{pinpointed} of {link_count}"]
}
