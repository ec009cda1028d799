// Writes the probe list, the table of suspects and both costs, as text.
import json
import unicode
import ./diagnosis { suspect_table }
import ./network { Network }
import ./probes { Probe, hop_count }

pub fn write(network: Network, old_selection: [Probe], selection: [Probe]) -> Text {
  // The table refers to probes by their numbers, so both have to use this one order.
  listed = selection.sorted_by(probe => (probe.sender, probe.receiver))
  sections = [
    probe_list(network, listed),
    suspects(network, listed),
    costs(network, old_selection, listed),
  ]

  sections.join("\n")
}

fn probe_list(network: Network, probes: [Probe]) -> Text {
  var rows: List<List<Text>> = [["probe", "sender", "receiver", "links"]]
  for at, probe in probes {
    sender = label(network.places[probe.sender])
    receiver = label(network.places[probe.receiver])
    links = probe.links.map(link => label(network.links[link].name))
    rows.push(["{at + 1}", sender, receiver, links.join(", ")])
  }

  unicode.format_table(rows, [])
}

fn suspects(network: Network, probes: [Probe]) -> Text {
  var text = "failed probes -> suspect links\n"
  for row in suspect_table(probes, network.links.size).entry_list().sorted_by(row => row.key) {
    failed = if row.key.is_empty() { "none" } else { row.key.map(at => "{at + 1}").join(", ") }
    warning = if row.value.size > 1 { "ambiguous: " } else { "" }
    names = row.value.map(failure => failure_label(network, failure))
    text.add("{failed} -> {warning}{names.join(", ")}\n")
  }

  text
}

fn costs(network: Network, old_selection: [Probe], selection: [Probe]) -> Text {
  header: List<Text> = ["cost", "probes", "hops", "links pinpointed"]
  old_row = cost_row("old", old_selection, network.links.size)
  new_row = cost_row("new", selection, network.links.size)
  unicode.format_table([header, old_row, new_row], [])
}

fn cost_row(title: Str, probes: [Probe], link_count: Size) -> List<Text> {
  rows = suspect_table(probes, link_count)
  pinpointed = rows.count((failed, failures) => not failed.is_empty() and failures.size == 1)
  [title, "{probes.size}", "{hop_count(probes)}", "{pinpointed} of {link_count}"]
}

fn failure_label(network: Network, failure: Size) -> Text {
  if failure == network.links.size { "no failure" } else { label(network.links[failure].name) }
}

fn is_separator(char: Char) -> Bool { char.is_space() or char is ',' | ':' | '"' }

// Quotes a name that could be read as two names, or as the report's own words.
fn label(name: Str) -> Text {
  if name.char_list().any(is_separator) { json.quote(name) } else { name }
}
