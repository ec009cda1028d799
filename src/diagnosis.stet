// Writes a night's diagnosis as text: what was found, and the follow-ups.
import ./findings { Findings, State }
import ./labels { label, row_suspects }
import ./network { Network }
import ./probe_list
import ./probes { Probe }

pub fn write(network: Network, findings: Findings) -> Text {
  Findings { states, strays, single_failures } = findings
  row = if single_failures.is_empty() { "no row" } else { row_suspects(network, single_failures) }
  "up: {states.count(state => state == :up)} of {states.size}\n"
    + list_line("down", links_that_are(:down, states, network))
    + list_line("suspect", links_that_are(:suspect, states, network))
    + list_line("unchecked", links_that_are(:unchecked, states, network))
    + list_line("stray", strays.map(at => "{at + 1}"))
    + "table: {row}\n"
}

// Returns what comes after a diagnosis, for a sheet with this many probes.
pub fn write_follow_ups(network: Network, follow_ups: [Probe], sheet_size: Size) -> Text {
  if follow_ups.is_empty() { "" } else { "\n" + probe_list.write(network, follow_ups, sheet_size) }
}

fn links_that_are(wanted: State, states: [State], network: Network) -> List<Text> {
  claim result == range_list(0, states.size)
    .filter(link => states[link] == wanted)
    .map(link => label(network.links[link].name))

  var labels = List<Text>()
  for link, state in states {
    if state == wanted { labels.push(label(network.links[link].name)) }
  }

  labels
}

fn list_line(title: Str, items: [Text]) -> Text {
  if items.is_empty() { "" } else { "{title}: {items.join(", ")}\n" }
}
