// The numbered list of probes that begins a report, and that gives a diagnosis's follow-ups.
import unicode
import ./labels { label }
import ./network { Network }
import ./probes { Probe }

// The numbers go on from those of `earlier` other probes.
pub fn write(network: Network, probes: [Probe], earlier: Size) -> Text {
  claim result == unicode.format_table(probe_cells(network, probes, earlier), [])

  unicode.format_table(probe_cells(network, probes, earlier), [])
}

fn probe_cells(network: Network, probes: [Probe], earlier: Size) -> List<List<Text>> {
  // Below the header, each probe has one line, and their numbers count from `earlier + 1`.
  claim result.size == probes.size + 1
  claim every number in 1..=probes.size {
    probe = probes[number - 1]
    result[number] is [digits, sender, receiver, links]
      and parsed_int(digits) == earlier + number
      and sender == label(network.places[probe.sender])
      and receiver == label(network.places[probe.receiver])
      and links == probe.links.map(link => label(network.links[link].name)).join(", ")
  }

  var rows: List<List<Text>> = [["probe", "sender", "receiver", "links"]]
  for at, probe in probes {
    sender = label(network.places[probe.sender])
    receiver = label(network.places[probe.receiver])
    links = probe.links.map(link => label(network.links[link].name))
    rows.push(["{earlier + at + 1}", sender, receiver, links.join(", ")])
  }

  rows
}
