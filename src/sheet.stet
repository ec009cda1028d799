// A sheet lists a night's probes and their results, each as one line of JSON.
import json { Json }
import system { unquoted_line }
import ./network { Name, NameIndex, Network, is_named }
import ./probes { Probe }

pub type Outcome = ok | failed | pending

pub data Entry { probe: Probe, outcome: Outcome }

data Line { sender: Name, receiver: Name, links: List<Name>, outcome: Outcome }

Line is Json { outcome as "result" }

// Returns a pending line for each probe.
pub fn write(network: Network, probes: [Probe]) -> Text {
  probes.map(probe => json.encode(Line.pending(network, probe)) + "\n").join("")
}

fn Line.pending(network: Network, probe: Probe) -> Line {
  Line {
    sender: network.places[probe.sender],
    receiver: network.places[probe.receiver],
    links: probe.links.map(link => network.links[link].name),
    outcome: :pending,
  }
}

pub type Fault = malformed(json.Error) | unknown_place(Text) | unknown_link(Text) | impossible_path

// `number` counts from 1, and counts blank lines too.
pub data WrongLine { number: Int, fault: Fault }

pub WrongLine is Shown {
  fn text(self) -> LogLine {
    match @fault {
      // json is given one line at a time, so any line that it names is its own line 1.
      :malformed(error) => "line {@number}: {unquoted_line("{error}".trim_prefix("line 1: "))}"
      :unknown_place(name) => "line {@number}: no station is named {name}"
      :unknown_link(name) => "line {@number}: no link is named {name}"
      :impossible_path =>
        "line {@number}: the links aren't a possible path from the sender to the receiver"
    }
  }
}

fn is_blank(line: [u8]) -> Bool { line.utf8() is some(text) and text.is_blank() }

spec fn Entry.matches(self, line: Line, network: Network) -> Bool {
  @outcome == line.outcome
    and is_named(network.places, @probe.sender, line.sender)
    and is_named(network.places, @probe.receiver, line.receiver)
    and @probe.links.size == line.links.size
    and every hop, name in line.links {
      is_named(network.links.map(link => link.name), @probe.links[hop], name)
    }
}

pub fn parse(source: [u8], network: Network) -> List<Entry> {
  claim if succeeds {
    every entry in result { entry.probe.is_possible_in(network) }
  }

  // Each line that isn't blank gives one entry, with that line's probe and result.
  claim if succeeds {
    filled = source.parts('\n').filter(line => not is_blank(line))
    result.size == filled.size
      and every at, entry in result { entry.matches(json.decode_strict<Line>(filled[at]), network) }
  }

  places = NameIndex(network.places)
  links = NameIndex(network.links.map(link => link.name))
  var entries = List<Entry>()
  lines = source.split('\n').list()
  for at, line in lines {
    invariant entries.size == lines[..at].count(done => not is_blank(done))
    invariant every index, entry in entries {
      entry.probe.is_possible_in(network)
        and entry.matches(
          json.decode_strict<Line>(lines[..at].filter(done => not is_blank(done))[index]),
          network,
        )
    }

    if is_blank(line) { continue }
    entry = parse_line(line, network, places, links) catch fault {
      fail WrongLine { number: at + 1, fault }
    }

    entries.push(entry)
  }

  entries
}

fn parse_line(source: [u8], network: Network, places: NameIndex, links: NameIndex) -> Entry {
  proved require places.names == network.places
  proved require links.names == network.links.map(link => link.name)
  claim if succeeds {
    result.probe.is_possible_in(network)
      and result.matches(json.decode_strict<Line>(source), network)
  }

  line = json.decode_strict<Line>(source) catch e { fail Fault.malformed(e) }
  probe = Probe {
    sender: places.find(line.sender) else fail Fault.unknown_place(line.sender),
    receiver: places.find(line.receiver) else fail Fault.unknown_place(line.receiver),
    links: line.links.map(name => links.find(name) else fail Fault.unknown_link(name)),
  }

  if not probe.is_route_in(network) { fail Fault.impossible_path }
  Entry { probe, outcome: line.outcome }
}
