// Excuses a station from sending for a night, by having its probes' receivers send them instead.
import system { unquoted_line }
import ./network { NameIndex, Network }
import ./probes { Probe, spare_allowances }

pub type Refusal = unknown_station(Text) | over_allowance(station: Text, receiver: Text)

// Quoting would cut a long name short, and respell a backslash or a double quote.
pub Refusal is Shown {
  fn text(self) -> LogLine {
    match self {
      :unknown_station(name) => "can't excuse {unquoted_line(name)}: no station has that name"
      :over_allowance(station, receiver) => "can't excuse {unquoted_line(station)}: {unquoted_line(receiver)} would go over its allowance"
    }
  }
}

// Returns the station that the command line names, if it has a name at all.
pub fn find_station(argument: Text?, network: Network) -> Size? {
  typed = try argument

  // Some private-use characters arrive escaped, and a name may have them.
  name = system.raw_name_bytes(typed).into_text() else fail Refusal.unknown_station(typed)
  if NameIndex(network.places).find(name) is some(place) and place < network.allowances.size {
    return place
  }

  fail Refusal.unknown_station(name)
}

// Turns the excused station's probes round, and leaves every probe in its place.
pub fn hand_over(probes: [Probe], excused: Size?, network: Network) -> List<Probe> {
  station = excused else return probes
  turned = probes.map(probe => if probe.sender == station { probe.turned_round() } else { probe })
  if spare_allowances(turned, network.allowances).find_where(spare => spare < 0) is some(receiver) {
    fail Refusal.over_allowance(network.places[station], network.places[receiver])
  }

  turned
}
