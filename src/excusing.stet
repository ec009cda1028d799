// Excuses a station from sending for a night, by having its probes' receivers send them instead.
import system { unquoted_line }
import ./network { NameIndex, Network, is_named }
import ./probes { Probe, spare_allowances, within_allowances }
import ./turning { is_turning_of, turning_keeps_the_routes }

pub type Refusal = unknown_station(Text) | over_allowance(station: Text, receiver: Text)

// Quoting would cut a long name short, and respell a backslash or a double quote.
pub Refusal is Shown {
  fn text(self) -> LogLine {
    match self {
      :unknown_station(name) => "can't excuse {unquoted_line(name)}: no station has that name"
      :over_allowance(station, receiver) => {
        reason: LogLine = "{unquoted_line(receiver)} would go over its allowance"
        "can't excuse {unquoted_line(station)}: {reason}"
      }
    }
  }
}

spec fn names(argument: Text, place: Int, network: Network) -> Bool {
  system.raw_name_bytes(argument).utf8() is some(name) and is_named(network.places, place, name)
}

// Returns the station that --excuse names, or none if the option wasn't given.
pub fn find_station(argument: Text?, network: Network) -> Size? {
  claim if argument is none { succeeds and result is none }

  // It's refused exactly when no station has the name, and otherwise the result is that station.
  claim if argument is some(typed) {
    succeeds == any station in 0..network.allowances.size { names(typed, station, network) }
  }

  claim if succeeds and argument is some(typed) {
    result is some(station) and station < network.allowances.size and names(typed, station, network)
  }

  typed = try argument

  // Some private-use characters arrive escaped, and a name may have them.
  name = system.raw_name_bytes(typed).into_text() else fail Refusal.unknown_station(typed)
  stations = NameIndex(network.places[..network.allowances.size])
  station = stations.find(name) else fail Refusal.unknown_station(name)
  station
}

spec fn sender_without(excused: Int, probe: Probe) -> Int {
  if probe.sender == excused { probe.receiver } else { probe.sender }
}

// Turns the excused station's probes round, and leaves every probe in its place.
pub fn hand_over(probes: [Probe], excused: Size?, network: Network) -> List<Probe> {
  proved require within_allowances(probes, network.allowances)
  proved require every probe in probes { probe.is_possible_in(network) }
  claim if excused is none { succeeds and result == probes }
  claim if succeeds { is_turning_of(result, probes) }
  claim if succeeds {
    every at, probe in probes {
      if probe.sender == excused { result[at].is_reverse_of(probe) } else { result[at] == probe }
    }
  }

  // It's refused exactly when some station would then have more probes than its allowance.
  claim if excused is some(station) {
    succeeds == every other, allowance in network.allowances {
      probes.count(probe => sender_without(station, probe) == other) <= allowance
    }
  }

  claim if succeeds { within_allowances(result, network.allowances) }
  claim if succeeds {
    every probe in result { probe.sender != excused and probe.is_possible_in(network) }
  }

  station = excused else return probes
  turned = probes.map(probe => if probe.sender == station { probe.turned_round() } else { probe })
  if spare_allowances(turned, network.allowances).find_where(spare => spare < 0) is some(receiver) {
    fail Refusal.over_allowance(network.places[station], network.places[receiver])
  }

  proof turning_keeps_the_routes(turned, probes, network)
  turned
}
