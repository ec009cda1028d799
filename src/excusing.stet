// Excuses a station from sending for a night, by having its probes' receivers send them instead.
import ./network { Network }
import ./probes { Probe, spare_allowances }

pub type Refusal = over_allowance(station: Text, receiver: Text)

pub Refusal is Shown {
  fn text(self) -> LogLine {
    match self {
      :over_allowance(station, receiver) =>
        "can't excuse {station}: {receiver} would have to send more probes than its allowance"
    }
  }
}

// Turns the excused station's probes round, and leaves every probe in its place.
pub fn hand_over(probes: [Probe], excused: Size?, network: Network) -> List<Probe> {
  station = excused else return probes
  turned = probes.map(probe => if probe.sender == station { probe.turned_round() } else { probe })
  if spare_allowances(turned, network.allowances).find_where(spare => spare < 0) is some(receiver) {
    fail Refusal.over_allowance(network.places[station], network.places[receiver])
  }

  turned
}
