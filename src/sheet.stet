// A sheet lists a night's probes and their results, each as one line of JSON.
import json { Json }
import ./network { Network }
import ./probes { Probe }

pub type Outcome = ok | failed | pending

data Line { sender: Text, receiver: Text, links: List<Text>, outcome: Outcome }

Line is Json { outcome as "result" }

// Returns a pending line for each probe.
pub fn write(network: Network, probes: [Probe]) -> Text {
  probes.map(probe => json.encode(Line.pending(network, probe)) + "\n").join("")
}

fn Line.pending(network: Network, probe: Probe) -> Line {
  Line {
    sender: network.places[probe.sender],
    receiver: network.places[probe.receiver],
    links: probe.links.map(link => network.links[link].name),
    outcome: :pending,
  }
}
