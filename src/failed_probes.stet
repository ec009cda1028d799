// Decides whether a path is sure to fail, without comparing it with every failed probe on a sheet.
import ./findings { State }
import ./probes { Probe }
import ./sheet { Entry }

// The failed probes' lists of open links, in trees where lists that begin alike share their nodes.
// The lists that begin with link n are in the tree whose root is node n.
pub type FailedProbes { nodes: List<Node> }

type Node {
  probe_count: Int = 0,           // how many lists end here
  next: Map<Size, Size> = Map(),  // the node that each next link leads to
}

pub fn FailedProbes.new(entries: [Entry], states: [State]) -> FailedProbes {
  var failed = FailedProbes { nodes: List.filled(states.size, Node {}) }
  for entry in entries {
    if entry.outcome == :failed {
      failed.add(entry.probe.links.filter(link => states[link] != :up))
    }
  }

  failed
}

fn FailedProbes.add(edit self, open_links: [Size]) {
  var at = open_links.first() else return  // A stray has none.
  for link in open_links[1..] {
    unused = @nodes.size
    at = @nodes[at].next.get_or_insert(link, unused)
    if at == unused { @nodes.push(Node {}) }
  }

  @nodes[at].probe_count += 1
}

// The path holds all the open links of two failed probes. One may have been lost by chance, but
// then the other crosses a link that's down.
pub fn FailedProbes.rule_out(self, path: Probe) -> Bool {
  var held = 0, to_visit = copy path.links
  while to_visit.pop() is some(at) {
    held += @nodes[at].probe_count
    if held >= 2 { return true }
    for link, node in @nodes[at].next {
      if path.links.has(link) { to_visit.push(node) }
    }
  }

  false
}
