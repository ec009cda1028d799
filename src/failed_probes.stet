// Decides which paths are sure to fail, without comparing each with every failed probe on a sheet.
import ./findings { State }
import ./probes { Probe }
import ./sheet { Entry }

// The failed probes' lists of open links, in trees where lists that begin alike share their nodes.
// The lists that begin with link n are in the tree whose root is node n.
pub type FailedProbes { link_count: Size, nodes: List<Node> }

type Node {
  probe_count: Int = 0,           // how many lists end here
  next: Map<Size, Size> = Map(),  // the node that each next link leads to
}

pub fn FailedProbes.new(entries: [Entry], states: [State]) -> FailedProbes {
  var failed = FailedProbes { link_count: states.size, nodes: List.filled(states.size, Node {}) }
  for entry in entries {
    if entry.outcome == :failed {
      failed.add(entry.probe.links.filter(link => states[link] != :up))
    }
  }

  failed
}

fn FailedProbes.add(edit self, open_links: [Size]) {
  var at = open_links.first() else return  // A stray has none.
  for link in open_links[1..] {
    unused = @nodes.size
    at = @nodes[at].next.get_or_insert(link, unused)
    if at == unused { @nodes.push(Node {}) }
  }

  @nodes[at].probe_count += 1
}

// Says, for each path, whether it holds all the open links of two failed probes. One may have been
// lost by chance, but then the other crosses a link that's down.
pub fn FailedProbes.rule_out(self, paths: [Probe]) -> List<Bool> {
  claim result.size == paths.size

  // A long path may match much of the trees before it fails to, so 64 paths share each walk.
  batches = paths.chunks(64).map(batch => @rule_out_batch(batch))
  List.filled_by(paths.size, at => ((batches[at / 64] >> (at % 64)) & 1) == 1)
}

// Each set of paths here is a number with a bit for each path of the batch.
fn FailedProbes.rule_out_batch(self, batch: [Probe]) -> u64 {
  var crossing = List.filled(@link_count, u64(0))
  for bit, path in batch {
    for link in path.links { crossing[link] |= u64(1) << bit }
  }

  // Each node is visited with the paths that hold all the links that lead to it.
  var to_visit = List<(Size, u64)>()
  for link, holders in crossing {
    if holders != 0 { to_visit.push((link, holders)) }
  }

  var hold_one: u64 = 0, hold_two: u64 = 0
  while to_visit.pop() is some((at, holders)) {
    count = @nodes[at].probe_count
    if count > 0 {
      hold_two |= if count >= 2 { holders } else { holders & hold_one }
      hold_one |= holders
    }

    for link, node in @nodes[at].next {
      undecided = holders & crossing[link] & ~hold_two
      if undecided != 0 { to_visit.push((node, undecided)) }
    }
  }

  hold_two
}
