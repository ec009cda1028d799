// Runs the old Python module, legacy/probe_paths.py, and checks what it returns. old_planner.py
// answers the port.
import glue
import tasks
import ./network { Network }
import ./probes { Probe, spare_allowances, within_allowances }

// `selected` has positions in `paths`.
pub data PythonAnswer { paths: List<Probe>, selected: List<Size> }

pub port OldPlanner {
  // Both stages are in one call, so that the paths only have to leave Python once.
  list_and_select(network: Network) readonly -> PythonAnswer fails glue.LibraryError

  // The first stage alone, for a diagnosis, which has no use for the old selection.
  list_paths(network: Network) readonly -> List<Probe> fails glue.LibraryError
}

// Every possible path, and the ones that the old module would have probed.
pub data OldPlan { paths: List<Probe>, selection: List<Probe> }

pub table WrongAnswer | message: LogLine {
  false_path          | "it listed a path that the network doesn't have"
  unlisted_path       | "it selected a path that it hadn't listed"
  over_allowance      | "it gave a station more probes than its allowance"
}

// These are the paths that the answer selects, in its order.
pub spec fn PythonAnswer.selects(self, probes: [Probe]) -> Bool {
  probes.size == @selected.size and every at, position in @selected {
    position < @paths.size and probes[at] == @paths[position]
  }
}

pub spec fn PythonAnswer.is_valid_for(self, network: Network) -> Bool {
  (every path in @paths { path.is_possible_in(network) })
    and (every position in @selected { position < @paths.size })
    and within_allowances(@selected.map(position => @paths[position]), network.allowances)
}

// The call panics if Python's process dies, or has no memory left to report an exception. Isolating
// it turns that into a failure.
pub fn ask(network: Network) -> PythonAnswer {
  claim OldPlanner.list_and_select.calls.size <= 1
  claim before OldPlanner.list_and_select(asked) { asked == network }
  claim if succeeds {
    any OldPlanner.list_and_select(_) returned answer { result == answer }
  }

  claim succeeds or fails tasks.StopReport or OldPlanner.list_and_select failed _

  tasks.isolated(() => OldPlanner.list_and_select(network))
}

pub fn run(network: Network) -> OldPlan {
  // The old module is asked once, about this network, and the result is what it answered.
  claim ask.calls.size == 1
  claim before ask(asked) { asked == network }
  claim if succeeds {
    last ask returned answer and result.paths == answer.paths and answer.selects(result.selection)
  }

  claim succeeds == (last ask returned answer and answer.is_valid_for(network))

  claim if succeeds {
    every path in result.paths { path.is_possible_in(network) }
  }

  claim if succeeds {
    every probe in result.selection { result.paths.has(probe) }
  }

  claim if succeeds { within_allowances(result.selection, network.allowances) }

  PythonAnswer { paths, selected } = ask(network)
  if not paths.all(path => path.is_route_in(network)) { fail WrongAnswer.false_path }
  if selected.any(position => position >= paths.size) { fail WrongAnswer.unlisted_path }

  selection = selected.map(position => paths[position])
  if spare_allowances(selection, network.allowances).any(spare => spare < 0) {
    fail WrongAnswer.over_allowance
  }

  OldPlan { paths, selection }
}

// Returns every possible path, in the old module's order.
pub fn list_paths(network: Network) -> List<Probe> {
  claim before OldPlanner.list_paths(asked) { asked == network }
  claim if succeeds {
    any OldPlanner.list_paths(_) returned answer { result == answer }
  }

  claim if succeeds {
    every path in result { path.is_possible_in(network) }
  }

  paths = tasks.isolated(() => OldPlanner.list_paths(network))  // It's isolated as in `ask`.
  if not paths.all(path => path.is_route_in(network)) { fail WrongAnswer.false_path }
  paths
}
