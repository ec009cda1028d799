// Runs the old module and then the new selection. The claims here are the program's promises.
import ./exchanging { leaves_no_better_exchange }
import ./network { Network }
import ./old_planner { OldPlanner }
import ./probes { Probe, is_watched, within_allowances }
import ./pruning { is_pruned }
import ./selection { select }
import ./splitting { leaves_no_affordable_split }
import ./table { keeps_apart, tells_more_apart }

pub data Plan { old_selection: List<Probe>, selection: List<Probe> }

pub fn Plan.new(network: Network) -> Plan {
  // The old module is asked once, about this network, and any valid answer leads to a plan.
  claim never uses OldPlanner except [old_planner.ask]
  claim old_planner.ask.calls.size == 1
  claim before old_planner.ask(asked) { asked == network }
  claim succeeds == (last old_planner.ask returned answer and answer.is_valid_for(network))

  // The selection that the claims below compare with is the one that the old module made.
  claim if succeeds {
    last old_planner.ask returned answer and answer.selects(result.old_selection)
  }

  claim if succeeds {
    keeps_apart(result.selection, result.old_selection, network.links.size)
  }

  claim if succeeds { within_allowances(result.selection, network.allowances) }
  claim if succeeds {
    every probe in result.selection { probe.is_possible_in(network) }
  }

  claim if succeeds { is_pruned(result.selection, network.links.size) }

  // The lab never sends more probes than before without learning more.
  claim if succeeds and result.selection.size > result.old_selection.size {
    tells_more_apart(result.selection, result.old_selection, network.links.size)
  }

  // Links are left ambiguous only if no station that can afford another probe, even by turning
  // some round, has a path that splits them.
  claim if succeeds {
    last old_planner.ask returned answer
      and leaves_no_affordable_split(
        result.selection, answer.paths, network.allowances, network.links.size,
      )
  }

  // Nor could a station add a row by exchanging a probe, unless that lost one of the old pairs.
  claim if succeeds {
    last old_planner.ask returned answer
      and leaves_no_better_exchange(
        result.selection, answer.paths, result.old_selection, network.links.size,
      )
  }

  // No link that the lab was watching can now fail unnoticed.
  claim if succeeds {
    every link in 0..network.links.size {
      if is_watched(result.old_selection, link) { is_watched(result.selection, link) }
    }
  }

  old_plan = old_planner.run(network)
  selection = select(network, old_plan)

  // No probe crosses "no failure", so a link that's still told apart from it is still watched.
  spec no_failure = network.links.size
  prove not is_watched(selection, no_failure) and not is_watched(old_plan.selection, no_failure)

  Plan { old_selection: old_plan.selection, selection }
}
