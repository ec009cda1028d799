// The search for the new selection. It has three stages, each for when the one before is stuck:
//
// 1. `refine_by_splitting` adds the probes that the stations have allowance to spare for.
// 2. `refine_by_turning` adds those that they can afford by turning others round.
// 3. `refine_by_exchanging` gives one probe up for another.
//
// Each stage prunes as it goes, and returns a selection that `is_safe`. The first two lose no pair
// that they started with, and the third only has to keep those of the old selection. Each round
// but a stage's last adds a row to the table, which is why the search ends.
import ./exchanging { leaves_no_better_exchange, with_more_rows }
import ./network { Network }
import ./old_planner { OldPlan }
import ./probes { Probe, hop_count, within_allowances }
import ./pruning { is_pruned, prune }
import ./safety { can_be_sent, is_safe }
import ./splitting { is_fully_split, leaves_no_affordable_split, split, split_with_turning }
import ./table { can_replace, count_rows, keeps_apart, row_count, rows_grow, tells_more_apart }

pub fn select(network: Network, old_plan: OldPlan) -> List<Probe> {
  proved require within_allowances(old_plan.selection, network.allowances)
  proved require every probe in old_plan.selection { old_plan.paths.has(probe) }
  proved require every path in old_plan.paths { path.is_possible_in(network) }
  claim terminates
  claim is_safe(result, old_plan.selection, network)
  claim is_pruned(result, network.links.size)
  claim leaves_no_affordable_split(result, old_plan.paths, network.allowances, network.links.size)
  claim leaves_no_better_exchange(result, old_plan.paths, old_plan.selection, network.links.size)
  claim if result.size > old_plan.selection.size {
    tells_more_apart(result, old_plan.selection, network.links.size)
  }

  // Neither selection beats the result, unless it loses a pair.
  spec from_nothing = refine_by_splitting([], old_plan.paths, network)
  spec from_old = refine_by_splitting(old_plan.selection, old_plan.paths, network)
  claim not beats(from_old, result, network.links.size)
  claim if beats(from_nothing, result, network.links.size) {
    not keeps_apart(from_nothing, old_plan.selection, network.links.size)
  }

  // Splitting from nothing usually does best, but it can spend an allowance that was needed to
  // tell some pair apart. Starting from the old selection can't lose a pair, so there's always an
  // answer.
  link_count = network.links.size
  fresh = refine_by_splitting([], old_plan.paths, network)
  inherited = refine_by_splitting(old_plan.selection, old_plan.paths, network)
  keeps_old_pairs = can_replace(fresh, old_plan.selection, link_count)

  // A fresh selection that tells nothing more apart can't win on its number of rows.
  prove if not tells_more_apart(fresh, old_plan.selection, link_count) {
    row_count(fresh, link_count) <= row_count(inherited, link_count)
  } by {
    rows_grow(inherited, fresh, link_count)
  }

  is_fresh_best = keeps_old_pairs and rank(fresh, link_count) >= rank(inherited, link_count)
  best = if is_fresh_best { fresh } else { inherited }

  // Turning and exchanging come last, where they can only add rows. Any earlier, they could lead
  // the search to spend the allowances on worse paths.
  turned = refine_by_turning(best, old_plan.paths, network)
  proof rows_grow(turned, best, link_count)
  chosen = refine_by_exchanging(turned, old_plan.paths, old_plan.selection, network)
  proof rows_grow(turned, old_plan.selection, link_count)
  proof rows_grow(chosen, old_plan.selection, link_count)
  chosen
}

// Pruning frees allowance, which may pay for another split, so the two take turns until nothing
// more can be split. That ends, because every split adds a group and pruning merges none.
fn refine_by_splitting(start: [Probe], paths: [Probe], network: Network) -> List<Probe> {
  proved require can_be_sent(start, network)
  proved require every path in paths { path.is_possible_in(network) }
  claim terminates
  claim is_safe(result, start, network)
  claim every probe in result { start.has(probe) or paths.has(probe) }
  claim is_pruned(result, network.links.size)
  claim is_fully_split(result, paths, network.allowances, network.links.size)
  claim if result.size > start.size { tells_more_apart(result, start, network.links.size) }

  var probes = copy start
  loop {
    decreases network.links.size + 1 - row_count(probes, network.links.size)
    invariant keeps_apart(probes, start, network.links.size)
    invariant probes.size <= start.size or tells_more_apart(probes, start, network.links.size)

    spec before = probes
    prune(edit probes, network.links.size)
    pruned_size = probes.size
    split(edit probes, paths, network.allowances, network.links.size)
    if probes.size == pruned_size { return probes }
    proof rows_grow(probes, before, network.links.size)
  }
}

// Goes on refining a pruned selection, now with the allowance that turning probes round can free.
fn refine_by_turning(start: [Probe], paths: [Probe], network: Network) -> List<Probe> {
  proved require can_be_sent(start, network), is_pruned(start, network.links.size)
  proved require every path in paths { path.is_possible_in(network) }
  claim terminates
  claim is_safe(result, start, network)
  claim is_pruned(result, network.links.size)
  claim leaves_no_affordable_split(result, paths, network.allowances, network.links.size)
  claim result == start or tells_more_apart(result, start, network.links.size)

  var probes = copy start
  loop {
    decreases network.links.size + 1 - row_count(probes, network.links.size)

    // Each round starts as the first one did. Without these, the proof takes a long search.
    invariant is_safe(probes, start, network) and is_pruned(probes, network.links.size)
    invariant probes == start or tells_more_apart(probes, start, network.links.size)

    spec before = probes
    pruned_size = probes.size
    split_with_turning(edit probes, paths, network)
    if probes.size == pruned_size { return probes }
    prune(edit probes, network.links.size)
    proof rows_grow(probes, before, network.links.size)
  }
}

// Exchanges can leave a probe unneeded, or make room for one by changing who receives another. So
// each round of them is followed by pruning and splitting.
fn refine_by_exchanging(
  start: [Probe],
  paths: [Probe],
  reference: [Probe],
  network: Network,
) -> List<Probe> {
  proved require is_safe(start, reference, network), is_pruned(start, network.links.size)
  proved require leaves_no_affordable_split(start, paths, network.allowances, network.links.size)
  proved require every path in paths { path.is_possible_in(network) }
  claim terminates
  claim is_safe(result, reference, network)
  claim is_pruned(result, network.links.size)
  claim leaves_no_affordable_split(result, paths, network.allowances, network.links.size)
  claim leaves_no_better_exchange(result, paths, reference, network.links.size)
  claim result == start
    or row_count(result, network.links.size) > row_count(start, network.links.size)

  link_count = network.links.size
  var probes = copy start
  while with_more_rows(probes, paths, reference, network) is some(better) {
    decreases link_count + 1 - row_count(probes, link_count)

    spec before = better
    var pruned = better
    prune(edit pruned, link_count)
    probes = refine_by_turning(pruned, paths, network)
    proof rows_grow(probes, before, link_count)
  }

  probes
}

spec fn beats(probes: [Probe], rival: [Probe], link_count: Size) -> Bool {
  extra_rows = row_count(probes, link_count) - row_count(rival, link_count)
  if extra_rows != 0 { return extra_rows > 0 }
  if probes.size != rival.size { return probes.size < rival.size }
  probes.sum(probe => probe.links.size) < rival.sum(probe => probe.links.size)
}

// Higher is better: more failures told apart, then fewer probes, and then fewer hops.
fn rank(probes: [Probe], link_count: Size) -> (Int, Int, Int) {
  (count_rows(probes, link_count), -probes.size, -hop_count(probes))
}
