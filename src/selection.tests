import random
import ./network { Allowance }
import ./old_planner
import ./samples { network_of, probe }

// The model below shares no code with the selection. Link -1 stands for "no failure".
fn pairs_told_apart(probes: [Probe], link_count: Int) -> Set<(Int, Int)> {
  var pairs = Set<(Int, Int)>()
  for a in -1..link_count {
    for b in a + 1..link_count {
      if probes.any(
        probe => probe.links.any(link => link == a) != probe.links.any(link => link == b)
      ) {
        pairs.add((a, b))
      }
    }
  }

  pairs
}

fn model_row_count(probes: [Probe], link_count: Int) -> Int {
  var rows = Set<List<Bool>>()
  for failure in -1..link_count {
    rows.add(probes.map(probe => probe.links.any(link => link == failure)))
  }

  rows.size
}

// Tries every way of turning the probes round, and keeps what each leaves of the allowances.
fn stations_that_can_afford_another(probes: [Probe], allowances: [Allowance]) -> Set<Int> {
  var ways = Set<List<Int>>()
  ways.add(allowances.map(allowance => Int(allowance)))
  for probe in probes {
    var next = Set<List<Int>>()
    for left in ways {
      for payer in [probe.sender, probe.receiver] {
        var paid = copy left
        paid[payer] -= 1
        if paid[payer] >= 0 { next.add(paid) }
      }
    }

    ways = next
  }

  var stations = Set<Int>()
  for station in 0..allowances.size {
    if ways.any(left => left[station] > 0) { stations.add(station) }
  }

  stations
}

fn expect_the_rules(network: Network) {
  old_plan = old_planner.run(network)
  chosen = select(network, old_plan)
  link_count = network.links.size
  old_pairs = pairs_told_apart(old_plan.selection, link_count)
  pairs = pairs_told_apart(chosen, link_count)

  expect pairs.has_all(old_pairs)
  expect chosen.size <= old_plan.selection.size or pairs.size > old_pairs.size
  for at, probe in chosen {
    expect probe.is_route_in(network)
    expect pairs_told_apart(chosen[..at] + chosen[at + 1..], link_count).size < pairs.size
  }

  for station, allowance in network.allowances {
    expect chosen.count(probe => probe.sender == station) <= allowance
  }

  // A station that can afford another probe has no path that would help.
  for station in stations_that_can_afford_another(chosen, network.allowances) {
    usable = old_plan.paths.filter(path => path.sender == station)
    expect pairs.has_all(pairs_told_apart(usable, link_count))
  }

  // An exchange that would add a row loses one of the old pairs.
  for at, probe in chosen {
    for path in old_plan.paths.filter(path => path.sender == probe.sender) {
      exchanged = chosen[..at] + [path] + chosen[at + 1..]
      if model_row_count(exchanged, link_count) > model_row_count(chosen, link_count) {
        expect not pairs_told_apart(exchanged, link_count).has_all(old_pairs)
      }
    }
  }
}

type Place = Int where 0 <= it <= 5
type SmallAllowance = Int where 0 <= it <= 4
type SmallHops = Int where 1 <= it <= 5
type Stations = List<SmallAllowance> where it.size <= 6
type Ends = List<(Place, Place)> where it.size <= 12

test "a generated network keeps the rules" (stations: Stations, ends: Ends, max_hops: SmallHops) {
  links: List<(Size, Size)> =
    ends.filter(((from, to)) => from != to).map(((from, to)) => (Size(from), Size(to)))
  expect_the_rules(network_of(stations.map(allowance => Allowance(allowance)), links, max_hops))
}

// Generated networks are often sparse. These have many routes, and barely enough allowance.
test "a mesh with tight allowances keeps the rules" {
  for seed in 0..150 {
    var rng = random.new(u64(seed))
    allowances: List<Allowance> = List.filled_by(2 + rng.below(5), _ => rng.below(4))
    var links = List<(Size, Size)>()
    for _ in 0..6 + rng.below(6) {
      from = rng.below(7)
      links.push((from, (from + 1 + rng.below(6)) % 7))
    }

    expect_the_rules(network_of(allowances, links, 2 + rng.below(4)))
  }
}

test "a chain of seven links needs four probes where the old module used seven" {
  network = network_of(List.filled(8, 9), List.filled_by(7, at => (at, at + 1)))
  old_plan = old_planner.run(network)
  expect old_plan.selection.size == 7
  expect select(network, old_plan).size == 4
}

// Station 0 can send one probe. The long path splits more pairs, but not links 0 and 1.
test "a pair that the old selection told apart isn't traded for other pairs" {
  network = network_of([1, 0, 0], [(0, 1), (1, 2), (2, 3)])
  old_plan = old_planner.run(network)
  expect refine_by_splitting([], old_plan.paths, network) == [probe(0, 2, [0, 1])]
  expect select(network, old_plan) == [probe(0, 1, [0])]
}

test "allowance that pruning frees is spent on another split" {
  paths = [probe(0, 1, [0]), probe(1, 0, [0]), probe(1, 0, [1])]
  expect refine_by_splitting(paths[..2], paths, network_of([1, 1], [(0, 1), (0, 1)]))
    == [paths[0], paths[2]]
}
