// Exchanges a station's probes for its other paths, where the allowances leave no room to add any.
import ./diagnosis { keeps_apart, outcome_count, suspect_table }
import ./network { Network }
import ./probes { Probe }
import ./splitting { Groups, can_be_split }

// No station could add a row to the table by exchanging one of its probes for another of its paths,
// without confusing two failures that `reference` tells apart.
pub spec fn leaves_no_better_exchange(
  probes: [Probe],
  paths: [Probe],
  reference: [Probe],
  link_count: Size,
) -> Bool {
  every at, probe in probes {
    every path in paths {
      exchanged = probes.with_item_at(at, path)
      if path.sender == probe.sender and keeps_apart(exchanged, reference, link_count) {
        outcome_count(exchanged, link_count) <= outcome_count(probes, link_count)
      }
    }
  }
}

// Which exchanges to make. More rows are always best, then more pairs told apart, and then the hops
// decide.
table Aim  | must_add_a_row: Bool | worth_of_a_hop: Int {
  add_rows | true                 | -1
  lengthen | false                | 1
  shorten  | false                | -1
}

// Exchanges probes so that the table has more rows, and `reference` loses no pair. Returns none if
// it finds no way to.
pub fn with_more_rows(
  probes: [Probe],
  paths: [Probe],
  reference: [Probe],
  network: Network,
) -> List<Probe>? {
  proved require every path in paths { path.is_possible_in(network) }

  // Where the allowances are ample, the table already has every row that any probes could give it.
  if not can_be_split(probes, paths, network) { return none }

  exchanged = exchange_each(probes, :add_rows, paths, reference, network)
  if exchanged != probes { return exchanged }

  // A link that only one probe crosses ties that probe down, so often no single exchange gains
  // anything. Longer probes overlap, which sets each other free to cross new links. Afterward, the
  // hops that proved useless are given back.
  longer = exchange_each(probes, :lengthen, paths, reference, network)
  shorter = exchange_each(longer, :shorten, paths, reference, network)
  rows = suspect_table(probes, network.links.size).size
  if suspect_table(shorter, network.links.size).size > rows { shorter } else { none }
}

// Gives each probe in turn the chance to be exchanged.
fn exchange_each(
  start: [Probe],
  aim: Aim,
  paths: [Probe],
  reference: [Probe],
  network: Network,
) -> List<Probe> {
  proved require every path in paths { path.is_possible_in(network) }

  own_paths = positions_by_sender(paths, network.allowances.size)
  var probes = copy start
  for at in 0..probes.size {
    choices = own_paths[probes[at].sender]
    if best_exchange(probes, at, aim, choices, paths, reference, network.links.size)
        is some(choice) {
      probes[at] = paths[choice]
    }
  }

  probes
}

fn positions_by_sender(paths: [Probe], station_count: Size) -> List<List<Size>> {
  var positions = List.filled(station_count, List<Size>())
  for at, path in paths { positions[path.sender].push(at) }
  positions
}

// Returns the best of `choices`, which are positions in `paths`, to take the place of the probe at
// `at`, or none if it should stay.
fn best_exchange(
  probes: [Probe],
  at: Size,
  aim: Aim,
  choices: [Size],
  paths: [Probe],
  reference: [Probe],
  link_count: Size,
) -> Size? {
  others = probes[..at] + probes[at + 1..]
  var groups = Groups(others, link_count)
  var with_reference = Groups(others + reference, link_count)
  own = groups.worth_of(probes[at])
  var best: Size? = none
  var best_rank = (own.rows, own.pairs, aim.worth_of_a_hop * probes[at].links.size)
  for choice in choices {
    path = paths[choice]
    worth = groups.worth_of(path)
    rank = (worth.rows, worth.pairs, aim.worth_of_a_hop * path.links.size)
    if rank <= best_rank or (aim.must_add_a_row and worth.rows == own.rows) { continue }

    // The exchange loses none of the reference's pairs if the reference would add no row to it.
    if with_reference.worth_of(path).rows == worth.rows {
      best = choice
      best_rank = rank
    }
  }

  best
}
