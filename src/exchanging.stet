// Exchanges a station's probes for its other paths, where the allowances leave no room to add any.
part proofs/exchanging

import ./groups { Groups, a_cut_adds_one_row }
import ./network { Network }
import ./probes { Probe, routes_repeat_no_link }
import ./safety { is_safe }
import ./splitting { can_be_split, splits }
import ./table { count_rows, keeps_apart, row_count, rows_grow, tells_apart }

// With the path in place of the probe at `at`, the table would have more rows, and would still tell
// apart any two failures that `reference` does.
spec fn is_better_exchange(
  probes: [Probe],
  at: Int,
  path: Probe,
  reference: [Probe],
  link_count: Size,
) -> Bool {
  0 <= at < probes.size
    and keeps_apart(probes.with_item_at(at, path), reference, link_count)
    and row_count(probes.with_item_at(at, path), link_count) > row_count(probes, link_count)
}

// No station has a better exchange for one of its probes among its own paths.
pub spec fn leaves_no_better_exchange(
  probes: [Probe],
  paths: [Probe],
  reference: [Probe],
  link_count: Size,
) -> Bool {
  every at, probe in probes {
    every path in paths {
      if path.sender == probe.sender {
        not is_better_exchange(probes, at, path, reference, link_count)
      }
    }
  }
}

// Which exchanges to make. More rows are always best, then more pairs told apart, and then the hops
// decide.
table Aim  | must_add_a_row: Bool | worth_of_a_hop: Int {
  add_rows | true                 | -1
  lengthen | false                | 1
  shorten  | false                | -1
}

// Exchanges probes so that the table has more rows, and `reference` loses no pair. Returns none if
// it finds no way to.
pub fn with_more_rows(
  probes: [Probe],
  paths: [Probe],
  reference: [Probe],
  network: Network,
) -> List<Probe>? {
  proved require is_safe(probes, reference, network)
  proved require every path in paths { path.is_possible_in(network) }
  claim terminates
  claim if result is none {
    leaves_no_better_exchange(probes, paths, reference, network.links.size)
  }

  claim if result is some(better) {
    is_safe(better, reference, network)
      and row_count(better, network.links.size) > row_count(probes, network.links.size)
  }

  // Where the allowances are ample, the table already has every row that any probes could give it.
  if not can_be_split(probes, paths, network) {
    prove every at, probe in probes {
      every path in paths {
        if path.sender == probe.sender {
          not is_better_exchange(probes, at, path, reference, network.links.size)
        }
      }
    } by {
      only_a_split_adds_a_row(probes, at, path, network.links.size)
    }

    return none
  }

  exchanged = exchange_each(probes, :add_rows, paths, reference, network)
  if exchanged != probes { return exchanged }

  // A link that only one probe crosses ties that probe down, so often no single exchange gains
  // anything. Longer probes overlap, which frees them to cross new links. Afterward, the hops that
  // proved useless are given back.
  longer = exchange_each(probes, :lengthen, paths, reference, network)
  shorter = exchange_each(longer, :shorten, paths, reference, network)
  gains_a_row = count_rows(shorter, network.links.size) > count_rows(probes, network.links.size)
  if gains_a_row { shorter } else { none }
}

// Gives each probe in turn the chance to be exchanged.
fn exchange_each(
  start: [Probe],
  aim: Aim,
  paths: [Probe],
  reference: [Probe],
  network: Network,
) -> List<Probe> {
  proved require is_safe(start, reference, network)
  proved require every path in paths { path.is_possible_in(network) }
  claim terminates
  claim is_safe(result, reference, network)
  claim if aim.must_add_a_row {
    if result == start {
      leaves_no_better_exchange(start, paths, reference, network.links.size)
    } else {
      row_count(result, network.links.size) > row_count(start, network.links.size)
    }
  }

  link_count = network.links.size
  own_paths = positions_by_sender(paths, network.allowances.size)
  prove every path in paths { path.has_distinct_links(link_count) } by {
    routes_repeat_no_link(path, network)
  }

  var probes = copy start
  for at in 0..start.size {
    invariant probes.size == start.size and is_safe(probes, reference, network)
    invariant if aim.must_add_a_row {
      row_count(probes, link_count) > row_count(start, link_count)
        or (probes == start and every done in 0..at {
          every path in paths {
            if path.sender == start[done].sender {
              not is_better_exchange(start, done, path, reference, link_count)
            }
          }
        })
    }

    choices = own_paths[probes[at].sender]
    choice = best_exchange(probes, at, aim, choices, paths, reference, link_count) else continue
    probes[at] = paths[choice]
  }

  probes
}

fn positions_by_sender(paths: [Probe], station_count: Size) -> List<List<Size>> {
  claim result.size == station_count
  claim every at, path in paths { path.sender < station_count and result[path.sender].has(at) }
  claim every station, positions in result {
    every at in positions { at < paths.size and paths[at].sender == station }
  }

  var positions = List.filled(station_count, List<Size>())
  for at, path in paths { positions[path.sender].push(at) }
  positions
}

// Returns the best of `choices`, which are positions in `paths`, to take the place of the probe at
// `at`, or none if it should stay.
fn best_exchange(
  probes: [Probe],
  at: Size,
  aim: Aim,
  choices: [Size],
  paths: [Probe],
  reference: [Probe],
  link_count: Size,
) -> Size? {
  proved require at < probes.size and probes[at].has_distinct_links(link_count)
  proved require every choice in choices {
    choice < paths.size and paths[choice].has_distinct_links(link_count)
  }

  claim terminates
  claim if result is some(choice) {
    choices.has(choice)
      and keeps_apart(probes.with_item_at(at, paths[choice]), reference, link_count)
      and if aim.must_add_a_row {
        is_better_exchange(probes, at, paths[choice], reference, link_count)
      }
  }

  claim if result is none {
    every choice in choices {
      not is_better_exchange(probes, at, paths[choice], reference, link_count)
    }
  }

  others = probes[..at] + probes[at + 1..]
  var groups = Groups(others, link_count)
  var with_reference = Groups(others + reference, link_count)
  own = groups.worth_of(probes[at])
  prove own.rows == row_count(probes, link_count) by {
    an_exchange_is_one_more_probe(groups, probes, at, probes[at], link_count)
  }

  var best: Size? = none
  var best_rank = (own.rows, own.pairs, aim.worth_of_a_hop * probes[at].links.size)
  for turn, choice in choices {
    invariant best_rank.0 >= own.rows
    invariant if best is none {
      best_rank.0 == own.rows and every done in choices[..turn] {
        not is_better_exchange(probes, at, paths[done], reference, link_count)
      }
    }

    path = paths[choice]
    proof an_exchange_is_one_more_probe(groups, probes, at, path, link_count)
    proof a_lost_pair_would_add_a_row(with_reference, probes, at, path, reference, link_count)
    worth = groups.worth_of(path)
    rank = (worth.rows, worth.pairs, aim.worth_of_a_hop * path.links.size)
    if rank <= best_rank or (aim.must_add_a_row and worth.rows == own.rows) { continue }

    // The exchange loses none of the reference's pairs if the reference would add no row to it.
    if with_reference.worth_of(path).rows == worth.rows {
      best = choice
      best_rank = rank
    }
  }

  best
}
