// What a night's results say about each link, however many links have failed.
part proofs/findings

import ./probes { Probe }
import ./sheet { Entry, Outcome }
import ./table { signature_of, suspect_table }

pub type State = up | down | suspect | unchecked

pub data Findings {
  states: List<State>,          // one for each link
  strays: List<Size>,           // positions on the sheet
  single_failures: List<Size>,  // numbered as in the report's table, with "no failure" last
}

pub spec fn is_crossed(entries: [Entry], outcome: Outcome, link: Int) -> Bool {
  any entry in entries { entry.outcome == outcome and entry.probe.crosses(link) }
}

// The probe failed, and all of its links but this one are up.
spec fn blames_only(entry: Entry, link: Int, entries: [Entry]) -> Bool {
  entry.outcome == :failed
    and entry.probe.crosses(link)
    and every other in entry.probe.links { is_crossed(entries, :ok, other) == (other != link) }
}

pub spec fn state_of(entries: [Entry], link: Int) -> State {
  if is_crossed(entries, :ok, link) { return :up }
  if entries.count(entry => blames_only(entry, link, entries)) >= 2 { return :down }
  if is_crossed(entries, :failed, link) { :suspect } else { :unchecked }
}

pub spec fn is_stray(entry: Entry, entries: [Entry]) -> Bool {
  entry.outcome == :failed and every link in entry.probe.links { is_crossed(entries, :ok, link) }
}

// By itself, this failure would fail exactly the failed probes, leaving aside the pending ones.
pub spec fn explains(failure: Int, entries: [Entry]) -> Bool {
  every entry in entries {
    entry.outcome == :pending or entry.probe.crosses(failure) == (entry.outcome == :failed)
  }
}

pub fn Findings.new(entries: [Entry], link_count: Size) -> Findings {
  proved require every entry in entries { entry.probe.has_distinct_links(link_count) }
  claim result.states.size == link_count
  claim every link, state in result.states { state == state_of(entries, link) }
  claim result.strays == range_list(0, entries.size).filter(at => is_stray(entries[at], entries))
  claim result.single_failures
    == range_list(0, link_count + 1).filter(failure => explains(failure, entries))

  is_up = crossed_by(entries, :ok, link_count)
  Findings {
    states: link_states(entries, is_up),
    strays: strays(entries, is_up),
    single_failures: single_failures(entries, is_up),
  }
}

// Returns, for each link, whether a probe with this outcome crosses it.
pub fn crossed_by(entries: [Entry], outcome: Outcome, link_count: Size) -> List<Bool> {
  claim result.size == link_count
  claim every link in 0..link_count { result[link] == is_crossed(entries, outcome, link) }

  var crossed = List.filled(link_count, false)
  for entry in entries {
    if entry.outcome != outcome { continue }
    for link in entry.probe.links { crossed[link] = true }
  }

  crossed
}

// Each probe crosses links that exist, once each, and `is_up` marks those that are up.
spec fn marks_up_links(is_up: [Bool], entries: [Entry]) -> Bool {
  (every entry in entries { entry.probe.has_distinct_links(is_up.size) })
    and every link in 0..is_up.size { is_up[link] == is_crossed(entries, :ok, link) }
}

fn only_open_link(probe: Probe, is_up: [Bool]) -> Size? {
  proved require probe.has_distinct_links(is_up.size)
  claim every link in 0..is_up.size {
    (result == link)
      == (probe.crosses(link) and every other in probe.links { is_up[other] == (other != link) })
  }

  first = try probe.links.find_where(link => not is_up[link])
  if probe.links[first + 1..].all(link => is_up[link]) { probe.links[first] } else { none }
}

fn link_states(entries: [Entry], is_up: [Bool]) -> List<State> {
  proved require marks_up_links(is_up, entries)
  claim result.size == is_up.size
  claim every link, state in result { state == state_of(entries, link) }

  var blames = List.filled(is_up.size, 0)
  for at, entry in entries {
    invariant every link in 0..is_up.size {
      blames[link] == entries[..at].count(done => blames_only(done, link, entries))
    }

    if entry.outcome != :failed { continue }
    if only_open_link(entry.probe, is_up) is some(link) { blames[link] += 1 }
  }

  has_failed_probe = crossed_by(entries, :failed, is_up.size)
  List.filled_by(is_up.size, link => state_from(is_up[link], has_failed_probe[link], blames[link]))
}

// One probe may be lost by chance, so it takes two to call a link down.
table state_from(is_up: Bool, has_failed_probe: Bool, blames: Int) -> State {
  true | _     | _     => :up
  _    | false | _     => :unchecked
  _    | _     | 0..=1 => :suspect
  _    | _     | _     => :down
}

fn strays(entries: [Entry], is_up: [Bool]) -> List<Size> {
  proved require marks_up_links(is_up, entries)
  claim result == range_list(0, entries.size).filter(at => is_stray(entries[at], entries))

  positions: List<Size> = List.filled_by(entries.size, at => at)
  positions.filter(
    at => entries[at].outcome == :failed and entries[at].probe.links.all(link => is_up[link])
  )
}

fn single_failures(entries: [Entry], is_up: [Bool]) -> List<Size> {
  proved require marks_up_links(is_up, entries)
  claim result == range_list(0, is_up.size + 1).filter(failure => explains(failure, entries))

  failed = entries.filter(entry => entry.outcome == :failed)
  failures: List<Size> = List.filled_by(is_up.size + 1, failure => failure)
  prove failures == range_list(0, is_up.size + 1)
  proof filter_same(
    failures,
    failure => fits(failure, failed, is_up),
    failure => explains(failure, entries),
  )
  failures.filter(failure => fits(failure, failed, is_up))
}

// The failure is on every failed probe, and on no ok one.
fn fits(failure: Size, failed: [Entry], is_up: [Bool]) -> Bool {
  claim result
    == (is_up.get(failure) != true and every entry in failed { entry.probe.crosses(failure) })

  is_up.get(failure) != true and failed.all(entry => entry.probe.links.has(failure))
}
