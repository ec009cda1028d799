import ./findings { Findings }
import ./samples { network_of, probe, star }
import ./sheet { Outcome }

fn sent(outcome: Outcome, sender: Size, receiver: Size, links: [Size]) -> Entry {
  Entry { probe: probe(sender, receiver, links), outcome }
}

fn follow_ups_for(network: Network, entries: [Entry], excused: Size? = none) -> List<Probe> {
  propose(network, entries, Findings(entries, network.links.size).states, excused)
}

test "a longer path wins if fewer of its links aren't up" {
  // Stations 0 and 1 are next to router 4. Links that are up lead from there to stations 2 and 3.
  network = network_of([9, 9, 9, 9], [(0, 4), (4, 1), (4, 5), (5, 2), (4, 6), (6, 3)])
  entries = [sent(:failed, 0, 1, [0, 1]), sent(:ok, 2, 3, [3, 2, 4, 5])]
  expect follow_ups_for(network, entries) == [probe(0, 2, [0, 2, 3]), probe(1, 2, [1, 2, 3])]
}

test "a suspect is skipped if a pending probe or an earlier follow-up crosses it" {
  failed = sent(:failed, 0, 1, [0, 1])
  expect follow_ups_for(star([9, 9, 9]), [failed]) == [probe(0, 1, [0, 1])]
  expect follow_ups_for(star([9, 9, 9]), [failed, sent(:pending, 1, 0, [1, 0])]).is_empty()
}

test "a path that's sure to fail is passed over" {
  failed = sent(:failed, 0, 1, [0, 1])
  expect follow_ups_for(star([9, 9, 9]), [failed, failed])
    == [probe(0, 2, [0, 2]), probe(1, 2, [1, 2])]
}

test "the sheet's probes and the earlier follow-ups count against their senders" {
  pair: List<(Size, Size)> = [(0, 1), (0, 1), (0, 1)]
  entries = [sent(:failed, 0, 1, [0]), sent(:failed, 0, 1, [1]), sent(:pending, 0, 1, [2])]
  expect follow_ups_for(network_of([5, 0], pair), entries) == [probe(0, 1, [0]), probe(0, 1, [1])]
  expect follow_ups_for(network_of([4, 1], pair), entries) == [probe(0, 1, [0]), probe(1, 0, [1])]
  expect follow_ups_for(network_of([4, 0], pair), entries) == [probe(0, 1, [0])]
  expect follow_ups_for(network_of([3, 0], pair), entries).is_empty()
  expect follow_ups_for(network_of([0, 1], pair), entries) == [probe(1, 0, [0])]
}

test "an excused station sends no follow-up, but may receive or forward one" {
  failed = sent(:failed, 0, 1, [0, 1])
  expect follow_ups_for(star([9, 9, 9]), [failed], excused: 0) == [probe(1, 0, [1, 0])]
  expect follow_ups_for(star([9, 0, 0]), [failed], excused: 0).is_empty()

  chain = network_of([9, 9, 0], [(0, 1), (1, 2)])
  expect follow_ups_for(chain, [sent(:failed, 1, 2, [1])], excused: 1) == [probe(0, 2, [0, 1])]
}

test "an excused station's pending probe still holds back a follow-up" {
  entries = [sent(:failed, 0, 1, [0, 1]), sent(:pending, 0, 1, [0, 1])]
  expect follow_ups_for(star([9, 9, 9]), entries, excused: 0).is_empty()
}
