#!/usr/bin/env python3
"""Tests the old Python module by itself."""

import itertools
import pathlib
import random
import sys
import unittest

sys.path.insert(0, str(pathlib.Path(__file__).resolve().parent.parent / "legacy"))
from probe_paths import Path, list_paths, select_in_order

STAR = [("a", "hub"), ("b", "hub"), ("c", "hub")]


def paths_by_brute_force(stations, links, max_hops):
    for hops in range(1, max_hops + 1):
        for sender in stations:
            for crossed in itertools.permutations(range(len(links)), hops):
                places = [sender]
                for link in crossed:
                    if places[-1] in links[link]:
                        places.extend(set(links[link]) - {places[-1]})
                if len(set(places)) == hops + 1 and places[-1] in stations:
                    yield Path(sender, places[-1], crossed)


def selection_by_brute_force(paths, link_count, allowances):
    def row_count(selected):
        failures = [None, *range(link_count)]
        return len({tuple(link in paths[at].links for at in selected) for link in failures})

    selected = []
    for position, path in enumerate(paths):
        sent = sum(paths[at].sender == path.sender for at in selected)
        adds_a_row = row_count(selected + [position]) > row_count(selected)
        if sent < allowances[path.sender] and adds_a_row:
            selected.append(position)
    return selected


class OldModule(unittest.TestCase):
    def test_paths_run_both_ways_between_stations(self):
        self.assertEqual(list_paths("ab", STAR, 2), [("a", "b", (0, 1)), ("b", "a", (1, 0))])
        self.assertEqual(list_paths("ab", STAR, 1), [])

    def test_listing_stops_when_no_path_can_grow(self):
        self.assertEqual(len(list_paths("abc", STAR, 2**63 - 1)), 6)

    def test_adding_stops_once_failures_can_be_distinguished(self):
        paths = list_paths("abc", STAR, 2)
        self.assertEqual(select_in_order(paths, 3, dict(a=9, b=9, c=9)), [0, 1])

    def test_a_station_that_has_spent_its_allowance_is_passed_over(self):
        paths = list_paths("abc", STAR, 2)
        self.assertEqual(select_in_order(paths, 3, dict(a=1, b=0, c=1)), [0, 4])

    def test_random_networks_match_brute_force(self):
        rng = random.Random(1)
        for _ in range(300):
            allowances = {station: rng.randrange(4) for station in range(rng.randrange(6))}
            links = [tuple(rng.sample(range(5), 2)) for _ in range(rng.randrange(8))]
            max_hops = rng.randint(1, 4)
            paths = list_paths(list(allowances), links, max_hops)
            self.assertEqual(paths, list(paths_by_brute_force(list(allowances), links, max_hops)))
            self.assertEqual(
                select_in_order(paths, len(links), allowances),
                selection_by_brute_force(paths, len(links), allowances),
            )


unittest.main()
