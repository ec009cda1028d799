#!/usr/bin/env python3
"""Runs the built program on large networks, and checks the rules from what it prints."""

import json
import os
import pathlib
import random
import subprocess
import sys
from collections import Counter, defaultdict

sys.path.insert(0, str(pathlib.Path(__file__).resolve().parent.parent / "legacy"))
import probe_paths

NO_FAILURE = "no failure"


def mesh(place_count, link_count):
    rng = random.Random(1)
    ends = [(place, rng.randrange(place)) for place in range(1, place_count)]
    ends += [rng.sample(range(place_count), 2) for _ in range(link_count - len(ends))]
    return {f"link{at}": (f"place{a}", f"place{b}") for at, (a, b) in enumerate(ends)}


def run(allowances, links, max_hops):
    network = {
        "max_hops": max_hops,
        "stations": [{"name": name, "allowance": count} for name, count in allowances.items()],
        "routers": sorted({end for ends in links.values() for end in ends} - set(allowances)),
        "links": [{"name": name, "from": a, "to": b} for name, (a, b) in links.items()],
    }
    output = subprocess.check_output(
        [os.environ["PROGRAM"], "-"], input=json.dumps(network), text=True
    )
    return [section.splitlines()[1:] for section in output.split("\n\n")]


def table_of(routes, links):
    """Maps the numbers of the failed probes to the failures that would cause them."""
    table = defaultdict(set, {(): {NO_FAILURE}})
    for link in links:
        table[tuple(at for at, route in enumerate(routes, 1) if link in route)].add(link)
    return table


def cost_of(routes, links):
    table = table_of(routes, links)
    pinpointed = sum(len(row) == 1 and NO_FAILURE not in row for row in table.values())
    return f"{len(routes)} {sum(map(len, routes))} {pinpointed} of {len(links)}"


def check(allowances, links, max_hops):
    probe_lines, table_lines, cost_lines = run(allowances, links, max_hops)

    routes, sent = [], Counter()
    for expected_number, line in enumerate(probe_lines, 1):
        number, sender, receiver, *route = line.replace(",", "").split()
        here = sender
        for link in route:
            (here,) = set(links[link]) - {here}
        assert int(number) == expected_number and len(route) <= max_hops, line
        assert here == receiver and receiver in allowances, line
        sent[sender] += 1
        routes.append(route)
    assert all(count <= allowances[sender] for sender, count in sent.items())

    printed = {}
    for line in table_lines:
        failed, suspects = line.split(" -> ")
        names = suspects.removeprefix("ambiguous: ").split(", ")
        assert suspects.startswith("ambiguous: ") == (len(names) > 1), line
        printed[() if failed == "none" else tuple(map(int, failed.split(", ")))] = set(names)
    assert printed == table_of(routes, links) and len(printed) == len(table_lines)

    link_names = list(links)
    paths = probe_paths.list_paths(list(allowances), list(links.values()), max_hops)
    selected = probe_paths.select_in_order(paths, len(links), allowances)
    old_routes = [[link_names[link] for link in paths[at].links] for at in selected]
    old_row_of = {name: key for key, row in table_of(old_routes, links).items() for name in row}
    assert all(len({old_row_of[name] for name in row}) == 1 for row in printed.values())

    costs = [" ".join(line.split()) for line in cost_lines]
    assert costs == [f"old {cost_of(old_routes, links)}", f"new {cost_of(routes, links)}"], costs
    return len(old_routes), len(routes)


def every_other_place(place_count, allowance):
    return {f"place{place}": allowance for place in range(0, place_count, 2)}


old_count, new_count = check(every_other_place(600, 3), mesh(600, 1000), max_hops=6)
assert new_count < old_count / 2, (old_count, new_count)

# There's too little allowance here to tell every pair apart.
check(every_other_place(200, 1), mesh(200, 500), max_hops=4)

chain = {f"link{at}": (f"place{at}", f"place{at + 1}") for at in range(2000)}
assert check({"place0": 5, "place2000": 5}, chain, max_hops=2**63 - 1) == (1, 1)
