#!/usr/bin/env python3
"""Runs the built program on large networks, and checks the rules from what it prints."""

import random

from excuses import check_excuses
from nights import check_night
from plans import check_plan
from support.networks import Network, chain, every_other_place, mesh
from support.old_module import possible_paths
from support.program import run
from support.sheets import line_of, read_sheet
from support.timing import diagnose_in_time

network = Network(every_other_place(600, 3), mesh(600, 1000), max_hops=6)
old_count, new_count = check_plan(network)
assert new_count < old_count / 2, (old_count, new_count)

network = Network({"place0": 5, "place2000": 5}, chain(2000), max_hops=2**63 - 1)
assert check_plan(network) == (1, 1)

# The last link can only be watched once each of the other probes has been turned round.
stations = {f"place{at}": int(at < 2000) for at in reversed(range(2001))}
assert check_plan(Network(stations, chain(2000), max_hops=1)) == (1999, 2000)

# One station sends every probe, so Python has to be given all of a huge allowance.
parallel = {f"link{at}": ("place0", "place1") for at in range(200)}
network = Network({"place0": 0, "place1": 2**63 - 1}, parallel, max_hops=1)
assert check_plan(network) == (200, 200)

for seed in range(12):
    network = Network(every_other_place(60, 2 + seed % 4), mesh(60, 100, seed), max_hops=4)
    check_night(network, random.Random(seed), broken_count=seed)

network = Network(every_other_place(60, 2), mesh(60, 100), max_hops=4)
assert check_excuses(network, network.allowances) >= {"turned", "refused"}

# All 200 probes move to the other station, if it can afford the last one too.
for allowance, effect in (200, "turned"), (199, "refused"):
    network = Network({"place0": 2**63 - 1, "place1": allowance}, parallel, max_hops=1)
    assert check_excuses(network, ["place0"]) == {effect}

# A diagnosis takes no longer than planning, even if a long sheet has nothing but failures. It
# usually takes a quarter as long.
network = Network(every_other_place(600, 1000), mesh(600, 1000), max_hops=6)
outage = [line | {"result": "failed"} for line in read_sheet(run(network, "--sheet"))]
long_paths = [line_of(path, "failed") for path in possible_paths(network)[-30_000:]]
sheets = [outage, outage * 100, long_paths]
for diagnosis in diagnose_in_time(network, sheets, max_ratio=1, tries=1):
    assert diagnosis.lines[0] == "up: 0 of 1000" and diagnosis.follow_ups
