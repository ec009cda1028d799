#!/usr/bin/env python3
"""Runs the built program on large networks, and checks the rules from what it prints."""

import random
import time

from excuses import check_excuses
from nights import check_night, line_of, possible_paths, read_sheet, save
from read_back import NO_FAILURE, check, read_table, run


def mesh(place_count, link_count, seed=1):
    rng = random.Random(seed)
    ends = [(place, rng.randrange(place)) for place in range(1, place_count)]
    ends += [rng.sample(range(place_count), 2) for _ in range(link_count - len(ends))]
    return {f"link{at}": (f"place{a}", f"place{b}") for at, (a, b) in enumerate(ends)}


def every_other_place(place_count, allowance):
    return {f"place{place}": allowance for place in range(0, place_count, 2)}


old_count, new_count = check(every_other_place(600, 3), mesh(600, 1000), max_hops=6)
assert new_count < old_count / 2, (old_count, new_count)

# There's too little allowance here to tell every pair apart.
check(every_other_place(200, 1), mesh(200, 500), max_hops=4)

# Here the old selection spends every allowance on short paths, and leaves most links unwatched.
for seed in range(1, 21):
    network = every_other_place(60, 1), mesh(60, 100, seed), 5
    check(*network)
    table = read_table(run(*network).split("\n\n")[1].splitlines()[1:])
    unwatched = len(table.pop(()) - {NO_FAILURE})
    pinpointed = sum(len(row) == 1 for row in table.values())
    assert pinpointed >= 55 and unwatched <= 35, (seed, pinpointed, unwatched)

# Some of these stations can only afford a probe if others take theirs over.
for seed in range(60):
    rng = random.Random(seed)
    allowances = {f"place{place}": rng.randrange(3) for place in range(60)}
    check(allowances, mesh(60, 80, seed), max_hops=rng.randint(1, 4))

chain = {f"link{at}": (f"place{at}", f"place{at + 1}") for at in range(2000)}
assert check({"place0": 5, "place2000": 5}, chain, max_hops=2**63 - 1) == (1, 1)

# The last link can only be watched once each of the other probes has been turned round.
stations = {f"place{at}": int(at < 2000) for at in reversed(range(2001))}
assert check(stations, chain, max_hops=1) == (1999, 2000)

# One station sends every probe, so Python has to be given all of a huge allowance.
parallel = {f"link{at}": ("place0", "place1") for at in range(200)}
assert check({"place0": 0, "place1": 2**63 - 1}, parallel, max_hops=1) == (200, 200)

for seed in range(12):
    network = every_other_place(60, 2 + seed % 4), mesh(60, 100, seed), 4
    check_night(network, random.Random(seed), broken_count=seed)

network = every_other_place(60, 2), mesh(60, 100), 4
assert check_excuses(network, network[0]) >= {"turned", "refused"}

# All 200 probes move to the other station, if it can afford the last one too.
for allowance, outcome in (200, "turned"), (199, "refused"):
    network = {"place0": 2**63 - 1, "place1": allowance}, parallel, 1
    assert check_excuses(network, ["place0"]) == {outcome}


def timed_run(*arguments):
    start = time.monotonic()
    return run(*arguments), time.monotonic() - start


# A diagnosis takes no longer than planning, even if a long sheet has nothing but failures. It
# usually takes a quarter as long.
network = every_other_place(600, 1000), mesh(600, 1000), 6
planned, planning_time = timed_run(*network, "--sheet")
outage = [line | {"result": "failed"} for line in read_sheet(planned)]
long_paths = [line_of(path, "failed") for path in possible_paths(*network)[-30_000:]]
for sheet in outage, outage * 100, long_paths:
    diagnosis, diagnosis_time = timed_run(*network, "--results", save(sheet))
    assert diagnosis.startswith("up: 0 of 1000\n") and "\n\nprobe " in diagnosis
    assert diagnosis_time <= planning_time, (len(sheet), diagnosis_time, planning_time)

# With tight allowances, the same mesh takes about as long to plan, and most links are pinpointed.
report, tight_time = timed_run(every_other_place(600, 1), *network[1:])
pinpointed = int(report.split()[-3])
assert pinpointed >= 750, pinpointed
assert tight_time <= 4 * planning_time, (tight_time, planning_time)
