#!/usr/bin/env python3
"""Plans meshes whose allowances are tight, and checks the rules and how much is pinpointed."""

import random

from plans import check_plan
from support.networks import NO_FAILURE, Network, every_other_place, mesh
from support.output import read_report
from support.program import run
from support.timing import timed_run

# There's too little allowance here to tell every pair apart.
check_plan(Network(every_other_place(200, 1), mesh(200, 500), max_hops=4))

# Here the old selection spends every allowance on short paths, and leaves most links unwatched.
for seed in range(1, 21):
    network = Network(every_other_place(60, 1), mesh(60, 100, seed), max_hops=5)
    check_plan(network)
    table = read_report(run(network)).table
    unwatched = len(table.pop(()) - {NO_FAILURE})
    pinpointed = sum(len(row) == 1 for row in table.values())
    assert pinpointed >= 55 and unwatched <= 35, (seed, pinpointed, unwatched)

# Some of these stations can only afford a probe if others take theirs over.
for seed in range(60):
    rng = random.Random(seed)
    allowances = {f"place{place}": rng.randrange(3) for place in range(60)}
    check_plan(Network(allowances, mesh(60, 80, seed), max_hops=rng.randint(1, 4)))

# A mesh of 1,000 links takes about as long to plan as with ample allowances.
_, ample_time = timed_run(Network(every_other_place(600, 1000), mesh(600, 1000), max_hops=6))
report, tight_time = timed_run(Network(every_other_place(600, 1), mesh(600, 1000), max_hops=6))
pinpointed = read_report(report).new_cost.pinpointed
assert pinpointed >= 750, pinpointed
assert tight_time <= 4 * ample_time, (tight_time, ample_time)
