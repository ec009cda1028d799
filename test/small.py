#!/usr/bin/env python3
"""Checks the reports and diagnoses of many small networks, whose names are easy to misread."""

import random

from excuses import check_excuses
from nights import check_any_sheet, check_night
from plans import check_plan
from support.networks import Network
from support.program import run

NAMES = [
    *["a", "A", "b", "a b", " a", "a ", "a  b", "a,b", "a, b", "a:"],
    *['"a"', '"', "\\", '\\"', "a \\"],
    *["no", "failure", "no failure", "none", "ambiguous:", "ambiguous: a"],
    *["->", "1 -> a", "1", "1, 2"],
    *["no\u00a0failure", "a\u2003b", "a\u3000"],
    *["Nuble", "Punta Arenas", "O'Higgins", "東京", "🛰"],
]

# These are all one name, so each network has just one of them.
SPELLINGS = ["Ñuble", "N\u0303uble", "Ñu\u200bble"]

effects = set()
for seed in range(150):
    rng = random.Random(seed)
    names = [*NAMES, rng.choice(SPELLINGS)]
    places = rng.sample(names, rng.randint(2, 8))
    allowances = {name: rng.randrange(4) for name in places[rng.randrange(3) :]}
    links = {name: rng.sample(places, 2) for name in rng.sample(names, rng.randrange(14))}
    network = Network(allowances, links, max_hops=rng.randint(1, 5))
    try:
        check_plan(network)
        if seed % 10 == 0:
            assert run(network) == run(network)
        if seed % 3 == 0:
            check_night(network, rng, broken_count=rng.randrange(4))
        ample = {name: 3 * allowance for name, allowance in allowances.items()}
        check_any_sheet(network._replace(allowances=ample), rng)
        if seed % 3 == 1:
            effects |= check_excuses(network, rng.sample(list(allowances), len(allowances) // 2))
    except Exception as error:
        error.add_note(f"The network was {network}")
        raise

assert effects == {"unchanged", "turned", "refused"}, effects
