#!/usr/bin/env python3
"""Checks that a diagnosis takes about the plan's time, or less, where the paths are long."""

import itertools
import random

from support.networks import Network, Probe, chain
from support.old_module import possible_paths
from support.sheets import line_of
from support.timing import diagnose_in_time


def draw_sheet(paths, rng):
    """Many long probes fail, which go to one station, are equally long, or are drawn freely."""
    model = rng.choice(paths[len(paths) // 2 :])
    alike = rng.choice(
        [
            [path for path in paths if path.receiver == model.receiver],
            [path for path in paths if len(path.links) == len(model.links)],
            paths,
        ]
    )
    sheet = [line_of(path, "failed") for path in rng.sample(alike, min(len(alike), 150))]
    short = rng.choices(paths[:600], k=rng.randrange(4))
    return sheet + [line_of(path, rng.choice(["ok", "failed"])) for path in short]


# The last links make a chain, a ring, a chain with one link doubled, and a chain with a branch.
last_links = [(149, 150), (149, 0), (75, 76), (50, 150)]
for seed, ((a, b), sender_share) in enumerate(itertools.product(last_links, [0, 0.1, 1])):
    rng = random.Random(seed)
    stations = {
        f"place{at}": rng.choice([2, 500]) * (rng.random() < sender_share) for at in range(151)
    }
    network = Network(stations, chain(149) | {"last": (f"place{a}", f"place{b}")}, max_hops=150)
    try:
        sheet = draw_sheet(possible_paths(network), rng)
        [diagnosis] = diagnose_in_time(network, [sheet], max_ratio=1.5, tries=3)
        assert any(line.startswith("suspect: ") for line in diagnosis.lines)
    except Exception as error:
        error.add_note(f"The seed was {seed}")
        raise

# Each station's probe to the last one fails.
links = chain(300)
to_last = [
    line_of(Probe(f"place{at}", "place300", list(links)[at:]), "failed") for at in range(300)
]
one_hop = [Probe(*ends, [name]) for name, ends in links.items()]
for allowance, follow_ups in (0, []), (2, one_hop):
    network = Network({f"place{at}": allowance for at in range(301)}, links, max_hops=300)
    [diagnosis] = diagnose_in_time(network, [to_last], max_ratio=1.5, tries=3)
    assert diagnosis.lines == ["up: 0 of 300", "suspect: " + ", ".join(links), "table: link299"]
    assert diagnosis.follow_ups == follow_ups
