#!/usr/bin/env python3
"""Checks that a diagnosis takes about the plan's time, or less, where the paths are long."""

import itertools
import random

from support.networks import Network, Probe
from support.old_module import possible_paths
from support.output import read_diagnosis
from support.program import timed_run
from support.sheets import line_of, save


def diagnose_in_time(network, sheet):
    """Returns the diagnosis. Both are timed up to three times, since the machine may be busy."""
    times = []
    for _ in range(3):
        _, planning_time = timed_run(network)
        diagnosis, diagnosis_time = timed_run(network, "--results", save(sheet))
        if diagnosis_time <= 1.5 * planning_time:
            return read_diagnosis(diagnosis, sheet)
        times.append((diagnosis_time, planning_time))
    raise AssertionError(f"the diagnosis and the plan took {times}")


def chain(link_count):
    return {f"l{at}": (f"s{at}", f"s{at + 1}") for at in range(link_count)}


def draw_sheet(paths, rng):
    """Many long probes fail, which go to one station, are equally long, or are drawn freely."""
    model = rng.choice(paths[len(paths) // 2 :])
    alike = rng.choice(
        [
            [path for path in paths if path.receiver == model.receiver],
            [path for path in paths if len(path.links) == len(model.links)],
            paths,
        ]
    )
    sheet = [line_of(path, "failed") for path in rng.sample(alike, min(len(alike), 150))]
    short = rng.choices(paths[:600], k=rng.randrange(4))
    return sheet + [line_of(path, rng.choice(["ok", "failed"])) for path in short]


# The last links make a chain, a ring, a chain with one link doubled, and a chain with a branch.
last_links = [("s149", "s150"), ("s149", "s0"), ("s75", "s76"), ("s50", "s150")]
for seed, (ends, sender_share) in enumerate(itertools.product(last_links, [0, 0.1, 1])):
    rng = random.Random(seed)
    stations = {f"s{at}": rng.choice([2, 500]) * (rng.random() < sender_share) for at in range(151)}
    network = Network(stations, chain(149) | {"last": ends}, max_hops=150)
    try:
        diagnosis = diagnose_in_time(network, draw_sheet(possible_paths(network), rng))
        assert any(line.startswith("suspect: ") for line in diagnosis.lines)
    except Exception as error:
        error.add_note(f"The seed was {seed}")
        raise

# Each station's probe to the last one fails.
links = chain(300)
to_last = [line_of(Probe(f"s{at}", "s300", list(links)[at:]), "failed") for at in range(300)]
one_hop = [Probe(*ends, [name]) for name, ends in links.items()]
for allowance, follow_ups in (0, []), (2, one_hop):
    stations = {f"s{at}": allowance for at in range(301)}
    diagnosis = diagnose_in_time(Network(stations, links, max_hops=300), to_last)
    assert diagnosis.lines == ["up: 0 of 300", "suspect: " + ", ".join(links), "table: l299"]
    assert diagnosis.follow_ups == follow_ups
