#!/usr/bin/env python3
"""Checks that a diagnosis takes about the plan's time, or less, where the paths are long."""

import time

from nights import line_of, save
from read_back import probe_paths, read_probes, run


def timed_run(*arguments):
    start = time.monotonic()
    return run(*arguments), time.monotonic() - start


def diagnose_in_time(network, sheet):
    """Returns the diagnosis. Both are timed up to three times, since the machine may be busy."""
    times = []
    for _ in range(3):
        _, planning_time = timed_run(*network)
        diagnosis, diagnosis_time = timed_run(*network, "--results", save(sheet))
        if diagnosis_time <= 1.5 * planning_time:
            return diagnosis
        times.append((diagnosis_time, planning_time))
    raise AssertionError(f"the diagnosis and the plan took {times}")


def chain(link_count):
    return {f"l{at}": (f"s{at}", f"s{at + 1}") for at in range(link_count)}


# Each station's probe to the last one fails.
links = chain(300)
to_last = [line_of((f"s{at}", "s300", list(links)[at:]), "failed") for at in range(300)]
one_hop = [probe_paths.Path(*ends, [name]) for name, ends in links.items()]
for allowance, follow_ups in (0, []), (2, one_hop):
    stations = {f"s{at}": allowance for at in range(301)}
    lines = diagnose_in_time((stations, links, 300), to_last).splitlines()
    assert lines[:3] == ["up: 0 of 300", "suspect: " + ", ".join(links), "table: l299"]
    assert read_probes(lines[5:], first_number=301) == follow_ups
