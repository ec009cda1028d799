"""Times the built program."""

import time

from .output import read_diagnosis
from .program import run
from .sheets import save


def timed_run(network, *options):
    start = time.monotonic()
    return run(network, *options), time.monotonic() - start


def diagnose_in_time(network, sheets, max_ratio, tries):
    """Returns the sheets' diagnoses. Each may take `max_ratio` times as long as making the plan.

    The machine may be busy, so they only have to be that quick in one of the tries.
    """
    times = []
    for _ in range(tries):
        _, planning_time = timed_run(network, "--sheet")
        outputs, seconds = zip(*[timed_run(network, "--results", save(sheet)) for sheet in sheets])
        if max(seconds) <= max_ratio * planning_time:
            return [read_diagnosis(output, sheet) for output, sheet in zip(outputs, sheets)]
        times.append((seconds, planning_time))
    raise AssertionError(f"the diagnoses and the plan took {times}")
