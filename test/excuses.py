"""Excuses stations from a plan, and checks the output by a slow model and rules 2, 4 and 11."""

import subprocess
from collections import Counter

from support.output import read_report
from support.plan_model import is_possible, turned_round
from support.program import run
from support.sheets import line_of, read_sheet


def check_refusal(network, station, *options):
    try:
        run(network, f"--excuse={station}", *options, stderr=subprocess.PIPE)
    except subprocess.CalledProcessError as error:
        assert (error.returncode, error.stdout) == (1, ""), error
        assert error.stderr.startswith(f"probes: can't excuse {station}: "), error.stderr
    else:
        raise AssertionError(f"excusing {station} wasn't refused")


def check_excuses(network, stations):
    """Excuses each of the stations in turn, and returns the kinds of effect that it saw."""
    plan = read_report(run(network))
    effects = set()
    for station in stations:
        expected = [
            turned_round(probe) if probe.sender == station else probe for probe in plan.probes
        ]

        # Rule 2.
        sent = Counter(probe.sender for probe in expected)
        if any(count > network.allowances[sender] for sender, count in sent.items()):
            check_refusal(network, station)
            check_refusal(network, station, "--sheet")
            effects.add("refused")
            continue

        report = read_report(run(network, f"--excuse={station}"))
        probes = report.probes
        assert probes == expected, (station, probes, expected)
        sheet = read_sheet(run(network, f"--excuse={station}", "--sheet"))
        assert sheet == [line_of(probe, "pending") for probe in expected], (station, sheet)
        effects.add("unchanged" if probes == plan.probes else "turned")

        # Rules 4 and 11.
        for probe in probes:
            assert is_possible(probe, network), probe
        assert all(probe.sender != station for probe in probes)
        assert report.table_and_costs == plan.table_and_costs, (station, report.table_and_costs)
    return effects
