"""Excuses stations from a plan, and checks the output by a slow model and rules 2, 4 and 11."""

import subprocess
from collections import Counter

from nights import line_of, read_sheet
from read_back import check_route, probe_paths, read_probes
from support.program import run


def read_report(text):
    """Returns the probes, and the text of the table and the costs."""
    probe_list, rest = text.split("\n\n", 1)
    return read_probes(probe_list.splitlines()[1:]), rest


def turned_round(probe):
    return probe_paths.Path(probe.receiver, probe.sender, probe.links[::-1])


def check_refusal(network, station, *options):
    try:
        run(network, f"--excuse={station}", *options, stderr=subprocess.PIPE)
    except subprocess.CalledProcessError as error:
        assert (error.returncode, error.stdout) == (1, ""), error
        assert error.stderr.startswith(f"probes: can't excuse {station}: "), error.stderr
    else:
        raise AssertionError(f"excusing {station} wasn't refused")


def check_excuses(network, stations):
    """Excuses each of the stations in turn, and returns the kinds of outcome that it saw."""
    planned, table_and_costs = read_report(run(network))
    outcomes = set()
    for station in stations:
        expected = [turned_round(probe) if probe.sender == station else probe for probe in planned]

        # Rule 2.
        sent = Counter(probe.sender for probe in expected)
        if any(count > network.allowances[sender] for sender, count in sent.items()):
            check_refusal(network, station)
            check_refusal(network, station, "--sheet")
            outcomes.add("refused")
            continue

        probes, rest = read_report(run(network, f"--excuse={station}"))
        assert probes == expected, (station, probes, expected)
        sheet = read_sheet(run(network, f"--excuse={station}", "--sheet"))
        assert sheet == [line_of(probe, "pending") for probe in expected], (station, sheet)
        outcomes.add("unchanged" if probes == planned else "turned")

        # Rules 4 and 11.
        for probe in probes:
            check_route(probe, network)
        assert all(probe.sender != station for probe in probes)
        assert rest == table_and_costs, (station, rest)
    return outcomes
