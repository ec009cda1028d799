"""Reads a printed report or diagnosis, and checks its form on the way."""

import json
import re
from typing import NamedTuple

from .networks import NO_FAILURE, Probe

NAME = r'(?:"(?:[^"\\]|\\.)*"|[^\s,:"]+)'
SUSPECT = f"(?:no failure|{NAME})"
PROBE_LINE = rf"(\d+)  +({NAME})  +({NAME})  +({NAME}(?:, {NAME})*)"
TABLE_LINE = rf"(none|\d+(?:, \d+)*) -> (ambiguous: )?({SUSPECT}(?:, {SUSPECT})*)"
COUNT = r"(0|[1-9][0-9]*)"
COST_LINE = rf"(old|new)  +{COUNT}  +{COUNT}  +{COUNT} of {COUNT}"


class Cost(NamedTuple):
    probes: int
    hops: int
    pinpointed: int
    link_count: int


class Report(NamedTuple):
    probes: list
    table: dict  # the set of failures, by the numbers of the failed probes
    row_texts: dict  # what's printed after the arrow, by the same numbers
    old_cost: Cost
    new_cost: Cost
    table_and_costs: str  # all that's printed after the probes


class Diagnosis(NamedTuple):
    lines: list
    follow_ups: list


def read_report(text):
    probe_list, table, costs = text.split("\n\n")
    return Report(
        _read_probes(probe_list, first_number=1),
        *_read_table(table),
        *_read_costs(costs),
        table_and_costs=f"{table}\n\n{costs}",
    )


def read_diagnosis(text, sheet):
    lines, gap, probe_list = text.partition("\n\n")
    follow_ups = _read_probes(probe_list, first_number=len(sheet) + 1) if gap else []
    assert bool(gap) == bool(follow_ups), text
    return Diagnosis(lines.splitlines(), follow_ups)


def _below_header(section):
    return section.splitlines()[1:]


def _fields(pattern, line):
    match = re.fullmatch(pattern, line)
    assert match, line
    return match.groups()


def _read_name(label):
    if label == "no failure":
        return NO_FAILURE
    return json.loads(label) if label.startswith('"') else label


def _read_probes(section, first_number):
    assert section.startswith("probe "), section
    probes = []
    for expected_number, line in enumerate(_below_header(section), first_number):
        number, sender, receiver, route = _fields(PROBE_LINE, line)
        assert int(number) == expected_number, line
        names = [_read_name(label) for label in re.findall(NAME, route)]
        probes.append(Probe(_read_name(sender), _read_name(receiver), names))
    return probes


def _read_table(section):
    table, row_texts = {}, {}
    for line in _below_header(section):
        failed, warning, suspects = _fields(TABLE_LINE, line)
        numbers = () if failed == "none" else tuple(map(int, failed.split(", ")))
        names = [_read_name(label) for label in re.findall(SUSPECT, suspects)]
        assert bool(warning) == (len(names) > 1), line
        assert numbers not in table and len(set(names)) == len(names), line
        table[numbers] = set(names)
        row_texts[numbers] = warning + suspects if warning else suspects
    return table, row_texts


def _read_costs(section):
    rows = [_fields(COST_LINE, line) for line in _below_header(section)]
    assert [title for title, *_ in rows] == ["old", "new"], section
    return [Cost(*map(int, numbers)) for _, *numbers in rows]
