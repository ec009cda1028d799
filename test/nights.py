"""Plays nights on a network, and checks each diagnosis by a model and rules 2, 3, 10 and 11."""

import json
import re
from collections import Counter

from support.networks import NO_FAILURE
from support.old_module import possible_paths
from support.output import read_diagnosis, read_report
from support.program import run
from support.sheets import line_of, read_sheet, save


def label(name):
    if name is NO_FAILURE:
        return "no failure"
    return json.dumps(name, ensure_ascii=False) if re.search(r'[\s,:"]', name) else name


def model(network, sheet, excused):
    """Returns the diagnosis's lines, the links that are up and down, and the follow-ups."""
    allowances, links = network.allowances, network.links

    def crossed(*results):
        return {link for line in sheet if line["result"] in results for link in line["links"]}

    up = crossed("ok")
    failed = {at: line for at, line in enumerate(sheet, 1) if line["result"] == "failed"}
    open_links = {at: set(line["links"]) - up for at, line in failed.items()}
    down = [link for link in links if list(open_links.values()).count({link}) >= 2]
    suspects = [link for link in links if link in crossed("failed") - up and link not in down]
    answered = [line for line in sheet if line["result"] != "pending"]
    row = [
        label(failure)
        for failure in [*links, NO_FAILURE]
        if all((failure in line["links"]) == (line["result"] == "failed") for line in answered)
    ]
    lists = {
        "down": [label(link) for link in down],
        "suspect": [label(link) for link in suspects],
        "unchecked": [label(link) for link in links if link not in crossed("ok", "failed")],
        "stray": [str(at) for at in failed if not open_links[at]],
    }
    lines = [f"up: {len(up)} of {len(links)}"]
    lines += [f"{title}: {', '.join(items)}" for title, items in lists.items() if items]
    lines.append("table: " + "ambiguous: " * (len(row) > 1) + (", ".join(row) or "no row"))

    paths, follow_ups = possible_paths(network), []
    for suspect in suspects:
        if suspect in crossed("pending") or any(suspect in path.links for path in follow_ups):
            continue
        sent = Counter([line["sender"] for line in sheet] + [path.sender for path in follow_ups])
        usable = [
            path
            for path in paths
            if suspect in path.links
            and path.sender != excused
            and sent[path.sender] < allowances[path.sender]
            and sum(bool(held) and held <= set(path.links) for held in open_links.values()) < 2
        ]
        usable.sort(key=lambda path: (len(set(path.links) - up), len(path.links)))
        follow_ups += usable[:1]
    return lines, up, set(down), follow_ups


def check_diagnosis(network, sheet, excused=None):
    """Returns the diagnosis's lines, the links that are up and down, and the follow-ups."""
    lines, up, down, follow_ups = model(network, sheet, excused)
    options = ["--results", save(sheet)] + ([] if excused is None else [f"--excuse={excused}"])
    diagnosis = read_diagnosis(run(network, *options), sheet)
    assert diagnosis.lines == lines, (sheet, diagnosis.lines, lines)
    assert diagnosis.follow_ups == follow_ups, (sheet, diagnosis.follow_ups, follow_ups)

    pending = read_sheet(run(network, "--sheet", *options))
    assert pending == [line_of(path, "pending") for path in follow_ups], (sheet, pending)

    # Rule 2.
    sent = Counter(line["sender"] for line in sheet + pending)
    assert all(sent[line["sender"]] <= network.allowances[line["sender"]] for line in pending)

    # Rule 11.
    assert all(line["sender"] != excused for line in pending)
    return lines, up, down, follow_ups


def check_night(network, rng, broken_count):
    """Sends the plan's probes and then its follow-ups, with some links broken and a probe lost."""
    report = read_report(run(network))
    probes = report.probes
    assert read_sheet(run(network, "--sheet")) == [line_of(probe, "pending") for probe in probes]

    broken = set(rng.sample(list(network.links), min(broken_count, len(network.links))))
    lost = rng.randrange(2 * len(probes) + 1)
    sheet = []
    for round_number in range(3):
        for probe in probes:
            fails = len(sheet) == lost or broken & set(probe.links)
            sheet.append(line_of(probe, "failed" if fails else "ok"))
        lines, up, down, probes = check_diagnosis(network, sheet)

        # Rule 10.
        assert down <= broken and not up & broken, (sheet, broken)

        # Rule 3.
        if round_number == 0:
            failed = tuple(at for at, line in enumerate(sheet, 1) if line["result"] == "failed")
            assert lines[-1] == "table: " + report.row_texts.get(failed, "no row")
        if not probes:
            break


def check_any_sheet(network, rng):
    """Draws probes and results freely, with repeats and no regard for the allowances.

    If there's a follow-up, the sheet is diagnosed again with one of their senders excused.
    """
    paths = possible_paths(network)
    probes = rng.choices(paths, k=rng.randrange(9)) if paths else []
    results = ["ok", "pending", "failed", "failed", "failed"]
    sheet = [line_of(probe, rng.choice(results)) for probe in probes]
    *_, follow_ups = check_diagnosis(network, sheet)
    if follow_ups:
        check_diagnosis(network, sheet, excused=rng.choice(follow_ups).sender)
