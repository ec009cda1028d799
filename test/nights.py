"""Plays nights on a network, and checks each diagnosis by a model and rules 2, 3, 10 and 11."""

from collections import Counter

from support.diagnosis_model import diagnose
from support.old_module import possible_paths
from support.output import read_diagnosis, read_report
from support.program import run
from support.sheets import line_of, read_sheet, save


def check_diagnosis(network, sheet, excused=None):
    """Returns the model's diagnosis, once the program's has matched it."""
    model = diagnose(network, sheet, excused)
    options = ["--results", save(sheet)] + ([] if excused is None else [f"--excuse={excused}"])
    diagnosis = read_diagnosis(run(network, *options), sheet)
    assert diagnosis.lines == model.lines, (sheet, diagnosis.lines, model.lines)
    assert diagnosis.follow_ups == model.follow_ups, (sheet, diagnosis, model.follow_ups)

    pending = read_sheet(run(network, "--sheet", *options))
    assert pending == [line_of(path, "pending") for path in model.follow_ups], (sheet, pending)

    # Rule 2.
    sent = Counter(line["sender"] for line in sheet + pending)
    assert all(sent[line["sender"]] <= network.allowances[line["sender"]] for line in pending)

    # Rule 11.
    assert all(line["sender"] != excused for line in pending)
    return model


def check_night(network, rng, broken_count):
    """Sends the plan's probes and then its follow-ups, with some links broken and a probe lost."""
    report = read_report(run(network))
    probes = report.probes
    assert read_sheet(run(network, "--sheet")) == [line_of(probe, "pending") for probe in probes]

    broken = set(rng.sample(list(network.links), min(broken_count, len(network.links))))
    lost = rng.randrange(2 * len(probes) + 1)
    sheet = []
    for round_number in range(3):
        for probe in probes:
            fails = len(sheet) == lost or broken & set(probe.links)
            sheet.append(line_of(probe, "failed" if fails else "ok"))
        diagnosis = check_diagnosis(network, sheet)

        # Rule 10.
        assert diagnosis.down <= broken and not diagnosis.up & broken, (sheet, broken)

        # Rule 3.
        if round_number == 0:
            failed = tuple(at for at, line in enumerate(sheet, 1) if line["result"] == "failed")
            assert diagnosis.lines[-1] == "table: " + report.row_texts.get(failed, "no row")

        probes = diagnosis.follow_ups
        if not probes:
            break


def check_any_sheet(network, rng):
    """Draws probes and results freely, with repeats and no regard for the allowances.

    If there's a follow-up, the sheet is diagnosed again with one of their senders excused.
    """
    paths = possible_paths(network)
    probes = rng.choices(paths, k=rng.randrange(9)) if paths else []
    results = ["ok", "pending", "failed", "failed", "failed"]
    sheet = [line_of(probe, rng.choice(results)) for probe in probes]
    follow_ups = check_diagnosis(network, sheet).follow_ups
    if follow_ups:
        check_diagnosis(network, sheet, excused=rng.choice(follow_ups).sender)
