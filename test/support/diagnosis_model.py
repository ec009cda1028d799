"""A slow model of the diagnosis of a sheet."""

import json
import re
from collections import Counter
from typing import NamedTuple

from .networks import NO_FAILURE
from .old_module import possible_paths


class ModelDiagnosis(NamedTuple):
    lines: list
    up: set
    down: set
    follow_ups: list


def _label(name):
    if name is NO_FAILURE:
        return "no failure"
    return json.dumps(name, ensure_ascii=False) if re.search(r'[\s,:"]', name) else name


def diagnose(network, sheet, excused):
    allowances, links = network.allowances, network.links

    def crossed(*results):
        return {link for line in sheet if line["result"] in results for link in line["links"]}

    up = crossed("ok")
    failed = {at: line for at, line in enumerate(sheet, 1) if line["result"] == "failed"}
    open_links = {at: set(line["links"]) - up for at, line in failed.items()}
    down = [link for link in links if list(open_links.values()).count({link}) >= 2]
    suspects = [link for link in links if link in crossed("failed") - up and link not in down]
    answered = [line for line in sheet if line["result"] != "pending"]
    row = [
        _label(failure)
        for failure in [*links, NO_FAILURE]
        if all((failure in line["links"]) == (line["result"] == "failed") for line in answered)
    ]
    lists = {
        "down": [_label(link) for link in down],
        "suspect": [_label(link) for link in suspects],
        "unchecked": [_label(link) for link in links if link not in crossed("ok", "failed")],
        "stray": [str(at) for at in failed if not open_links[at]],
    }
    lines = [f"up: {len(up)} of {len(links)}"]
    lines += [f"{title}: {', '.join(items)}" for title, items in lists.items() if items]
    lines.append("table: " + "ambiguous: " * (len(row) > 1) + (", ".join(row) or "no row"))

    paths, follow_ups = possible_paths(network), []
    for suspect in suspects:
        if suspect in crossed("pending") or any(suspect in path.links for path in follow_ups):
            continue
        sent = Counter([line["sender"] for line in sheet] + [path.sender for path in follow_ups])
        usable = [
            path
            for path in paths
            if suspect in path.links
            and path.sender != excused
            and sent[path.sender] < allowances[path.sender]
            and sum(bool(held) and held <= set(path.links) for held in open_links.values()) < 2
        ]
        usable.sort(key=lambda path: (len(set(path.links) - up), len(path.links)))
        follow_ups += usable[:1]
    return ModelDiagnosis(lines, up, set(down), follow_ups)
