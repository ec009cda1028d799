"""Asks legacy/probe_paths.py about a network directly, without the program."""

import pathlib
import sys

from .networks import Probe

sys.path.insert(0, str(pathlib.Path(__file__).resolve().parents[2] / "legacy"))
import probe_paths


def _numbered_paths(network):
    stations, ends = list(network.allowances), list(network.links.values())
    return probe_paths.list_paths(stations, ends, network.max_hops)


def _as_probes(paths, network):
    names = list(network.links)
    return [Probe(path.sender, path.receiver, [names[at] for at in path.links]) for path in paths]


def possible_paths(network):
    return _as_probes(_numbered_paths(network), network)


def old_plan(network):
    """Returns the possible paths, and the old selection from them."""
    numbered = _numbered_paths(network)
    selected = probe_paths.select_in_order(numbered, len(network.links), network.allowances)
    paths = _as_probes(numbered, network)
    return paths, [paths[at] for at in selected]
