"""The Python side of old_planner.stet, which calls legacy/probe_paths.py."""

import gc

import probe_paths
from stet import Network, Probe, PythonAnswer


def _old_paths(network):
    stations = range(len(network.allowances))
    links = [(link.from_, link.to) for link in network.links]
    return probe_paths.list_paths(stations, links, network.max_hops)


def _as_probes(paths):
    return [Probe(path.sender, path.receiver, list(path.links)) for path in paths]


def list_and_select(network: Network) -> PythonAnswer:
    paths = _old_paths(network)
    selected = probe_paths.select_in_order(paths, len(network.links), network.allowances)
    return PythonAnswer(paths=_as_probes(paths), selected=selected)


def list_paths(network: Network) -> list[Probe]:
    # In a dense mesh, listing is nearly all of a plan's time, and a diagnosis has to beat that.
    # The paths have no cycles of references, so searching them for garbage only slows it down.
    gc.disable()
    return _as_probes(_old_paths(network))
