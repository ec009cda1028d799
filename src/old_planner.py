"""The Python side of old_planner.stet, which calls legacy/probe_paths.py."""

import probe_paths
from stet import Network, Probe, PythonAnswer


def list_and_select(network: Network) -> PythonAnswer:
    stations = range(len(network.allowances))
    links = [(link.from_, link.to) for link in network.links]
    paths = probe_paths.list_paths(stations, links, network.max_hops)
    selected = probe_paths.select_in_order(paths, len(links), network.allowances)
    return PythonAnswer(
        paths=[Probe(path.sender, path.receiver, list(path.links)) for path in paths],
        selected=selected,
    )
