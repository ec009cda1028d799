"""Plans a network, and checks its report by rules 1 to 8 in NOTES.md."""

from collections import Counter

from support.old_module import old_plan
from support.output import read_report
from support.plan_model import (
    better_exchanges,
    cost_of,
    is_possible,
    row_keys,
    stations_that_can_afford_another,
    table_of,
)
from support.program import run


def check_plan(network):
    """Returns the number of probes in the old selection and in the new one."""
    allowances, links = network.allowances, network.links
    report = read_report(run(network))
    probes, table = report.probes, report.table
    routes = [probe.links for probe in probes]

    paths, old_selection = old_plan(network)
    old_routes = [probe.links for probe in old_selection]
    old_table = table_of(old_routes, links)

    # Rule 1: the failures that share a row shared one before.
    old_key_of = row_keys(old_table)
    assert all(len({old_key_of[name] for name in row}) == 1 for row in table.values())

    # Rules 2, 3 and 4.
    sent = Counter(probe.sender for probe in probes)
    assert all(count <= allowances[sender] for sender, count in sent.items())
    assert table == table_of(routes, links)
    for probe in probes:
        assert is_possible(probe, network), probe

    # Rule 5: for each probe, there are two rows that differ only by its number.
    needed = {
        key[at] for key in table for at in range(len(key)) if key[:at] + key[at + 1 :] in table
    }
    assert len(needed) == len(probes)

    # Rule 6.
    assert len(routes) <= len(old_routes) or len(table) > len(old_table)

    # Rule 7: a path that's still affordable crosses all of a row's failures, or none of them.
    key_of, able = row_keys(table), stations_that_can_afford_another(probes, allowances)
    for path in paths:
        if path.sender in able:
            crossed = set(path.links)
            assert all(table[key_of[name]] <= crossed for name in crossed), path

    # Rule 8.
    better = next(better_exchanges(probes, paths, table, old_key_of), None)
    assert better is None, better

    stations = list(allowances)
    order = [(stations.index(probe.sender), stations.index(probe.receiver)) for probe in probes]
    assert order == sorted(order)

    assert report.old_cost == cost_of(old_routes, links), report.old_cost
    assert report.new_cost == cost_of(routes, links), report.new_cost
    return len(old_routes), len(routes)
