"""Plans a network, and checks its report by rules 1 to 8 in NOTES.md."""

from collections import Counter, defaultdict

from support.networks import NO_FAILURE
from support.old_module import old_plan
from support.output import Cost, read_report
from support.program import run


def table_of(routes, links):
    """Maps the numbers of the failed probes to the failures that would cause them."""
    table = defaultdict(set, {(): {NO_FAILURE}})
    for link in links:
        table[tuple(at for at, route in enumerate(routes, 1) if link in route)].add(link)
    return table


def row_keys(table):
    return {name: numbers for numbers, row in table.items() for name in row}


def cost_of(routes, links):
    table = table_of(routes, links)
    pinpointed = sum(len(row) == 1 and NO_FAILURE not in row for row in table.values())
    return Cost(len(routes), sum(map(len, routes)), pinpointed, len(links))


def check_route(probe, network):
    allowances, links, max_hops = network
    places = [probe.sender]
    for link in probe.links:
        (there,) = set(links[link]) - {places[-1]}
        places.append(there)
    assert places[-1] == probe.receiver and {probe.sender, probe.receiver} <= set(allowances), probe
    assert len(set(places)) == len(places) and len(probe.links) <= max_hops, probe


def stations_that_can_afford_another(probes, allowances):
    """Those with allowance to spare, and those that could hand a probe to one of these."""
    sent = Counter(probe.sender for probe in probes)
    able = {station for station, allowance in allowances.items() if sent[station] < allowance}
    while more := {probe.sender for probe in probes if probe.receiver in able} - able:
        able |= more
    return able


def better_exchanges(probes, paths, table, old_key_of):
    """Yields each probe and path whose exchange adds a row, and keeps the old pairs apart."""
    key_of = row_keys(table)
    splitting = defaultdict(list)  # No other path could add a row, even as an extra probe.
    for path in paths:
        crossed = set(path.links)
        if not all(table[key_of[name]] <= crossed for name in crossed):
            splitting[path.sender].append(crossed)

    for number, probe in enumerate(probes, 1):
        if not splitting[probe.sender]:
            continue
        merged = defaultdict(set)
        for key, row in table.items():
            merged[tuple(other for other in key if other != number)] |= row
        merged_key_of = row_keys(merged)
        for crossed in splitting[probe.sender]:
            cut = {merged_key_of[name] for name in crossed}
            halves = [merged[key] & crossed for key in cut] + [merged[key] - crossed for key in cut]
            if len(merged) - len(cut) + sum(map(bool, halves)) > len(table):
                rows = halves + [row for key, row in merged.items() if key not in cut]
                if all(len({old_key_of[name] for name in row}) <= 1 for row in rows):
                    yield probe, crossed


def check(network):
    """Returns the number of probes in the old selection and in the new one."""
    allowances, links = network.allowances, network.links
    report = read_report(run(network))
    probes, table = report.probes, report.table
    routes = [probe.links for probe in probes]

    paths, old_selection = old_plan(network)
    old_routes = [probe.links for probe in old_selection]
    old_table = table_of(old_routes, links)

    # Rule 1: the failures that share a row shared one before.
    old_key_of = row_keys(old_table)
    assert all(len({old_key_of[name] for name in row}) == 1 for row in table.values())

    # Rules 2, 3 and 4.
    sent = Counter(probe.sender for probe in probes)
    assert all(count <= allowances[sender] for sender, count in sent.items())
    assert table == table_of(routes, links)
    for probe in probes:
        check_route(probe, network)

    # Rule 5: for each probe, there are two rows that differ only by its number.
    needed = {
        key[at] for key in table for at in range(len(key)) if key[:at] + key[at + 1 :] in table
    }
    assert len(needed) == len(probes)

    # Rule 6.
    assert len(routes) <= len(old_routes) or len(table) > len(old_table)

    # Rule 7: a path that's still affordable crosses all of a row's failures, or none of them.
    key_of, able = row_keys(table), stations_that_can_afford_another(probes, allowances)
    for path in paths:
        if path.sender in able:
            crossed = set(path.links)
            assert all(table[key_of[name]] <= crossed for name in crossed), path

    # Rule 8.
    better = next(better_exchanges(probes, paths, table, old_key_of), None)
    assert better is None, better

    stations = list(allowances)
    order = [(stations.index(probe.sender), stations.index(probe.receiver)) for probe in probes]
    assert order == sorted(order)

    assert report.old_cost == cost_of(old_routes, links), report.old_cost
    assert report.new_cost == cost_of(routes, links), report.new_cost
    return len(old_routes), len(routes)
