"""A slow model of what a list of probes reveals, and of how it could be changed."""

from collections import Counter, defaultdict

from .networks import NO_FAILURE, Probe
from .output import Cost


def table_of(routes, links):
    """Maps the numbers of the failed probes to the failures that would cause them."""
    table = defaultdict(set, {(): {NO_FAILURE}})
    for link in links:
        table[tuple(at for at, route in enumerate(routes, 1) if link in route)].add(link)
    return table


def row_keys(table):
    return {name: numbers for numbers, row in table.items() for name in row}


def cost_of(routes, links):
    table = table_of(routes, links)
    pinpointed = sum(len(row) == 1 and NO_FAILURE not in row for row in table.values())
    return Cost(len(routes), sum(map(len, routes)), pinpointed, len(links))


def is_possible(probe, network):
    """The probe follows links between two stations, visits no place twice and isn't too long."""
    places = [probe.sender]
    for link in probe.links:
        if places[-1] not in network.links[link]:
            return False
        places.extend(set(network.links[link]) - {places[-1]})
    return (
        places[-1] == probe.receiver
        and {probe.sender, probe.receiver} <= set(network.allowances)
        and len(set(places)) == len(places)
        and len(probe.links) <= network.max_hops
    )


def turned_round(probe):
    return Probe(probe.receiver, probe.sender, probe.links[::-1])


def stations_that_can_afford_another(probes, allowances):
    """Those with allowance to spare, and those that could hand a probe to one of these."""
    sent = Counter(probe.sender for probe in probes)
    able = {station for station, allowance in allowances.items() if sent[station] < allowance}
    while more := {probe.sender for probe in probes if probe.receiver in able} - able:
        able |= more
    return able


def better_exchanges(probes, paths, table, old_key_of):
    """Yields each probe and path whose exchange adds a row, and keeps the old pairs apart."""
    key_of = row_keys(table)
    splitting = defaultdict(list)  # No other path could add a row, even as an extra probe.
    for path in paths:
        crossed = set(path.links)
        if not all(table[key_of[name]] <= crossed for name in crossed):
            splitting[path.sender].append(crossed)

    for number, probe in enumerate(probes, 1):
        if not splitting[probe.sender]:
            continue
        merged = defaultdict(set)
        for key, row in table.items():
            merged[tuple(other for other in key if other != number)] |= row
        merged_key_of = row_keys(merged)
        for crossed in splitting[probe.sender]:
            cut = {merged_key_of[name] for name in crossed}
            halves = [merged[key] & crossed for key in cut] + [merged[key] - crossed for key in cut]
            if len(merged) - len(cut) + sum(map(bool, halves)) > len(table):
                rows = halves + [row for key, row in merged.items() if key not in cut]
                if all(len({old_key_of[name] for name in row}) <= 1 for row in rows):
                    yield probe, crossed
