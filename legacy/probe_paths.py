"""The lab's old probe planner: it lists the possible paths, and adds them in order.

A place is a station or a router, and may be any hashable value. `links` is a list of pairs of
places, and a link is known by its position in that list. Links carry probes both ways.
"""

from collections import Counter, defaultdict, namedtuple

Path = namedtuple("Path", "sender receiver links")


def list_paths(stations, links, max_hops):
    """Returns each path between two stations that visits no place twice, shortest first.

    Paths of one length are in the order of their senders, and then of their links. Each route is
    listed in both directions, since the station at either end could send the probe.
    """
    exits = defaultdict(list)
    for link, (one_end, other_end) in enumerate(links):
        exits[one_end].append((link, other_end))
        exits[other_end].append((link, one_end))

    receivers = set(stations)
    paths = []
    walks = [((station,), ()) for station in stations]
    for _ in range(max_hops):
        walks = [
            (places + (place,), crossed + (link,))
            for places, crossed in walks
            for link, place in exits[places[-1]]
            if place not in places
        ]
        if not walks:
            break
        paths.extend(
            Path(places[0], places[-1], crossed)
            for places, crossed in walks
            if places[-1] in receivers
        )
    return paths


def select_in_order(paths, link_count, allowances):
    """Adds paths in order until every failure can be distinguished, and returns their positions.

    A path is passed over if its sender has used up its allowance, or if it tells nothing new apart.
    """
    # A link's signature has a bit for each selected path that crosses it. The count includes "no
    # failure", whose signature is always 0, so that a link isn't done until a path crosses it.
    signatures = [0] * link_count
    sharing = Counter({0: link_count + 1})
    sent = Counter()
    selected = []

    for position, path in enumerate(paths):
        if len(sharing) == link_count + 1:
            break
        if sent[path.sender] >= allowances[path.sender]:
            continue
        crossed = Counter(signatures[link] for link in path.links)
        if all(count == sharing[signature] for signature, count in crossed.items()):
            continue

        for link in path.links:
            signatures[link] |= 1 << len(selected)
        sharing = Counter([0, *signatures])
        sent[path.sender] += 1
        selected.append(position)
    return selected
