"""Networks and their probes, with everything known by its name."""

import json
import random
from typing import NamedTuple

NO_FAILURE = None  # Any other failure is a link's name.


class Network(NamedTuple):
    allowances: dict  # by each station's name
    links: dict  # each link's two ends, by its name. An end that isn't a station is a router.
    max_hops: int

    def to_json(self):
        stations = [{"name": name, "allowance": count} for name, count in self.allowances.items()]
        routers = {end for ends in self.links.values() for end in ends} - set(self.allowances)
        links = [{"name": name, "from": a, "to": b} for name, (a, b) in self.links.items()]
        return json.dumps(
            dict(max_hops=self.max_hops, stations=stations, routers=sorted(routers), links=links)
        )


class Probe(NamedTuple):
    sender: str
    receiver: str
    links: list


def chain(link_count):
    return {f"link{at}": (f"place{at}", f"place{at + 1}") for at in range(link_count)}


def mesh(place_count, link_count, seed=1):
    rng = random.Random(seed)
    ends = [(place, rng.randrange(place)) for place in range(1, place_count)]
    ends += [rng.sample(range(place_count), 2) for _ in range(link_count - len(ends))]
    return {f"link{at}": (f"place{a}", f"place{b}") for at, (a, b) in enumerate(ends)}


def every_other_place(place_count, allowance):
    return {f"place{place}": allowance for place in range(0, place_count, 2)}
