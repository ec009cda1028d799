"""Draws the links and the allowances of meshes, for read_back.run."""

import random


def mesh(place_count, link_count, seed=1):
    rng = random.Random(seed)
    ends = [(place, rng.randrange(place)) for place in range(1, place_count)]
    ends += [rng.sample(range(place_count), 2) for _ in range(link_count - len(ends))]
    return {f"link{at}": (f"place{a}", f"place{b}") for at, (a, b) in enumerate(ends)}


def every_other_place(place_count, allowance):
    return {f"place{place}": allowance for place in range(0, place_count, 2)}
