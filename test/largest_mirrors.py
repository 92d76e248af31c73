#!/usr/bin/env python3
"""Mirrors as many decays as a particle can have through the built server.
That has to work while someone is writing to another table."""
import time
from concurrent.futures import ThreadPoolExecutor
from harness import add_curator, call, load, name, pages_of, run, status_of, timed, widest_decays


def request(parent, pairs):
    return {"parent": name(parent), "pairs": [[name(a), name(b)] for a, b in pairs]}


def decays_of(table, parent):
    parent_id = call("GET", f"{table}/particles")["items"][parent]["id"]
    pages = pages_of(f"{table}/decays", parent_id=parent_id)
    return [(each["products"], each["probability"]) for items, _ in pages for each in items]


def most_mirrors():
    """2,000 decays of 32 products among 2,000 particles, with about as many pairs as a body holds.
    Particle 0 is mirrored onto 1, which has no decays, and then so is 2, which revises them all."""
    decays = widest_decays(0, 2000, common=12, firsts_from=100, seconds_from=200)
    decays += [(2, products, "0.0005") for _, products, _ in decays]
    table = load("the most mirrors", 2000, 3, decays)
    pairs = [(n, n + 1000) for n in range(10, 720)]
    for what, parent, reply in [("adding 2,000 mirrors", 0, {"added": 2000, "changed": 0}),
                                ("mirroring again", 0, {"added": 0, "changed": 0}),
                                ("revising 2,000 mirrors", 2, {"added": 0, "changed": 2000})]:
        body = request(parent, pairs + [(parent, 1)])
        assert timed(what, "POST", f"{table}/mirror", body) == {**reply, "onto": name(1)}
        assert decays_of(table, 1) == [([name(int(each[1:]) + 1000) for each in products], probability)
                                       for products, probability in decays_of(table, parent)]


def vanishing_table():
    """A table is removed in the middle of a long mirror, which locks its particles in another order."""
    decays = [(0, [1998 - n] * 32, "0.0004") for n in range(1000)]
    table, (_, token) = load("the vanishing table", 2000, 2000, decays), add_curator()
    with ThreadPoolExecutor(1) as pool:
        writer = pool.submit(status_of, token, "POST", f"{table}/mirror", request(0, [(0, 1999)]))
        time.sleep(0.3)
        timed("removing a table that's being mirrored", "DELETE", table, status=204)
        assert writer.result() in (200, 404), writer.result()
    call("GET", f"{table}/decays", status=404)


run(most_mirrors, vanishing_table)
