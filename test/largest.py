#!/usr/bin/env python3
"""Fills a table to its limits through the built server, and runs the widest searches on it.
All of that has to work while someone is writing to another table."""
import itertools, time
from concurrent.futures import ThreadPoolExecutor
from fractions import Fraction
from math import comb
from harness import add_curator, call, load, name, run, search, status_of, timed, widest_decays


def fullest_table():
    """2,000 particles and 20,000 decays of 32 products, with 2,000 for each parent."""
    decays = [decay for parent in range(10)
              for decay in widest_decays(parent, 2000, common=12, firsts_from=11, seconds_from=100)]
    table = load("the fullest table", 2000, 11, decays[1:])
    last = {"parent": name(0), "products": [name(12)] * 30 + [name(11), name(100)], "probability": 0.0004}
    added = timed("adding the last decay", "POST", f"{table}/decays", last, status=201)["id"]
    assert call("POST", f"{table}/decays", {**last, "parent": name(10)}, 409)["code"] == "quota"
    particle = {"name": "x", "charge": 0, "stable": True}
    assert call("POST", f"{table}/particles", particle, 409)["code"] == "quota"
    timed("revising a decay", "PATCH", f"{table}/decays/{added}", {"probability": 0.1}, status=204)
    assert len(timed("listing decays", "GET", f"{table}/decays")["items"]) == 500
    assert len(search("searching it", table, [12] * 30 + [11], 0)["lookalikes"]) == 50
    common = call("GET", f"{table}/particles")["items"][12]["id"]
    timed("renaming a product of every decay", "PATCH", f"{table}/particles/{common}", {"name": "x"}, status=204)
    timed("removing it", "DELETE", table, status=204)


def many_twins():
    """Sixteen identical particles that each go one of two ways, which has a known answer."""
    table = load("twins", 4, 2, [(0, [1] * 16, "1"), (1, [2, 2], "0.25"), (1, [3, 3], "0.75")])
    [match] = search("sixteen twins", table, [2] * 16 + [3] * 16, 0.01)["matches"]
    assert Fraction(match["probability"]) == comb(16, 8) * Fraction(3, 16) ** 8


def longest_reply():
    """Nearly 10,000 routes of 31 decays, each with the longest names and numbers."""
    fraction = "0.009999999999999999"
    chain = [(n, [n + 1, 228], fraction) for n in range(28)]
    chain += [(28, [30 + n, 228], fraction) for n in range(99)]
    chain += [(30 + n, [129 + m, 228], fraction) for n in range(99) for m in range(99)]
    chain += [(129 + m, [228, 228], fraction) for m in range(99)]
    table = load("chains", 229, 228, chain)
    assert len(search("the longest reply", table, [228] * 32, 0)["matches"]) == 99 * 99


def endless_choices():
    """Twelve particles that decay into any pair, which gives more routes than could ever be listed."""
    pairs = list(itertools.combinations_with_replacement(range(13), 2))
    table = load("pairs", 13, 12, [(p, pair, "0.01") for p in range(12) for pair in pairs])
    search("no cutoff", table, [12] * 32, 0, status=422)
    search("a cutoff", table, [12] * 4, 1e-5)
    search("a cutoff and many final particles", table, [12] * 32, 1e-5)
    deep = [(n, [n + 1, 40], "1") for n in range(25)]
    deep += [(25 + p, [25 + a, 25 + b], "0.01") for p in range(12) for a, b in pairs]
    table, final = load("deep", 41, 37, deep), [40] * 25 + [37] * 7
    search("long routes and no cutoff", table, final, 0, status=422)
    search("long routes and a cutoff", table, final, 1e-5, status=422)


def busy_curator():
    """A curator whose writes always overlap can still be removed."""
    decays = widest_decays(0, 1900, common=1, firsts_from=2, seconds_from=50)
    table = load("the busy table", 100, 1, decays)
    account, token = add_curator()
    refused = {"parent": name(0), "products": [name(1), name(2)], "probability": 1}
    give_up = time.monotonic() + 20

    def keep_writing():
        while (status := status_of(token, "POST", f"{table}/decays", refused)) == 409:
            assert time.monotonic() < give_up, "the writes kept their account from being removed"
        assert status == 401, status

    with ThreadPoolExecutor(8) as pool:
        writers = [pool.submit(keep_writing) for _ in range(8)]
        time.sleep(0.5)
        timed("removing a busy curator", "DELETE", account, status=204)
        for writer in writers:
            writer.result()


def growing_table():
    """A table that's getting new decays is removed, with those too."""
    decays = widest_decays(0, 1000, common=1, firsts_from=2, seconds_from=50)
    table, (_, token) = load("the growing table", 100, 100, decays), add_curator()

    def add_decays():
        for parent, product in itertools.product(range(1, 100), range(100)):
            decay = {"parent": name(parent), "products": [name(0), name(product)], "probability": 0.01}
            if (status := status_of(token, "POST", f"{table}/decays", decay)) != 201:
                return status

    with ThreadPoolExecutor(1) as pool:
        writer = pool.submit(add_decays)
        time.sleep(0.2)
        timed("removing a growing table", "DELETE", table, status=204)
        assert writer.result() == 404


run(many_twins, longest_reply, endless_choices, busy_curator, growing_table, fullest_table)
