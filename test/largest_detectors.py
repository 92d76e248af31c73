#!/usr/bin/env python3
"""Fills a table with detectors through the built server, and runs the widest searches that have one.
All of that has to work while someone is writing to another table."""
import itertools
from concurrent.futures import ThreadPoolExecutor
from fractions import Fraction
from harness import (add_curator, call, list_fullest_detectors, load, name, run, search, status_of,
                     timed, widest_decays)

LONG_EFFICIENCY = 0.012345678901234567


def add_detector(table, efficiencies, title="main", status=201):
    body = {"name": title, "efficiencies": {name(n): each for n, each in efficiencies.items()}}
    return call("POST", f"{table}/detectors", body, status)


def observe(what, table, final, status=200):
    reply = search(what, table, final, 0, status, detector="main")
    for kind in ["matches", "lookalikes"] if reply else []:
        seen = [Fraction(route["seen"]["probability"]) for route in reply[kind]]
        assert seen == sorted(seen, reverse=True)
        assert sum(seen) == Fraction(reply["totals"][kind]["seen"]["probability"])
    return reply


def fullest_detectors():
    """100 detectors that each list 2,000 particles."""
    decays = widest_decays(0, 2000, common=1, firsts_from=2, seconds_from=100)
    table = load("the fullest detectors", 2000, 1, decays)
    efficiencies = {n: LONG_EFFICIENCY for n in range(2000)}
    added = [add_detector(table, efficiencies, f"detector {n}")["id"] for n in range(100)]
    assert add_detector(table, {}, status=409)["code"] == "quota"
    changes = {"name": "main", "efficiencies": {name(n): 0.5 if n < 100 else 0 for n in range(2000)}}
    timed("changing a detector", "PATCH", f"{table}/detectors/{added[0]}", changes, status=204)
    list_fullest_detectors(table)
    assert len(observe("searching with one", table, [1] * 30)["lookalikes"]) == 2000
    timed("removing their table", "DELETE", table, status=204)


def longest_numbers():
    """Nearly 10,000 lookalikes of 31 decays and 32 visible ends."""
    fraction = "0.009999999999999999"
    chain = [(n, [n + 1, 228], fraction) for n in range(27)]
    chain += [(27, [30 + n, 228], fraction) for n in range(99)]
    chain += [(30 + n, [29, 228], fraction) for n in range(99)]
    chain += [(29, [129 + n, 228], fraction) for n in range(99)]
    chain += [(129 + n, [228, 228], fraction) for n in range(99)]
    table = load("visible chains", 229, 228, chain)
    add_detector(table, {228: LONG_EFFICIENCY})
    assert len(observe("the longest numbers", table, [228] * 31)["lookalikes"]) == 99 * 99


def longest_invisible_routes():
    """Routes of 33 decays and 64 ends: nearly as many as may be listed, and then as may be held."""
    fraction, seen, unseen = "0.003999999999999999", 600, 601
    for width, status in (99, 200), (222, 422):
        chain = [(n, [n + 1, unseen], fraction) for n in range(29)]
        chain += [(29, [30 + n, unseen], fraction) for n in range(width)]
        chain += [(30 + n, [300, unseen], fraction) for n in range(width)]
        chain += [(300, [301 + n, unseen], fraction) for n in range(width)]
        chain += [(301 + n, [seen] + [unseen] * 31, fraction) for n in range(width)]
        table = load(f"invisible chains {width}", 602, 600, chain)
        add_detector(table, {seen: LONG_EFFICIENCY, unseen: 0})
        reply = observe(f"{width * width} invisible routes", table, [seen], status)
        assert status == 422 or [len(each["invisible"]) for each in reply["matches"]] == [63] * width**2


def endless_choices():
    """Twelve particles that decay into any pair, and may all vanish."""
    pairs = list(itertools.combinations_with_replacement(range(13), 2))
    table = load("pairs", 14, 12, [(p, pair, "0.01") for p in range(12) for pair in pairs])
    add_detector(table, {12: 0})
    observe("endless routes", table, [13], status=422)
    search("endless routes and a cutoff", table, [13], 1e-5, detector="main")


def changing_detector():
    """A table is removed while its detector is being changed."""
    table, (_, token) = load("the changing table", 2000, 0, []), add_curator()
    path = f"{table}/detectors/{add_detector(table, {})['id']}"
    changes = {"efficiencies": {name(n): LONG_EFFICIENCY for n in range(2000)}}
    assert status_of(token, "PATCH", path, changes) == 204

    def keep_changing():
        for _ in range(1000):
            if (status := status_of(token, "PATCH", path, changes)) != 204:
                return status

    with ThreadPoolExecutor(1) as pool:
        writer = pool.submit(keep_changing)
        timed("removing a changing table", "DELETE", table, status=204)
        assert writer.result() == 404


run(longest_numbers, longest_invisible_routes, endless_choices, changing_detector, fullest_detectors)
