#!/usr/bin/env python3
"""Adds a full table to a server that has a hundred others, all through the API, and lists it straight
away. That takes about fifteen minutes, so the gate doesn't run it. After `stet build`:

    PROGRAM=$PWD/tmp/main PORT=8090 DATA=$(mktemp -d) kit/bin/with-database slow/new_table.py
"""
import sys, time
from contextlib import nullcontext
from pathlib import Path

sys.path.insert(0, str(Path(__file__).resolve().parent.parent / "test"))
from harness import (call, check_listed_quickly, connection, drawn_decays, list_fullest_detectors,
                     name, run)


def add_table(title, particles, decays):
    table = f"/tables/{call('POST', '/tables', {'name': title}, 201)['id']}"
    for n in range(particles):
        call("POST", f"{table}/particles", {"name": name(n), "charge": 0, "stable": False}, 201)
    for parent, products, _ in decays:
        decay = {"parent": name(parent), "products": [name(n) for n in products], "probability": 0.0004}
        call("POST", f"{table}/decays", decay, 201)
    return table


def older_tables():
    for n in range(100):
        table = add_table(f"older {n}", 600, drawn_decays(600, 1, 300))
        for other in range(1, 10):
            mirror = {"parent": name(0), "pairs": [[name(0), name(other)]]}
            assert call("POST", f"{table}/mirror", mirror)["added"] == 300
    connection.close()  # The server would close it during the wait.
    time.sleep(120)


def new_table():
    decays = drawn_decays(2000, 1000, 20)
    table = add_table("new", 2000, decays)
    check_listed_quickly(table, decays)
    efficiencies = {name(n): 0.5 for n in range(2000)}
    for n in range(100):
        call("POST", f"{table}/detectors", {"name": f"{n}", "efficiencies": efficiencies}, 201)
    assert list_fullest_detectors(table) < 3


run(older_tables, new_table, meanwhile=nullcontext)
