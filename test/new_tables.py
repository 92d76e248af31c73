#!/usr/bin/env python3
"""Reads a table that Postgres's statistics know nothing of. Autovacuum is off here, since on a
large server it may never get round to one. slow/new_table.py does the same at full size."""
import time
from contextlib import contextmanager
from harness import (TOKEN, call, check_listed_quickly, drawn_decays, list_fullest_detectors, load,
                     name, psql, run, status_of)

SQL_TABLES = ["particle", "decay", "product", "detector", "efficiency"]


@contextmanager
def left_untended():
    """The database's own rules are off too, which makes loading several times quicker."""
    for each in SQL_TABLES:
        psql(f"alter table {each} set (autovacuum_enabled = false), disable trigger user")
    yield


def analyze():
    psql(f"analyze {', '.join(SQL_TABLES)}")


def add_table(title, particles, decays, detectors):
    """Each detector lists every particle."""
    table = load(title, particles, particles, decays, analyze=False)
    table_id = table.split("/")[-1]
    psql(f"""
        insert into detector (table_id, name) select {table_id}, n from generate_series(1, {detectors}) n;
        insert into efficiency select table_id, detector.id, particle.id, 0.5
        from detector join particle using (table_id) where table_id = {table_id} order by 2, 3""")
    return table


def start_again(older):
    """Leaves the server with just these tables, each with one detector, and with their statistics."""
    psql("set client_min_messages = warning; truncate decay_table cascade")
    for n, (particles, decays) in enumerate(older):
        add_table(f"older {n}", particles, decays, detectors=1)
    analyze()


def seconds_for(*request):
    """The best of three, since other scripts are running too."""
    times = []
    for _ in range(3):
        began = time.monotonic()
        status = status_of(TOKEN, *request)
        assert status == 200, (request, status)
        times.append(time.monotonic() - began)
    return min(times)


def slower_than_when_analyzed(history):
    """Adds a full table, and returns the reads that analyzing it makes much quicker."""
    table = add_table("new", 2000, drawn_decays(2000, 1000, 20), detectors=30)
    first = call("GET", f"{table}/decays?limit=1")
    parent_id = call("GET", f"{table}/particles?limit=1")["items"][0]["id"]
    question = {"start": name(0), "final": [name(1)], "cutoff": 0.1}
    reads = {
        "particles": ("GET", f"{table}/particles"),
        "decays": ("GET", f"{table}/decays"),
        "later decays": ("GET", f"{table}/decays?after={first['next']}"),
        "a parent's decays": ("GET", f"{table}/decays?parent_id={parent_id}"),
        "detectors": ("GET", f"{table}/detectors"),
        "a search": ("POST", f"{table}/search", question),
        "a search with a detector": ("POST", f"{table}/search", {**question, "detector": "1"}),
    }
    before = {what: seconds_for(*read) for what, read in reads.items()}
    analyze()
    after = {what: seconds_for(*read) for what, read in reads.items()}
    return [f"{history}, {what}: {before[what]:.2f} s, against {after[what]:.2f} s"
            for what in reads if before[what] > 4 * after[what] + 0.5]


def whatever_came_before():
    """No read depends on what the server held when Postgres last analyzed it, or on its having done so."""
    slow = slower_than_when_analyzed("never analyzed")
    for history, older in [
        ("after one long decay", [(2, [(0, [1] * 32, "1")])]),
        ("after many small tables", [(20, drawn_decays(20, 2, 5))] * 30),
        ("after one large table", [(2000, drawn_decays(2000, 100, 20))]),
    ]:
        start_again(older)
        slow += slower_than_when_analyzed(history)
    assert not slow, "\n".join(slow)


def among_older_tables():
    start_again([(600, drawn_decays(600, 10, 300))] * 10)
    decays = drawn_decays(2000, 1000, 20)
    table = add_table("new", 2000, decays, detectors=100)
    check_listed_quickly(table, decays)
    seconds = min(list_fullest_detectors(table) for _ in range(3))  # Other scripts are running too.
    assert seconds < 3, f"the page of detectors took {seconds:.2f} s"


run(whatever_came_before, among_older_tables, meanwhile=left_untended)
