#!/usr/bin/env python3
"""Reads a table that Postgres's statistics know nothing of. Autovacuum is off here, since on a
large server it may never get round to one. slow/new_table.py does the same at full size."""
import time
from contextlib import contextmanager
from harness import TOKEN, call, check_listed_quickly, drawn_decays, load, psql, run, status_of

SQL_TABLES = ["particle", "decay", "product", "detector", "efficiency"]


@contextmanager
def left_untended():
    """The database's own rules are off too, which makes loading several times quicker."""
    for each in SQL_TABLES:
        psql(f"alter table {each} set (autovacuum_enabled = false), disable trigger user")
    yield


def analyze():
    psql(f"analyze {', '.join(SQL_TABLES)}")


def add_table(title, particles, decays, detectors):
    """Each detector lists every particle."""
    table = load(title, particles, particles, decays, analyze=False)
    table_id = table.split("/")[-1]
    psql(f"""
        insert into detector (table_id, name) select {table_id}, n from generate_series(1, {detectors}) n;
        insert into efficiency select table_id, detector.id, particle.id, 0.5
        from detector join particle using (table_id) where table_id = {table_id} order by 2, 3""")
    return table


def seconds_for(*request):
    """The best of three, since other scripts are running too."""
    times = []
    for _ in range(3):
        began = time.monotonic()
        assert status_of(TOKEN, *request) == 200
        times.append(time.monotonic() - began)
    return min(times)


def among_older_tables():
    for n in range(10):
        add_table(f"older {n}", 600, drawn_decays(600, 10, 300), detectors=1)
    analyze()
    decays = drawn_decays(2000, 1000, 20)
    table = add_table("new", 2000, decays, detectors=100)
    check_listed_quickly(table, decays)
    seconds = seconds_for("GET", f"{table}/detectors")
    assert seconds < 3, f"the page of detectors took {seconds:.2f} s"
    listed = call("GET", f"{table}/detectors")["items"]
    assert [len(detector["efficiencies"]) for detector in listed] == [2000] * 100


run(among_older_tables, meanwhile=left_untended)
