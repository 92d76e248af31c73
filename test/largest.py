#!/usr/bin/env python3
"""Fills a table to its limits through the built server, and runs the widest searches on it.
All of that has to work while someone is writing to another table."""
import http.client, itertools, json, os, subprocess, sys, threading, time
from concurrent.futures import ThreadPoolExecutor
from contextlib import contextmanager
from decimal import Decimal
from fractions import Fraction
from math import comb

TOKEN = "the admin's token for this script"
PORT = int(os.environ["PORT"])
server = subprocess.Popen(
    [os.environ["PROGRAM"]], env={**os.environ, "ADMIN_TOKEN": TOKEN}, stderr=open("log", "w"))
connection = http.client.HTTPConnection("127.0.0.1", PORT, timeout=200)


def call(method, path, body=None, status=200):
    headers = {"authorization": f"Bearer {TOKEN}", "content-type": "application/json"}
    connection.request(method, path, body and json.dumps(body), headers)
    reply = connection.getresponse()
    text = reply.read()
    assert reply.status == status, (method, path, reply.status, text[:300])
    return json.loads(text, parse_float=Decimal) if text else None


def status_of(token, method, path, body=None):
    """Makes a call on a connection of its own, so that several can be made at once."""
    own = http.client.HTTPConnection("127.0.0.1", PORT, timeout=200)
    own.request(method, path, body and json.dumps(body), {"authorization": f"Bearer {token}"})
    return own.getresponse().status


def add_curator():
    account = call("POST", "/accounts", {"name": "cy", "role": "curator"}, 201)["id"]
    return f"/accounts/{account}", call("POST", f"/accounts/{account}/token", status=201)["token"]


def timed(what, *request, **options):
    began = time.monotonic()
    reply = call(*request, **options)
    print(f"{what}: {time.monotonic() - began:.2f} s", flush=True)
    return reply


def wait_for_server():
    for _ in range(300):
        try:
            return connection.connect()
        except ConnectionRefusedError:
            time.sleep(0.1)
    sys.exit("the server didn't start")


def name(number):
    return f"p{number:039}"


def load(title, particles, unstable, decays):
    """Adds a table of neutral particles. Its rows go in by SQL, which is far quicker."""
    table = call("POST", "/tables", {"name": title}, 201)["id"]
    base = table * 1_000_000
    lines = ["begin;", "copy particle (id, table_id, name, charge_thirds, is_stable) from stdin;"]
    lines += [f"{base + n}\t{table}\t{name(n)}\t0\t{n >= unstable}" for n in range(particles)]
    lines += ["\\.", "copy decay (id, table_id, parent_id, probability) from stdin;"]
    lines += [f"{base + n}\t{table}\t{base + d[0]}\t{d[2]}" for n, d in enumerate(decays)]
    lines += ["\\.", "copy product (table_id, decay_id, position, particle_id) from stdin;"]
    for n, (_, products, _) in enumerate(decays):
        lines += [f"{table}\t{base + n}\t{at}\t{base + p}" for at, p in enumerate(products, 1)]
    lines += ["\\.", "analyze particle, decay, product;", "commit;"]
    began = time.monotonic()
    subprocess.run(["psql", "-q", "-v", "ON_ERROR_STOP=1", os.environ["DATABASE_URL"]],
                   input="\n".join(lines), text=True, check=True)
    print(f"loading {title}: {time.monotonic() - began:.2f} s", flush=True)
    return f"/tables/{table}"


def search(what, table, final, cutoff, status=200):
    count = 2**63 - 1
    body = {"start": name(0), "final": [name(n) for n in final], "cutoff": cutoff, "count": count}
    reply = timed(what, "POST", f"{table}/search", body, status=status)
    if status != 200:
        assert reply["code"] == "too_wide", reply
        return None
    parts = reply["matches"] + reply["lookalikes"] + reply["remainder"]["missing_from"]
    parts += [reply["remainder"]["below_cutoff"], reply["totals"]["other"]]
    for amounts in parts, reply["totals"].values():
        assert sum(Fraction(amount["probability"]) for amount in amounts) == 1
        assert sum(Fraction(amount["expected"]) for amount in amounts) == count
    return reply


@contextmanager
def another_curator_at_work():
    """Keeps adding particles and decays to a table of its own, and none of them may be refused."""
    table = f"/tables/{call('POST', '/tables', {'name': 'elsewhere'}, 201)['id']}"
    (_, token), is_done = add_curator(), threading.Event()

    def work():
        for n in itertools.count():
            particle = {"name": name(n), "charge": 0, "stable": False}
            decay = {"parent": name(n), "products": [name(0), name(0)], "probability": 1}
            assert status_of(token, "POST", f"{table}/particles", particle) == 201
            assert status_of(token, "POST", f"{table}/decays", decay) == 201
            if is_done.wait(0.5):
                return

    with ThreadPoolExecutor(1) as pool:
        worker = pool.submit(work)
        try:
            yield
        finally:
            is_done.set()
        worker.result()


def fullest_table():
    """2,000 particles and 20,000 decays of 32 products, with 2,000 for each parent."""
    decays = [(parent, [12] * 30 + [11 + n // 50, 100 + n % 50], "0.0004")
              for parent in range(10) for n in range(2000)]
    table = load("the fullest table", 2000, 11, decays[1:])
    last = {"parent": name(0), "products": [name(12)] * 30 + [name(11), name(100)], "probability": 0.0004}
    added = timed("adding the last decay", "POST", f"{table}/decays", last, status=201)["id"]
    assert call("POST", f"{table}/decays", {**last, "parent": name(10)}, 409)["code"] == "quota"
    particle = {"name": "x", "charge": 0, "stable": True}
    assert call("POST", f"{table}/particles", particle, 409)["code"] == "quota"
    timed("revising a decay", "PATCH", f"{table}/decays/{added}", {"probability": 0.1}, status=204)
    assert len(timed("listing decays", "GET", f"{table}/decays")["items"]) == 500
    assert len(search("searching it", table, [12] * 30 + [11], 0)["lookalikes"]) == 50
    common = call("GET", f"{table}/particles")["items"][12]["id"]
    timed("renaming a product of every decay", "PATCH", f"{table}/particles/{common}", {"name": "x"}, status=204)
    timed("removing it", "DELETE", table, status=204)


def many_twins():
    """Sixteen identical particles that each go one of two ways, which has a known answer."""
    table = load("twins", 4, 2, [(0, [1] * 16, "1"), (1, [2, 2], "0.25"), (1, [3, 3], "0.75")])
    [match] = search("sixteen twins", table, [2] * 16 + [3] * 16, 0.01)["matches"]
    assert Fraction(match["probability"]) == comb(16, 8) * Fraction(3, 16) ** 8


def longest_reply():
    """Nearly 10,000 routes of 31 decays, each with the longest names and numbers."""
    fraction = "0.009999999999999999"
    chain = [(n, [n + 1, 228], fraction) for n in range(28)]
    chain += [(28, [30 + n, 228], fraction) for n in range(99)]
    chain += [(30 + n, [129 + m, 228], fraction) for n in range(99) for m in range(99)]
    chain += [(129 + m, [228, 228], fraction) for m in range(99)]
    table = load("chains", 229, 228, chain)
    assert len(search("the longest reply", table, [228] * 32, 0)["matches"]) == 99 * 99


def endless_choices():
    """Twelve particles that decay into any pair, which gives more routes than could ever be listed."""
    pairs = list(itertools.combinations_with_replacement(range(13), 2))
    table = load("pairs", 13, 12, [(p, pair, "0.01") for p in range(12) for pair in pairs])
    search("no cutoff", table, [12] * 32, 0, status=422)
    search("a cutoff", table, [12] * 4, 1e-5)
    search("a cutoff and many final particles", table, [12] * 32, 1e-5)
    deep = [(n, [n + 1, 40], "1") for n in range(25)]
    deep += [(25 + p, [25 + a, 25 + b], "0.01") for p in range(12) for a, b in pairs]
    table, final = load("deep", 41, 37, deep), [40] * 25 + [37] * 7
    search("long routes and no cutoff", table, final, 0, status=422)
    search("long routes and a cutoff", table, final, 1e-5, status=422)


def busy_curator():
    """A curator whose writes always overlap can still be removed."""
    decays = [(0, [1] * 30 + [2 + n // 50, 50 + n % 50], "0.0004") for n in range(1900)]
    table = load("the busy table", 100, 1, decays)
    account, token = add_curator()
    refused = {"parent": name(0), "products": [name(1), name(2)], "probability": 1}
    give_up = time.monotonic() + 20

    def keep_writing():
        while (status := status_of(token, "POST", f"{table}/decays", refused)) == 409:
            assert time.monotonic() < give_up, "the writes kept their account from being removed"
        assert status == 401, status

    with ThreadPoolExecutor(8) as pool:
        writers = [pool.submit(keep_writing) for _ in range(8)]
        time.sleep(0.5)
        timed("removing a busy curator", "DELETE", account, status=204)
        for writer in writers:
            writer.result()


def growing_table():
    """A table that's getting new decays is removed, with those too."""
    decays = [(0, [1] * 30 + [2 + n // 50, 50 + n % 50], "0.0004") for n in range(1000)]
    table, (_, token) = load("the growing table", 100, 100, decays), add_curator()

    def add_decays():
        for parent, product in itertools.product(range(1, 100), range(100)):
            decay = {"parent": name(parent), "products": [name(0), name(product)], "probability": 0.01}
            if (status := status_of(token, "POST", f"{table}/decays", decay)) != 201:
                return status

    with ThreadPoolExecutor(1) as pool:
        writer = pool.submit(add_decays)
        time.sleep(0.2)
        timed("removing a growing table", "DELETE", table, status=204)
        assert writer.result() == 404


try:
    wait_for_server()
    with another_curator_at_work():
        for scene in many_twins, longest_reply, endless_choices, busy_curator, growing_table, fullest_table:
            scene()
except BaseException:
    print("".join(open("log").readlines()[-10:]))
    raise
finally:
    server.terminate()
    server.wait()
