"""What the scripts need to fill the built server's tables and call it. `run` starts the server."""
import http.client, itertools, json, os, random, subprocess, sys, tempfile, threading, time
from concurrent.futures import ThreadPoolExecutor
from contextlib import contextmanager
from decimal import Decimal
from fractions import Fraction
from urllib.parse import urlencode

TOKEN = "the admin's token for this script"
PORT = int(os.environ["PORT"])
connection = http.client.HTTPConnection("127.0.0.1", PORT, timeout=200)


def call(method, path, body=None, status=200):
    headers = {"authorization": f"Bearer {TOKEN}", "content-type": "application/json"}
    connection.request(method, path, body and json.dumps(body), headers)
    reply = connection.getresponse()
    text = reply.read()
    assert reply.status == status, (method, path, reply.status, text[:300])
    return json.loads(text, parse_float=Decimal) if text else None


def status_of(token, method, path, body=None):
    """Makes a call on a connection of its own, so that several can be made at once."""
    own = http.client.HTTPConnection("127.0.0.1", PORT, timeout=200)
    own.request(method, path, body and json.dumps(body), {"authorization": f"Bearer {token}"})
    return own.getresponse().status


def add_curator():
    account = call("POST", "/accounts", {"name": "cy", "role": "curator"}, 201)["id"]
    return f"/accounts/{account}", call("POST", f"/accounts/{account}/token", status=201)["token"]


def timed(what, *request, **options):
    began = time.monotonic()
    reply = call(*request, **options)
    print(f"{what}: {time.monotonic() - began:.2f} s", flush=True)
    return reply


def wait_for_server():
    for _ in range(300):
        try:
            return connection.connect()
        except ConnectionRefusedError:
            time.sleep(0.1)
    sys.exit("the server didn't start")


def name(number):
    return f"p{number:039}"


def psql(*lines):
    subprocess.run(["psql", "-q", "-v", "ON_ERROR_STOP=1", os.environ["DATABASE_URL"]],
                   input="\n".join(lines), text=True, check=True)


def load(title, particles, unstable, decays, analyze=True):
    """Adds a table of neutral particles. Its rows go in by SQL, which is far quicker."""
    table = call("POST", "/tables", {"name": title}, 201)["id"]
    base = table * 1_000_000
    lines = ["begin;", "copy particle (id, table_id, name, charge_thirds, is_stable) from stdin;"]
    lines += [f"{base + n}\t{table}\t{name(n)}\t0\t{n >= unstable}" for n in range(particles)]
    lines += ["\\.", "copy decay (id, table_id, parent_id, probability) from stdin;"]
    lines += [f"{base + n}\t{table}\t{base + d[0]}\t{d[2]}" for n, d in enumerate(decays)]
    lines += ["\\.", "copy product (table_id, decay_id, position, particle_id) from stdin;"]
    for n, (_, products, _) in enumerate(decays):
        lines += [f"{table}\t{base + n}\t{at}\t{base + p}" for at, p in enumerate(products, 1)]
    lines += ["\\.", "analyze particle, decay, product;" if analyze else "", "commit;"]
    began = time.monotonic()
    psql(*lines)
    print(f"loading {title}: {time.monotonic() - began:.2f} s", flush=True)
    return f"/tables/{table}"


def drawn_decays(particles, parents, each):
    """Each parent gets that many different decays, into 2 to 5 products."""
    draw, decays = random.Random(particles), {}
    for parent in range(parents):
        while len(decays) < (parent + 1) * each:
            products = draw.choices(range(particles), k=draw.randint(2, 5))
            decays[(parent, *sorted(products))] = (parent, products, "0.0004")
    return list(decays.values())


def widest_decays(parent, count, common, firsts_from, seconds_from):
    """That many decays of 32 products, of which 30 are `common`. A parent can't have a decay twice,
    so the last two tell them apart: each particle from `firsts_from` on is paired in turn with the
    50 from `seconds_from`. That way 90 particles are enough for 2,000 decays."""
    pairs = (divmod(n, 50) for n in range(count))
    return [(parent, [common] * 30 + [firsts_from + first, seconds_from + second], "0.0004")
            for first, second in pairs]


def pages_of(path, **filters):
    """Yields each page's items, and the seconds that it took."""
    after = ""
    while after is not None:
        began = time.monotonic()
        page = call("GET", f"{path}?{urlencode({**filters, 'after': after})}")
        yield page["items"], time.monotonic() - began
        after = page.get("next")


def list_fullest_detectors(table):
    """Checks that one page has 100 detectors of 2,000 particles each. Returns the seconds it took."""
    [(listed, seconds)] = pages_of(f"{table}/detectors")
    print(f"the page of detectors: {seconds:.2f} s", flush=True)
    assert [len(detector["efficiencies"]) for detector in listed] == [2000] * 100
    return seconds


def check_listed_quickly(table, decays):
    """Each page takes under a second, they have each decay once, and ten readers all get one."""
    listed, slowest = [], 0
    for items, seconds in pages_of(f"{table}/decays"):
        assert seconds < 1, f"a page of decays took {seconds:.2f} s"
        slowest = max(slowest, seconds)
        listed += [(each["parent"], each["products"]) for each in items]
    print(f"the slowest page of decays: {slowest:.2f} s", flush=True)
    assert listed == [(name(parent), [name(n) for n in products]) for parent, products, _ in decays]
    with ThreadPoolExecutor(10) as pool:
        statuses = pool.map(lambda _: status_of(TOKEN, "GET", f"{table}/decays"), range(10))
        assert list(statuses) == [200] * 10


def search(what, table, final, cutoff, status=200, **more):
    count = 2**63 - 1
    body = {"start": name(0), "final": [name(n) for n in final], "cutoff": cutoff, "count": count}
    reply = timed(what, "POST", f"{table}/search", {**body, **more}, status=status)
    if status != 200:
        assert reply["code"] == "too_wide", reply
        return None
    parts = reply["matches"] + reply["lookalikes"] + reply["remainder"]["missing_from"]
    parts += [reply["remainder"]["below_cutoff"], reply["totals"]["other"]]
    for amounts in parts, reply["totals"].values():
        assert sum(Fraction(amount["probability"]) for amount in amounts) == 1
        assert sum(Fraction(amount["expected"]) for amount in amounts) == count
    return reply


@contextmanager
def another_curator_at_work():
    """Keeps adding particles and decays to a table of its own, and none of them may be refused."""
    table = f"/tables/{call('POST', '/tables', {'name': 'elsewhere'}, 201)['id']}"
    (_, token), is_done = add_curator(), threading.Event()

    def work():
        for n in itertools.count():
            particle = {"name": name(n), "charge": 0, "stable": False}
            decay = {"parent": name(n), "products": [name(0), name(0)], "probability": 1}
            assert status_of(token, "POST", f"{table}/particles", particle) == 201
            assert status_of(token, "POST", f"{table}/decays", decay) == 201
            if is_done.wait(0.5):
                return

    with ThreadPoolExecutor(1) as pool:
        worker = pool.submit(work)
        try:
            yield
        finally:
            is_done.set()
        worker.result()


def run(*scenes, meanwhile=another_curator_at_work):
    """Starts the server, plays each scene, and stops it. A failure prints the end of its log."""
    log = tempfile.NamedTemporaryFile()
    server = subprocess.Popen(
        [os.environ["PROGRAM"]], env={**os.environ, "ADMIN_TOKEN": TOKEN}, stderr=log)
    try:
        wait_for_server()
        with meanwhile():
            for scene in scenes:
                scene()
    except BaseException:
        print("".join(open(log.name).readlines()[-10:]))
        raise
    finally:
        server.terminate()
        server.wait()
