#!/usr/bin/env python3
"""Runs the built server on the largest snapshots that it takes, and on a backlog sent at once."""
import concurrent.futures
import datetime
import json
import os
import random
import subprocess
import time
import urllib.error
import urllib.request

CONSULTANT = "a token for the consultant"
MAX_SESSIONS = 20_000
MAX_BODY = 16 << 20


def call(token, path, body=None):
    data = None if body is None else json.dumps(body, separators=(",", ":")).encode()
    headers = {"authorization": f"Bearer {token}", "content-type": "application/json"}
    try:
        with urllib.request.urlopen(urllib.request.Request(os.environ["URL"] + path, data, headers)) as reply:
            return reply.status, reply.read()
    except urllib.error.HTTPError as refusal:
        return refusal.code, refusal.read()


def ask(token, path, body=None):
    status, reply = call(token, path, body)
    assert status in (200, 201), (path, status, reply[:300])
    return json.loads(reply)


def at(second):
    start = datetime.datetime(2027, 1, 4, 15)
    return (start + datetime.timedelta(seconds=second)).isoformat() + "Z"


def session(id, waits_for=(), statement=""):
    return {"id": id, "state": "active", "statement": statement, "waits_for": list(waits_for)}


def snapshot(second, sessions):
    return {"taken_at": at(second), "interval_ms": 1000, "sessions": sessions}


class Client:
    def __init__(self, name):
        self.path = f"/clients/{ask(CONSULTANT, '/clients', {'name': name})['id']}"
        self.collector = ask(CONSULTANT, f"{self.path}/tokens/collector", {})["token"]
        self.reader = ask(CONSULTANT, f"{self.path}/tokens/reader", {})["token"]

    def upload(self, second, sessions):
        return call(self.collector, "/snapshots", snapshot(second, sessions))[0]

    def get(self, path):
        return ask(self.reader, self.path + path)


def largest_snapshots():
    """Each is about as large as is allowed, in a different way."""
    def long(i):
        return f"select {'a, ' * 240}b from t{i}"

    n = MAX_SESSIONS
    yield "chain", [session(i, [i - 1] if i else [], long(i)) for i in range(n)]
    yield "circle", [session(i, [(i + 1) % n], long(i)) for i in range(n)]
    yield "circles", [session(i, [i], long(i)) for i in range(n)]
    yield "heads", [session(i, [] if i % 2 else [i + 1], long(i)) for i in range(n)]
    yield "queue", [session(i, range(i)) for i in range(2700)]
    yield "repeats", [session(0), session(1, [0] * (MAX_BODY // 2 - 200))]
    yield "statement", [session(0, [], "(" * (MAX_BODY - 400)), session(1, [0])]


def check_largest(name, sessions):
    started = time.monotonic()
    client = Client(name)
    waiting = sum(1 for each in sessions if each["waits_for"])

    # The second is late, so both of them are worked out in one request.
    assert client.upload(0.5, sessions) == 201
    assert client.upload(0, sessions) == 201
    ranking = client.get(f"/incidents/{at(0)}")["ranking"]
    assert ranking["waited_ms"] == ranking["culprit_ms"] + ranking["circular_ms"] == waiting * 1500
    shown = client.get(f"/snapshots/{at(0.5)}")
    assert sum(each["blamed_ms"] for each in shown["culprits"]) == waiting * 500
    print(f"{name}: {time.monotonic() - started:.1f} s", flush=True)


def check_too_large():
    client = Client("too large")
    assert client.upload(0, [session(i) for i in range(MAX_SESSIONS + 1)]) == 400


def check_backlog():
    """Ten minutes of snapshots arrive in any order. The last of each minute is quiet."""
    client = Client("backlog")
    jam = [session(0, [], "vacuum full t"), session(1, [0]), session(2, [1])]
    seconds = list(range(600))
    random.Random(1).shuffle(seconds)
    with concurrent.futures.ThreadPoolExecutor(16) as pool:
        statuses = pool.map(lambda second: client.upload(second, [] if second % 60 == 59 else jam), seconds)
        assert set(statuses) == {201}

    assert [each["duration_ms"] for each in client.get("/incidents")["items"]] == [59_000] * 10
    assert [each["blamed_ms"] for each in client.get("/culprits")["culprits"]] == [2 * 59_000 * 10]


def gather_statistics():
    """Postgres then expects any later client to have next to no rows, and plans for that."""
    subprocess.run(["psql", os.environ["DATABASE_URL"], "-qc", "analyze snapshot, cause, blame"], check=True)


def wait_for_start(server):
    for _ in range(600):
        assert server.poll() is None, "the server stopped"
        try:
            if call(CONSULTANT, "/healthz")[0] == 200:
                return
        except OSError:
            pass
        time.sleep(0.1)
    raise TimeoutError("the server didn't start")


server = subprocess.Popen([os.environ["PROGRAM"]], env={**os.environ, "CONSULTANT_TOKEN": CONSULTANT})
try:
    wait_for_start(server)
    check_backlog()
    gather_statistics()
    for name, sessions in largest_snapshots():
        check_largest(name, sessions)
    check_too_large()
finally:
    server.terminate()
    server.wait()
