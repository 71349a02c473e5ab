#!/usr/bin/env python3
"""Runs the built server on the largest snapshots that it takes, and on a backlog sent at once."""
import concurrent.futures
import os
import random
import subprocess

from service import MAX_BODY, MAX_SESSIONS, Client, call, check_largest, encode, running_server, session, snapshot


def long(i):
    return f"select {'a, ' * 240}b from t{i}"


def mostly_background(sessions):
    return [{**each, "background": each["id"] % 3 > 0} for each in sessions]


def largest_snapshots():
    """Each is about as large as is allowed, in a different way. most_circles.py has the rest."""
    n = MAX_SESSIONS
    yield "chain", [session(i, [i - 1] if i else [], long(i)) for i in range(n)]
    yield "circle", [session(i, [(i + 1) % n], long(i)) for i in range(n)]
    yield "heads", [session(i, [] if i % 2 else [i + 1], long(i)) for i in range(n)]
    yield "star", [session(i, [0] if i else [], long(i)) for i in range(n)]
    yield "background chain", mostly_background(session(i, [i - 1] if i else [], long(i)) for i in range(n))
    yield "queue", [session(i, range(i)) for i in range(2700)]
    yield "repeats", [session(0), session(1, [0] * (MAX_BODY // 2 - 200))]


def check_too_large():
    client = Client("too large")
    assert client.upload(0, [session(i) for i in range(MAX_SESSIONS + 1)]) == 400

    empty = encode(snapshot(0, [], 1000))
    assert call(client.collector, "/snapshots", empty.ljust(MAX_BODY))[0] == 201
    assert call(client.collector, "/snapshots", empty.ljust(MAX_BODY + 1))[0] == 413


def check_backlog():
    """Ten minutes of snapshots arrive in any order. The last of each minute is quiet."""
    client = Client("backlog")
    jam = [session(0, [], "vacuum full t"), session(1, [0]), session(2, [1])]
    seconds = list(range(600))
    random.Random(1).shuffle(seconds)
    with concurrent.futures.ThreadPoolExecutor(16) as pool:
        statuses = pool.map(lambda second: client.upload(second, [] if second % 60 == 59 else jam), seconds)
        assert set(statuses) == {201}

    assert [each["duration_ms"] for each in client.get("/incidents")["items"]] == [59_000] * 10
    assert [each["blamed_ms"] for each in client.get("/culprits")["culprits"]] == [2 * 59_000 * 10]


def gather_statistics():
    """Postgres then expects any later client to have next to no rows, and plans for that."""
    subprocess.run(["psql", os.environ["DATABASE_URL"], "-qc", "analyze snapshot, cause, blame, label, split"], check=True)


if __name__ == "__main__":
    with running_server():
        check_backlog()
        gather_statistics()
        for name, sessions in largest_snapshots():
            check_largest(name, sessions)
        check_too_large()
