#!/usr/bin/env python3
"""Runs the built server on the largest snapshots that it takes, and on a backlog sent at once."""
from large_uploads import check_adds_up, gather_statistics, long_statement, mostly_background, upload_backlog
from service import MAX_BODY, MAX_SESSIONS, Client, call, encode, running_server, session, snapshot


def largest_snapshots():
    """Each is about as large as is allowed, in a different way. The scripts named most_* have the rest."""
    n = MAX_SESSIONS
    chain = [session(i, [i - 1] if i else [], long_statement(i)) for i in range(n)]
    yield "chain", chain
    yield "circle", [session(i, [(i + 1) % n], long_statement(i)) for i in range(n)]
    yield "heads", [session(i, [] if i % 2 else [i + 1], long_statement(i)) for i in range(n)]
    yield "star", [session(i, [0] if i else [], long_statement(i)) for i in range(n)]
    yield "background chain", mostly_background(chain)
    yield "queue", [session(i, range(i)) for i in range(2700)]
    yield "repeats", [session(0), session(1, [0] * (MAX_BODY // 2 - 200))]


def check_too_large():
    client = Client("too large")
    assert client.upload(0, [session(i) for i in range(MAX_SESSIONS + 1)]) == 400

    empty = encode(snapshot(0, [], 1000))
    assert call(client.collector, "/snapshots", empty.ljust(MAX_BODY))[0] == 201
    assert call(client.collector, "/snapshots", empty.ljust(MAX_BODY + 1))[0] == 413


def check_backlog(client):
    assert [each["duration_ms"] for each in client.get("/incidents")["items"]] == [59_000] * 10
    assert [each["blamed_ms"] for each in client.get("/culprits")["culprits"]] == [2 * 59_000 * 10]


with running_server():
    check_backlog(upload_backlog())
    gather_statistics()
    for name, sessions in largest_snapshots():
        check_adds_up(name, sessions)
    check_too_large()
