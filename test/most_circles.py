#!/usr/bin/env python3
"""Runs the built server on the snapshots that have the most circles, as largest.py does on others."""
from large_uploads import check_adds_up, gather_statistics, long_statement, mostly_background, upload_backlog
from service import MAX_SESSIONS, running_server, session


def names(i):
    return {field: f"{field} {i}".ljust(240, "x") for field in ["user", "application", "host"]}


def snapshots():
    n = MAX_SESSIONS
    yield "circles", [session(i, [i], long_statement(i)) for i in range(n)]
    yield "names", [{**session(i, [i], f"t{i}"), **names(i)} for i in range(n)]
    yield "background circles", mostly_background(session(i, [i ^ 1], long_statement(i)) for i in range(n))


with running_server():
    upload_backlog()
    gather_statistics()
    for name, sessions in snapshots():
        check_adds_up(name, sessions)
