#!/usr/bin/env python3
"""Runs the built server on the snapshots that have the most circles, as largest.py does on others."""
from largest import check_backlog, gather_statistics, long, mostly_background
from service import MAX_SESSIONS, check_largest, running_server, session


def names(i):
    return {field: f"{field} {i}".ljust(240, "x") for field in ["user", "application", "host"]}


def snapshots():
    n = MAX_SESSIONS
    yield "circles", [session(i, [i], long(i)) for i in range(n)]
    yield "names", [{**session(i, [i], f"t{i}"), **names(i)} for i in range(n)]
    yield "background circles", mostly_background(session(i, [i ^ 1], long(i)) for i in range(n))


with running_server():
    check_backlog()
    gather_statistics()
    for name, sessions in snapshots():
        check_largest(name, sessions)
