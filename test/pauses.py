#!/usr/bin/env python3
"""Holds the built server up in the middle of its transactions, as a large snapshot holds up a core."""
import concurrent.futures
import os
import signal
import subprocess
import time

from service import CONSULTANT, Client, at, call, running_server, session

PSQL = ["psql", os.environ["DATABASE_URL"], "-qAt"]

# The CPU time that one request may take. Every other request on its core waits that long too.
PAUSE_SECONDS = 10


def wait_for_locks(condition, count):
    query = f"""
        select count(distinct pid) from pg_locks join pg_stat_activity using (pid)
        where datname = current_database() and {condition}"""
    for _ in range(600):
        if int(subprocess.check_output(PSQL + ["-c", query])) >= count:
            return
        time.sleep(0.05)
    raise TimeoutError(condition)


def statuses_after_pause(server, requests):
    """A lock keeps each request at one of its statements, until the server has been stopped."""
    with concurrent.futures.ThreadPoolExecutor(len(requests)) as pool:
        with subprocess.Popen(PSQL, stdin=subprocess.PIPE, text=True) as locker:
            print("begin; lock table client, snapshot;", file=locker.stdin, flush=True)
            wait_for_locks("relation = 'snapshot'::regclass and mode = 'AccessExclusiveLock'", 1)
            replies = [pool.submit(request) for request in requests]
            wait_for_locks("not granted", len(requests))
            server.send_signal(signal.SIGSTOP)

        time.sleep(PAUSE_SECONDS)
        server.send_signal(signal.SIGCONT)
        return [reply.result() for reply in replies]


with running_server() as server:
    on_time, late = Client("on time"), Client("late")
    jam = [session(0, [], "vacuum full t"), session(1, [0])]
    assert late.upload(0.5, jam) == 201

    writes = [
        lambda: on_time.upload(0, jam),
        lambda: late.upload(0, jam),
        lambda: call(CONSULTANT, "/clients", {"name": "new"})[0],
        lambda: call(CONSULTANT, f"{late.path}/tokens/reader", {})[0],
    ]
    pages = ["culprits", "incidents", f"incidents/{at(0.5)}", "snapshots", f"snapshots/{at(0.5)}"]
    pages.append(f"culprits/{late.get('/culprits')['culprits'][0]['fingerprint']}?by=waiter")
    reads = [lambda page=page: call(CONSULTANT, f"{late.path}/{page}")[0] for page in pages]
    statuses = statuses_after_pause(server, writes + reads)
    assert statuses == [201] * len(writes) + [200] * len(reads), statuses
    assert on_time.get("/culprits")["culprit_ms"] == 1000
