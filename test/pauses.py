#!/usr/bin/env python3
"""Holds the built server up in the middle of its transactions, as a large snapshot holds up a core."""
import concurrent.futures
import signal
import subprocess
import time

from service import CONSULTANT, PSQL, Client, at, call, run_sql, running_server, session, wait_until

# The CPU time that one request may take. Every other request on its core waits that long too.
PAUSE_SECONDS = 10


def count_with_lock(condition):
    return int(run_sql(f"""
        select count(distinct pid) from pg_locks join pg_stat_activity using (pid)
        where datname = current_database() and {condition}"""))


def statuses_after_pause(server, requests):
    """A lock keeps each request at one of its statements, until the server has been stopped."""
    with concurrent.futures.ThreadPoolExecutor(len(requests)) as pool:
        with subprocess.Popen(PSQL, stdin=subprocess.PIPE, text=True) as locker:
            print("begin; lock table client, snapshot;", file=locker.stdin, flush=True)
            is_held = "relation = 'snapshot'::regclass and mode = 'AccessExclusiveLock'"
            wait_until(lambda: count_with_lock(is_held), seconds=60)
            replies = [pool.submit(request) for request in requests]
            wait_until(lambda: count_with_lock("not granted") >= len(requests), seconds=60)
            server.send_signal(signal.SIGSTOP)

        time.sleep(PAUSE_SECONDS)
        server.send_signal(signal.SIGCONT)
        return [reply.result() for reply in replies]


with running_server() as server:
    on_time, late = Client("on time"), Client("late")
    jam = [session(0, [], "vacuum full t"), session(1, [0])]
    assert late.upload(0.5, jam) == 201

    writes = [
        lambda: on_time.upload(0, jam),
        lambda: late.upload(0, jam),
        lambda: call(CONSULTANT, "/clients", {"name": "new"})[0],
        lambda: call(CONSULTANT, f"{late.path}/tokens/reader", {})[0],
    ]
    pages = ["culprits", "incidents", f"incidents/{at(0.5)}", "snapshots", f"snapshots/{at(0.5)}"]
    pages.append(f"culprits/{late.get('/culprits')['culprits'][0]['fingerprint']}?by=waiter")
    reads = [lambda page=page: call(CONSULTANT, f"{late.path}/{page}")[0] for page in pages]
    statuses = statuses_after_pause(server, writes + reads)
    assert statuses == [201] * len(writes) + [200] * len(reads), statuses
    assert on_time.get("/culprits")["culprit_ms"] == 1000
