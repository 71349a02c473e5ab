#!/usr/bin/env python3
"""Holds the built server up in the middle of its transactions, as a large snapshot holds up a core."""
import concurrent.futures
import os
import signal
import subprocess
import time

from service import Client, running_server, session

PSQL = ["psql", os.environ["DATABASE_URL"], "-qAt"]

# The CPU time that an upload may take.
PAUSE_SECONDS = 10


def wait_for_locks(condition, count):
    query = f"""
        select count(distinct pid) from pg_locks join pg_stat_activity using (pid)
        where datname = current_database() and {condition}"""
    for _ in range(600):
        if int(subprocess.check_output(PSQL + ["-c", query])) >= count:
            return
        time.sleep(0.05)
    raise TimeoutError(condition)


def statuses_after_pause(server, requests):
    """A lock keeps each request at one of its statements, until the server has been stopped."""
    with concurrent.futures.ThreadPoolExecutor(len(requests)) as pool:
        with subprocess.Popen(PSQL, stdin=subprocess.PIPE, text=True) as locker:
            print("begin; lock table client, snapshot;", file=locker.stdin, flush=True)
            wait_for_locks("relation = 'snapshot'::regclass and mode = 'AccessExclusiveLock'", 1)
            replies = [pool.submit(request) for request in requests]
            wait_for_locks("not granted", len(requests))
            server.send_signal(signal.SIGSTOP)

        time.sleep(PAUSE_SECONDS)
        server.send_signal(signal.SIGCONT)
        return [reply.result() for reply in replies]


with running_server() as server:
    client = Client("paused")
    jam = [session(0, [], "vacuum full t"), session(1, [0])]
    statuses = statuses_after_pause(server, [lambda: client.upload(0, jam)])
    assert statuses == [201], statuses
    assert client.get("/culprits")["culprit_ms"] == 1000
