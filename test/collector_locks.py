#!/usr/bin/env python3
"""The collector finds real deadlocks and queues, and sends each session's names and mark."""
import subprocess

from service import wait_until
from watched import collecting, next_snapshot, ranked, real_time_scene


def check_deadlocks(database):
    database.admin.run("create table a (); create table b ()")
    first, second = database.connect(), database.connect()
    with collecting("deadlocks", database.url) as client:
        for _ in range(5):
            first.run("BEGIN; LOCK a")
            second.run("BEGIN; LOCK b")
            first.send("LOCK b; ROLLBACK")
            second.run("LOCK a; ROLLBACK")
            first.run("")
        next_snapshot(client)
        assert ("circular_wait", ["lock a", "lock b"]) in ranked(client), ranked(client)


def check_queue(database):
    with collecting("queue", database.url) as client:
        database.connect("billing").run("BEGIN; SELECT * FROM stock")
        for count, statement in enumerate(["ALTER TABLE stock ADD note text", "SELECT n FROM stock"], 1):
            database.connect().send(statement)
            wait_until(lambda: database.waiting_count() == count)

        shown = next_snapshot(client)
        [culprit] = shown["culprits"]
        assert shown["waited_ms"] == 2 * shown["covered_ms"] and culprit["kind"] == "idle_in_transaction", shown
        for by, name in [
            ("waiter", "alter table stock add note text"),
            ("user", database.admin.run("select user")[0]),
            ("application", "billing"),
            ("host", "127.0.0.1"),
        ]:
            parts = client.get(f"/culprits/{culprit['fingerprint']}?by={by}")["parts"]
            assert [part["name"] for part in parts] == [name], parts

        with subprocess.Popen(["pg_dump", database.url], stdout=subprocess.DEVNULL) as dump:
            wait_until(lambda: database.waiting_count() == 3)
            shown = next_snapshot(client)
            dump.kill()
        assert [each["application"] for each in shown["sessions"] if each.get("background")] == ["pg_dump"], shown
        assert shown["waited_ms"] == 2 * shown["covered_ms"], shown


with real_time_scene() as database:
    check_deadlocks(database)
    check_queue(database)
