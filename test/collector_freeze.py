#!/usr/bin/env python3
"""The collector records all of a freeze that uses up the database's connections."""
import time

from watched import collecting, next_snapshot, ranked, real_time_scene

with real_time_scene() as database, collecting("freeze", database.url) as client:
    holder = database.connect()
    holder.run("BEGIN; UPDATE stock SET n = 0")
    started = time.monotonic()
    for second in range(1, 7):
        for _ in range(20):
            database.connect().send("UPDATE stock SET n = n + 1 WHERE id = 1")
        time.sleep(max(0, started + second - time.monotonic()))

    time.sleep(started + 30 - time.monotonic())
    assert database.sessions[-1].psql.poll() is not None, "the database still took connections"
    holder.run("ROLLBACK")
    database.end_sessions()
    next_snapshot(client)

    [incident] = client.get("/incidents")["items"]
    assert 28_000 <= incident["duration_ms"] <= 32_000, incident
    assert incident["peak_waiting_sessions"] >= 90 and incident["waited_ms"] >= 2_300_000, incident
    assert ranked(client)[0] == ("idle_in_transaction", ["update stock set n = ?"]), ranked(client)

    database.signal_collector("pg_terminate_backend")
    next_snapshot(client, seconds=5)
