#!/usr/bin/env python3
"""Times the built server's breakdowns of 50,000 snapshots, in each of which 30 sessions wait."""
import time

from service import BREAKDOWNS, Client, run_sql, running_server, session

UPLOADS, COPIES, WAITERS = 100, 500, 30

COLUMNS = {
    "snapshot": "interval_ms, sessions, waiting_sessions, has_circular_wait, covered_ms, part",
    "blame": "fingerprint, ms",
    "split": "fingerprint, aspect, ms, label_ids, label_ms",
}


def freeze(second):
    head = {**session(0, [], "lock t"), "user": "app", "application": f"a{second % 7}", "host": f"h{second}"}
    return [head] + [session(i + 1, [0], f"select c{i} from t{second}") for i in range(WAITERS)]


def repeat_saved_rows():
    """Uploading them all would take minutes."""
    inserts = [
        f"""insert into {table} (client_id, taken_at, {columns})
            select client_id, taken_at + copy * interval '{UPLOADS} seconds', {columns}
            from generate_series(1, {COPIES - 1}) copy, {table}"""
        for table, columns in COLUMNS.items()
    ]
    run_sql(";".join(inserts))


def seconds_for(client, path):
    started = time.monotonic()
    assert client.get(path)["culprit"]["blamed_ms"] == UPLOADS * COPIES * WAITERS * 1000
    return time.monotonic() - started


with running_server(alone=True):
    client = Client("many snapshots")
    for second in range(UPLOADS):
        assert client.upload(second, freeze(second)) == 201
    repeat_saved_rows()

    path = f"/culprits/{client.get('/culprits')['culprits'][0]['fingerprint']}"
    for by in BREAKDOWNS:
        # It gets several tries, since Postgres may still be busy with what was just written.
        for _ in range(10):
            seconds = seconds_for(client, f"{path}?by={by}&zone=Europe/Berlin")
            print(f"{by}: {seconds:.2f} s", flush=True)
            if seconds < 2:
                break
        assert seconds < 2

    assert client.get(f"{path}?by=waiter")["parts"][0] == {
        "name": "select c0 from t0",
        "blamed_ms": COPIES * 1000,
        "snapshots": COPIES,
        "worst_at": "2027-01-04T15:00:00.000Z",
    }
