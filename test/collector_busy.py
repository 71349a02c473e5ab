#!/usr/bin/env python3
"""Under loads that can't deadlock, the collector finds the waiting and no circle."""
import graphlib
import pathlib
import subprocess

from watched import collecting, collector, next_snapshot, ranked, real_time_scene, snapshots, waits_in

# It's how the collector used to find waiters, which is right for each of them taken alone.
WAITING_COUNT = "select count(*) from pg_stat_activity where pg_blocking_pids(pid) <> '{}'"

# Postgres never has a circle in any of these, not even one that it could undo by reordering a queue.
LOADS = {
    "rows in order": ["BEGIN; UPDATE stock SET n = n + 1 WHERE id = 1; UPDATE stock SET n = 0 WHERE id = 2; COMMIT"],
    "readers and writers": [
        f"BEGIN; LOCK stock IN {mode} MODE; COMMIT"
        for mode in ["ACCESS SHARE", "ROW EXCLUSIVE", "SHARE", "ACCESS EXCLUSIVE"]
    ],
    "jumping the queue": [
        "BEGIN; LOCK stock IN ACCESS SHARE MODE; LOCK stock IN ROW EXCLUSIVE MODE; COMMIT",
        "BEGIN; LOCK stock IN SHARE MODE; COMMIT",
        "BEGIN; LOCK stock; COMMIT",
    ],
    "advisory locks": ["SELECT pg_advisory_xact_lock(1)", "SELECT pg_advisory_xact_lock_shared(1)"],
}


def check_load(database, name, transactions, seconds):
    """Eighty sessions run the transactions over and over. Returns the client, and their true waiting."""
    pgbench = ["pgbench", "-n", "-c", "80", "-j", "2", "-T", str(seconds), database.url]
    for number, transaction in enumerate(transactions):
        pathlib.Path(f"{number}.sql").write_text(transaction.replace("; ", ";\n") + ";\n")
        pgbench[1:1] = ["-f", f"{number}.sql"]

    # A race may be rare, so this takes readings of its own too, as fast as it can.
    connection, counts, found_count = collector.Connection(database.url), [], 0
    with collecting(name, database.url) as client:
        with subprocess.Popen(pgbench, stdout=subprocess.PIPE, text=True) as load:
            while load.poll() is None:
                counts.append(connection.ask(WAITING_COUNT))
                waits = waits_in(connection.ask(collector.QUERY))
                graphlib.TopologicalSorter(waits).prepare()  # It fails on a circle.
                found_count += len(waits)
            assert load.returncode == 0 and "number of failed transactions: 0 " in load.stdout.read()
        next_snapshot(client)
    connection.close()

    print(f"{name}: {len(counts)} readings found {found_count} waiters, of about {sum(counts)}", flush=True)
    assert 2 * found_count >= sum(counts) > 0
    assert client.get("/culprits")["circular_ms"] == 0, ranked(client)
    assert not any(each["has_circular_wait"] for each in snapshots(client) + client.get("/incidents")["items"])

    # No session keeps a lock once its transaction is over.
    assert "idle" not in [kind for kind, _ in ranked(client)], ranked(client)
    return client, 1000 * seconds * sum(counts) // len(counts)


def check_busy_row(database, seconds):
    client, waited_ms = check_load(database, "busy row", ["UPDATE stock SET n = n + 1 WHERE id = 1"], seconds)
    assert ranked(client)[0] == ("running", ["update stock set n = n + ? where id = ?"]), ranked(client)
    assert 2 * client.get("/culprits")["waited_ms"] >= waited_ms, waited_ms


with real_time_scene() as database:
    database.admin.run("insert into stock values (2, 0)")
    for name, transactions in LOADS.items():
        check_load(database, name, transactions, seconds=6)
    check_busy_row(database, seconds=20)
