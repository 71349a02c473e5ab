#!/usr/bin/env python3
"""Under loads that can't deadlock, the collector finds the waiting and no circle."""
import pathlib
import subprocess
import time

from watched import collecting, next_snapshot, ranked, real_time_scene, snapshots

# It's how the collector used to find waiters, which is right for each of them taken alone.
WAITING_COUNT = "select count(*) from pg_stat_activity where pg_blocking_pids(pid) <> '{}'"

# Postgres never has a circle in any of these, not even one that it could undo by reordering a queue.
LOADS = {
    "rows in order": ["BEGIN; UPDATE stock SET n = n + 1 WHERE id = 1; UPDATE stock SET n = 0 WHERE id = 2; COMMIT"],
    "readers and writers": [
        f"BEGIN; LOCK stock IN {mode} MODE; COMMIT"
        for mode in ["ACCESS SHARE", "ROW EXCLUSIVE", "SHARE", "ACCESS EXCLUSIVE"]
    ],
    "jumping the queue": [
        "BEGIN; LOCK stock IN ACCESS SHARE MODE; LOCK stock IN ROW EXCLUSIVE MODE; COMMIT",
        "BEGIN; LOCK stock IN SHARE MODE; COMMIT",
        "BEGIN; LOCK stock; COMMIT",
    ],
    "advisory locks": ["SELECT pg_advisory_xact_lock(1)", "SELECT pg_advisory_xact_lock_shared(1)"],
}


def check_load(database, name, transactions, seconds):
    """Eighty sessions run the transactions over and over. Returns the ranking."""
    pgbench = ["pgbench", "-n", "-c", "80", "-j", "2", "-T", str(seconds), database.url]
    for number, transaction in enumerate(transactions):
        pathlib.Path(f"{number}.sql").write_text(transaction.replace("; ", ";\n") + ";\n")
        pgbench[1:1] = ["-f", f"{number}.sql"]

    with collecting(name, database.url) as client:
        counts = []
        with subprocess.Popen(pgbench, stdout=subprocess.PIPE, text=True) as load:
            while load.poll() is None:
                counts.append(int(database.admin.run(WAITING_COUNT)[0]))
                time.sleep(0.25)
            assert load.returncode == 0 and "number of failed transactions: 0 " in load.stdout.read()
        next_snapshot(client)

    ranking, expected_ms = client.get("/culprits"), 1000 * seconds * sum(counts) // len(counts)
    found = [(each["kind"], each["statements"], each["blamed_ms"]) for each in ranking["culprits"]]
    print(f"{name}: about {expected_ms} ms, and the collector found {ranking['waited_ms']}: {found}", flush=True)
    assert ranking["circular_ms"] == 0, found
    assert not any(each["has_circular_wait"] for each in snapshots(client) + client.get("/incidents")["items"])
    assert 2 * ranking["waited_ms"] >= expected_ms > 0

    # No session keeps a lock once its transaction is over.
    assert "idle" not in [kind for kind, _, _ in found], found
    return ranked(client)


def check_busy_row(database, seconds):
    ranking = check_load(database, "busy row", ["UPDATE stock SET n = n + 1 WHERE id = 1"], seconds)
    assert ranking[0] == ("running", ["update stock set n = n + ? where id = ?"]), ranking


if __name__ == "__main__":
    with real_time_scene() as database:
        database.admin.run("insert into stock values (2, 0)")
        for name, transactions in LOADS.items():
            check_load(database, name, transactions, seconds=6)
        check_busy_row(database, seconds=20)
