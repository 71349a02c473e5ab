#!/usr/bin/env python3
"""While nothing moves, the collector finds just the waits that Postgres's own pg_blocking_pids does."""
import copy
import itertools
import json
import random

from service import wait_until
from watched import collector, real_time_scene, waits_in

MODES = [
    "ACCESS SHARE", "ROW SHARE", "ROW EXCLUSIVE", "SHARE UPDATE EXCLUSIVE",
    "SHARE", "SHARE ROW EXCLUSIVE", "EXCLUSIVE", "ACCESS EXCLUSIVE",
]
OTHER_LOCKS = [
    "UPDATE stock SET n = 1", "SELECT FROM stock FOR SHARE",
    "SELECT pg_advisory_xact_lock(1)", "SELECT pg_advisory_xact_lock_shared(1)", "SELECT pg_advisory_xact_lock(2)",
]


def true_waits(database):
    [found] = database.admin.run("""
        select coalesce(jsonb_agg(jsonb_build_array(pid, pg_blocking_pids(pid))), '[]') from pg_stat_activity""")
    return {pid: set(blockers) for pid, blockers in json.loads(found) if blockers}


def check_standstill(database, connection, story):
    """Postgres may end a deadlock or reorder a queue meanwhile, and then this looks again."""
    while True:
        before, reading, after = true_waits(database), connection.ask(collector.QUERY), true_waits(database)
        if before == after and all(lock["granted"] or lock["waitstart"] for lock in reading["locks"]):
            as_read = copy.deepcopy(reading)
            assert waits_in(reading) == before, (story, reading, before)
            assert reading == as_read, "the collector changed its reading"
            return before


def begin(session):
    return int(session.run("BEGIN; SELECT pg_backend_pid()")[0])


def play(database, connection, sessions, steps):
    """Each step is a session's number and a statement, which it runs unless it's already waiting."""
    pids, waits = [begin(session) for session in sessions], {}
    for at, (number, statement) in enumerate(steps):
        if pids[number] not in waits:
            sessions[number].send(f"{statement} /* {at} */")
            has_settled = f"""
                select 1 from pg_stat_activity where pid = {pids[number]} and query like '%/* {at} */;'
                  and (state <> 'active' or wait_event_type = 'Lock')"""
            wait_until(lambda: database.admin.run(has_settled), pause_seconds=0)
            waits = check_standstill(database, connection, steps[: at + 1])

    database.admin.run(f"select pg_cancel_backend(unnest(array{pids}))")
    for session in sessions:
        session.run("ROLLBACK")


def check_parallel_query(database, connection):
    """Its workers wait for a table that someone holds, and someone else waits for the query."""
    database.admin.run("""
        create table numbers as select generate_series(1, 10000) as n;
        create function reads_a(int) returns bool language plpgsql parallel safe
          as 'begin return exists (select from a); end'""")
    holder, query, last = (database.connect() for _ in range(3))
    holder.run("BEGIN; LOCK a")
    query.run("SET parallel_setup_cost = 0; SET min_parallel_table_scan_size = 0; SET parallel_leader_participation = off")
    query.send("SELECT count(*) FROM numbers WHERE reads_a(n)")
    wait_until(lambda: database.waiting_count() == 2)
    last.send("BEGIN; LOCK numbers")
    wait_until(lambda: database.waiting_count() == 3)
    assert len(check_standstill(database, connection, "a parallel query")) == 4
    database.end_sessions()


def check_queue_that_moved(database, connection):
    """A reader's place behind a writer is unknown if its wait ended during the reading."""
    holder, writer, reader = (database.connect() for _ in range(3))
    pids = [begin(each) for each in [holder, writer, reader]]
    holder.run("SELECT FROM b")
    for count, (session, statement) in enumerate([(writer, "LOCK b"), (reader, "SELECT FROM b")], 1):
        session.send(statement)
        wait_until(lambda: database.waiting_count() == count)

    def waits_if_moved():
        return waits_in({**connection.ask(collector.QUERY), "still_waiting": []})

    assert waits_if_moved() == {pids[1]: {pids[0]}, pids[2]: {pids[0]}}
    database.admin.run("BEGIN; LOCK stock")
    holder.send("SELECT FROM stock")
    wait_until(lambda: database.waiting_count() == 3)
    assert waits_if_moved()[pids[2]] == {collector.UNLISTED}


with real_time_scene() as database:
    database.admin.run("create table a (); create table b ()")
    connection = collector.Connection(database.url)
    sessions = [database.connect() for _ in range(6)]
    for pair in itertools.product(MODES, MODES):
        play(database, connection, sessions, [(i, f"LOCK a IN {mode} MODE") for i, mode in enumerate(pair)])

    rng = random.Random(1)
    statements = [f"LOCK {table} IN {mode} MODE" for table in "ab" for mode in MODES] + OTHER_LOCKS
    for _ in range(150):
        play(database, connection, sessions, [(rng.randrange(6), rng.choice(statements)) for _ in range(12)])

    check_parallel_query(database, connection)
    check_queue_that_moved(database, connection)
    connection.close()
