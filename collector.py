#!/usr/bin/env python3
"""Uploads a snapshot of a Postgres server's sessions each second. README.md says how to run it."""
import collections
import contextlib
import http.client
import json
import os
import signal
import subprocess
import sys
import threading
import time
import urllib.error
import urllib.request

INTERVAL_SECONDS = 1
MAX_BACKLOG_BYTES = 256 << 20

# Postgres gives up on a query first, so a connection that's silent for longer has been lost.
QUERY_SECONDS, SILENCE_SECONDS = 8, 10

# The service answers within 30 s. These are its answers, or a proxy's, that mean "try again".
UPLOAD_SECONDS = 40
PASSING_STATUSES = {408, 429, 502, 503, 504}

# Postgres works the answer's fields out in the order they're written, so `locks` is read before the
# fields below it. A session that has changed state since the query began is taken for active.
# A lock that anyone waits for is never on the fast path, which pg_locks reads at other moments.
# A prepared transaction has no pid, so it gets 0, which is never listed.
QUERY = """
    with locks as materialized (
      select coalesce(pid, 0) as pid, mode, granted, waitstart, row(locktype, database, relation, page,
        tuple, virtualxid, transactionid, classid, objid, objsubid)::text as target
      from pg_locks where not fastpath and mode <> 'SIReadLock')
    select jsonb_build_object(
      'taken_at', clock_timestamp(),
      'locks', array(select locks from locks where target in (select target from locks where not granted)),
      'sessions', array(
        select jsonb_build_object('id', pid, 'statement', coalesce(query, ''),
          'user', usename, 'application', application_name, 'host', host(client_addr),
          'background', backend_type = 'autovacuum worker' or application_name = 'pg_dump',
          'state', case when state_change >= statement_timestamp() then 'active'
            when state like 'idle in%' then 'idle_in_transaction'
            when state = 'idle' then 'idle' else 'active' end,
          'leader', case when backend_type = 'parallel worker' then leader_pid end)
        from pg_stat_activity),
      'blockers', array(select jsonb_build_array(pid, pg_blocking_pids(pid)) from locks where not granted),
      'still_waiting', array(select jsonb_build_array(pid, waitstart) from pg_locks where waitstart is not null))"""

# Postgres's table of conflicting lock modes. Its columns are in the same order as its rows.
CONFLICT_TABLE = {
    "AccessShareLock":          ".......X",
    "RowShareLock":             "......XX",
    "RowExclusiveLock":         "....XXXX",
    "ShareUpdateExclusiveLock": "...XXXXX",
    "ShareLock":                "..XX.XXX",
    "ShareRowExclusiveLock":    "..XXXXXX",
    "ExclusiveLock":            ".XXXXXXX",
    "AccessExclusiveLock":      "XXXXXXXX",
}
CONFLICTS = {
    mode: [other for other, mark in zip(CONFLICT_TABLE, row) if mark == "X"] for mode, row in CONFLICT_TABLE.items()
}
UNLISTED = 0


def log(message):
    print(time.strftime("%Y-%m-%d %H:%M:%S"), message, file=sys.stderr, flush=True)


# ## The database


class Connection:
    """It's kept open, even after a query fails, since a frozen database may let nobody new in."""

    def __init__(self, url):
        self.psql = subprocess.Popen(
            ["psql", "-XqAtw", "-c", f"set statement_timeout = '{QUERY_SECONDS}s'", "-f", "-", url],
            env={"PGAPPNAME": "who-blocked-collector", **os.environ},
            stdin=subprocess.PIPE, stdout=subprocess.PIPE,
        )

    def ask(self, query):
        """Returns the query's JSON, or None if it failed. Then psql says why."""
        watchdog = threading.Timer(SILENCE_SECONDS, self.give_up)
        watchdog.start()
        with contextlib.suppress(BrokenPipeError):
            os.write(self.psql.stdin.fileno(), f"{query};\n\\echo\n".encode())

        # An empty line ends the answer. Without one, psql has lost its connection and ended.
        answer = b""
        while (line := self.psql.stdout.readline()) not in (b"\n", b""):
            answer += line
        watchdog.cancel()
        if not line:
            self.close()
            raise ConnectionError
        return json.loads(answer.decode(errors="replace")) if answer else None

    def close(self):
        self.psql.communicate()

    def give_up(self):
        log(f"The database has been silent for {SILENCE_SECONDS} s.")
        self.psql.kill()


def readings(url):
    """One each interval, and none while the database can't be seen."""
    connection = None
    while True:
        started = time.monotonic()
        connection = connection or Connection(url)
        try:
            if reading := connection.ask(QUERY):
                yield reading
        except ConnectionError:
            connection = None
        time.sleep(max(0, started + INTERVAL_SECONDS - time.monotonic()))


# ## Who waits for whom


def find_waits(reading, leader_of):
    """The blockers of each session that waits, all as they were at the moment of `locks`.

    pg_blocking_pids can't give that, since each call is about another moment. As in its answers, a
    parallel query is one session here, which goes by its leader's pid.
    """
    holders, queues = collections.defaultdict(set), collections.defaultdict(list)
    for lock in reading["locks"]:
        owner = leader_of.get(lock["pid"], lock["pid"])
        if lock["granted"]:
            for wanted_mode in CONFLICTS[lock["mode"]]:
                holders[lock["target"], wanted_mode].add(owner)
        else:
            queues[lock["target"]].append({**lock, "owner": owner})

    waits = {waiter["owner"]: set() for queue in queues.values() for waiter in queue}
    later_blockers, still_waiting = dict(reading["blockers"]), set(map(tuple, reading["still_waiting"]))
    for target, queue in queues.items():
        # `locks` doesn't say who is ahead in a queue. pg_blocking_pids does, and what it said later
        # holds for any two sessions that were in the same waits before and after it.
        steady = {waiter["owner"] for waiter in queue if (waiter["pid"], waiter["waitstart"]) in still_waiting}
        heads = set().union(*(holders[target, mode] for mode in {waiter["mode"] for waiter in queue})) - waits.keys()
        for waiter in queue:
            ahead = steady.intersection(later_blockers[waiter["pid"]]) if waiter["owner"] in steady else set()
            known = (holders[target, waiter["mode"]] | ahead) - {waiter["owner"]}

            # If its place isn't known, it still waits. These wait for nobody, so they close no circle.
            waits[waiter["owner"]] |= known or heads or {UNLISTED}
    return waits


def snapshot_of(reading):
    leader_of = {session["id"]: session["leader"] or session["id"] for session in reading["sessions"]}
    waits = find_waits(reading, leader_of)
    sessions = [dict(session) for session in reading["sessions"]]
    for session in sessions:
        del session["leader"]  # The service refuses a field that it doesn't know.
        session["waits_for"] = list(waits.get(leader_of[session["id"]], []))
    return {"taken_at": reading["taken_at"], "interval_ms": 1000 * INTERVAL_SECONDS, "sessions": sessions}


# ## The service


class Backlog:
    """Snapshots wait here, so that no upload holds up the next reading."""

    def __init__(self, max_bytes):
        self.bodies, self.room, self.changed = collections.deque(), max_bytes, threading.Condition()

    def add(self, body):
        with self.changed:
            self.bodies.append(body)
            self.room -= len(body)
            while self.room < 0:
                self.take()
                log("The backlog is full, so its oldest snapshot was dropped.")
            self.changed.notify()

    def take(self):
        with self.changed:
            self.changed.wait_for(lambda: self.bodies)
            self.room += len(self.bodies[0])
            return self.bodies.popleft()


def try_upload(request):
    """Returns False if it's worth sending again. That's safe, since the service saves it only once."""
    try:
        try:
            urllib.request.urlopen(request, timeout=UPLOAD_SECONDS).close()
        except urllib.error.HTTPError as refusal:
            if refusal.code in PASSING_STATUSES:
                raise
            log(f"A snapshot got {refusal.code}, and was dropped: {refusal.read(300).decode(errors='replace')}")
    except (OSError, http.client.HTTPException) as failure:
        log(f"An upload failed, and will be tried again: {failure}")
        return False
    return True


def upload_all(backlog, service_url, token):
    headers = {"authorization": f"Bearer {token}", "content-type": "application/json"}
    while True:
        body = backlog.take()
        while not try_upload(urllib.request.Request(f"{service_url}/snapshots", body, headers)):
            time.sleep(INTERVAL_SECONDS)


def main():
    token = os.environ.get("COLLECTOR")
    if len(sys.argv) != 3 or not token:
        sys.exit("usage: COLLECTOR=TOKEN collector.py WATCHED_URL SERVICE_URL")

    # Ctrl-C ends it at once, and so does a fault in the uploads' thread, which mustn't go unnoticed.
    signal.signal(signal.SIGINT, signal.SIG_DFL)
    threading.excepthook = lambda fault: (log(repr(fault.exc_value)), os._exit(1))

    watched_url, service_url = sys.argv[1:]
    backlog = Backlog(MAX_BACKLOG_BYTES)
    threading.Thread(target=upload_all, args=[backlog, service_url, token], daemon=True).start()
    for reading in readings(watched_url):
        backlog.add(json.dumps(snapshot_of(reading), ensure_ascii=False, separators=(",", ":")).encode())


if __name__ == "__main__":
    main()
