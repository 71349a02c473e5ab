"""What the collector's scripts share: a real Postgres to watch, and README.md's command to watch it."""
import contextlib
import datetime
import os
import pathlib
import signal
import subprocess
import sys
import tempfile
import time

from service import Client, running_server, wait_until

TOP = pathlib.Path(__file__).resolve().parent.parent
sys.path.append(str(TOP))
import collector


class Session:
    def __init__(self, url, application):
        self.psql = subprocess.Popen(
            ["psql", url, "-XqAt"],
            env={**os.environ, "PGAPPNAME": application},
            stdin=subprocess.PIPE, stdout=subprocess.PIPE, stderr=subprocess.DEVNULL, text=True,
        )

    def send(self, statement):
        """Doesn't wait for it to finish."""
        print(f"{statement};", file=self.psql.stdin, flush=True)

    def run(self, statement):
        print(f"{statement};\n\\echo done", file=self.psql.stdin, flush=True)
        rows = []
        while (line := self.psql.stdout.readline()) != "done\n":
            assert line, "the session ended"
            rows.append(line.rstrip("\n"))
        return rows


class Database:
    """Its user isn't a superuser, and it takes the default of 100 connections."""

    def __init__(self, url):
        self.url, self.sessions = url, []
        self.admin = Session(url, "admin")
        self.admin.run("create table stock (id int primary key, n int); insert into stock values (1, 0)")

    def connect(self, application="app"):
        self.sessions.append(Session(self.url, application))
        return self.sessions[-1]

    def waiting_count(self):
        return int(self.admin.run("select count(*) from pg_locks where not granted")[0])

    def end_sessions(self):
        for session in self.sessions:
            session.psql.kill()
            session.psql.communicate()
        self.sessions.clear()

    def signal_collector(self, function):
        others = "usename = user and application_name not in ('admin', 'app')"
        assert self.admin.run(f"select {function}(pid) from pg_stat_activity where {others}") == ["t"]


@contextlib.contextmanager
def watched_database():
    """It's on a Postgres of its own, so that the service's and the other scripts' sessions aren't in it."""
    with tempfile.TemporaryDirectory() as folder, subprocess.Popen(
        [TOP / "kit/bin/with-database", "sh", "-c", 'echo "$DATABASE_URL"; exec cat'],
        env={**os.environ, "DATABASE_URL": "", "DATA": folder},
        stdin=subprocess.PIPE, stdout=subprocess.PIPE, text=True,
    ) as postgres:
        database = Database(postgres.stdout.readline().strip())
        try:
            yield database
        finally:
            database.end_sessions()
            database.admin.psql.communicate()


@contextlib.contextmanager
def real_time_scene():
    """These scripts go by the clock, so no other runs beside them."""
    with running_server(alone=True), watched_database() as database:
        yield database


def snapshots(client):
    """Each also has its time in seconds, as `at`."""
    items = client.get("/snapshots")["items"]
    return [{**each, "at": datetime.datetime.fromisoformat(each["taken_at"]).timestamp()} for each in items]


def next_snapshot(client, seconds=20):
    """The page of the first one that's taken from now on."""
    now = time.time()
    later = wait_until(lambda: [each for each in snapshots(client) if each["at"] > now], seconds)
    return client.get(f"/snapshots/{later[0]['taken_at']}")


@contextlib.contextmanager
def collecting(name, watched_url, service_url=None, errors=None):
    """Runs README.md's command for a new client. It has to go on running, and prints to the file `errors`."""
    client = Client(name)
    [command] = [line for line in (TOP / "README.md").read_text().splitlines() if '"$WATCHED_URL"' in line]
    command = command.replace("http://127.0.0.1:8080", service_url or os.environ["URL"])
    settings = f"WATCHED_URL='{watched_url}' COLLECTOR='{client.collector}'"
    with subprocess.Popen(["sh", "-c", f"{settings}\n{command}"], cwd=TOP, stderr=errors, process_group=0) as shell:
        try:
            next_snapshot(client)
            yield client
            assert shell.poll() is None, "the collector stopped"
        finally:
            os.killpg(shell.pid, signal.SIGTERM)


def ranked(client):
    return [(each["kind"], each["statements"]) for each in client.get("/culprits")["culprits"]]


def waits_in(reading):
    sessions = collector.snapshot_of(reading)["sessions"]
    return {each["id"]: set(each["waits_for"]) for each in sessions if each["waits_for"]}
