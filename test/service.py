"""What the scripts share: starting the built server, and calling it as a client."""
import contextlib
import datetime
import fcntl
import json
import os
import signal
import subprocess
import time
import urllib.error
import urllib.request

CONSULTANT = "a token for the consultant"
MAX_SESSIONS = 20_000
MAX_BODY = 16 << 20
BREAKDOWNS = ["user", "application", "host", "waiter", "hour"]
PSQL = ["psql", os.environ["DATABASE_URL"], "-qAt"]


def wait_until(find, seconds=20, pause_seconds=0.05):
    """Returns what was found."""
    deadline = time.monotonic() + seconds
    while not (found := find()):
        assert time.monotonic() < deadline, f"it didn't happen within {seconds} s"
        time.sleep(pause_seconds)
    return found


def run_sql(statement):
    """Runs it on the server's own database, and returns what it printed."""
    return subprocess.check_output(PSQL + ["-c", statement])


def encode(body):
    return json.dumps(body, separators=(",", ":")).encode()


def call(token, path, body=None):
    """A body that isn't bytes is sent as JSON."""
    data = body if body is None or isinstance(body, bytes) else encode(body)
    headers = {"authorization": f"Bearer {token}", "content-type": "application/json"}
    try:
        with urllib.request.urlopen(urllib.request.Request(os.environ["URL"] + path, data, headers)) as reply:
            return reply.status, reply.read()
    except urllib.error.HTTPError as refusal:
        return refusal.code, refusal.read()


def ask(token, path, body=None):
    status, reply = call(token, path, body)
    assert status in (200, 201), (path, status, reply[:300])
    return json.loads(reply)


def at(second):
    start = datetime.datetime(2027, 1, 4, 15)
    return (start + datetime.timedelta(seconds=second)).isoformat() + "Z"


def session(id, waits_for=(), statement=""):
    return {"id": id, "state": "active", "statement": statement, "waits_for": list(waits_for)}


def snapshot(second, sessions, interval_ms):
    return {"taken_at": at(second), "interval_ms": interval_ms, "sessions": sessions}


class Client:
    def __init__(self, name):
        self.path = f"/clients/{ask(CONSULTANT, '/clients', {'name': name})['id']}"
        self.collector = ask(CONSULTANT, f"{self.path}/tokens/collector", {})["token"]
        self.reader = ask(CONSULTANT, f"{self.path}/tokens/reader", {})["token"]

    def upload(self, second, sessions, interval_ms=1000):
        return call(self.collector, "/snapshots", snapshot(second, sessions, interval_ms))[0]

    def get(self, path):
        return ask(self.reader, self.path + path)


def has_started(server):
    assert server.poll() is None, "the server stopped"
    with contextlib.suppress(OSError):
        return call(CONSULTANT, "/healthz")[0] == 200


@contextlib.contextmanager
def running_server(alone=False):
    """Scripts run side by side. With `alone`, no other script's server runs while this one does."""
    turn = open(__file__)
    fcntl.flock(turn, fcntl.LOCK_EX if alone else fcntl.LOCK_SH)
    server = subprocess.Popen([os.environ["PROGRAM"]], env={**os.environ, "CONSULTANT_TOKEN": CONSULTANT})
    try:
        wait_until(lambda: has_started(server), seconds=60)
        yield server
    finally:
        server.terminate()
        server.send_signal(signal.SIGCONT)  # in case a script failed while it was stopped
        server.wait()
        turn.close()
