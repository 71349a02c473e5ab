"""What the scripts on large uploads share: making them, and checking that they add up."""
import concurrent.futures
import random
import time

from service import BREAKDOWNS, Client, at, run_sql, session


def long_statement(i):
    """The most sessions that are allowed, each with one of these, nearly fill an upload."""
    return f"select {'a, ' * 240}b from t{i}"


def mostly_background(sessions):
    return [{**each, "background": each["id"] % 3 > 0} for each in sessions]


def upload_backlog():
    """Ten minutes of a new client's snapshots arrive in any order. The last of each minute is quiet."""
    client = Client("backlog")
    jam = [session(0, [], "vacuum full t"), session(1, [0]), session(2, [1])]
    seconds = list(range(600))
    random.Random(1).shuffle(seconds)
    with concurrent.futures.ThreadPoolExecutor(16) as pool:
        statuses = pool.map(lambda second: client.upload(second, [] if second % 60 == 59 else jam), seconds)
        assert set(statuses) == {201}
    return client


def gather_statistics():
    """After a backlog, Postgres then expects any later client to have next to no rows, and plans for that."""
    run_sql("analyze snapshot, cause, blame, label, split")


def check_adds_up(name, sessions, interval_ms=1000):
    """A new client uploads the sessions twice, half an interval apart. Returns that client."""
    started = time.monotonic()
    client = Client(name)
    waiting = sum(1 for each in sessions if each["waits_for"] and not each.get("background"))
    half_ms = interval_ms // 2

    # The second is late, so both of them are worked out in one request.
    assert client.upload(half_ms / 1000, sessions, interval_ms) == 201
    assert client.upload(0, sessions, interval_ms) == 201
    ranking = client.get(f"/incidents/{at(0)}")["ranking"]
    assert ranking["waited_ms"] == ranking["culprit_ms"] + ranking["circular_ms"] == waiting * (interval_ms + half_ms)
    shown = client.get(f"/snapshots/{at(half_ms / 1000)}")
    assert sum(each["blamed_ms"] for each in shown["culprits"]) == waiting * half_ms

    worst = ranking["culprits"][0]
    for by in BREAKDOWNS:
        page = client.get(f"/culprits/{worst['fingerprint']}?by={by}")
        rest_ms = worst["blamed_ms"] - sum(part["blamed_ms"] for part in page["parts"])
        assert page["culprit"] == worst and (rest_ms > 0 if page["next"] else rest_ms == 0)
    print(f"{name}: {time.monotonic() - started:.1f} s", flush=True)
    return client
