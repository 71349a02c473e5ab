#!/usr/bin/env python3
"""In the snapshots that have the most waits, each of many heads gets an equal share from each waiter."""
from large_uploads import check_adds_up
from service import MAX_SESSIONS, at, running_server, session

# This is long enough that no share comes to nothing.
INTERVAL_MS = 2_940_000


def check_equal_shares(head_count, waiter_count):
    sessions = [
        session(i, [] if i < head_count else range(head_count), f"t{i}") for i in range(head_count + waiter_count)
    ]
    client = check_adds_up(f"{head_count} heads", sessions, INTERVAL_MS)

    worst = client.get("/culprits")["culprits"][0]
    share_ms = INTERVAL_MS * 3 // 2 // head_count
    assert worst["blamed_ms"] == waiter_count * share_ms
    parts = client.get(f"/culprits/{worst['fingerprint']}?by=waiter")["parts"]
    waiters = sorted(each["statement"] for each in sessions[head_count:])
    assert [(part["name"], part["blamed_ms"]) for part in parts] == [(name, share_ms) for name in waiters[:100]]

    shown = client.get(f"/snapshots/{at(0)}")["culprits"]
    assert [each["blamed_ms"] for each in shown] == [waiter_count * INTERVAL_MS // head_count] * head_count


with running_server():
    check_equal_shares(1400, 1400)
    check_equal_shares(210, MAX_SESSIONS - 210)  # That's about as many waits as fit in an upload.
