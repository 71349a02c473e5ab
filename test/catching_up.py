#!/usr/bin/env python3
"""A collector comes back during a freeze. It sends what it sees now, and then what it had kept."""
import time

from large_uploads import long_statement
from service import MAX_SESSIONS, Client, running_server, session

QUIET_COUNT = 30

with running_server():
    client = Client("catching up")
    freeze = [session(i, [] if i % 2 else [i + 1], long_statement(i)) for i in range(MAX_SESSIONS)]

    started = time.monotonic()
    assert client.upload(3600, freeze) == 201
    freeze_saved = time.monotonic()
    for second in range(QUIET_COUNT):
        assert client.upload(second, []) == 201

    large, quiet = freeze_saved - started, time.monotonic() - freeze_saved
    assert quiet < large, f"the large snapshot took {large:.1f} s, and {QUIET_COUNT} quiet ones {quiet:.1f} s"
