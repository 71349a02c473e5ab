#!/usr/bin/env python3
"""The collector won't start without a token, and says so for each snapshot once its token is replaced."""
import os
import pathlib
import subprocess
import time

from service import CONSULTANT, ask, wait_until
from watched import collecting, collector, real_time_scene, snapshots

REFUSAL_COUNT = 4


def check_missing_token():
    env = {name: value for name, value in os.environ.items() if name != "COLLECTOR"}
    command = [collector.__file__, os.environ["DATABASE_URL"], os.environ["URL"]]
    ended = subprocess.run(command, env=env, capture_output=True, text=True, timeout=60)
    assert ended.returncode == 1 and ended.stderr.startswith("usage: "), ended


def check_replaced_token(database):
    log = pathlib.Path("collector.log")
    with log.open("w") as errors, collecting("replaced", database.url, errors=errors) as client:
        ask(CONSULTANT, f"{client.path}/tokens/collector", {})
        replaced_at, saved = time.monotonic(), snapshots(client)
        wait_until(lambda: log.read_text().count("got 401") >= REFUSAL_COUNT)

        # A snapshot is taken each second, and one may have been on its way.
        assert REFUSAL_COUNT - 2 < time.monotonic() - replaced_at < REFUSAL_COUNT + 1
        assert snapshots(client) == saved


check_missing_token()
with real_time_scene() as database:
    check_replaced_token(database)
