#!/usr/bin/env python3
"""The built server needs a good token for the consultant, and only answers to the names in HOSTS."""
import contextlib
import http.client
import os
import subprocess

from service import CONSULTANT, running_server


def check_bad_tokens():
    others = {name: value for name, value in os.environ.items() if name != "CONSULTANT_TOKEN"}
    for token in [{}, {"CONSULTANT_TOKEN": "x" * 15}]:
        env = {**others, **token}
        ended = subprocess.run([os.environ["PROGRAM"]], env=env, capture_output=True, text=True, timeout=60)
        assert ended.returncode == 2 and "CONSULTANT_TOKEN" in ended.stderr, ended


def status_for(name):
    with contextlib.closing(http.client.HTTPConnection("127.0.0.1", int(os.environ["PORT"]))) as connection:
        connection.request("GET", "/clients", headers={"host": name, "authorization": f"Bearer {CONSULTANT}"})
        return connection.getresponse().status


def check_hosts():
    os.environ["HOSTS"] = "one.example,*.two.example"
    with running_server():
        for name in ["one.example", "a.two.example", "localhost", "127.0.0.1"]:
            assert status_for(name) == 200, name
        for name in ["three.example", "two.example", "a.b.two.example"]:
            assert status_for(name) == 421, name


check_bad_tokens()
check_hosts()
