#!/usr/bin/env python3
"""Whatever goes wrong on either side, each second that the collector could see gets a snapshot, and no other."""
import contextlib
import os
import select
import socket
import threading
import time
import urllib.parse

from service import wait_until
from watched import collecting, collector, next_snapshot, real_time_scene, snapshots

TROUBLE_SECONDS = 3


class Link:
    """Stands between the collector and a server, and has one trouble at a time."""

    def __init__(self, url):
        port = urllib.parse.urlsplit(url).port
        self.target, self.trouble = ("127.0.0.1", port), None
        listener = socket.create_server(("127.0.0.1", 0))
        self.url = url.replace(f":{port}", f":{listener.getsockname()[1]}")
        threading.Thread(target=self.accept, args=[listener], daemon=True).start()

    def accept(self, listener):
        while True:
            threading.Thread(target=self.relay, args=[listener.accept()[0]], daemon=True).start()

    def relay(self, near):
        with contextlib.suppress(OSError), near, socket.create_connection(self.target) as far:
            if self.trouble == "full":
                return
            if status := {"busy": 503, "refusing": 413}.get(self.trouble):
                time.sleep(0.1)
                near.recv(1 << 20)
                return near.sendall(b"HTTP/1.1 %d No\r\ncontent-length: 0\r\n\r\n" % status)
            while self.trouble == "slow":
                time.sleep(0.05)

            is_silent = False  # Like a connection that a firewall has forgotten, it never recovers.
            while self.trouble != "down":
                is_silent |= self.trouble == "silent"
                for sender in select.select([near, far], [], [], 0.05)[0]:
                    data = sender.recv(1 << 16)
                    if not data or (sender is far and self.trouble == "reply lost"):
                        return
                    if not is_silent:
                        (far if sender is near else near).sendall(data)

    def suffer(self, trouble):
        """Returns when it began and ended."""
        self.trouble, began = trouble, time.time()
        time.sleep(TROUBLE_SECONDS)
        self.trouble = None
        return began, time.time()


def check_nothing_is_missed(client, troubles):
    for link, trouble in troubles:
        began, ended = link.suffer(trouble)
        next_snapshot(client)
        times = [each["at"] for each in snapshots(client) if each["at"] > began - 1.5]
        gaps = [later - earlier for earlier, later in zip(times, times[1:])]
        assert times[0] < began + 0.5 and all(0.5 < gap < 1.5 for gap in gaps), (trouble, gaps)


def check_blind_spell(client, link, trouble, recovery_seconds):
    began, ended = link.suffer(trouble)
    next_snapshot(client, recovery_seconds)
    assert not [each for each in snapshots(client) if began + 0.5 < each["at"] < ended], trouble


def check_refusal_is_final(client, link):
    """If such a snapshot were sent again, it would hold up all the rest for good."""
    began, _ = link.suffer("refusing")
    next_snapshot(client, seconds=5)
    assert not [each for each in snapshots(client) if began + 0.5 < each["at"] < began + 2]


def check_failed_query_keeps_connection(database):
    connection = collector.Connection(database.url)
    pid = connection.ask("select pg_backend_pid()")
    assert connection.ask("select 1 / 0") is None and connection.ask("select pg_backend_pid()") == pid
    connection.close()


def check_full_backlog_keeps_latest():
    backlog = collector.Backlog(max_bytes=5)
    for body in [b"a", b"bb", b"cc", b"ddd"]:
        backlog.add(body)
    assert [backlog.take(), backlog.take()] == [b"cc", b"ddd"] and backlog.room == 5


check_full_backlog_keeps_latest()
with real_time_scene() as database:
    check_failed_query_keeps_connection(database)
    database.connect().run("BEGIN; LOCK stock")
    database.connect().send("SELECT n FROM stock")
    wait_until(database.waiting_count)

    to_database, to_service = Link(database.url), Link(os.environ["URL"])
    with collecting("outages", to_database.url, to_service.url) as client:
        upload_troubles = [(to_service, trouble) for trouble in ["down", "busy", "slow", "reply lost"]]
        check_nothing_is_missed(client, upload_troubles + [(to_database, "full")])
        check_blind_spell(client, to_database, "down", recovery_seconds=5)
        check_blind_spell(client, to_database, "silent", recovery_seconds=15)
        check_refusal_is_final(client, to_service)
        assert {each["waiting_sessions"] for each in snapshots(client)} == {1}
