#!/usr/bin/env python3
"""Uploads a snapshot of a Postgres server's sessions each second. README.md says how to run it."""
import os
import subprocess
import sys
import time
import urllib.request

INTERVAL_SECONDS = 1

QUERY = """
    select json_build_object('taken_at', now(), 'interval_ms', 1000, 'sessions', json_agg(
      json_build_object('id', pid, 'statement', coalesce(query, ''), 'waits_for', pg_blocking_pids(pid),
        'user', usename, 'application', application_name, 'host', host(client_addr),
        'background', backend_type = 'autovacuum worker' or application_name = 'pg_dump',
        'state', case when state like 'idle in%' then 'idle_in_transaction'
          when state = 'idle' then 'idle' else 'active' end)))
    from pg_stat_activity"""


def log(message):
    print(time.strftime("%Y-%m-%d %H:%M:%S"), message, file=sys.stderr, flush=True)


def upload(body, service_url, token):
    headers = {"authorization": f"Bearer {token}", "content-type": "application/json"}
    try:
        urllib.request.urlopen(urllib.request.Request(f"{service_url}/snapshots", body, headers)).close()
    except OSError as failure:
        log(f"An upload failed: {failure}")


def main():
    token = os.environ.get("COLLECTOR")
    if len(sys.argv) != 3 or not token:
        sys.exit("usage: COLLECTOR=TOKEN collector.py WATCHED_URL SERVICE_URL")

    watched_url, service_url = sys.argv[1:]
    while True:
        started = time.monotonic()
        upload(subprocess.run(["psql", watched_url, "-Atc", QUERY], stdout=subprocess.PIPE).stdout, service_url, token)
        time.sleep(max(0, started + INTERVAL_SECONDS - time.monotonic()))


if __name__ == "__main__":
    main()
