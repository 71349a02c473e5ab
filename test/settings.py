#!/usr/bin/env python3
"""The built server won't start without a good token for the consultant."""
import os
import subprocess

others = {name: value for name, value in os.environ.items() if name != "CONSULTANT_TOKEN"}
for token in [{}, {"CONSULTANT_TOKEN": "x" * 15}]:
    ended = subprocess.run([os.environ["PROGRAM"]], env={**others, **token}, capture_output=True, text=True, timeout=60)
    assert ended.returncode == 2 and "CONSULTANT_TOKEN" in ended.stderr, ended
