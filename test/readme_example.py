#!/usr/bin/env python3
"""README.md's example, pasted whole, prints the answers that are shown after it."""
import json
import os
import pathlib
import re
import subprocess

TOP = pathlib.Path(__file__).resolve().parent.parent
blocks = dict(re.findall(r"```(sh|json)\n(.*?)```", (TOP / "README.md").read_text(), re.DOTALL))

# The program is already built, and has a port of its own.
os.symlink(TOP / "kit", "kit")
os.mkdir("tmp")
os.symlink(os.environ["PROGRAM"], "tmp/main")
example = blocks["sh"].replace("stet build\n", "").replace(":8080", f":{os.environ['PORT']}")

printed = subprocess.check_output(
    ["bash", "-c", f"{example}kill $SERVER; wait"], env={**os.environ, "TMPDIR": os.getcwd()}, text=True
)
shown = [json.loads(answer) for answer in blocks["json"].split("\n\n")]
assert [json.loads(line) for line in printed.splitlines()] == shown, printed
