#!/usr/bin/env python3
"""Sends the built program a long backlog, and reads no answer until all of it has been sent."""
import collections
import json
import os
import signal
import subprocess
from pathlib import Path

signal.alarm(120)  # A worker that waits for its answers to be read would hang this script.
os.mkdir("in")
Path("resize").write_text('#!/bin/sh\necho "$3 $4" > "$2"\n')
os.chmod("resize", 0o755)


def add(name, side):
    return {"do": "add", "upload": name, "width": side, "height": side}


requests = [add(f"kept{n}", 16_000 if n % 10 == 0 else 64) for n in range(300)]
requests += [add(f"dropped{n}", 16_000) for n in range(10_000)]
requests += [{"do": "delete", "upload": f"dropped{n}"} for n in range(10_000)]
requests += [add("largest", 2**31 - 1)]

command = [os.environ["PROGRAM"], "work", "--originals=in", "--out=out", "--memory=1G"]
command += ["--resizer=./resize", "--size=large=fit:800x800", "--size=icon=crop:32x32"]
with subprocess.Popen(command, stdin=subprocess.PIPE, stdout=subprocess.PIPE, text=True) as worker:
    worker.stdin.writelines(json.dumps(request) + "\n" for request in requests)
    worker.stdin.close()
    last_events = {answer["upload"]: answer["event"] for answer in map(json.loads, worker.stdout)}

assert worker.returncode == 0
counts = collections.Counter(last_events.values())
assert counts == {"ready": 300, "deleted": 10_000, "failed": 1}, counts
sets = {name: sorted(os.listdir(f"out/{name}")) for name in os.listdir("out")}
assert sets == {f"kept{n}": [".thumbnails.json", "icon", "large"] for n in range(300)}
