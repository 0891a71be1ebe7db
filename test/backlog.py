#!/usr/bin/env python3
"""Sends the built program a long backlog, and reads no answer until all of it has been sent."""
import collections
import json
import os
import signal

from harness import adds, command, deletes, start, write_echo_resizer

signal.alarm(120)  # A worker that waits for its answers to be read would hang this script.
os.mkdir("in")
write_echo_resizer()

dropped = [f"dropped{n}" for n in range(10_000)]
lines = "".join(adds([f"kept{n}"], 16_000 if n % 10 == 0 else 64) for n in range(300))
lines += adds(dropped, 16_000) + deletes(dropped) + adds(["largest"], 2**31 - 1)

with start(command(["large=fit:800x800", "icon=crop:32x32"])) as worker:
    worker.stdin.write(lines)
    worker.stdin.close()
    last_events = {answer["upload"]: answer["event"] for answer in map(json.loads, worker.stdout)}

assert worker.returncode == 0
counts = collections.Counter(last_events.values())
assert counts == {"ready": 300, "deleted": 10_000, "failed": 1}, counts
sets = {name: sorted(os.listdir(f"out/{name}")) for name in os.listdir("out")}
assert sets == {f"kept{n}": [".thumbnails.json", "icon", "large"] for n in range(300)}
