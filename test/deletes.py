#!/usr/bin/env python3
"""Has the built program delete 20,000 finished sets while one run hangs and another upload is made."""
import json
import os
import signal
import time
from pathlib import Path

from harness import adds, command, deletes, input_file, start, write_echo_resizer

signal.alarm(400)
os.mkdir("in")
write_echo_resizer('case "$1" in */hangs) exec sleep 500 ;; esac')

sets = [f"set{n}" for n in range(20_000)]
for name in sets:
    os.makedirs(f"out/{name}")
    Path("out", name, "large").touch()

lines = adds(["hangs", "quick"], 99) + deletes(sets) + adds(["urgent"], 99, urgent=True)
impatient = command(["large=fit:50x50", "icon=crop:9x9"], "--timeout=1s")
with input_file(lines) as file, start(impatient, stdin=file) as worker:
    answers = [{**json.loads(line), "at": time.monotonic()} for line in worker.stdout]

assert worker.returncode == 0
assert [answer["upload"] for answer in answers if answer["event"] == "deleted"] == sets
assert sorted(os.listdir("out")) == ["quick", "urgent"]
by_name = {answer["upload"]: answer for answer in answers}
assert by_name["urgent"]["at"] >= by_name[sets[-1]]["at"]
assert by_name["hangs"]["reason"] == "large: the resizer took too long"

# The other scripts share this disk, so the exact times are left to the simulated tests.
for name in "hangs", "quick":
    seconds = by_name[name]["at"] - answers[0]["at"]
    assert seconds < 4, f"{name} was answered after {seconds:.1f} seconds"
