#!/usr/bin/env python3
"""Has the built program delete 20,000 finished sets while one run hangs and another upload is made."""
import json
import os
import signal
import subprocess
import time
from pathlib import Path

signal.alarm(400)
os.mkdir("in")
Path("resize").write_text("""#!/bin/sh
case "$1" in */hangs) exec sleep 500 ;; esac
echo "$3 $4" > "$2"
""")
os.chmod("resize", 0o755)

sets = [f"set{n}" for n in range(20_000)]
for name in sets:
    os.makedirs(f"out/{name}")
    Path("out", name, "large").touch()

requests = [{"do": "add", "upload": name, "width": 99, "height": 99} for name in ("hangs", "quick")]
requests += [{"do": "delete", "upload": name} for name in sets]
requests += [{"do": "add", "upload": "urgent", "width": 99, "height": 99, "urgent": True}]
Path("requests").write_text("\n".join(map(json.dumps, requests)))

command = [os.environ["PROGRAM"], "work", "--originals=in", "--out=out", "--memory=1G"]
command += ["--resizer=./resize", "--timeout=1s", "--size=large=fit:50x50", "--size=icon=crop:9x9"]
with open("requests") as file, subprocess.Popen(command, stdin=file, stdout=subprocess.PIPE) as worker:
    answers = [{**json.loads(line), "at": time.monotonic()} for line in worker.stdout]

assert worker.returncode == 0
assert [answer["upload"] for answer in answers if answer["event"] == "deleted"] == sets
assert sorted(os.listdir("out")) == ["quick", "urgent"]
by_name = {answer["upload"]: answer for answer in answers}
assert by_name["urgent"]["at"] >= by_name[sets[-1]]["at"]
assert by_name["hangs"]["reason"] == "large: the resizer took too long"

# The other scripts share this disk, so the exact times are left to the simulated tests.
for name in "hangs", "quick":
    seconds = by_name[name]["at"] - answers[0]["at"]
    assert seconds < 4, f"{name} was answered after {seconds:.1f} seconds"
