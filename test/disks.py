#!/usr/bin/env python3
"""Has strace fail the built program's file calls, as a disk that's in trouble would."""
import json
import os
import shutil
import signal
import subprocess
import sys
from pathlib import Path

signal.alarm(120)
strace = ["strace", "-f", "-qq", "-o", os.devnull]
if not shutil.which("strace") or subprocess.call(strace + ["true"]) != 0:
    Path(os.environ["SKIP_FILE"]).write_text("strace can't be used here")
    sys.exit()

os.mkdir("in")
Path("resize").write_text('#!/bin/sh\necho "$3 $4" > "$2"\n')
os.chmod("resize", 0o755)


def work(action, names, faults=()):
    command = [os.environ["PROGRAM"], "work", "--originals=in", "--out=out", "--memory=1G"]
    command += ["--resizer=./resize", "--size=a=fit:9x9"]
    if faults:
        command = strace + [f"--inject={fault}" for fault in faults] + command
    requests = [{"do": action, "upload": name, "width": 10, "height": 10} for name in names]
    output = subprocess.check_output(command, input="\n".join(map(json.dumps, requests)), text=True)
    return [json.loads(line) for line in output.splitlines()]


# The worker is started on a disk that's full, or over its quota.
for error in "ENOSPC", "EDQUOT":
    names = ["short", "x" * 255]
    work("add", names + ["kept"])
    answers = work("delete", names + ["unknown"], [f"?mkdir,mkdirat:error={error}"])
    assert [answer["event"] for answer in answers] == ["deleted"] * 3, answers
    assert os.listdir("out") == ["kept"]

# The disk can't swap folders. The first rename saves the record and the second moves the earlier
# set away. The third moves the new one in, and the fourth would put the earlier one back.
for action in "update", "add":
    for renames, is_gone in ("2..3", False), ("3", False), ("3..4", True):
        work("add", ["picture"])
        faults = ["renameat2:error=EINVAL", f"renameat:error=EIO:when={renames}"]
        [answer] = work(action, ["picture"], faults)
        assert answer["event"] == "failed" and os.path.exists("out/picture/a") != is_gone, answer
        assert answer["reason"].startswith("its earlier set is gone") == is_gone, answer
