#!/usr/bin/env python3
"""Sends the built program 100,000 updates and then an add, from a pipe and from a file."""
import collections
import json
import os
import signal
import subprocess
from pathlib import Path

signal.alarm(240)
os.mkdir("in")

# The size 200 of a set waits for the fresh upload, so the updates stay held however slow the sender.
Path("resize").write_text("""#!/bin/sh
case "$2" in
  */fresh/*) touch go ;;
  */200) until [ -e go ]; do sleep 0.05; done ;;
esac
echo "$3 $4" > "$2"
""")
os.chmod("resize", 0o755)

sets = [f"set{n}" for n in range(200)]
absent = [f"absent{n}" for n in range(99_800)]
for name in sets:
    Path("in", name).write_text(name)


def lines(action, names):
    return [json.dumps({"do": action, "upload": name, "width": 900, "height": 900}) for name in names]


def work(sizes, requests, from_file=False):
    command = [os.environ["PROGRAM"], "work", "--originals=in", "--out=out", "--memory=1G"]
    command += ["--resizer=./resize", "--jobs=5"]
    command += [f"--size={name}=fit:{name}x{name}" for name in sizes]
    Path("requests").write_text("\n".join(requests))
    with open("requests") as file:
        source = {"stdin": file} if from_file else {"input": file.read()}
        output = subprocess.check_output(command, text=True, **source)
    return [json.loads(line) for line in output.splitlines()]


work(["800", "400"], lines("add", sets))

# The first time, each set gains a copy. The second time it loses one, so no update has a run.
for sizes, from_file in (["800", "400", "200"], False), (["800", "400"], True):
    requests = lines("update", sets + absent) + lines("delete", absent[-10_000:])
    answers = work(sizes, requests + lines("add", ["fresh"]), from_file)
    counts = collections.Counter((answer["event"], str(answer.get("kept"))) for answer in answers)
    assert counts == {
        ("ready", "['800', '400']"): 200,
        ("ready", "None"): 1,
        ("failed", "None"): 89_800,
        ("deleted", "None"): 10_000,
    }, counts
    assert [answer["upload"] for answer in answers if answer["event"] == "failed"] == absent[:-10_000]
    assert [answer["upload"] for answer in answers].index("fresh") < 50_000, "the add was held up"
    for name in sets:
        assert sorted(os.listdir(f"out/{name}")) == sorted(sizes + [".thumbnails.json"])

# With nothing to make or drop, a set is the very folder that it was.
before = [os.stat(f"out/{name}") for name in sets]
assert len(work(["800", "400"], lines("update", sets))) == len(sets)
for name, earlier in zip(sets, before):
    now = os.stat(f"out/{name}")
    assert (now.st_ino, now.st_ctime_ns) == (earlier.st_ino, earlier.st_ctime_ns)

# An original that's a link is judged by the file that it leads to, if that's inside --originals.
for name, target in ("inner", "in/target"), ("outer", "target"):
    Path(target).write_text("picture")
    os.symlink(os.path.relpath(target, "in"), f"in/{name}")
work(["800"], lines("add", ["inner", "outer"]))
answers = work(["800"], lines("update", ["inner", "outer"]))
assert [answer["kept"] for answer in answers] == [["800"], []], answers
Path("in/target").write_text("another picture")
assert work(["800"], lines("update", ["inner"]))[0]["kept"] == []
