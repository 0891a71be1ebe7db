#!/usr/bin/env python3
"""Sends the built program 100,000 updates and then an add, from a pipe and from a file."""
import collections
import os
import signal
from pathlib import Path

from harness import adds, command, deletes, updates, work, write_echo_resizer

signal.alarm(240)
os.mkdir("in")

# The size 200 of a set waits for the fresh upload, so the updates stay held however slow the sender.
write_echo_resizer("""
case "$2" in
  */fresh/*) touch go ;;
  */200) until [ -e go ]; do sleep 0.05; done ;;
esac
""")

sets = [f"set{n}" for n in range(200)]
absent = [f"absent{n}" for n in range(99_800)]
for name in sets:
    Path("in", name).write_text(name)


def ask(sizes, lines, from_file=False):
    fits = [f"{name}=fit:{name}x{name}" for name in sizes]
    return work(command(fits, "--jobs=5"), lines, from_file)


ask(["800", "400"], adds(sets, 900))

# The first time, each set gains a copy. The second time it loses one, so no update has a run.
for sizes, from_file in (["800", "400", "200"], False), (["800", "400"], True):
    lines = updates(sets + absent, 900) + deletes(absent[-10_000:])
    answers = ask(sizes, lines + adds(["fresh"], 900), from_file)
    counts = collections.Counter((answer["event"], str(answer.get("kept"))) for answer in answers)
    assert counts == {
        ("ready", "['800', '400']"): 200,
        ("ready", "None"): 1,
        ("failed", "None"): 89_800,
        ("deleted", "None"): 10_000,
    }, counts
    assert [answer["upload"] for answer in answers if answer["event"] == "failed"] == absent[:-10_000]
    assert [answer["upload"] for answer in answers].index("fresh") < 50_000, "the add was held up"
    for name in sets:
        assert sorted(os.listdir(f"out/{name}")) == sorted(sizes + [".thumbnails.json"])

# With nothing to make or drop, a set is the very folder that it was.
before = [os.stat(f"out/{name}") for name in sets]
assert len(ask(["800", "400"], updates(sets, 900))) == len(sets)
for name, earlier in zip(sets, before):
    now = os.stat(f"out/{name}")
    assert (now.st_ino, now.st_ctime_ns) == (earlier.st_ino, earlier.st_ctime_ns)

# An original that's a link is judged by the file that it leads to, if that's inside --originals.
for name, target in ("inner", "in/target"), ("outer", "target"):
    Path(target).write_text("picture")
    os.symlink(os.path.relpath(target, "in"), f"in/{name}")
ask(["800"], adds(["inner", "outer"], 900))
answers = ask(["800"], updates(["inner", "outer"], 900))
assert [answer["kept"] for answer in answers] == [["800"], []], answers
Path("in/target").write_text("another picture")
assert ask(["800"], updates(["inner"], 900))[0]["kept"] == []
