#!/usr/bin/env python3
"""Sends the built program urgent uploads behind an import of 10,000, until they may pass no more."""
import json
import os
import signal
from pathlib import Path

from harness import adds, command, deletes, start, write_echo_resizer

signal.alarm(120)
os.mkdir("in")

# No run ends until every request has been read, so the order doesn't depend on the sender's speed.
write_echo_resizer("until [ -e go ]; do sleep 0.05; done")

sizes = [f"{n}=fit:{n}x{n}" for n in (800, 400, 200, 100)]
imported = [f"photo{n}" for n in range(10_000)]
urgent = [f"me{n}" for n in range(6)]

with start(command(sizes, "--jobs=1")) as worker:
    def send(lines):
        worker.stdin.write(lines)
        worker.stdin.flush()

    def next_answers(event, count):
        answers = [json.loads(worker.stdout.readline()) for _ in range(count)]
        assert all(answer["event"] == event for answer in answers), answers
        return [answer["upload"] for answer in answers]

    send(adds(imported, 900))
    send(adds(urgent, 900, urgent=True))
    send(deletes(["marker"]))
    assert next_answers("deleted", 1) == ["marker"]
    Path("go").touch()

    # Five sets of four copies use up the import's 20 overtakes, so the sixth waits behind it.
    assert next_answers("ready", 25) == urgent[:5] + imported[:20]
    send(deletes(imported))
    worker.stdin.close()
    rest = [json.loads(line) for line in worker.stdout]

assert worker.returncode == 0
assert (rest[-1]["event"], rest[-1]["upload"]) == ("ready", "me5"), rest[-1]
assert sorted(os.listdir("out")) == urgent
