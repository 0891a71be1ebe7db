#!/usr/bin/env python3
"""Sends the built program urgent uploads behind an import of 10,000, until they may pass no more."""
import json
import os
import signal
import subprocess
from pathlib import Path

signal.alarm(120)
os.mkdir("in")

# No run ends until every request has been read, so the order doesn't depend on the sender's speed.
Path("resize").write_text("""#!/bin/sh
until [ -e go ]; do sleep 0.05; done
echo "$3 $4" > "$2"
""")
os.chmod("resize", 0o755)

command = [os.environ["PROGRAM"], "work", "--originals=in", "--out=out", "--memory=1G", "--jobs=1"]
command += ["--resizer=./resize"] + [f"--size={n}=fit:{n}x{n}" for n in (800, 400, 200, 100)]
imported = [f"photo{n}" for n in range(10_000)]
urgent = [f"me{n}" for n in range(6)]

with subprocess.Popen(command, stdin=subprocess.PIPE, stdout=subprocess.PIPE, text=True) as worker:
    def send(action, names, **fields):
        requests = ({"do": action, "upload": name, **fields} for name in names)
        worker.stdin.writelines(json.dumps(request) + "\n" for request in requests)
        worker.stdin.flush()

    def next_answers(event, count):
        answers = [json.loads(worker.stdout.readline()) for _ in range(count)]
        assert all(answer["event"] == event for answer in answers), answers
        return [answer["upload"] for answer in answers]

    send("add", imported, width=900, height=900)
    send("add", urgent, width=900, height=900, urgent=True)
    send("delete", ["marker"])
    assert next_answers("deleted", 1) == ["marker"]
    Path("go").touch()

    # Five sets of four copies use up the import's 20 overtakes, so the sixth waits behind it.
    assert next_answers("ready", 25) == urgent[:5] + imported[:20]
    send("delete", imported)
    worker.stdin.close()
    rest = [json.loads(line) for line in worker.stdout]

assert worker.returncode == 0
assert (rest[-1]["event"], rest[-1]["upload"]) == ("ready", "me5"), rest[-1]
assert sorted(os.listdir("out")) == urgent
