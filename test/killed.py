#!/usr/bin/env python3
"""Kills the built program with SIGKILL in the middle of a real run, and then starts it again."""
import os
import select
import signal
import subprocess
import sys
import time
from pathlib import Path

from harness import adds, command, start, work, write_resizer

signal.alarm(120)
os.mkdir("in")

# For the upload "slow", it leaves a helper in a session of its own, which writes the target once
# the file "go" exists. For any other, it makes its copy, and then lets such a helper write.
write_resizer(f"""#!{sys.executable}
import os, signal, sys, time
from pathlib import Path

def wait_for(name):
    for _ in range(3000):
        if os.path.exists(name): return
        time.sleep(0.01)

source, target = map(Path, sys.argv[1:3])
signal.signal(signal.SIGTERM, signal.SIG_IGN)
if source.name == "slow":
    watcher, run = os.getppid(), os.getpid()
    if os.fork() == 0:
        os.setsid()
        Path("pids.new").write_text(f"{{watcher}} {{run}} {{os.getpid()}}")
        os.rename("pids.new", "pids")
        wait_for("go")
        try: target.write_text("slow")
        finally: Path("tried").touch()
    else:
        os.wait()
else:
    target.write_text(source.name)
    Path("go").touch()
    wait_for("tried")
""")
one_size = command(["a=fit:9x9"])


def start_slow_run():
    """Returns the worker, and handles on its run's watcher, the run and its helper."""
    worker = start(one_size, stderr=subprocess.DEVNULL)
    worker.stdin.write(adds(["slow"]))
    worker.stdin.close()
    while not os.path.exists("pids"):
        time.sleep(0.01)
    handles = [os.pidfd_open(int(pid)) for pid in Path("pids").read_text().split()]
    os.remove("pids")
    return worker, *handles


def ends(process, seconds=20):
    return bool(select.select([process], [], [], seconds)[0])


# No run outlives the worker, and nor does anything that it started.
worker, watcher, run, helper = start_slow_run()
worker.kill()
worker.wait()
assert ends(run) and ends(helper) and ends(watcher)
assert not os.path.exists("tried")

# A helper does outlive it if the watcher is killed too. It can't write into the next worker's sets.
worker, watcher, run, helper = start_slow_run()
worker.send_signal(signal.SIGSTOP)  # So neither can act on the other's death.
signal.pidfd_send_signal(watcher, signal.SIGKILL)
worker.kill()
worker.wait()
assert not ends(helper, 0.2)
[answer] = work(one_size, adds(["next"]))
assert answer["event"] == "ready"
assert ends(run) and ends(helper) and os.path.exists("tried")
assert Path("out/next/a").read_text() == "next", "an earlier worker's run wrote into this set"
assert os.listdir("out") == ["next"]
