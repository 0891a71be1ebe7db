#!/usr/bin/env python3
"""Has strace fail the built program's file calls, as a disk that's in trouble would."""
import os
import shutil
import signal
import subprocess
import sys
from pathlib import Path

from harness import adds, command, deletes, updates, work, write_echo_resizer

signal.alarm(120)
strace = ["strace", "-f", "-qq", "-o", os.devnull]
if not shutil.which("strace") or subprocess.call(strace + ["true"]) != 0:
    Path(os.environ["SKIP_FILE"]).write_text("strace can't be used here")
    sys.exit()

os.mkdir("in")
write_echo_resizer()
plain = command(["a=fit:9x9"])


def with_faults(*faults):
    return strace + [f"--inject={fault}" for fault in faults] + plain


# The worker is started on a disk that's full, or over its quota.
for error in "ENOSPC", "EDQUOT":
    names = ["short", "x" * 255]
    work(plain, adds(names + ["kept"]))
    answers = work(with_faults(f"?mkdir,mkdirat:error={error}"), deletes(names + ["unknown"]))
    assert [answer["event"] for answer in answers] == ["deleted"] * 3, answers
    assert os.listdir("out") == ["kept"]

# The disk can't swap folders. The first rename saves the record and the second moves the earlier
# set away. The third moves the new one in, and the fourth would put the earlier one back.
for request in updates(["picture"]), adds(["picture"]):
    for renames, is_gone in ("2..3", False), ("3", False), ("3..4", True):
        work(plain, adds(["picture"]))
        faults = ["renameat2:error=EINVAL", f"renameat:error=EIO:when={renames}"]
        [answer] = work(with_faults(*faults), request)
        assert answer["event"] == "failed" and os.path.exists("out/picture/a") != is_gone, answer
        assert answer["reason"].startswith("its earlier set is gone") == is_gone, answer
