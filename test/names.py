#!/usr/bin/env python3
"""Checks that an upload's name stands for the file with just those bytes, on a real disk."""
import os
from pathlib import Path

from harness import adds, command, deletes, updates, work, write_resizer

# In Stet's paths, U+10FE80 to U+10FEFF stand for single bytes. Two of those would spell an é.
names = ["é", "\U0010fec3\U0010fea9", "a.\U0010fec3\U0010fea9", "b.\U0010fe80", "c." + "x" * 253]

os.mkdir("in")
for name in names:
    Path("in", name).write_bytes(name.encode())
write_resizer('#!/bin/sh\ncp "$1" "$2"\n')
sizes = ["a=fit:9x9"]


def ask(lines):
    return {answer["upload"]: answer for answer in work(command(sizes), lines, timeout=60)}


answers = ask(adds(names))
for name in names:
    [copy] = answers[name]["copies"]
    assert Path("out", name, copy["file"]).read_bytes() == name.encode(), answers[name]

# Each update keeps its copy, and makes one more from it.
sizes += ["b=fit:5x5"]
for name, answer in ask(updates(names)).items():
    assert answer["kept"] == [answers[name]["copies"][0]["file"]], answer
    for copy in answer["copies"]:
        assert Path("out", name, copy["file"]).read_bytes() == name.encode(), answer

assert ask(deletes(names)) == {name: {"event": "deleted", "upload": name} for name in names}
assert os.listdir("out") == []
