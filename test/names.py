#!/usr/bin/env python3
"""Checks that an upload's name stands for the file with just those bytes, on a real disk."""
import json
import os
import subprocess
from pathlib import Path

# In Stet's paths, U+10FE80 to U+10FEFF stand for single bytes. Two of those would spell an é.
names = ["é", "\U0010fec3\U0010fea9", "a.\U0010fec3\U0010fea9", "b.\U0010fe80", "c." + "x" * 253]

os.mkdir("in")
for name in names:
    Path("in", name).write_bytes(name.encode())
Path("resize").write_text('#!/bin/sh\ncp "$1" "$2"\n')
os.chmod("resize", 0o755)

command = [os.environ["PROGRAM"], "work", "--originals=in", "--out=out", "--memory=1G"]
command += ["--resizer=./resize", "--size=a=fit:9x9"]


def ask(**fields):
    requests = "".join(json.dumps({"upload": name, **fields}) + "\n" for name in names)
    output = subprocess.check_output(command, input=requests.encode(), timeout=60)
    return {answer["upload"]: answer for answer in map(json.loads, output.splitlines())}


answers = ask(do="add", width=10, height=10)
for name in names:
    [copy] = answers[name]["copies"]
    assert Path("out", name, copy["file"]).read_bytes() == name.encode(), answers[name]

# Each update keeps its copy, and makes one more from it.
command += ["--size=b=fit:5x5"]
for name, answer in ask(do="update", width=10, height=10).items():
    assert answer["kept"] == [answers[name]["copies"][0]["file"]], answer
    for copy in answer["copies"]:
        assert Path("out", name, copy["file"]).read_bytes() == name.encode(), answer

assert ask(do="delete") == {name: {"event": "deleted", "upload": name} for name in names}
assert os.listdir("out") == []
