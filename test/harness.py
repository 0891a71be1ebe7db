"""What the scripts share: the built program's command line, its requests and a stand-in resizer."""
import json
import os
import subprocess
from pathlib import Path


def write_resizer(script):
    Path("resize").write_text(script)
    os.chmod("resize", 0o755)


def write_echo_resizer(first=""):
    """Writes a resizer that runs the shell code `first`, and then puts its geometry in the copy."""
    write_resizer(f'#!/bin/sh\n{first}\necho "$3 $4" > "$2"\n')


def command(sizes, *options, memory="1G", resizer="./resize"):
    """The command line of a worker whose originals are in in/, and whose sets go in out/."""
    words = [os.environ["PROGRAM"], "work", "--originals=in", "--out=out", f"--memory={memory}"]
    return words + [f"--resizer={resizer}", *options] + [f"--size={size}" for size in sizes]


def requests(action, names, **fields):
    """A line for each name."""
    return "".join(json.dumps({"do": action, "upload": name, **fields}) + "\n" for name in names)


def adds(names, side=10, **fields):
    return requests("add", names, width=side, height=side, **fields)


def updates(names, side=10):
    return requests("update", names, width=side, height=side)


def deletes(names):
    return requests("delete", names)


def input_file(lines):
    """Opens a file that holds the requests. Its last line has no line break."""
    Path("requests").write_text(lines.removesuffix("\n"))
    return open("requests")


def start(command, stdin=subprocess.PIPE, **options):
    return subprocess.Popen(command, stdin=stdin, stdout=subprocess.PIPE, text=True, **options)


def work(command, lines, from_file=False, timeout=None):
    """Sends a worker the requests, checks that it exits with 0, and returns its answers."""
    with input_file(lines) as file:
        source = {"stdin": file} if from_file else {"input": file.read()}
        output = subprocess.check_output(command, text=True, timeout=timeout, **source)
    return [json.loads(line) for line in output.splitlines()]
