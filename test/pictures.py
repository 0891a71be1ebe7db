#!/usr/bin/env python3
"""Runs the built program with the example resizer, and checks what each copy really shows."""
import os
from pathlib import Path

from harness import command, requests, work

resizer = Path(__file__).resolve().parent.parent / "examples/resize_ppm.py"
sizes = ["large=fit:120x120", "square=crop:40x40", "icon=crop:10x10"]
uploads = {"photo": (240, 160), "panorama": (240, 40), "tiny": (8, 6)}

# Each copy's width and height, and the left, top, right and bottom of its part of the original.
expected = {
    "photo/large": (120, 80, 0, 0, 240, 160),
    "photo/square": (40, 40, 40, 0, 200, 160),
    "photo/icon": (10, 10, 40, 0, 200, 160),
    "panorama/large": (120, 20, 0, 0, 240, 40),
    "panorama/square": (40, 40, 100, 0, 140, 40),
    "panorama/icon": (10, 10, 100, 0, 140, 40),
    "tiny/large": (8, 6, 0, 0, 8, 6),
    "tiny/square": (6, 6, 1, 0, 7, 6),
    "tiny/icon": (6, 6, 1, 0, 7, 6),
}

# A pixel's red and green are its x and y, so a copy's pixels say where they came from.
os.mkdir("in")
for name, (width, height) in uploads.items():
    pixels = b"".join(bytes([x, y, 0]) for y in range(height) for x in range(width))
    Path("in", name).write_bytes(b"P6 %d %d 255\n" % (width, height) + pixels)


def ask(action):
    lines = "".join(
        requests(action, [name], width=width, height=height)
        for name, (width, height) in uploads.items()
    )
    return work(command(sizes, memory="64M", resizer=resizer), lines, timeout=60)


# The second time, each set replaces an earlier one.
for _ in range(2):
    answers = ask("add")
    announced = {
        f"{answer['upload']}/{copy['file']}": (copy["width"], copy["height"])
        for answer in answers
        for copy in answer["copies"]
    }
    assert announced == {name: copy[:2] for name, copy in expected.items()}, answers
    assert sorted(os.listdir("out")) == sorted(uploads)


def check_pixels():
    for name, (width, height, left, top, right, bottom) in expected.items():
        header, pixels = Path("out", name).read_bytes().split(b"\n", 1)
        assert header == b"P6 %d %d 255" % (width, height), name
        for at in range(width * height):
            column = (pixels[3 * at] - left) * width // (right - left)
            row = (pixels[3 * at + 1] - top) * height // (bottom - top)
            assert (row, column) == divmod(at, width), (name, at)


check_pixels()

# An update makes lost copies from the one that's left, and they show the same parts.
for left_over in "large", "square", "icon":
    for name in expected:
        if not name.endswith(left_over):
            os.remove(f"out/{name}")
    answers = ask("update")
    assert [answer["kept"] for answer in answers] == [[left_over]] * 3, answers
    check_pixels()
