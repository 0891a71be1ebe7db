#!/usr/bin/env python3
"""A resizer to try the worker with: resize_ppm.py SOURCE TARGET WxH+X+Y WxH

It reads and writes 8-bit binary PPM files with no comments, and takes the nearest pixel.
"""
import re
import sys
from pathlib import Path

source, target, cut, size = sys.argv[1:]
cut_width, cut_height, left, top = map(int, re.split("[x+]", cut))
width, height = map(int, size.split("x"))

picture = Path(source).read_bytes()
header = re.match(rb"P6\s+(\d+)\s+(\d+)\s+255\s", picture)
if not header:
    sys.exit(f"{source} isn't a PPM file")
source_width, source_height = map(int, header.groups())
if len(picture) < header.end() + 3 * source_width * source_height:
    sys.exit(f"{source} is cut short")
if left + cut_width > source_width or top + cut_height > source_height:
    sys.exit(f"{source} doesn't hold {cut}")

pixels = bytearray()
for row in range(height):
    y = top + (2 * row + 1) * cut_height // (2 * height)
    for column in range(width):
        x = left + (2 * column + 1) * cut_width // (2 * width)
        at = header.end() + 3 * (y * source_width + x)
        pixels += picture[at : at + 3]

Path(target).write_bytes(b"P6 %d %d 255\n" % (width, height) + pixels)
