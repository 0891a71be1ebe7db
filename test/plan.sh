#!/bin/sh
# Runs the built program, $PROGRAM, on the example of `plan` in README.md.
set -e

"$PROGRAM" plan 40000x2000 \
  --size large=fit:1600x1600 --size small=fit:400x400 \
  --size square=crop:200x200 --size icon=crop:64x64 > printed

diff - printed <<END
large: 1600x80 from 40000x2000+0+0 of the original, 337289216 bytes
square: 200x200 from 2000x2000+19000+0 of the original, 336937216 bytes
small: 400x20 from 1600x80+0+0 of large, 17321216 bytes
icon: 64x64 from 200x200+0+0 of square, 16953600 bytes
END
