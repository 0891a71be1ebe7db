# Thumbnail work queue

A worker that makes several sizes and crops of each uploaded picture. It makes each copy from the smallest picture that will do, runs your resizer several times at once within a memory budget, and announces an upload when its whole set exists.

`stet build` writes the program to tmp/main.

## Try it
This uses examples/resize_ppm.py, a small resizer that needs only Python.

```sh
mkdir -p tmp/originals
{ echo 'P6 1200 800 255'; head -c 2880000 /dev/urandom; } > tmp/originals/noise.ppm
echo '{"do":"add","upload":"noise.ppm","width":1200,"height":800}' |
  tmp/main work --originals tmp/originals --out tmp/copies --resizer examples/resize_ppm.py \
    --memory 512M --size large=fit:600x600 --size icon=crop:64x64
```
```text
{"event":"ready","upload":"noise.ppm","copies":[{"file":"large.ppm","width":600,"height":400},{"file":"icon.ppm","width":64,"height":64}]}
```
The copies are now in tmp/copies/noise.ppm/. A `fit` shrinks the whole picture into its box, and a `crop` takes the largest part of the middle that has the box's shape. Nothing is ever enlarged.

`plan` shows what would be done for an upload of some dimensions. This panorama's large copy is too low to give the square:

```sh
tmp/main plan 40000x2000 --size large=fit:1600x1600 --size small=fit:400x400 \
  --size square=crop:200x200 --size icon=crop:64x64
```
```text
large: 1600x80 from 40000x2000+0+0 of the original, 337289216 bytes
square: 200x200 from 2000x2000+19000+0 of the original, 336937216 bytes
small: 400x20 from 1600x80+0+0 of large, 17321216 bytes
icon: 64x64 from 200x200+0+0 of square, 16953600 bytes
```

## Requests and answers
The worker reads requests from standard input and prints answers as they come, each a line of JSON. A request is an `add`, as above, or `{"do":"delete","upload":"noise.ppm"}`.

| An answer's `event` | What it means |
|-|-|
| `ready` | All the `copies` of the `upload` are on disk. |
| `failed` | The `upload` was given up, for a `reason`: a run failed or hung, say, or would need more than the whole budget. |
| `deleted` | The work on the `upload` is canceled, and its set is gone. The original is left alone. |
| `not_deleted` | The work is canceled, but copies may remain, for a `reason`. Send the delete again. |
| `refused` | The request on this `line` changed nothing, for a `reason`. |

When its input ends, the worker finishes what it has and exits with 0, even if some uploads failed. It exits with 1 if it can't go on, and with 2 for a bad command line. Ctrl-C or SIGTERM stops its runs. The queue isn't saved, so after a restart, send again each upload's last request if it had no answer.

## Options
| Option | Default | |
|-|-|-|
| `--memory` | | The budget for the estimates of all running jobs |
| `--overhead` | 16M | A job's estimate, apart from its pixels |
| `--bytes-per-pixel` | 4 | What each pixel of its whole source, and of its copy, adds to that |
| `--overtakes` | 20 | How many jobs of later uploads may start ahead of a waiting upload. After that, memory is saved up for it |
| `--jobs` | 4 | How many jobs may run at once |
| `--timeout` | 1m | How long a run may take |

The budget is on estimates, and not on what a resizer really uses, so measure yours and set the estimate to match.

## The resizer
It's run with no shell, as `PROGRAM SOURCE TARGET WxH+X+Y WxH`. It has to cut the first rectangle out of SOURCE, scale that to exactly the second size, write TARGET and exit with 0. For an image tool of your choice, write a short script that passes those on. The paths hold the upload's name, so if the tool gives a meaning to such marks as `%` or `[`, keep them out of names.

## What's proved
- The schedule never admits jobs whose estimates add up to more than the budget, or more jobs than `--jobs`.
- In every plan, a copy's source is the original or an earlier copy. It shows all of the copy's part of the picture, and what's cut from it has at least the copy's width and height.
- Each job that starts is counted against every upload that's waiting ahead of it, and no count passes `--overtakes`. When nothing is running and an upload is waiting, the schedule picks a job.
- An upload is announced only after the call that publishes its set has succeeded.

## What's only tested
- That the estimates follow the options, that real runs follow the plan and the schedule, and that a killed run keeps its memory until it's gone.
- That every size is planned, that the original is read only when no copy will do, and that rounding loses nothing along a chain of copies.
- That publishing leaves a whole set or none, even if the power fails.
- Deleting, timeouts, signals and a failing disk. The scripts in test/ use real processes and pictures, and a backlog of 10,000 uploads.
