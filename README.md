# Thumbnail work queue

A worker that makes several sizes and crops of each uploaded picture. It makes each copy from the smallest picture that will do, runs your resizer several times at once within a memory budget, and announces an upload when its whole set exists.

`stet build` writes the program to tmp/main.

## Try it
This uses examples/resize_ppm.py, a small resizer that needs only Python.

```sh
mkdir -p tmp/originals
{ echo 'P6 1200 800 255'; head -c 2880000 /dev/urandom; } > tmp/originals/noise.ppm
echo '{"do":"add","upload":"noise.ppm","width":1200,"height":800}' |
  tmp/main work --originals tmp/originals --out tmp/copies --resizer examples/resize_ppm.py \
    --memory 512M --size large=fit:600x600 --size icon=crop:64x64
```
```text
{"event":"ready","upload":"noise.ppm","copies":[{"file":"large.ppm","width":600,"height":400},{"file":"icon.ppm","width":64,"height":64}]}
```
The copies are now in tmp/copies/noise.ppm/. A `fit` shrinks the whole picture into its box, and a `crop` takes the largest part of the middle that has the box's shape. Nothing is ever enlarged.

`plan` shows what would be done for an upload of some dimensions. This panorama's large copy is too low to give the square:

```sh
tmp/main plan 40000x2000 --size large=fit:1600x1600 --size small=fit:400x400 \
  --size square=crop:200x200 --size icon=crop:64x64
```
```text
large: 1600x80 from 40000x2000+0+0 of the original, 337289216 bytes
square: 200x200 from 2000x2000+19000+0 of the original, 336937216 bytes
small: 400x20 from 1600x80+0+0 of large, 17321216 bytes
icon: 64x64 from 200x200+0+0 of square, 16953600 bytes
```

## Requests and answers
The worker reads requests from standard input and prints answers as they come, each a line of JSON. A request is an `add`, as above, or `{"do":"delete","upload":"noise.ppm"}`.

| An answer's `event` | What it means |
|-|-|
| `ready` | All the `copies` of the `upload` are on disk. |
| `failed` | The `upload` was given up, for a `reason`: a run failed or hung, say, or would need more than the whole budget. |
| `deleted` | The work on the `upload` is canceled, and its set is gone. The original is left alone. |
| `not_deleted` | The work is canceled, but copies may remain, for a `reason`. Send the delete again. |
| `refused` | The request on this `line` changed nothing, for a `reason`. |

When its input ends, the worker finishes what it has and exits with 0, even if some uploads failed. It exits with 1 if it can't go on, and with 2 for a bad command line. Ctrl-C or SIGTERM stops its runs. The queue isn't saved, so after a restart, send again each upload's last request if it had no answer.

## Options
| Option | Default | |
|-|-|-|
| `--memory` | | The budget for the estimates of all running jobs |
| `--overhead` | 16M | A job's estimate, apart from its pixels |
| `--bytes-per-pixel` | 4 | What each pixel of its whole source, and of its copy, adds to that |
| `--overtakes` | 20 | How many jobs of later uploads may start ahead of a waiting upload. After that, memory is saved up for it |
| `--jobs` | 4 | How many jobs may run at once |
| `--timeout` | 1m | How long a run may take |

The budget is on estimates, and not on what a resizer really uses, so measure yours and set the estimate to match.

## The resizer
It's run with no shell, as `PROGRAM SOURCE TARGET WxH+X+Y WxH`. It has to cut the first rectangle out of SOURCE, scale that to exactly the second size, write TARGET and exit with 0. For an image tool of your choice, write a short script that passes those on. The paths hold the upload's name, so if the tool gives a meaning to such marks as `%` or `[`, keep them out of names.

## What's proved
The proofs take the word of Stet's library for what a file call did, and for when a process is gone. It's wrong about that if a run's watcher is killed, as NOTES.md explains.

**The budget.** The schedule never admits jobs whose estimates add up to more than `--memory`, or more jobs than `--jobs`. Each run of the resizer is of one job that it has just admitted, and that job's bytes are the estimate above for its copy. They're freed only when the run is reported gone, or if it was never started. An upload is turned away for its size just if one of its jobs exceeds the whole budget.

**Sources.** Every size is planned, fits its box and is no enlargement. A copy's source is the original or an earlier copy. It shows all of the copy's part of the picture, and what's cut from it has at least the copy's width and height. A copy whose cut was widened is only ever used whole. Each run is given its own step of the plan, and starts only once its source has been made. The proof stops where that step is written out as the resizer's arguments.

**Overtaking.** Whenever runs are started, every copy that's still needed and whose source exists is waiting or running. A waiting job stays until it starts or its upload ends. Each job that starts is counted against every earlier upload that's waiting, and no count passes `--overtakes`. When nothing is running and an upload is waiting, the schedule picks a job.

**Announcing.** A set is published only after each of its runs has exited with 0 and left nothing running, and while none of its jobs is running. Publishing moves nothing until each copy has been seen as a file that's neither empty nor a link, and the drafts have been synced. `ready` is answered only after they've been durably moved to the upload's name. The proof stops at the answer, before it's printed.

**Deleting.** Each line that's parsed as a delete is carried out, and no other line deletes anything. A delete ends its upload, tells each of its runs to stop, and keeps the other uploads in progress. Only an upload in progress has runs started or is announced, and only another add brings its name back. The answer is `deleted` only if its published set is gone, and so is all that was listed in its folder in `.work`, apart from the drafts of runs that aren't gone yet. That those go later is only tested.

**Originals.** The worker starts only if neither of `--originals` and `--out` lies in the other, and each run's target is a path below `--out`. That goes by the paths, so it doesn't cover an original that's a link into `--out`, or a resizer that writes elsewhere.

## What's checked at run time
- The worker itself can read `--originals` but not change it, and can change no file outside `--out`. Stet's runtime denies the rest, by the limits in package.stet.
- The worker panics if it's about to free a job that isn't running, or to name a draft by an invalid name. Nothing proves that it never panics.

## What's only tested
- Reading the command line and the requests, printing the answers, and the names of the originals', the sets' and the copies' files.
- That a copy has the right shape and shows the middle, that the original is read only when no copy will do, and that a chain of cuts loses nothing at any of the four edges.
- That the resizer gets its arguments in the right form. The budget is also measured from inside simulated runs.
- That no job waits without a reason, and that every upload gets its answer.
- That a set is whole or absent, and that answers stay true, through a crash, a power cut or a failing disk. A disk that can't swap folders is only simulated.
- That timeouts, deletes and signals really end a run, and that drafts are removed.
- That drafts which can't be removed hold up no other upload, and keep no deleted set on the site.
- That SIGKILL on the worker ends its runs, and that a process which lives on anyway can't write into the next worker's sets.

The scripts in test/ use real processes and pictures, and a backlog of 10,000 uploads.
