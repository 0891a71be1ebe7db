# Thumbnail work queue

A worker that makes several sizes and crops of each uploaded picture. It makes each copy from the smallest picture that will do, runs your resizer several times at once within a memory budget, and announces an upload when its whole set exists.

`stet build` writes the program to tmp/main.

## Try it
This uses examples/resize_ppm.py, a small resizer that needs only Python.

```sh
mkdir -p tmp/originals
{ echo 'P6 1200 800 255'; head -c 2880000 /dev/urandom; } > tmp/originals/noise.ppm
echo '{"do":"add","upload":"noise.ppm","width":1200,"height":800}' |
  tmp/main work --originals tmp/originals --out tmp/copies --resizer examples/resize_ppm.py \
    --memory 512M --size large=fit:600x600 --size icon=crop:64x64
```
```text
{"event":"ready","upload":"noise.ppm","copies":[{"file":"large.ppm","width":600,"height":400},{"file":"icon.ppm","width":64,"height":64}]}
```
The copies are now in tmp/copies/noise.ppm/. A `fit` shrinks the whole picture into its box, and a `crop` takes the largest part of the middle that has the box's shape. Nothing is ever enlarged.

`plan` shows what would be done for an upload of some dimensions. This panorama's large copy is too low to give the square:

```sh
tmp/main plan 40000x2000 --size large=fit:1600x1600 --size small=fit:400x400 \
  --size square=crop:200x200 --size icon=crop:64x64
```
```text
large: 1600x80 from 40000x2000+0+0 of the original, 337289216 bytes
square: 200x200 from 2000x2000+19000+0 of the original, 336937216 bytes
small: 400x20 from 1600x80+0+0 of large, 17321216 bytes
icon: 64x64 from 200x200+0+0 of square, 16953600 bytes
```

## Requests and answers
The worker reads requests from standard input and prints answers as they come, each a line of JSON. A request is an `add`, as above, which may be [urgent](#when-someone-is-waiting), an `update` with the same fields, or `{"do":"delete","upload":"noise.ppm"}`.

| An answer's `event` | What it means |
|-|-|
| `ready` | All the `copies` of the `upload` are on disk. An update's answer also lists the files that it `kept`. |
| `failed` | The `upload` was given up, for a `reason`: a run failed or hung, say, or would need more than the whole budget. |
| `deleted` | The work on the `upload` is canceled, and its set is gone. The original is left alone. A delete works on a full disk too, if that still allows renaming and removing. |
| `not_deleted` | The work is canceled, but copies may remain, for a `reason`. Send the delete again, and then the add if you've added the upload since. |
| `refused` | The request on this `line` changed nothing, for a `reason`. |

**If an original is replaced** between the reading of its add and the answer, the add fails with `its original changed during the add`. Nothing is published, and any earlier set stays. Add it again, with the new dimensions. If a run fails first, the reason is that run's. The worker goes by the original's length and modification time, so it misses a change that keeps both, any change behind a link out of `--originals`, and one that came before it read the add.

**After `failed`, a name that had a set still has a whole one,** unless the reason begins `its earlier set is gone`. Then add the upload again. That can happen to an add or an update on a disk that can't swap folders, such as NFS, if the new set can't be moved in and the earlier one can't be put back. The worker doesn't retry.

When its input ends, the worker finishes what it has and exits with 0, even if some uploads failed. It exits with 1 if it can't go on, and with 2 for a bad command line. Ctrl-C or SIGTERM stops its runs.

**Requests are taken in order,** so one that's sent after a bulk delete waits for all of those deletes, even if it's an urgent add. Work that was sent earlier goes on: between deletes, the worker stops, ends, answers and starts runs. The first deletes may hold that up by about a fifth of a second. After those, each run waits a few milliseconds more, or for a delete or two on a slow disk. Along a backlog those waits add up, and its runs slow the deletes too.

## After a restart
The queue isn't saved. However the worker stopped, take each upload for which it gave **fewer answers than it was sent requests.** A `refused` is an answer for the upload on its `line`, and a line that's cut off is no answer. For each of those uploads, send the new worker:

1. A `delete`, if one of its deletes had no answer.
2. Then an `add`, if you still want the upload, which is to say that you haven't deleted it since you last added it. Give the dimensions that its original has now. If all of its requests were updates, an `update` will do.

Act on the answers of both workers as at any other time. So if an upload that you still want has `failed`, as with `it has no set to update` or `its earlier set is gone`, add it again.

## When someone is waiting
Mark an add as urgent if someone is watching for it, as for a new profile picture:

```json
{"do":"add","upload":"me.jpg","width":640,"height":480,"urgent":true}
```
- **It goes first.** Each of its jobs is preferred to those of ordinary adds and of updates, even earlier ones. Urgent uploads keep the usual order among themselves, and so do the others. Its copies and its answer are the same as without the mark.
- **Only so many get past a backlog.** Each urgent job counts toward the `--overtakes` of every earlier upload that's waiting, and none passes an upload that has reached that limit. With the default of 20 and four sizes, at most five urgent uploads pass a waiting import, and **the next one waits behind what's left of it.** With `--overtakes 0`, none passes.
- **To let more pass,** set `--overtakes` to at least the number of sizes times the urgent uploads that you expect during an import. Small pictures may then pass a giant one that often too. Or send the import a few uploads at a time, as their answers come, since each upload has its own count.
- **It waits for the deletes sent before it,** since requests are taken in order. Send a bulk delete a few at a time if urgent uploads may come meanwhile.
- **It still needs a slot and memory.** No run is stopped for it, and while no urgent job fits in the free memory, others may start. So a very large urgent upload may wait for all the earlier ones.
- **The mark is for one add.** An urgent add of a name whose add is in progress is refused, and doesn't hurry that one. To do that, delete the upload and add it again, which also removes any earlier set. A later request doesn't inherit the mark.
- **`urgent` is `true` or `false`,** and `false` if it's left out. An add with any other value is refused. On an update or a delete it's ignored.

## When the sizes change
Start the worker with the new sizes, and send an `update` for each upload. It makes just the copies that the published set lacks, and drops those that are no longer wanted.

```sh
echo '{"do":"update","upload":"noise.ppm","width":1200,"height":800}' |
  tmp/main work --originals tmp/originals --out tmp/copies --resizer examples/resize_ppm.py \
    --memory 512M --size large=fit:600x600 --size small=fit:300x300
```
```text
{"event":"ready","upload":"noise.ppm","copies":[{"file":"large.ppm","width":600,"height":400},{"file":"small.ppm","width":300,"height":200}],"kept":["large.ppm"]}
```
- **What's kept.** A copy is kept, byte for byte, if it has a wanted size's name, part and dimensions, and its file isn't missing, empty or a link. The worker goes by a record in the set's folder, `.thumbnails.json`.
- **When nothing is.** Every copy is made again if the original is missing or has changed since the set was begun, if the request's dimensions aren't the set's, if a resizer left other files in the set, or if the set has no readable record, as those from before updates don't.
- **The original is judged only by its length and modification time,** so a replaced original with the same length and time goes unnoticed. Send an `add` for that.
- **The earlier set** stays until the new one is whole, and stays if the update fails, as it does if the original changes meanwhile. The exception is a reason that begins `its earlier set is gone`, as [above](#requests-and-answers). With nothing to make or drop, the set is untouched. An update never creates a set, so if it answers `it has no set to update` and you still want the upload, send an `add`.
- **You can send them all at once.** Only `--updates` are under way at a time. The rest are held, and begin in the order that they came. Adds are never held.
- **Other requests.** An update is refused while its name has an add or an update in progress, held or not. An add or a delete cancels the name's update, which then gets no answer.

## Options
| Option | Default | |
|-|-|-|
| `--memory` | | The budget for the estimates of all running jobs |
| `--overhead` | 16M | A job's estimate, apart from its pixels |
| `--bytes-per-pixel` | 4 | What each pixel of its whole source, and of its copy, adds to that |
| `--overtakes` | 20 | How many jobs of later uploads, urgent or not, may start ahead of a waiting upload. After that, memory is saved up for it |
| `--jobs` | 4 | How many jobs may run at once |
| `--updates` | 4 | How many updates may be under way at once |
| `--timeout` | 1m | How long a run may take |

The budget is on estimates, and not on what a resizer really uses, so measure yours and set the estimate to match.

## The resizer
It's run with no shell, as `PROGRAM SOURCE TARGET WxH+X+Y WxH`. It has to cut the first rectangle out of SOURCE, scale that to exactly the second size, write TARGET and exit with 0. For an image tool of your choice, write a short script that passes those on. The paths hold the upload's name, so if the tool gives a meaning to such marks as `%` or `[`, keep them out of names.

## What's proved
The proofs take a request's word for an upload's dimensions, since the worker never opens a picture. They take the word of Stet's library for what a file call did, and for when a process is gone. The library is wrong about that if someone kills the stet-exec process that watches a run, as NOTES.md explains.

A *job* is the making of one copy, and a *run* is the resizer doing that job. The *schedule* picks which job starts next. A job is *waiting*, and so is its upload, while it lacks only memory, a free slot among `--jobs`, or its turn. An upload's copies are *drafts*, in `.work` under `--out`, until the whole set is published.

**The budget.** The estimates of running jobs never add up to more than `--memory`, and no more than `--jobs` run at once. Every run is counted, at the estimate under [Options](#options), until it's gone. An upload is turned away for its size if, and only if, one of its jobs exceeds the whole budget. A kept copy has no job.

**Sources.** Every size is planned, fits its box and is no enlargement. A copy's source is the original or another copy. The source shows all of the copy's part of the picture, and what's cut from it has at least the copy's width and height. If a cut had to be widened to whole pixels, that copy is only ever used whole. A run starts only once its source has been made or kept. Writing its part of the plan out as the resizer's arguments is only tested.

**Overtaking.** Each job that starts, urgent or not, is counted against every earlier upload that's waiting, and no count passes `--overtakes`. No job is lost: once its source exists, it waits until it starts or its upload ends. When nothing is running and an upload is waiting, the schedule picks a job.

**Urgency.** An upload is urgent if, and only if, its request was read as an urgent add, and that never changes. An upload may start a job if there's a free slot, the job fits in the free memory, and no earlier upload that's waiting has reached `--overtakes`. Of the uploads that may, the schedule picks the earliest urgent one, or else the earliest, and takes its first job that fits. It picks none only if none may. So an urgent upload can still wait behind a whole import, if urgent or ordinary jobs have used up the import's `--overtakes`. An add's plan is the same with or without the mark. That its files and its answer are the same is only tested.

**Announcing.** A set is published only after all of its runs have exited with 0 and left nothing running. Nothing is moved until each copy has been seen as a file that's neither empty nor a link, and the drafts have been synced to disk. `ready` is answered only after they've been durably moved to the upload's name. The exception is an update with nothing to make or drop, which need only sync `--out`. The answer names the upload and has one entry for each size. The file names and dimensions in those entries, and the `kept` list, are only tested.

**Deleting.** Each line that's read as a delete is carried out, and no other line is taken for one. A delete ends its upload, even a held update, and tells each of its runs to stop. Nothing more is started or announced for that name until another add or update. The answer is `deleted` only if the published set is gone, and so are the name's drafts, apart from those of runs that are still ending. Other uploads that are under way stay in progress. It's only tested that those last drafts go later, and that no request removes another upload's files or stops its runs.

**One original.** An original's length and time are noted as its add is read, or as its update begins. Before the worker starts a run, counts a copy as made or publishes the set, it looks again, and goes on only if those haven't changed. It notices no change in an original that it can't look at, such as a link out of `--originals`. Finding a file's length and time, and the reason in the answer, are only tested.

**Updates.** An update keeps a copy only if the set's record has it with the wanted name, part and dimensions. The record must also match the request's dimensions, and the original's length and time as the update begins. An update begins only while fewer than `--updates` are under way, and only if no other has been held longer. Writing and reading the record, looking over the set's files and carrying the kept ones into the new set are only tested.

**Originals.** The worker starts only if neither of `--originals` and `--out` lies in the other, and each run's target is a path below `--out`. That goes by the paths, so it doesn't cover an original that's a link into `--out`, or a resizer that writes elsewhere.

## What's checked at run time
- The worker itself can read `--originals` but not change it, and can change no file outside `--out`. Stet's runtime denies the rest, by the limits in package.stet.
- The worker panics if it's about to free a job that isn't running, or to name a draft by an invalid name. Nothing proves that it never panics.

## What's only tested
- Reading the command line and the requests, printing the answers, and the names of the originals', the sets' and the copies' files.
- That a copy has the right shape and shows the middle, that the original is read only when no copy will do, and that a chain of cuts loses nothing at any of the four edges.
- That the resizer gets its arguments in the right form. The budget is also measured from inside simulated runs.
- That an update keeps all that it may and uses the smallest source, that its copies have an add's order, and that a chain of updates loses nothing at any edge.
- That held updates hold up no add and no timeout, and that a bulk delete holds up no run by more than about a second.
- That no job waits without a reason, and that every upload gets its answer.
- That a set is whole or absent, and that answers stay true, through a crash, a power cut or a failing disk. A disk that can't swap folders is only simulated.
- That a reason begins `its earlier set is gone` just if a failure has left the name with no set.
- That the advice for a restart brings back no deleted upload and loses no wanted one. A simulated site follows it after SIGTERM, SIGKILL and power cuts, at many moments in many mixes of requests.
- That timeouts, deletes and signals really end a run, and that drafts are removed.
- That a delete needs no room on the disk. A full disk is only simulated.
- That drafts which can't be removed hold up no other upload, and keep no deleted set on the site.
- That SIGKILL on the worker ends its runs, and that a process which lives on anyway can't write into the next worker's sets.

The scripts in test/ use real processes and pictures, backlogs of 10,000 uploads with and without urgent ones behind them, one of 100,000 updates, and a delete of 20,000 sets.
