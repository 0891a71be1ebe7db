# Thumbnail work queue

This program makes several sizes and crops of each picture that people upload to a site. The site tells it of each upload, and it answers once the whole set of copies exists. It never opens a picture itself. It runs a resizing command of your choice, several times at once, within a memory budget and without letting small pictures starve a giant one.

## Make a set of copies
This example builds the program, makes up a picture and asks for two copies of it. Run it from the project's top. Its resizer needs only Python.

```sh
stet build
mkdir -p tmp/originals
{ echo 'P6 1200 800 255'; head -c 2880000 /dev/urandom; } > tmp/originals/noise.ppm
echo '{"do":"add","upload":"noise.ppm","width":1200,"height":800}' |
  tmp/main work --originals tmp/originals --out tmp/copies --resizer examples/resize_ppm.py \
    --memory 512M --size large=fit:600x600 --size icon=crop:64x64
```
```text
{"event":"ready","upload":"noise.ppm","copies":[{"file":"large.ppm","width":600,"height":400},{"file":"icon.ppm","width":64,"height":64}]}
```
The copies are now in tmp/copies/noise.ppm/. A `fit` shrinks the whole picture into its box, and a `crop` takes the largest part of the middle that has the box's shape. Nothing is ever enlarged.

## How it works
`work` starts the *worker*. A *job* is the making of one copy, and a *run* is the resizer doing that job. Each job reads the smallest picture that will do, which is the original or a larger copy. The copies are hidden *drafts* until they all exist, and are then published together as the upload's *set*.

A job is *waiting*, and so is its upload, while it lacks only memory, a free slot or its turn. If a later upload's job starts meanwhile, that *overtakes* the waiting upload.

`plan` shows an upload's jobs, with the estimate of each one's memory. This panorama's large copy is too low to give the square:

```sh
tmp/main plan 40000x2000 --size large=fit:1600x1600 --size small=fit:400x400 \
  --size square=crop:200x200 --size icon=crop:64x64
```
```text
large: 1600x80 from 40000x2000+0+0 of the original, 337289216 bytes
square: 200x200 from 2000x2000+19000+0 of the original, 336937216 bytes
small: 400x20 from 1600x80+0+0 of large, 17321216 bytes
icon: 64x64 from 200x200+0+0 of square, 16953600 bytes
```

## Options
| Option | Default | What it sets |
|-|-|-|
| `--originals` | | The folder of uploads |
| `--out` | | The folder of sets |
| `--size` | | A copy to make, as `NAME=fit:WxH` or `NAME=crop:WxH`, once for each |
| `--resizer` | | The resizing program |
| `--memory` | | The budget for the estimates of all running jobs |
| `--overhead` | 16M | A job's estimate, apart from its pixels |
| `--bytes-per-pixel` | 4 | What each pixel of its whole source, and of its copy, adds to that |
| `--jobs` | 4 | How many jobs may run at once |
| `--overtakes` | 20 | How often an upload may be overtaken, before memory is saved up for it |
| `--updates` | 4 | How many updates may be under way at once |
| `--timeout` | 1m | How long a run may take before it's killed |

The resizer is run with no shell, as `PROGRAM SOURCE TARGET WxH+X+Y WxH`. It has to cut the rectangle out of SOURCE, scale that to exactly the last size, write TARGET and exit with 0. For your own image tool, write a short script that passes those on.

## Requests and answers
The worker reads requests from standard input and prints answers as they come, each a line of JSON.

- **An `add`** makes an upload's set, as above. If someone is watching for it, give it `"urgent":true`, and its jobs go before those of other uploads, as far as `--overtakes` allows.
- **An `update`** has an `upload`, a `width` and a `height` too, and brings a set in line with new sizes. It keeps the copies that are still right, makes the missing ones and drops the rest. Restart the worker with the new sizes, and send one for each upload. Those beyond `--updates` are *held*, and begin in order. An update never creates a set.
- **A `delete`,** as in `{"do":"delete","upload":"noise.ppm"}`, cancels the upload's work and removes its set. The original is left alone.

| An answer's `event` | What it means |
|-|-|
| `ready` | All the `copies` of the `upload` are on disk. An update's answer also lists the files that it `kept`. |
| `failed` | The `upload` was given up, for a `reason`. A run may have failed or hung, a job may need more than the whole budget, or the original may have changed. You can add it again. If it had a set, it still has one, unless the reason begins `its earlier set is gone`. |
| `deleted` | The work on the `upload` is canceled, and its set is gone. |
| `not_deleted` | The work is canceled, but copies may remain, for a `reason`. Send the delete again, and then the add if you've added the upload since. |
| `refused` | The request on this `line` changed nothing, for a `reason`. |

When its input ends, the worker finishes what it has and exits with 0, even if some uploads failed. It exits with 1 if it can't go on, and with 2 for a bad command line. Ctrl-C or SIGTERM stops its runs.

## After a restart
The queue isn't saved. However the worker stopped, take each upload for which it gave **fewer answers than it was sent requests.** A `refused` is an answer for the upload on its `line`, and a line that's cut off is no answer. For each of those uploads:

1. Send the new worker a `delete`, if one of the upload's deletes had no answer.
2. Then send an `add`, unless you've deleted the upload since you last added it. Give the dimensions that its original has now. If all of its requests were updates, an `update` will do.

Act on the answers of both workers as at any other time. So if an upload that you still want has `failed`, as with `it has no set to update`, add it again.

## Limits
NOTES.md has the finer rules. These are the limits to plan for.

**Files**
- `--out` is one worker's alone. An add or a delete removes whatever has that name there.
- A new set's permissions come from the worker's umask, even in an update.
- On a disk that can't swap two folders, such as NFS, a set is absent for a moment while it's replaced. A crash or an outage just then can lose it.
- The resizer's paths hold the upload's name. If your tool gives a meaning to such marks as `%` or `[`, keep them out of names.

**Pictures**
- Wrong dimensions give wrong copies with no warning, so a site must measure them itself.
- A very small crop can be squeezed, as by an eighth at 16x16.
- An original is judged only by its length and modification time. The worker misses a change that keeps both, and any change behind a link out of `--originals`. After such a change, send an add.
- An update keeps a copy that was cut short, unless it's empty.

**Memory**
- The budget is on estimates, so measure your resizer and set the estimate to match.
- If someone kills the stet-exec process that watches a run, the upload fails and its memory is freed. What the run had started lives on, uncounted and with no time limit. Only the system can stop that, as by a control group.

**Waiting**
- Only so many urgent uploads pass a backlog. With the default `--overtakes` and four sizes, at most five pass a waiting import, and the next waits behind what's left of it. Small ordinary adds use up `--overtakes` too. To let more pass, set it to the number of sizes times all the urgent and small uploads that you expect meanwhile, or send the import a few at a time. A higher limit also lets a giant picture wait longer.
- No run is stopped for an urgent upload, and others may start while its jobs don't fit. So a very large one may wait for all the earlier uploads.
- A held update isn't waiting, so adds pass it without limit.
- Requests are taken in order, so even an urgent add waits for the deletes sent before it. Earlier work goes on, a little more slowly. Send a bulk delete a few at a time if that matters.

## What's proved
The proofs take a request's word for an upload's dimensions. They take the word of Stet's library for what a file call did, and for when a process is gone.

**The budget.** The estimates of running jobs never add up to more than `--memory`, and no more than `--jobs` run at once. Every run is counted until it's gone. An upload is turned away for its size just if one of its jobs exceeds the whole budget.

**Sources.** Every size is planned, fits its box and is no enlargement. A copy's source shows all of the copy's part of the picture, and what's cut from it has at least the copy's width and height. A run starts only once its source has been made or kept.

**Turns.** Every overtake is counted, and no upload's count passes `--overtakes`. Once its source exists, a job waits until it starts or its upload ends. Of the uploads that have a job which fits and would overtake nobody too often, the earliest urgent one goes next, or else the earliest. An upload is urgent just if it was added so, and its plan is the same either way.

**Announcing.** A set is published only after all of its runs have exited with 0 and left nothing running, and each copy has been seen as a file that isn't empty, and synced to disk. `ready` is answered only once the set is durably in place, or for an update with nothing to make or drop, once `--out` is synced.

**Deleting.** Each line that's read as a delete is carried out, and no other. A delete tells each of its upload's runs to stop, and nothing more is started or announced for that name until another request. Other uploads that are under way stay in progress. The answer is `deleted` only if the set is gone, and so are the name's drafts, apart from those of runs that are still ending.

**Originals.** The worker starts a run, counts a copy as made or publishes a set only if it finds the original's length and time as they were when the set was begun, or can't look at it and couldn't then. It won't start if `--originals` and `--out` overlap, and each run's target is below `--out`. That goes by the paths, so it doesn't cover an original that's a link into `--out`, or a resizer that writes elsewhere.

**Updates.** An update keeps a copy only if the set's record has it just as it's wanted, from an original with the same dimensions, length and time. An update begins only while fewer than `--updates` are under way, and only if no other has been held longer.

## What's checked at run time
Stet's runtime lets the worker itself change no file outside `--out`, by the limits in package.stet. The worker panics if it's about to free a job that isn't running, or to name a draft by an invalid name. Nothing proves that it never panics.

## What's only tested
`stet test` runs the tests in src/, where those in src/scenes/ try the whole worker on a simulated machine. `stet test --scripts` adds those in test/, with real processes and pictures, and up to 100,000 requests. They check what the proofs leave out:

- The command line, the requests, the records and the originals' lengths and times are read rightly. The answers, the records, the files' names and the resizer's arguments are written rightly.
- A copy has the right shape and shows the middle, and no chain of cuts or updates loses anything at an edge. The original is read only when no copy will do.
- An update keeps all that it may, and carries those copies into the new set. An urgent add gets the same files and answer as an ordinary one.
- Every upload gets its answer, and no job waits without a reason. A flood of updates or deletes holds up no run for long.
- Timeouts, deletes and signals really end a run, and drafts are removed. No request removes another upload's files or stops its runs.
- A set is whole or absent, and answers stay true, through a crash, a power cut or a failing disk. A delete works on a full disk. Those faults are simulated or injected, and no real NFS disk was tried.
- Files that can't be removed hold up no other upload, and a process that outlives its worker can't write into the next one's sets.
- The advice for a restart brings back no deleted upload and loses no wanted one.
