# Reviews

## 2027-01-07, at 71a8060
**No bug found.** Some gaps could hurt a user, and are listed below for the owner.

### What was tried
All of it was on the built program, with real processes.
- **Requests:** 34 odd names through add, update and delete; odd, repeated and deeply nested fields; lines sent in pieces; a line of 300 MB; the worker's own answers as input.
- **Plans:** from 1x1 to the longest sides, with very thin uploads and crops.
- **Resizers** that fail, hang, stop, exit with 0 on SIGTERM, leave a process, remove their source, or leave links and pipes in the set.
- **Files:** damaged records and copies; links as originals, sets and folders; `--originals` and `--out` replaced while in use; times from 1938 to 2242, and a change of one nanosecond.
- **Mixes:** 160 workers with 80 random requests each, urgent or not, while sizes and originals changed between workers. Some were ended by SIGTERM or SIGKILL. Every set on disk was whole, and matched the last answer of a worker that finished.
- **Load:** 100,000 adds and then their deletes (27 s), and a hanging run during floods of deletes, updates and bad lines.

A power cut and a disk that can't swap folders weren't tried.

### For the owner to decide
Each of these was seen, and the worst come first. None breaks a rule in SPEC.md or NOTES.md.

1. **Even the first urgent upload can wait behind a whole import.** Ordinary small uploads use up the same `--overtakes`. With `--memory 300M` and four sizes, send 300 adds of 6000x4000 whose first run takes 0.1 s, and then five ordinary adds of 640x480. An urgent add 3 s later took 13 s, and came after 298 of the photos. Without the five it took 0.02 s. README.md's advice, to set `--overtakes` to the sizes times the urgent uploads, leaves this out: with `--overtakes 400` and 100 small adds, the only urgent upload took 12 s. The case in NOTES.md's open question holds too: with no small adds, five urgent uploads took 0.2 s each and the sixth took 16 s, which is the wait that the ticket set out to end. Should urgent jobs have a limit of their own?
2. **An add can announce a set of two different pictures.** Add an upload with two crops that both need the original, replace the original between their runs, and add it again, as when someone changes their profile picture twice. The second add is refused, and the first answers `ready` with one copy of each picture. NOTES.md allows it. Should such an add fail, as an update does? An update gives the same mixed set if its original is a link out of `--originals`, which the owner has settled.
3. **README.md's advice for a restart can lose an upload.** Send an add, send it again while it runs, and stop the worker. The upload's last request was answered, with `refused`, so by README.md nothing is sent again, and it has no set. NOTES.md's wording, each request that had no answer, covers this.
4. **A bulk delete holds up urgent adds and timeouts.** Behind deletes of 20,000 finished sets, an urgent add took 31 s, and a hanging run with `--timeout 1s` was answered after 10 s. README.md doesn't say that an urgent add waits for earlier deletes.
5. **Wrong dimensions give wrong copies, with no warning.** A 1200x900 picture that's added as 100x100 is `ready`, with copies of its top left corner, and is estimated as 100x100. NOTES.md says that dimensions are trusted, so a site mustn't take them from the uploader.
6. **An update keeps a copy that's been cut short,** so long as it isn't empty, and makes new copies from it. The record doesn't have the copies' lengths.

These gaps are already settled or documented, and behave as described: a killed watcher leaves its run's child alive, running out of open files stops the worker, and an update misses a new original of the same length and time.
