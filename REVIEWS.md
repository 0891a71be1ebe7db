# Reviews

## 2027-01-07, second review, at f24290f
**No bug found.** This one looked where the review below didn't. It found more gaps for the owner, and that review's six still stand.

### What was tried
All of it was on the built program, with real processes.
- **Disks:** over 3,000 adds, updates and deletes in which strace made one file call fail, made it fail from then on, or killed the worker there. That was done with and without folder swaps and hard links. No set was ever mixed or partial, and each `ready` and `deleted` was true.
- **The command line:** folders written with `.`, `..`, links, a leading `-` or bytes that aren't UTF-8; overlaps hidden by links; extreme numbers; 1,000 sizes; `--jobs 500`.
- **Streams:** requests from a file, a terminal and a socket; CRLF, a byte order mark and no last newline; closed or full streams; answers and errors that nobody reads.
- **Signals:** sent to the worker and all of its runs at once; ignored by its parent; a worker paused past `--timeout`; 100 restarts straight after SIGKILL.
- **Resizers** that read their input, print 200 MB, signal their own group, or are replaced while in use.
- **Copies:** 30 uploads through 40 changes of sizes, with a resizer that follows which part of the original each copy really shows. 1,228 names with odd characters, and copies' names of 255 bytes.
- **Long use:** about 28,000 requests with timeouts and cancels, with no growth in memory or open files. Backlogs of 300,000 adds, urgent and not, took 304 MB and at worst ran at a third of the usual rate.

A power cut, a real NFS disk and a worker that isn't root weren't tried.

### For the owner to decide
Each of these was seen, and the worst come first. The disk errors in 1 and 2 came from strace.

1. **A failed update can take the earlier set off the site.** On a disk that can't swap folders, let two renames in a row fail, as in a short outage: the one that moves the new set in, and the one that puts the earlier set back. The answer is `failed`, and doesn't say that the set is gone. The earlier set is still whole in `.work`, but isn't put back when the disk recovers, and the worker removes it as it exits. Another update answers `it has no set to update`. A second add of a name loses its set in the same way. README.md says, with no exception, that the earlier set stays if an update fails, and the owner has accepted this loss only for a crash. Is it acceptable here too?
2. **Nothing can be deleted while the disk is full.** A delete first has to create a folder. When that fails for lack of space, each try answers `not_deleted`, and the whole set stays on the site. The answer is true, but a site can't free space by deleting uploads.
3. **NOTES.md's advice for a restart can bring a deleted upload back.** Send an add, and delete it while it runs. The add never gets an answer, so a site that "sends again each request that had no answer" adds it again, and the set is published if the original is still there. The review below found the opposite fault in README.md's advice, so neither is safe alone. Sending each upload's last request that wasn't refused, if it had no answer, would cover both.
4. **An upload replaces whatever has its name in `--out`.** With one worker on `out/avatars` and another on `out`, both start, and adding an upload named `avatars` to the second removes all of the first one's sets, with a plain `ready`. `--help` says that nothing else may write to `--out`, but README.md doesn't.
5. **Held updates are overtaken without limit.** With `--overtakes 0`, send 12 updates that each need a run, and then 300 adds. Four updates end first, and the other eight come after nearly all of the adds. NOTES.md doesn't count a held update as waiting, but its rule 10 could be read to promise that.
6. **A small crop can be squeezed by an eighth.** For 4000x650 with `s=fit:100x100` and `i=crop:16x16`, the icon is made from 18x16 pixels of `s`. NOTES.md says that a cut is widened, but not that this changes the shape. In the trial above, crops of 32 pixels and more were off by about 3% at most.
7. **An update doesn't keep a set's permissions.** Add with umask 022, and then drop a size by an update with umask 077, as from an administrator's shell. The set's folder goes from 755 to 700, so a web server with its own user would lose even the kept copies.

## 2027-01-07, at 71a8060
**No bug found.** Some gaps could hurt a user, and are listed below for the owner.

### What was tried
All of it was on the built program, with real processes.
- **Requests:** 34 odd names through add, update and delete; odd, repeated and deeply nested fields; lines sent in pieces; a line of 300 MB; the worker's own answers as input.
- **Plans:** from 1x1 to the longest sides, with very thin uploads and crops.
- **Resizers** that fail, hang, stop, exit with 0 on SIGTERM, leave a process, remove their source, or leave links and pipes in the set.
- **Files:** damaged records and copies; links as originals, sets and folders; `--originals` and `--out` replaced while in use; times from 1938 to 2242, and a change of one nanosecond.
- **Mixes:** 160 workers with 80 random requests each, urgent or not, while sizes and originals changed between workers. Some were ended by SIGTERM or SIGKILL. Every set on disk was whole, and matched the last answer of a worker that finished.
- **Load:** 100,000 adds and then their deletes (27 s), and a hanging run during floods of deletes, updates and bad lines.

A power cut and a disk that can't swap folders weren't tried.

### For the owner to decide
Each of these was seen, and the worst come first. None breaks a rule in SPEC.md or NOTES.md.

1. **Even the first urgent upload can wait behind a whole import.** Ordinary small uploads use up the same `--overtakes`. With `--memory 300M` and four sizes, send 300 adds of 6000x4000 whose first run takes 0.1 s, and then five ordinary adds of 640x480. An urgent add 3 s later took 13 s, and came after 298 of the photos. Without the five it took 0.02 s. README.md's advice, to set `--overtakes` to the sizes times the urgent uploads, leaves this out: with `--overtakes 400` and 100 small adds, the only urgent upload took 12 s. The case in NOTES.md's open question holds too: with no small adds, five urgent uploads took 0.2 s each and the sixth took 16 s, which is the wait that the ticket set out to end. Should urgent jobs have a limit of their own?
2. **An add can announce a set of two different pictures.** Add an upload with two crops that both need the original, replace the original between their runs, and add it again, as when someone changes their profile picture twice. The second add is refused, and the first answers `ready` with one copy of each picture. NOTES.md allows it. Should such an add fail, as an update does? An update gives the same mixed set if its original is a link out of `--originals`, which the owner has settled.
3. **README.md's advice for a restart can lose an upload.** Send an add, send it again while it runs, and stop the worker. The upload's last request was answered, with `refused`, so by README.md nothing is sent again, and it has no set. NOTES.md's wording, each request that had no answer, covers this.
4. **A bulk delete holds up urgent adds and timeouts.** Behind deletes of 20,000 finished sets, an urgent add took 31 s, and a hanging run with `--timeout 1s` was answered after 10 s. README.md doesn't say that an urgent add waits for earlier deletes.
5. **Wrong dimensions give wrong copies, with no warning.** A 1200x900 picture that's added as 100x100 is `ready`, with copies of its top left corner, and is estimated as 100x100. NOTES.md says that dimensions are trusted, so a site mustn't take them from the uploader.
6. **An update keeps a copy that's been cut short,** so long as it isn't empty, and makes new copies from it. The record doesn't have the copies' lengths.

These gaps are already settled or documented, and behave as described: a killed watcher leaves its run's child alive, running out of open files stops the worker, and an update misses a new original of the same length and time.
