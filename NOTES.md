# Notes

## Rules that must always hold
They hold alike for adds, urgent adds and updates.

1. The estimated memory of running jobs never exceeds the budget. A run that's being killed counts until it's gone.
2. No copy is made from a smaller picture, or from a crop that lacks part of it.
3. A waiting upload is overtaken no more than the set number of times, even by urgent ones.
4. An upload is announced only when its whole set exists, and the site never sees part of a set.
5. An announced set is all of one original, the one that was there when the set was begun, as far as length and time can tell. That goes for kept copies too, and for those made from them.
6. An announced set has just the copies that an ordinary add would give, with the same dimensions and showing the same parts. An urgent add gets the same answer too.
7. Once an upload is deleted, nothing more is started or announced for it, and none of its copies stay.
8. A run that hangs is killed, and one bad upload doesn't stop the others.
9. The worker never changes or removes an original.
10. After `failed`, the name still has a whole set if it had one, or the reason begins `its earlier set is gone`. No other reason begins so.
11. Following README.md's advice for a restart never brings back a deleted upload, or loses a wanted one.

## Other rules
These are the rules that neither SPEC.md nor README.md gives. README.md explains the terms.

### Requests
- Blank lines and unknown fields are ignored. `urgent` is a field only of an add, where any value but `true` or `false` is refused, even `null`.
- An upload's name is one file name of up to 255 bytes that doesn't begin with a dot. Its file's name is its UTF-8, so a name with half a surrogate pair is refused. A size's name has only lower-case letters, digits, `-` and `_`.
- A request counts as read when its turn comes, after the deletes ahead of it. So during a bulk delete, an upload may still be made and announced until its own delete is reached.
- An add is refused while its name has an add in progress, and an urgent one doesn't hurry that. An update is refused while its name has an add or an update in progress, held or not.
- An add cancels its name's update, even if the add then fails. It's urgent or not by its own mark alone. Whatever an add or a delete cancels gets no answer of its own.
- Adding a finished upload makes its set again. After an add or an update, the earlier set stays until the new one is whole.
- Deleting an unknown upload answers `deleted`.

### Copies
- A copy's file has its size's name and its original's extension. If those come to more than 255 bytes, the upload fails.
- A side is rounded to the nearest pixel, and is at least 1. If an upload is smaller than a size, the copy has the size's shape and fewer pixels.
- A crop that's cut from a copy is widened to that copy's whole pixels. Such a crop is then only used whole, even after an update has kept it.
- A copy with as many pixels as the original is never a source. Nor is an earlier set's copy that isn't kept, not even for the same size under a new name.
- Any other file that a resizer leaves beside its target is published with the set, unless it has the name of the set's record, `.thumbnails.json`.

### Originals
- A set is begun when its add is read, or when its update stops being held. If the original's length or time changes after that, or it comes or goes, the upload fails with `its original changed during the add`, or `the update`. That's looked at before each run, after each that ends well, and just before the set is published.
- A run that fails gives its own reason, even if the original changed meanwhile. An original that's missing throughout shows up as a failed run.
- The worker notices no change in an original that it can't look at. If that's a link out of `--originals`, it logs so at most once an hour.

### Updates
- A copy is kept, byte for byte, if the record has it with a wanted size's name, part and dimensions, and its file isn't missing, empty or a link. With nothing to make or drop, the set is untouched.
- Nothing is kept if the original has changed, is missing or can't be looked at, if the request's dimensions aren't the set's, if a resizer left other files in the set, or if the set has no readable record.
- A kept copy that a new one is made from is copied, and gets a new modification time. The others are hard links to the earlier files, if the disk has those.
- An update that has failed or been canceled makes room for a held one at once.

### Turns
- An upload's count of overtakes covers its whole stay, and doesn't start again for each copy. When its turn comes, its first job that fits is started.
- An upload fails at once, with no run, if one of its jobs needs more than the whole budget. A kept copy has no job.
- The worker turns to its runs between deletes, between updates that need no run, and between jobs that can't start. The first deletes of a flood may hold up the runs by about a fifth of a second. After those, each run waits a few milliseconds, or for a delete or two on a slow disk.

### Runs
- A run fails if it writes no file, an empty one or only a symbolic link, or leaves a process running. It isn't tried again. Its upload fails, and that upload's other runs are stopped.
- A run is stopped by SIGTERM, and by SIGKILL 2 seconds later, along with all that it started. If the worker is killed, so are its runs.
- What a resizer prints is dropped, apart from its errors, which go to the worker's.
- The worker exits with 1 if the site closes the pipe for answers, or if the resizer can't be started, even because the system is briefly out of processes or open files. It won't start if another worker has `--out`.

### The disk
- Only a folder is a set. Drafts are kept in `.work` under `--out`.
- If the disk fails just as a set is published, the upload fails with the disk's error, though its new set may be in place, and whole. The earlier set isn't called gone then.
- If a disk can't swap folders and the new set can't be moved in, the worker tries once to put the earlier one back. If that fails too, the earlier set is gone, though its files stay in `.work` until its name is deleted or the worker exits.
- `deleted` doesn't wait for a run that's being stopped, so that run's drafts outlast the answer, normally by 2 seconds at most.
- On a disk with no room for a new folder, a deleted set is renamed to a hidden `.work-trash-…` in `--out`, and removed from there. The disk still has to allow renaming and removing.
- Drafts and replaced sets that can't be removed are logged. They stay in `.work` or `.work-trash-…`, as does a deleted set that can't be. Each delete of their name tries again, and answers `not_deleted` while they're there. Each worker tries too, as it starts and exits, and they don't keep it from starting.
