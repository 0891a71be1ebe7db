# Notes

## Open questions
These are the answers that the program goes by until the owner says otherwise.

- **Is the earlier set "gone" if the new one has taken its place, and the disk then fails to sync that?** No. The upload fails with the disk's error, since the name has a whole set. Only a name that's left with no set gets `its earlier set is gone`.
- **What's the reason if an add's original changes during a run, and that run fails?** The run's, as for an update.

## Rules that must always hold
1. The estimated memory of running jobs never exceeds the budget. A run that's being killed counts until it's gone.
2. No copy is made from a smaller picture, or from a crop that lacks part of it.
3. A waiting upload is overtaken no more than the set number of times, even by urgent ones.
4. An upload is announced only when its whole set exists, and the site never sees part of a set.
5. Once an upload is deleted, nothing more is started or announced for it, and none of its copies stay.
6. A run that hangs is killed, and one bad upload doesn't stop the others.
7. The worker never changes or removes an original.
8. An update never keeps, or makes a copy from, a copy of an earlier original, as far as length and time can tell.
9. After an update's `ready`, the set has just the copies that an add would give, with the same dimensions and showing the same parts.
10. Every rule that holds for an add holds for an update.
11. An urgent upload gets the same copies and the same answer as an ordinary one.
12. While no upload is urgent, the job that starts is the first in line that fits, as far as rule 3 allows.
13. An announced set is all of one original, the one that was there when it was begun, as far as length and time can tell.
14. Following README.md's advice for a restart never brings back a deleted upload, or loses a wanted one.
15. After `failed`, the name still has a whole set if it had one, or the reason begins `its earlier set is gone`. No other reason begins so.

## Other rules
- The dimensions in a request are trusted. The worker never opens a picture, so an original that's missing throughout shows up as a failed run.
- A set is begun when its add is read, or when its update stops being held.
- An add or an update fails if its original's length or time changes after that, or if the original comes or goes. That's looked at before each run, after each that ends well, and just before the set is published.
- An upload's name is one file name of up to 255 bytes that doesn't begin with a dot. Its file's name is its UTF-8, so a name with half a surrogate pair is refused. A size's name has only lower-case letters, digits, `-` and `_`.
- A copy's file has its size's name and its original's extension. If those come to more than 255 bytes, the upload fails.
- Any other file that a resizer leaves beside its target is published with the set.
- A side is rounded to the nearest pixel, and is at least 1. A crop that's cut from a copy is widened to that copy's whole pixels, and such a crop is then only used whole.
- A copy with as many pixels as the original is never a source.
- Adding an upload whose add is in progress is refused. Adding a finished one makes its set again, and the earlier set stays until the new one is whole. On a disk that can't swap two folders, such as NFS, there's a moment between them with neither. If the new one can't be moved in, the earlier one is put back. That's tried once. If it fails too, the earlier set stays in `.work` until its name is deleted or the worker exits.
- If the disk fails just as a set is published, the upload fails, though its new set may be in place, and whole.
- A request counts as read when its turn comes, after the deletes ahead of it. So during a bulk delete, an upload may still be made and announced until its own delete is reached, and an add's original is first looked at then.
- An add that a delete cancels gets no answer of its own. Deleting an unknown upload answers `deleted`.
- Drafts or a replaced set that can't be removed are logged, and stay in the hidden folder `.work`. They don't keep a worker from starting. Each delete of that name tries again, and answers `not_deleted` while they're there.
- On a disk with no room for a new folder, a deleted set is renamed to a hidden `.work-trash-…` in `--out`, and removed from there. If that fails or is cut short, each delete of that name tries again, and so does each worker as it starts and exits.
- A run fails if it writes no file, an empty one or only a symbolic link, or leaves a process running. When one run fails, the upload's others are stopped.
- A run is stopped by SIGTERM, and by SIGKILL 2 seconds later, along with all that it started.
- If the worker is killed, so are its runs.
- What a resizer prints is dropped, apart from its errors, which go to the worker's.
- The worker exits with 1 if the resizer can't be started or the site stops taking answers by closing the pipe. It won't start if another worker has `--out`, or if `--out` and `--originals` overlap.
- Blank lines and unknown fields in requests are ignored.

### Updates
- A kept crop that was widened is still only used whole. A copy that isn't kept is never a source, not even for the same size under a new name.
- A kept copy that a new one is made from is copied, and gets a new modification time. The others are hard links to the earlier files, if the disk has those.
- Only a folder is a set. The record replaces any file that a resizer leaves under its name.
- An update that has failed or been canceled makes room for a held one at once, though its runs have their memory until they're gone.
- When many updates in a row need no run, the worker turns to its requests and runs between them, and the rest are held meanwhile.
- An add cancels its name's update even if the add then fails.

### Urgent uploads
- An `urgent` of `null` is refused, like any other value that isn't `true` or `false`.
- An earlier upload's job that starts while an urgent upload waits doesn't overtake it, so no memory is saved up for an urgent upload at the cost of earlier ones.
- An urgent add that cancels its name's update is urgent.

### Settled by the owner
- **What counts as being overtaken?** An upload is waiting while one of its copies lacks only memory or a free slot. Each job of a later upload that starts meanwhile overtakes it once. The count covers the upload's whole stay, and doesn't start again for each copy.
- **What if one job needs more than the whole budget?** The upload fails at once. Running it alone would break the budget.
- **What if an upload is smaller than a size?** It isn't enlarged, since that would make a copy from a smaller picture. The copy has the size's shape and fewer pixels.
- **Does deleting a finished upload remove its copies?** Yes, or a delete that came a moment late would leave them on the site.
- **Is a run that fails or hangs tried again?** No. Its upload fails, and the site may add it again.
- **Does the queue outlast the worker?** No. README.md says what the site sends after a restart.
- **Must the budget hold if someone kills a run's stet-exec watcher?** It doesn't. The upload fails and its memory is freed, but what the run had started lives on, uncounted and with no time limit, whether or not the worker is killed too. Only the system can stop that, as by a control group for each run.
- **May a crash lose an earlier set on a disk that can't swap folders?** Yes, between the two renames that replace it. The request had no answer, so the advice for a restart covers it. An add then makes a set, and an update finds none.
- **Should `deleted` wait for a run that's being stopped?** No, so that run's drafts outlast the answer, normally by 2 seconds at most. If they then can't be removed, only the log says so. Waiting would also hold up a new upload of that name.
- **What if the system is briefly out of processes or open files?** The worker exits with 1, as for any resizer that can't be started.
- **What if a crash loses a set in the middle of an update, on a disk that can't swap folders?** Sending the update again doesn't mend it, since an update never creates a set. It answers `it has no set to update`, and the site has to add the upload.
- **What if an original is a link that leads out of `--originals`?** The worker may read nothing there, so it can't see that file's length or time, and logs that at most once an hour. An update then keeps nothing, and neither it nor an add notices a change while it's under way. The same goes for any original that the worker can't look at.
- **May an urgent upload pass one that has already been overtaken `--overtakes` times?** No. Rule 3 holds for urgent jobs too, and they have no limit of their own.
- **What about the other gaps in REVIEWS.md?** Those that the rules above don't close are accepted limits.
