// Where the pictures are. This file opens the folders and names the paths, and each of its parts
// does one job in them.
//
//     ORIGINALS/NAME              an upload's original, which is only read
//     OUT/NAME                    its set, with a file for each copy
//     OUT/NAME/.thumbnails.json   the set's record, which tells an update how it was made
//     OUT/.work/NAME              the name's workspace
//     OUT/.work/NAME/SESSION-ID   an upload's drafts
//     OUT/.work/NAME/trash-N      a replaced or deleted set, until it's been removed
//     OUT/.work-trash-HASH        the spare trash, for when there's no room to make a workspace
//
// A folder of drafts becomes the set in one rename, and a set becomes trash in another, so the site
// never sees part of one.
part folders/originals
part folders/drafts
part folders/reuse
part folders/publishing
part folders/trash
part folders/deleting

import clock
import error
import file_details
import io
import json
import siphash
import system { components_of }
import ./geometry { Dimensions }
import ./messages { UploadName }
import ./plans { MadeCopy }
import ./records { Record, Stamp }
import ./uploads { Upload }

// Ids begin at 0 in every worker. `session` is random, so that a run that has outlived an earlier
// worker can't write into this one's drafts.
pub type Folders { originals: Path, out: Path, session: Int, _lock: io.Lock }

// Takes over `out` until the result is dropped, and clears away an earlier worker's leftovers.
pub fn Folders.open(originals: Path, out: Path) -> Folders {
  claim if succeeds {
    identical(result.originals, originals) and identical(result.out, out)
  }

  // Nothing is changed until it's known that neither folder holds the other.
  claim before io.make_folders(_, _) { is_outside(originals, out) and is_outside(out, originals) }
  claim before io.remove_tree(_, _) { is_outside(originals, out) and is_outside(out, originals) }
  claim if succeeds { is_outside(originals, out) and is_outside(out, originals) }

  // Once it has `out` to itself, nothing that it finds there keeps it from starting.
  claim if io.lock returned _ { succeeds }

  if io.stat(originals)?.kind != :folder { fail error.other("--originals isn't a folder") }

  // Otherwise a delete could remove originals, or a set of copies could replace them.
  if io.is_within(originals, out) or io.is_within(out, originals) {
    fail error.other("--originals and --out overlap")
  }

  io.make_folders(out)
  lock = io.lock("{out}/", 0s) catch io.Error { reason: :busy, .. } {
    fail error.other("another worker is using --out")
  }

  opened = Folders { originals, out, session: clock.random_id(Int.max_value()), _lock: lock }
  opened.remove_all_leftovers()
  opened
}

spec fn is_outside(path: Path, folder: Path) -> Bool {
  any io.is_within(inner, outer) returned false {
    identical(inner, path) and identical(outer, folder)
  }
}

// A copy keeps its original's extension, which tells most resizers what format to write.
fn file_name_for(name: UploadName, size: Str) -> Text {
  if name.cut_last('.') is (_, some(extension)) { "{size}.{extension}" } else { size }
}

pub fn file_name(upload: Upload, step: Size) -> Text {
  file_name_for(upload.name, upload.plan.steps[step].name)
}

// No set's name begins with a dot, and nor does any copy's.
const work_name = ".work"
const spare_trash_prefix = ".work-trash-"
const record_name = ".thumbnails.json"

// The path begins with the folder's names, and only goes down from there. An invalid path counts,
// since it names no file.
spec fn is_below(path: Path, folder: Path) -> Bool {
  names = components_of(path.bytes)
  above = components_of(folder.bytes)
  path.bytes == "\0"
    or (above.is_prefix_of(names) and every at in above.size..names.size { names[at] != ".." })
}

pub spec fn Folders.is_in_out(self, path: Path) -> Bool { is_below(path, @out) }

// The prover can follow `inside`, as it can't a path in quotes.
fn below(folder: Path, name: Str) -> Path {
  claim is_below(result, folder)
  claim if folder.bytes == "\0" { result.bytes == "\0" }

  folder.inside(name) else panic("the worker's own names are valid")
}

// A path reads some private-use characters as single bytes, so a name from a request is escaped.
fn on_disk(name: Str) -> Text { system.decode_file_name(name.bytes) }

fn Folders.work(self) -> Path { below(@out, work_name) }
fn Folders.published(self, name: UploadName) -> Path { "{@out}/{on_disk(name)}" }
pub fn Folders.original(self, name: UploadName) -> Path { "{@originals}/{on_disk(name)}" }

// A name's unpublished copies are in here or in its spare trash, so that a delete can find them.
fn Folders.workspace(self, name: UploadName) -> Path { below(@work(), on_disk(name)) }

fn is_folder(path: Path) -> Bool { file_details.metadata(path, follow: false)?.kind == :folder }
