// Where the pictures are. An upload's copies are drafted in OUT/.work/SESSION-ID, and that folder
// becomes OUT/NAME in one rename, so the site never sees part of a set.
import clock
import error
import io
import ./messages { UploadName }
import ./uploads { Upload }

// Ids begin at 0 in every worker. `session` is random, so that a run that has outlived an earlier
// worker can't write into this one's drafts.
pub type Folders { originals: Path, out: Path, session: Int, _lock: io.Lock }

// Takes over `out` until the result is dropped, and clears away the drafts of an earlier worker.
pub fn Folders.open(originals: Path, out: Path) -> Folders {
  if io.stat(originals)?.kind != :folder { fail error.other("--originals isn't a folder") }

  // Otherwise a delete could remove originals, or a set of copies could replace them.
  if io.is_within(originals, out) or io.is_within(out, originals) {
    fail error.other("--originals and --out overlap")
  }

  io.make_folders(out)
  lock = io.lock("{out}/", 0s) catch io.Error { reason: :busy, .. } {
    fail error.other("another worker is using --out")
  }

  opened = Folders { originals, out, session: clock.random_id(Int.max_value()), _lock: lock }
  opened.remove_all_drafts()
  opened
}

pub data MissingCopy { file: Text }

pub MissingCopy is Shown {
  fn text(self) -> Text { "{@file} is missing or empty" }
}

// A copy keeps its original's extension, which tells most resizers what format to write.
pub fn file_name(upload: Upload, step: Size) -> Text {
  size = upload.plan.steps[step].name
  if upload.name.cut_last('.') is (_, some(extension)) { "{size}.{extension}" } else { size }
}

fn Folders.work(self) -> Path { "{@out}/.work" }
fn Folders.drafts(self, id: Int) -> Path { "{@work()}/{@session}-{id}" }
fn Folders.published(self, name: UploadName) -> Path { "{@out}/{name}" }
pub fn Folders.original(self, name: UploadName) -> Path { "{@originals}/{name}" }

pub fn Folders.draft(self, upload: Upload, step: Size) -> Path {
  "{@drafts(upload.id)}/{file_name(upload, step)}"
}

// A step reads its source's draft, or else the original, and writes its own draft.
pub spec fn Folders.are_files_of(
  self,
  source: Path,
  target: Path,
  upload: Upload,
  at: Size,
) -> Bool {
  step = upload.plan.steps.get(at) else return false
  identical(target, @draft(upload, at)) and match step.source {
    some(from) => identical(source, @draft(upload, from))
    none => identical(source, @original(upload.name))
  }
}

pub fn Folders.prepare_drafts(self, id: Int) { io.make_folders(@drafts(id), durable: false) }
pub fn Folders.remove_drafts(self, id: Int) { io.remove_tree(@drafts(id), durable: false) }
pub fn Folders.remove_all_drafts(self) { io.remove_tree(@work()) }

pub fn Folders.check_draft(self, upload: Upload, step: Size) {
  is_written = io.stat(@draft(upload, step)) is some(file) and file.kind is :file and file.size > 0
  if not is_written { fail MissingCopy { file: file_name(upload, step) } }
}

// Puts an upload's whole set in place, durably. An earlier set may be left where the drafts were.
pub fn Folders.publish(self, upload: Upload) {
  for step in 0..upload.plan.steps.size { @check_draft(upload, step) }
  drafts = @drafts(upload.id)
  target = @published(upload.name)
  io.sync_tree(drafts)
  if io.exists(target) {
    if io.swap(drafts, target) { return }
    @unpublish(upload.name)  // This disk can't swap folders, so there's a moment with no set.
  }

  io.rename(drafts, target)
}

// Removes an upload's set, if it has one. It's moved away first, so that it goes all at once.
pub fn Folders.unpublish(self, name: UploadName) {
  // An earlier try may have moved the set, and been stopped before it synced.
  if not io.exists(@published(name)) { return io.sync(@out) }

  trash: Path = "{@work()}/trash"
  io.make_folders(@work())
  io.remove_tree(trash, durable: false)
  io.rename(@published(name), trash)
  io.remove_tree(trash)
}
