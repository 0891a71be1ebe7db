// Where the pictures are. An upload's copies are drafted in OUT/.work/NAME/SESSION-ID, and that
// folder becomes OUT/NAME in one rename, so the site never sees part of a set.
import clock
import error
import file_details
import io
import json
import siphash
import system { components_of }
import ./geometry { Dimensions }
import ./messages { UploadName }
import ./plans { MadeCopy }
import ./records { Record, Stamp }
import ./uploads { Upload }

// Ids begin at 0 in every worker. `session` is random, so that a run that has outlived an earlier
// worker can't write into this one's drafts.
pub type Folders { originals: Path, out: Path, session: Int, _lock: io.Lock }

// Takes over `out` until the result is dropped, and clears away the drafts of an earlier worker.
pub fn Folders.open(originals: Path, out: Path) -> Folders {
  claim if succeeds {
    identical(result.originals, originals) and identical(result.out, out)
  }

  // Nothing is changed until it's known that neither folder holds the other.
  claim before io.make_folders(_, _) { is_outside(originals, out) and is_outside(out, originals) }
  claim before io.remove_tree(_, _) { is_outside(originals, out) and is_outside(out, originals) }
  claim if succeeds { is_outside(originals, out) and is_outside(out, originals) }

  // Once it has `out` to itself, nothing that it finds there keeps it from starting.
  claim if io.lock returned _ { succeeds }

  if io.stat(originals)?.kind != :folder { fail error.other("--originals isn't a folder") }

  // Otherwise a delete could remove originals, or a set of copies could replace them.
  if io.is_within(originals, out) or io.is_within(out, originals) {
    fail error.other("--originals and --out overlap")
  }

  io.make_folders(out)
  lock = io.lock("{out}/", 0s) catch io.Error { reason: :busy, .. } {
    fail error.other("another worker is using --out")
  }

  opened = Folders { originals, out, session: clock.random_id(Int.max_value()), _lock: lock }
  opened.remove_all_drafts()
  opened
}

spec fn is_outside(path: Path, folder: Path) -> Bool {
  any io.is_within(inner, outer) returned false {
    identical(inner, path) and identical(outer, folder)
  }
}

pub data MissingCopy { file: Text }

pub MissingCopy is Shown {
  fn text(self) -> Text { "{@file} is missing or empty" }
}

pub data NoSet {}

pub NoSet is Shown {
  fn text(self) -> Text { "it has no set to update" }
}

pub data OriginalChanged { is_update: Bool }

pub OriginalChanged is Shown {
  fn text(self) -> Text {
    "its original changed during the {if @is_update { "update" } else { "add" }}"
  }
}

pub data SetLost { cause: io.Error }

pub SetLost is Shown {
  fn text(self) -> Text { "its earlier set is gone: {@cause}" }
}

// A copy keeps its original's extension, which tells most resizers what format to write.
fn file_name_for(name: UploadName, size: Str) -> Text {
  if name.cut_last('.') is (_, some(extension)) { "{size}.{extension}" } else { size }
}

pub fn file_name(upload: Upload, step: Size) -> Text {
  file_name_for(upload.name, upload.plan.steps[step].name)
}

// No set's name begins with a dot, and nor does any copy's.
const work_name = ".work"
const spare_trash_prefix = ".work-trash-"
const record_name = ".thumbnails.json"

// The path begins with the folder's names, and only goes down from there. An invalid path counts,
// since it names no file.
spec fn is_below(path: Path, folder: Path) -> Bool {
  names = components_of(path.bytes)
  above = components_of(folder.bytes)
  path.bytes == "\0"
    or (above.is_prefix_of(names) and every at in above.size..names.size { names[at] != ".." })
}

pub spec fn Folders.is_in_out(self, path: Path) -> Bool { is_below(path, @out) }

// The prover can follow `inside`, as it can't a path in quotes.
fn below(folder: Path, name: Str) -> Path {
  claim is_below(result, folder)
  claim if folder.bytes == "\0" { result.bytes == "\0" }

  folder.inside(name) else panic("the worker's own names are valid")
}

// A path reads some private-use characters as single bytes, so a name from a request is escaped.
fn on_disk(name: Str) -> Text { system.decode_file_name(name.bytes) }

fn Folders.work(self) -> Path { below(@out, work_name) }
fn Folders.published(self, name: UploadName) -> Path { "{@out}/{on_disk(name)}" }
pub fn Folders.original(self, name: UploadName) -> Path { "{@originals}/{on_disk(name)}" }

// This is none if the original is missing, or can't be looked at. The resizer may still be able to
// read it, as through a link that leads out of --originals.
pub fn Folders.stamp(self, name: UploadName) -> Stamp? {
  found = try (io.stat(@original(name)) catch _ { none })
  Stamp { length: found.size, modified: found.modified }
}

// At the last look, the upload's original was as when its set was begun.
pub spec fn is_unchanged(upload: Upload) -> Bool {
  last Folders.stamp(_, name) returned seen and name == upload.name and seen == upload.stamp
}

// An upload can't go on once its original has changed, since its dimensions, and any copies that it
// has, are of the earlier one.
pub fn Folders.check_original(self, upload: Upload) {
  claim if succeeds { is_unchanged(upload) }

  if @stamp(upload.name) != upload.stamp { fail OriginalChanged { is_update: upload.is_update } }
}

// A name's unpublished copies are in here or in its spare trash, so that a delete can find them.
fn Folders.workspace(self, name: UploadName) -> Path { below(@work(), on_disk(name)) }
fn Folders.drafts_name(self, id: Int) -> Text { "{@session}-{id}" }

fn Folders.drafts(self, name: UploadName, id: Int) -> Path {
  below(@workspace(name), @drafts_name(id))
}

pub fn Folders.draft(self, upload: Upload, step: Size) -> Path {
  claim @is_in_out(result)

  below(@drafts(upload.name, upload.id), on_disk(file_name(upload, step)))
}

// A step reads its source's draft, or else the original, and writes its own draft.
pub spec fn Folders.are_files_of(
  self,
  source: Path,
  target: Path,
  upload: Upload,
  at: Size,
) -> Bool {
  step = upload.plan.steps.get(at) else return false
  identical(target, @draft(upload, at)) and match step.source {
    some(from) => identical(source, @draft(upload, from))
    none => identical(source, @original(upload.name))
  }
}

pub fn Folders.prepare_drafts(self, upload: Upload) {
  io.make_folders(@drafts(upload.name, upload.id), durable: false)
}

// What an update finds in its set. The count is of all that's there but the record.
pub data FoundSet { reusable: List<MadeCopy>, file_count: Size }

pub fn Folders.inspect(self, name: UploadName, original: Dimensions, stamp: Stamp?) -> FoundSet {
  // A copy is offered only if the set's record has it, from this very original.
  claim if succeeds {
    result.reusable.is_empty()
      or any Folders.read_record(_, read) returned some(record) {
        read == name
          and stamp is not none
          and record.stamp == stamp
          and record.original == original
          and every made in result.reusable { record.copies.has(made) }
      }
  }

  @check_set(name)
  files = io.list(@published(name)).filter(entry => entry.name != record_name)
  nothing = FoundSet { reusable: [], file_count: files.size }
  record = @read_record(name) else return nothing
  if not record.is_of(original, stamp) { return nothing }

  // Nobody can tell which copies a resizer's other files belong with.
  has_others = files.any(file => not record.copies.any(made => is_file_of(file, name, made)))
  if has_others { return nothing }

  written = files.filter(file => file.stat.kind is :file and file.stat.size > 0)
  reusable = record.copies.filter(made => written.any(file => is_file_of(file, name, made)))
  FoundSet { reusable, file_count: files.size }
}

fn is_file_of(entry: io.Entry, name: UploadName, made: MadeCopy) -> Bool {
  entry.name == on_disk(file_name_for(name, made.name))
}

fn Folders.check_set(self, name: UploadName) {
  if not is_folder(@published(name)) { fail NoSet {} }
}

fn is_folder(path: Path) -> Bool { file_details.metadata(path, follow: false)?.kind == :folder }

// A record that's missing, damaged or unreadable only means that every copy is made again.
fn Folders.read_record(self, name: UploadName) -> Record? {
  {
    json.decode_saved<Record>(io.read(below(@published(name), record_name)))
  } catch _ {
    none
  }
}

// Puts an update's kept copies among its drafts. Those that a run will read are copied, so that no
// resizer is handed a file of the published set. A hard link does for the rest, if the disk has
// them.
pub fn Folders.draft_kept_copies(self, upload: Upload) {
  @prepare_drafts(upload)
  for at, step in upload.plan.steps {
    if not step.is_kept { continue }
    is_source = upload.plan.steps.any(other => other.source == at)
    if is_source or not @try_to_link(upload, at) {
      kept = below(@published(upload.name), on_disk(file_name(upload, at)))
      io.copy_file(kept, @draft(upload, at), durable: false)
    }
  }
}

// With make_hard_link's whole paths, check would ask for the right to edit --originals too.
fn Folders.try_to_link(self, upload: Upload, step: Size) -> Bool {
  name = on_disk(upload.name)
  file = on_disk(file_name(upload, step))
  draft = "{work_name}/{name}/{@drafts_name(upload.id)}/{file}"
  file_details.make_hard_link_in(io.Folder.open_to_edit(@out), "{name}/{file}", draft) catch _ {
    return false
  }

  true
}

pub fn Folders.remove_drafts(self, name: UploadName, id: Int) {
  io.remove_tree(@drafts(name, id), durable: false)
  _ = io.remove_folder_if_empty(@workspace(name), durable: false)
}

pub fn Folders.remove_all_drafts(self) {
  io.remove_tree(@work()) catch e { log_leftovers(e) }
  names = io.list_names(@out) catch e { return log_leftovers(e) }
  for name in names {
    if not name.starts_with(spare_trash_prefix) { continue }
    io.remove_tree(below(@out, name)) catch e { log_leftovers(e) }
  }
}

// The disk has shown a file with something in it, where this step's run was to write. A link
// doesn't count, since it may lead nowhere once the drafts have moved.
spec fn Folders.has_seen_draft(self, upload: Upload, step: Size) -> Bool {
  any file_details.metadata(path, follow) returned some(file) {
    identical(path, @draft(upload, step)) and not follow and file.kind is :file and file.size > 0
  }
}

// Every copy has been seen among the drafts, and they've been synced.
spec fn Folders.is_whole(self, upload: Upload) -> Bool {
  (every step in 0..upload.plan.steps.size { @has_seen_draft(upload, step) })
    and any io.sync_tree(folder) returned _ { identical(folder, @drafts(upload.name, upload.id)) }
}

spec fn may_replace(upload: Upload) -> Bool {
  is_unchanged(upload) and (not upload.is_update or Folders.check_set(_, upload.name) returned _)
}

spec fn Folders.is_publishing(self, from: Path, to: Path, upload: Upload) -> Bool {
  identical(from, @drafts(upload.name, upload.id)) and identical(to, @published(upload.name))
}

spec fn Folders.is_synced_since_renames(self) -> Bool {
  after io.rename(_, _, _) returned _ {
    any io.sync(synced) returned _ { identical(synced, @out) }
  }
}

pub fn Folders.check_draft(self, upload: Upload, step: Size) {
  claim if succeeds { @has_seen_draft(upload, step) }

  found = file_details.metadata(@draft(upload, step), follow: false)
  is_written = found is some(file) and file.kind is :file and file.size > 0
  if not is_written { fail MissingCopy { file: file_name(upload, step) } }
}

// Puts an upload's whole set in place, durably. An earlier set may be left where the drafts were.
pub fn Folders.publish(self, upload: Upload) {
  // Nothing is moved, not even an earlier set, until the new one is whole.
  claim before io.rename(_, _, _) { @is_whole(upload) }
  claim before io.swap(_, _, _) { @is_whole(upload) }

  // Nor is it moved if its original has changed, or if it's an update's and would replace none.
  claim before io.rename(_, _, _) { may_replace(upload) }
  claim before io.swap(_, _, _) { may_replace(upload) }

  // It succeeds only if the drafts have taken the upload's name, durably.
  claim if succeeds {
    (any io.rename(from, to, durable) returned _ {
      @is_publishing(from, to, upload) and (durable or @is_synced_since_renames())
    })
      or any io.swap(from, to, durable) returned true {
        @is_publishing(from, to, upload) and durable
      }
  }

  for step in 0..upload.plan.steps.size { @check_draft(upload, step) }

  drafts = @drafts(upload.name, upload.id)
  target = @published(upload.name)
  @save_record(upload)
  io.sync_tree(drafts)

  // These come last, since a sync can take long.
  @check_original(upload)
  if upload.is_update { @check_set(upload.name) }
  if not io.exists(target) { return io.rename(drafts, target) }
  if not io.swap(drafts, target) { @replace_without_swap(upload) }
}

// An earlier try may have moved a set into place, and been stopped before it synced that.
pub fn Folders.sync_sets(self) {
  claim if succeeds {
    any io.sync(synced) returned _ { identical(synced, @out) }
  }

  io.sync(@out)
}

fn Folders.save_record(self, upload: Upload) {
  record = Record {
    original: upload.plan.original,
    stamp: upload.stamp,
    copies: upload.plan.copies(),
  }

  path = below(@drafts(upload.name, upload.id), record_name)
  io.save(path, json.encode(record), durable: false)
}

// There's a moment with no set. If the new one can't be moved in, the earlier one is put back. The
// syncs are kept apart from the renames, so that a failure tells what has moved.
fn Folders.replace_without_swap(self, upload: Upload) {
  target = @published(upload.name)
  trash = @make_trash(upload.name)
  var is_moved_away = false
  {
    io.rename(target, trash, durable: false)
    is_moved_away = true
    io.rename(@drafts(upload.name, upload.id), target, durable: false)
  } catch e {
    has_set = as_cleanup(() => @put_back(upload.name, trash, is_moved_away))
    if not has_set { fail SetLost { cause: e } }
    fail e
  }

  @sync_moves(upload.name)

  // On NFS this fails while the site has a copy open, which is no reason to fail the upload.
  io.remove_tree(trash, durable: false) catch e { log_leftovers(e) }
}

// Returns whether the name is left with a set. On NFS a rename that fails may have happened, so
// this goes by the renames only if the disk can't be looked at.
fn Folders.put_back(self, name: UploadName, trash: Path, is_moved_away: Bool) -> Bool {
  target = @published(name)
  is_there = io.exists(target) catch _ { not is_moved_away }
  if is_there { return true }
  io.rename(trash, target, durable: false) catch _ {
    return io.exists(target) catch _ { false }
  }

  @sync_moves(name) catch _ {}  // The upload fails anyway, for its first error.
  true
}

fn Folders.sync_moves(self, name: UploadName) {
  @sync_sets()
  io.sync(@workspace(name))
}

// Removes an upload's set, if it has one, and any drafts and earlier sets that are left under its
// name, apart from the drafts of the uploads in `spared`. The set is moved away first, so that it
// goes all at once.
pub fn Folders.unpublish(self, name: UploadName, spared: [Int]) {
  // It succeeds only if the set's name is gone, durably.
  claim if succeeds {
    (is_absent(@published(name)) and any io.sync(synced) returned _ { identical(synced, @out) })
      or any io.rename(from, to, durable) returned _ {
        identical(from, @published(name)) and @is_trash_of(to, name) and durable
      }
  }

  // And nothing of it is left in the trash, from this try or an earlier one.
  claim if succeeds {
    Folders.remove_leftovers(_, name, spared) returned _ and after io.rename(_, _, _) returned _ {
      Folders.remove_leftovers(_, name, spared) returned _
    }
  }

  // An earlier try may have moved the set, and been stopped before it synced or removed it.
  if io.exists(@published(name)) {
    io.rename(@published(name), @make_trash(name))
  } else {
    io.sync(@out)
  }

  @remove_leftovers(name, spared)
}

spec fn is_absent(path: Path) -> Bool {
  any io.exists(asked) returned false { identical(asked, path) }
}

// Goes on past what can't be removed, and then fails.
fn Folders.remove_leftovers(self, name: UploadName, spared: [Int]) {
  claim if succeeds {
    Folders.clear_workspace(_, name, spared) returned _
      and (is_absent(@spare_trash(name)) or is_removed(@spare_trash(name)))
  }

  spare = @spare_trash(name)
  var failure: io.Error? = none
  if io.exists(spare) {
    io.remove_tree(spare) catch e { failure = e }
  }

  @clear_workspace(name, spared)
  if failure is some(e) { fail e }
}

fn Folders.clear_workspace(self, name: UploadName, spared: [Int]) {
  // It succeeds only if all else that was there has been removed.
  claim if succeeds {
    is_absent(@workspace(name)) or any io.list_names(listed) returned entries {
      identical(listed, @workspace(name))
        and every entry in entries { @is_dealt_with(name, entry, spared) }
    }
  }

  workspace = @workspace(name)
  if not io.exists(workspace) { return }
  entries = io.list_names(workspace)
  var failure: io.Error? = none
  for done, entry in entries {
    invariant if failure is none {
      every earlier in entries[..done] { @is_dealt_with(name, earlier, spared) }
    }

    if spared.any(id => @drafts_name(id) == entry) { continue }
    io.remove_tree(below(workspace, entry)) catch e { failure = e }
  }

  if failure is some(e) { fail e }
  _ = io.remove_folder_if_empty(workspace, durable: false)
}

spec fn Folders.is_dealt_with(self, name: UploadName, entry: Str, spared: [Int]) -> Bool {
  (any id in spared { @drafts_name(id) == entry }) or is_removed(below(@workspace(name), entry))
}

spec fn is_removed(path: Path) -> Bool {
  any io.remove_tree(removed, _) returned _ { identical(removed, path) }
}

// Where a set goes if the disk has no room for its workspace. Moving it here takes no new folder.
// An upload's name may already be as long as a name can be, so this has its hash.
fn Folders.spare_trash(self, name: UploadName) -> Path {
  below(@out, spare_trash_prefix + siphash.siphash([0; 16], name.bytes).hex(16))
}

spec fn Folders.is_trash_of(self, path: Path, name: UploadName) -> Bool {
  is_below(path, @workspace(name)) or is_below(path, @spare_trash(name))
}

// Gives a free path to move a set to. Each set has its own, so one that can't be removed holds up
// no other.
fn Folders.make_trash(self, name: UploadName) -> Path {
  claim if succeeds { @is_trash_of(result, name) }

  own = "trash-{clock.random_id(Int.max_value())}"
  io.make_folders(@workspace(name)) catch io.Error { reason: :full, .. } {
    spare = @spare_trash(name)
    return if is_folder(spare) { below(spare, own) } else { spare }
  }

  below(@workspace(name), own)
}

// Leftovers only take up space. A delete of their name tries again, and so does the next worker.
// A removal that a signal cut short is left to Worker.shut_down.
pub fn log_leftovers(cause: io.Error) {
  if cause.reason is not :canceled { Log.line("thumbnails: can't remove drafts: {cause}") }
}
