// An upload's copies before they're published: where they go, and whether they've been written.
part of folders

fn Folders.drafts_name(self, id: Int) -> Text { "{@session}-{id}" }

fn Folders.drafts(self, name: UploadName, id: Int) -> Path {
  below(@workspace(name), @drafts_name(id))
}

pub fn Folders.draft(self, upload: Upload, step: Size) -> Path {
  claim @is_in_out(result)

  below(@drafts(upload.name, upload.id), on_disk(file_name(upload, step)))
}

// A step reads its source's draft, or else the original, and writes its own draft.
pub spec fn Folders.are_files_of(
  self,
  source: Path,
  target: Path,
  upload: Upload,
  at: Size,
) -> Bool {
  step = upload.plan.steps.get(at) else return false
  identical(target, @draft(upload, at)) and match step.source {
    some(from) => identical(source, @draft(upload, from))
    none => identical(source, @original(upload.name))
  }
}

pub fn Folders.prepare_drafts(self, upload: Upload) {
  io.make_folders(@drafts(upload.name, upload.id), durable: false)
}

// Puts an update's kept copies among its drafts. Those that a run will read are copied, so that no
// resizer is handed a file of the published set. A hard link does for the rest, if the disk has
// them.
pub fn Folders.draft_kept_copies(self, upload: Upload) {
  @prepare_drafts(upload)
  for at, step in upload.plan.steps {
    if not step.is_kept { continue }
    is_source = upload.plan.steps.any(other => other.source == at)
    if is_source or not @try_to_link(upload, at) {
      kept = below(@published(upload.name), on_disk(file_name(upload, at)))
      io.copy_file(kept, @draft(upload, at), durable: false)
    }
  }
}

// With make_hard_link's whole paths, check would ask for the right to edit --originals too.
fn Folders.try_to_link(self, upload: Upload, step: Size) -> Bool {
  name = on_disk(upload.name)
  file = on_disk(file_name(upload, step))
  draft = "{work_name}/{name}/{@drafts_name(upload.id)}/{file}"
  file_details.make_hard_link_in(io.Folder.open_to_edit(@out), "{name}/{file}", draft) catch _ {
    return false
  }

  true
}

pub data MissingCopy { file: Text }

pub MissingCopy is Shown {
  fn text(self) -> Text { "{@file} is missing or empty" }
}

// The disk has shown a file with something in it, where this step's run was to write. A link
// doesn't count, since it may lead nowhere once the drafts have moved.
spec fn Folders.has_seen_draft(self, upload: Upload, step: Size) -> Bool {
  any file_details.metadata(path, follow) returned some(file) {
    identical(path, @draft(upload, step)) and not follow and file.kind is :file and file.size > 0
  }
}

pub fn Folders.check_draft(self, upload: Upload, step: Size) {
  claim if succeeds { @has_seen_draft(upload, step) }

  found = file_details.metadata(@draft(upload, step), follow: false)
  is_written = found is some(file) and file.kind is :file and file.size > 0
  if not is_written { fail MissingCopy { file: file_name(upload, step) } }
}

pub fn Folders.remove_drafts(self, name: UploadName, id: Int) {
  io.remove_tree(@drafts(name, id), durable: false)
  _ = io.remove_folder_if_empty(@workspace(name), durable: false)
}
