// Tells whether an upload's original is still the one that its set was begun from.
part of folders

pub data OriginalChanged { is_update: Bool }

pub OriginalChanged is Shown {
  fn text(self) -> Text {
    "its original changed during the {if @is_update { "update" } else { "add" }}"
  }
}

// This is none if the original is missing, or can't be looked at. The resizer may still be able to
// read it, as through a link that leads out of --originals.
pub fn Folders.stamp(self, name: UploadName) -> Stamp? {
  found = try (io.stat(@original(name)) catch _ { none })
  Stamp { length: found.size, modified: found.modified }
}

// At the last look, the upload's original was as when its set was begun.
pub spec fn is_unchanged(upload: Upload) -> Bool {
  last Folders.stamp(_, name) returned seen and name == upload.name and seen == upload.stamp
}

// An upload can't go on once its original has changed, since its dimensions, and any copies that it
// has, are of the earlier one.
pub fn Folders.check_original(self, upload: Upload) {
  claim if succeeds { is_unchanged(upload) }

  if @stamp(upload.name) != upload.stamp { fail OriginalChanged { is_update: upload.is_update() } }
}
