// Saves a set's record, and later looks the set over to find the copies that an update may keep.
part of folders

fn Folders.save_record(self, upload: Upload) {
  record = Record {
    original: upload.plan.original,
    stamp: upload.stamp,
    copies: upload.plan.copies(),
  }

  path = below(@drafts(upload.name, upload.id), record_name)
  io.save(path, json.encode(record), durable: false)
}

// A record that's missing, damaged or unreadable only means that every copy is made again.
fn Folders.read_record(self, name: UploadName) -> Record? {
  {
    json.decode_saved<Record>(io.read(below(@published(name), record_name)))
  } catch _ {
    none
  }
}

// What an update finds in its set. The count is of all that's there but the record.
pub data FoundSet { reusable: List<MadeCopy>, file_count: Size }

pub fn Folders.inspect(self, name: UploadName, original: Dimensions, stamp: Stamp?) -> FoundSet {
  // A copy is offered only if the set's record has it, from this very original.
  claim if succeeds {
    result.reusable.is_empty()
      or any Folders.read_record(_, read) returned some(record) {
        read == name
          and stamp is not none
          and record.stamp == stamp
          and record.original == original
          and every made in result.reusable { record.copies.has(made) }
      }
  }

  @check_set(name)
  files = io.list(@published(name)).filter(entry => entry.name != record_name)
  nothing = FoundSet { reusable: [], file_count: files.size }
  record = @read_record(name) else return nothing
  if not record.is_of(original, stamp) { return nothing }

  // Nobody can tell which copies a resizer's other files belong with.
  has_others = files.any(file => not record.copies.any(made => is_file_of(file, name, made)))
  if has_others { return nothing }

  written = files.filter(file => file.stat.kind is :file and file.stat.size > 0)
  reusable = record.copies.filter(made => written.any(file => is_file_of(file, name, made)))
  FoundSet { reusable, file_count: files.size }
}

fn is_file_of(entry: io.Entry, name: UploadName, made: MadeCopy) -> Bool {
  entry.name == on_disk(file_name_for(name, made.name))
}

pub data NoSet {}

pub NoSet is Shown {
  fn text(self) -> Text { "it has no set to update" }
}

fn Folders.check_set(self, name: UploadName) {
  if not is_folder(@published(name)) { fail NoSet {} }
}
