// Where a set is moved before it's removed, so that it leaves the site all at once. That's in its
// name's workspace, or else in that name's spare trash. Deleting and publishing both use it.
part of folders

// Gives a free path to move a set to. Each set has its own, so one that can't be removed holds up
// no other.
fn Folders.make_trash(self, name: UploadName) -> Path {
  claim if succeeds { @is_trash_of(result, name) }

  own = "trash-{clock.random_id(Int.max_value())}"
  io.make_folders(@workspace(name)) catch io.Error { reason: :full, .. } {
    spare = @spare_trash(name)
    return if is_folder(spare) { below(spare, own) } else { spare }
  }

  below(@workspace(name), own)
}

// Where a set goes if the disk has no room for its workspace. Moving it here takes no new folder.
fn Folders.spare_trash(self, name: UploadName) -> Path { below(@out, spare_trash_name(name)) }

// An upload's name may already be as long as a name can be, so this has its hash.
fn spare_trash_name(name: UploadName) -> Text {
  spare_trash_prefix + siphash.siphash([0; 16], name.bytes).hex(16)
}

spec fn Folders.is_trash_of(self, path: Path, name: UploadName) -> Bool {
  is_below(path, @workspace(name)) or is_below(path, @spare_trash(name))
}
