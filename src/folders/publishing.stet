// Turns an upload's drafts into its set, in place of any earlier one.
part of folders

// Puts an upload's whole set in place, durably. An earlier set may be left where the drafts were.
pub fn Folders.publish(self, upload: Upload) {
  // Nothing is moved, not even an earlier set, until the new one is whole.
  claim before io.rename(_, _, _) { @has_seen_and_synced_drafts(upload) }
  claim before io.swap(_, _, _) { @has_seen_and_synced_drafts(upload) }

  // Nor is it moved if its original has changed, or if it's an update's and would replace none.
  claim before io.rename(_, _, _) { may_replace(upload) }
  claim before io.swap(_, _, _) { may_replace(upload) }

  // It succeeds only if the drafts have taken the upload's name, durably.
  claim if succeeds {
    (any io.rename(from, to, durable) returned _ {
      @is_publishing(from, to, upload) and (durable or @is_synced_since_renames())
    })
      or any io.swap(from, to, durable) returned true {
        @is_publishing(from, to, upload) and durable
      }
  }

  for step in 0..upload.plan.steps.size { @check_draft(upload, step) }

  drafts = @drafts(upload.name, upload.id)
  target = @published(upload.name)
  @save_record(upload)
  io.sync_tree(drafts)

  // These come last, since a sync can take long.
  @check_original(upload)
  if upload.is_update() { @check_set(upload.name) }
  if not io.exists(target) { return io.rename(drafts, target) }
  if not io.swap(drafts, target) { @replace_without_swap(upload) }
}

// Every copy has been seen among the drafts, and they've been synced.
spec fn Folders.has_seen_and_synced_drafts(self, upload: Upload) -> Bool {
  (every step in 0..upload.plan.steps.size { @has_seen_draft(upload, step) })
    and any io.sync_tree(folder) returned _ { identical(folder, @drafts(upload.name, upload.id)) }
}

spec fn may_replace(upload: Upload) -> Bool {
  is_unchanged(upload) and (not upload.is_update() or Folders.check_set(_, upload.name) returned _)
}

spec fn Folders.is_publishing(self, from: Path, to: Path, upload: Upload) -> Bool {
  identical(from, @drafts(upload.name, upload.id)) and identical(to, @published(upload.name))
}

spec fn Folders.is_synced_since_renames(self) -> Bool {
  after io.rename(_, _, _) returned _ {
    any io.sync(synced) returned _ { identical(synced, @out) }
  }
}

// An earlier try may have moved a set into place, and been stopped before it synced that.
pub fn Folders.sync_sets(self) {
  claim if succeeds {
    any io.sync(synced) returned _ { identical(synced, @out) }
  }

  io.sync(@out)
}

pub data SetLost { cause: io.Error }

pub SetLost is Shown {
  fn text(self) -> Text { "its earlier set is gone: {@cause}" }
}

// There's a moment with no set. If the new one can't be moved in, the earlier one is put back. The
// syncs are kept apart from the renames, so that a failure tells what has moved.
fn Folders.replace_without_swap(self, upload: Upload) {
  target = @published(upload.name)
  trash = @make_trash(upload.name)
  var is_moved_away = false
  {
    io.rename(target, trash, durable: false)
    is_moved_away = true
    io.rename(@drafts(upload.name, upload.id), target, durable: false)
  } catch e {
    has_set = as_cleanup(() => @put_back(upload.name, trash, is_moved_away))
    if not has_set { fail SetLost { cause: e } }
    fail e
  }

  @sync_moves(upload.name)

  // On NFS this fails while the site has a copy open, which is no reason to fail the upload.
  io.remove_tree(trash, durable: false) catch e { log_leftovers(e) }
}

// Returns whether the name is left with a set. On NFS a rename that fails may have happened, so
// this goes by the renames only if the disk can't be looked at.
fn Folders.put_back(self, name: UploadName, trash: Path, is_moved_away: Bool) -> Bool {
  target = @published(name)
  is_there = io.exists(target) catch _ { not is_moved_away }
  if is_there { return true }
  io.rename(trash, target, durable: false) catch _ {
    return io.exists(target) catch _ { false }
  }

  @sync_moves(name) catch _ {}  // The upload fails anyway, for its first error.
  true
}

fn Folders.sync_moves(self, name: UploadName) {
  @sync_sets()
  io.sync(@workspace(name))
}
