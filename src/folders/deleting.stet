// Removes sets, and leftovers, which are the drafts and the trash that nothing needs any more.
part of folders

// Removes an upload's set, if it has one, and any drafts and earlier sets that are left under its
// name, apart from the drafts of the uploads in `spared`. The set is moved away first, so that it
// goes all at once.
pub fn Folders.unpublish(self, name: UploadName, spared: [Int]) {
  // It succeeds only if the set's name is gone, durably.
  claim if succeeds {
    (is_absent(@published(name)) and any io.sync(synced) returned _ { identical(synced, @out) })
      or any io.rename(from, to, durable) returned _ {
        identical(from, @published(name)) and @is_trash_of(to, name) and durable
      }
  }

  // And nothing of it is left in the trash, from this try or an earlier one.
  claim if succeeds {
    Folders.remove_leftovers(_, name, spared) returned _ and after io.rename(_, _, _) returned _ {
      Folders.remove_leftovers(_, name, spared) returned _
    }
  }

  // An earlier try may have moved the set, and been stopped before it synced or removed it.
  if io.exists(@published(name)) {
    io.rename(@published(name), @make_trash(name))
  } else {
    io.sync(@out)
  }

  @remove_leftovers(name, spared)
}

spec fn is_absent(path: Path) -> Bool {
  any io.exists(asked) returned false { identical(asked, path) }
}

// Goes on past what can't be removed, and then fails.
fn Folders.remove_leftovers(self, name: UploadName, spared: [Int]) {
  claim if succeeds {
    Folders.clear_workspace(_, name, spared) returned _
      and (is_absent(@spare_trash(name)) or is_removed(@spare_trash(name)))
  }

  spare = @spare_trash(name)
  var failure: io.Error? = none
  if io.exists(spare) {
    io.remove_tree(spare) catch e { failure = e }
  }

  @clear_workspace(name, spared)
  if failure is some(e) { fail e }
}

fn Folders.clear_workspace(self, name: UploadName, spared: [Int]) {
  // It succeeds only if all else that was there has been removed.
  claim if succeeds {
    is_absent(@workspace(name)) or any io.list_names(listed) returned entries {
      identical(listed, @workspace(name))
        and every entry in entries { @is_dealt_with(name, entry, spared) }
    }
  }

  workspace = @workspace(name)
  if not io.exists(workspace) { return }
  entries = io.list_names(workspace)
  var failure: io.Error? = none
  for done, entry in entries {
    invariant if failure is none {
      every earlier in entries[..done] { @is_dealt_with(name, earlier, spared) }
    }

    if spared.any(id => @drafts_name(id) == entry) { continue }
    io.remove_tree(below(workspace, entry)) catch e { failure = e }
  }

  if failure is some(e) { fail e }
  _ = io.remove_folder_if_empty(workspace, durable: false)
}

spec fn Folders.is_dealt_with(self, name: UploadName, entry: Str, spared: [Int]) -> Bool {
  (any id in spared { @drafts_name(id) == entry }) or is_removed(below(@workspace(name), entry))
}

spec fn is_removed(path: Path) -> Bool {
  any io.remove_tree(removed, _) returned _ { identical(removed, path) }
}

pub fn Folders.remove_all_drafts(self) {
  io.remove_tree(@work()) catch e { log_leftovers(e) }
  names = io.list_names(@out) catch e { return log_leftovers(e) }
  for name in names {
    if not name.starts_with(spare_trash_prefix) { continue }
    io.remove_tree(below(@out, name)) catch e { log_leftovers(e) }
  }
}

// Leftovers only take up space. A delete of their name tries again, and so does the next worker.
// A removal that a signal cut short is left to Worker.shut_down.
pub fn log_leftovers(cause: io.Error) {
  if cause.reason is not :canceled { Log.line("thumbnails: can't remove drafts: {cause}") }
}
