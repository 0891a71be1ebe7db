// Removes sets, and leftovers, which are the drafts and the trash that nothing needs any more.
part of folders

// Removes an upload's set, if it has one, and any drafts and earlier sets that are left under its
// name, apart from the drafts of the uploads in `spared`. The set is moved away first, so that it
// goes all at once.
pub fn Folders.unpublish(self, name: UploadName, spared: [Int]) {
  // It succeeds only if the set's name is gone, durably.
  claim if succeeds {
    (is_absent(@published(name)) and any io.sync(synced) returned _ { identical(synced, @out) })
      or any io.rename(from, to, durable) returned _ {
        identical(from, @published(name)) and @is_trash_of(to, name) and durable
      }
  }

  // And nothing of it is left in the trash, from this try or an earlier one.
  claim if succeeds {
    Folders.remove_leftovers_of(_, name, spared) returned _
      and after io.rename(_, _, _) returned _ {
        Folders.remove_leftovers_of(_, name, spared) returned _
      }
  }

  // An earlier try may have moved the set, and been stopped before it synced or removed it.
  if io.exists(@published(name)) {
    io.rename(@published(name), @make_trash(name))
  } else {
    io.sync(@out)
  }

  @remove_leftovers_of(name, spared)
}

spec fn is_absent(path: Path) -> Bool {
  any io.exists(asked) returned false { identical(asked, path) }
}

// Empties a name's spare trash and its workspace, apart from the drafts of the uploads in `spared`.
// It removes all that it can before it fails.
fn Folders.remove_leftovers_of(self, name: UploadName, spared: [Int]) {
  // It succeeds only if all else that was there has been removed.
  claim if succeeds {
    is_absent(@spare_trash(name)) or is_removed(@spare_trash(name))
  }

  claim if succeeds {
    is_absent(@workspace(name)) or any io.list_names(listed) returned entries {
      identical(listed, @workspace(name))
        and every entry in entries { @is_dealt_with(name, entry, spared) }
    }
  }

  has_spare_trash = io.exists(@spare_trash(name))
  spare_failures = if has_spare_trash { remove_each(@out, [spare_trash_name(name)]) } else { [] }
  workspace = @workspace(name)
  if io.exists(workspace) {
    unwanted =
      io.list_names(workspace).filter(entry => not spared.any(id => @drafts_name(id) == entry))
    if remove_each(workspace, unwanted).last() is some(e) { fail e }
    _ = io.remove_folder_if_empty(workspace, durable: false)
  }

  if spare_failures.last() is some(e) { fail e }
}

spec fn Folders.is_dealt_with(self, name: UploadName, entry: Str, spared: [Int]) -> Bool {
  (any id in spared { @drafts_name(id) == entry }) or is_removed(below(@workspace(name), entry))
}

// Removes every name's drafts and trash, and logs what it can't. No run may be going.
pub fn Folders.remove_all_leftovers(self) {
  for e in remove_each(@out, [work_name]) { log_leftovers(e) }
  names = io.list_names(@out) catch e { return log_leftovers(e) }
  spare = names.filter(name => name.starts_with(spare_trash_prefix))
  for e in remove_each(@out, spare) { log_leftovers(e) }
}

// Goes on past the entries that can't be removed, and returns their failures.
fn remove_each(folder: Path, entries: [Text]) -> List<io.Error> {
  claim if result.is_empty() {
    every entry in entries { is_removed(below(folder, entry)) }
  }

  var failures = List<io.Error>()
  for entry in entries {
    io.remove_tree(below(folder, entry)) catch e { failures.push(e) }
  }

  failures
}

spec fn is_removed(path: Path) -> Bool {
  any io.remove_tree(removed, _) returned _ { identical(removed, path) }
}

// Leftovers only take up space. A delete of their name tries again, and so does the next worker.
// A removal that a signal cut short is left to Worker.shut_down.
pub fn log_leftovers(cause: io.Error) {
  if cause.reason is not :canceled { Log.line("thumbnails: can't remove drafts: {cause}") }
}
