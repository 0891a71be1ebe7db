import system { Disks, FakeDisk }
import ./geometry { Dimensions }
import ./memory { Estimator }
import ./presets { Preset }
import ./schedule { Limits }

with Fs, Disk, Disks, FileInfo, FileControl = FakeDisk.new()

fn open_site() -> Folders {
  io.make_folders("in")
  Folders.open("in", "out")
}

fn upload_named(
  name: UploadName,
  id: Int = 0,
  stamp: Stamp? = none,
  kind: uploads.Kind = :add,
) -> Upload {
  var all = uploads.Uploads.new(
    ["large=fit:8x8", "small=fit:4x4"].map(size => Preset.read(size) else panic("a bad size")),
    Estimator { overhead: 0, bytes_per_pixel: 1 },
    Limits { budget: 999, max_jobs: 1, max_overtakes: 0 },
  )
  for earlier in 0..id {
    all.add("{earlier}", Dimensions { width: 9, height: 9 }, none, :add)
  }

  all.add(name, Dimensions { width: 9, height: 9 }, stamp, kind)
  all.remove(id)
}

// Writes the first drafts of a.png, one for each of `contents`.
fn draft(site: Folders, contents: [Str], id: Int = 0) -> Upload {
  upload = upload_named("a.png", id, site.stamp("a.png"))
  site.prepare_drafts(upload)
  for step, text in contents { io.save(site.draft(upload, step), text, durable: false) }
  upload
}

// Puts a file in the folder that can't be removed.
fn pin(folder: Path) {
  io.make_folders("{folder}/pinned")
  io.save("{folder}/pinned/file", "")
  file_details.chmod("{folder}/pinned", 0x140)
}

fn saved_record() -> Record {
  json.decode_saved<Record>(io.read("out/a.png/{record_name}"))
}

fn visible_set() -> Text {
  if not io.exists("out/a.png") { return "no set" }
  names = io.list_names("out/a.png")
  expect names.has(record_name) and saved_record().copies.size == 2
  names.filter(name => name != record_name).map(name => io.read_text("out/a.png/{name}")).join(" ")
}

test "a copy is named for its size, with the original's extension" {
  expect file_name(upload_named("my.cat.jpg"), 1) == "small.jpg"
  expect file_name(upload_named("cat"), 0) == "large"
}

test "a set is published, replaced and removed" {
  Fs.supports_swaps = each(true, false)
  site = open_site()
  site.publish(draft(site, ["L", "S"]))
  expect visible_set() == "L S"
  site.publish(draft(site, ["L2", "S2"]))
  expect visible_set() == "L2 S2"
  for _ in 0..2 { site.unpublish("a.png", []) }
  site.remove_drafts("a.png", 0)
  expect visible_set() == "no set" and Fs.files.is_empty()
}

test "a set's record has its original's stamp" {
  site = open_site()
  io.save("in/a.png", "picture")
  upload = draft(site, ["L", "S"])
  site.publish(upload)
  expect saved_record().stamp?.length == 7
  expect saved_record().copies == upload.plan.copies()
}

test "a set with a missing or empty copy isn't published" {
  site = open_site()
  expect site.publish(draft(site, ["L"])) fails MissingCopy { file: "small.png" }
  expect site.publish(draft(site, ["", "S"])) fails MissingCopy { file: "large.png" }
  expect visible_set() == "no set"
}

test "whenever the power fails, a set is whole or absent, and what was finished stays" (
  changes: u8,
  lost: u8,
) {
  states = ["no set", "L S", "L2 S2", "no set", "no set"]
  site = open_site()
  Fs.power_loss_after = Int(changes) % 64
  var finished = 0
  {
    site.publish(draft(site, ["L", "S"]))
    finished = 1
    site.publish(draft(site, ["L2", "S2"]))
    finished = 2
    site.unpublish("a.png", [])
    finished = 3
  } catch io.Error(_) {}

  if Int(changes) % 64 == 63 { expect finished == 3 }  // So the cuts reach every change.
  Disk.restart(Int(lost))
  expect states[finished..finished + 2].has(visible_set())
}

test "without swaps, a power cut may leave no set, but never a part or a mix" (lost: u8) {
  set_time_limit(120s)
  Fs.supports_swaps = false
  site = open_site()
  site.publish(draft(site, ["L", "S"]))
  upload = draft(site, ["L2", "S2"])
  changes = each(0..=24)
  Fs.power_loss_after = changes
  is_published = try_publish(site, upload)
  if changes == 24 { expect is_published }  // So the cuts reach every change.
  Disk.restart(Int(lost))
  seen = visible_set()
  expect seen == "L2 S2" or (not is_published and (seen == "L S" or seen == "no set"))
}

fn try_publish(site: Folders, upload: Upload) -> Bool {
  site.publish(upload) catch _ { return false }
  true
}

test "whichever call fails while a set is replaced, the site is left with a whole one" {
  Fs.supports_swaps = each(true, false)
  site = open_site()
  site.publish(draft(site, ["L", "S"]))
  upload = draft(site, ["L2", "S2"])
  calls = each(0..=120)
  Fs.failing_calls = [calls]
  is_published = try_publish(site, upload)
  if calls == 120 { expect not Fs.failing_calls.is_empty() }  // So the faults reach every call.
  Fs.failing_calls = []
  expect visible_set() == "L2 S2" or (not is_published and visible_set() == "L S")

  // A delete takes the earlier set too, wherever that was left.
  site.unpublish("a.png", [])
  expect Fs.files.is_empty()
}

test "whenever an outage comes and however long it lasts, a lost set is reported, and no other" {
  set_time_limit(120s)
  Fs.supports_swaps = each(true, false)
  site = site_with_set()
  upload = draft(site, ["L2", "S2"])
  calls = each(0..=120)
  outage = [calls] + List.filled(each(1, 2, 3, 5, 999), 0)
  if each(true, false) { Fs.failing_calls = outage } else { Fs.failing_changes = outage }
  var reason = ""
  site.publish(upload) catch e { reason = "{e}" }
  if calls == 120 { expect reason == "" }  // So the outages reach every call.
  Fs.failing_calls = []
  expect reason.starts_with("its earlier set is gone") == (visible_set() == "no set")
  expect ["L S", "L2 S2", "no set"].has(visible_set())
}

test "whichever call fails in a delete, sending it again leaves no copy" (
  lost: u8,
  is_full: Bool,
  is_still_full: Bool,
) {
  set_time_limit(120s)
  site = open_site()
  site.publish(draft(site, ["L", "S"]))
  if is_full { site.remove_all_leftovers() }
  calls = each(0..=120)
  Fs.failing_calls = [calls]
  if not try_delete(site, is_full) {
    expect visible_set() == "L S" or visible_set() == "no set"
    expect try_delete(site, is_still_full)
  }

  if calls == 120 { expect not Fs.failing_calls.is_empty() }  // So the faults reach every call.
  expect Fs.files.is_empty()
  Fs.failing_calls = []
  Disk.restart(Int(lost))
  expect visible_set() == "no set"
}

test "leftovers are removed by name, apart from the drafts that a run may still write" {
  site = open_site()
  _ = draft(site, ["L"])
  site.unpublish("b.png", [])
  site.unpublish("a.png", [0])
  expect Fs.files.size == 1
  site.unpublish("a.png", [1])
  expect io.list_names("out/.work").is_empty()
}

test "an earlier set that can't be removed holds up neither its successor nor another upload" {
  Fs.supports_swaps = false
  site = open_site()
  site.publish(draft(site, ["L", "S"]))
  pin("out/a.png")
  site.publish(draft(site, ["L2", "S2"]))
  expect visible_set() == "L2 S2"
  io.make_folders("out/b.png")
  site.unpublish("b.png", [])
  expect site.unpublish("a.png", []) fails io.Error { reason: :denied, .. }
  expect visible_set() == "no set"
}

type SetChange = put | put_pinned | take_down(is_full: Bool) | restart

test "whatever is stuck, and however full the disk, the site shows what was last asked for" (
  can_swap: Bool,
  changes: List<SetChange>,
) {
  Fs.supports_swaps = can_swap
  site = open_site()
  for id, change in changes.first_items(8) {
    if change is :restart {
      site.remove_all_leftovers()
      continue
    }

    if change is :take_down(is_full) {
      is_deleted = try_delete(site, is_full)
      expect visible_set() == "no set"
      expect is_deleted == not changes[..id].has(:put_pinned) and is_deleted == Fs.files.is_empty()
      continue
    }

    upload = draft(site, ["L{id}", "S{id}"], id)
    site.publish(upload)
    site.remove_drafts("a.png", id) catch _ {}
    expect visible_set() == "L{id} S{id}"
    if change is :put_pinned { pin("out/a.png") }
  }
}

// Publishes a set of a.png, whose original is there.
fn site_with_set() -> Folders {
  site = open_site()
  io.save("in/a.png", "picture")
  site.publish(draft(site, ["L", "S"]))
  site
}

fn look_at_set(site: Folders, width: geometry.Side = 9) -> FoundSet {
  site.inspect("a.png", Dimensions { width, height: 9 }, site.stamp("a.png"))
}

table Mishap             | still_good: Str {
  nothing                | "large small"
  copy_missing           | "small"
  copy_empty             | "small"
  copy_is_link           | "small"
  copy_is_folder         | "small"
  original_missing       | ""
  original_longer        | ""
  original_a_tick_older  | ""
  original_same_to_stamp | "large small"
  other_file             | ""
  other_hidden_file      | ""
  record_missing         | ""
  record_damaged         | ""
  record_is_pipe         | ""
}

fn bring_about(mishap: Mishap) {
  large: Path = "out/a.png/large.png"
  record: Path = "out/a.png/{record_name}"
  match mishap {
    :nothing => {}
    :copy_missing => io.remove(large)
    :copy_empty => io.save(large, "")
    :copy_is_link => {
      io.remove(large)
      file_details.make_symlink("small.png", large)
    }
    :copy_is_folder => {
      io.remove(large)
      io.make_folders(large)
    }
    :original_missing => io.remove("in/a.png")
    :original_longer => replace_original("pictures", 0)
    :original_a_tick_older => replace_original("picture", -1)
    :original_same_to_stamp => replace_original("another", 0)
    :other_file => io.save("out/a.png/medium.png", "M")
    :other_hidden_file => io.save("out/a.png/.large.png.cache", "")
    :record_missing => io.remove(record)
    :record_damaged => io.save(record, io.read(record)[..50])
    :record_is_pipe => {
      io.remove(record)
      file_details.make_pipe(record, 0x1a4)
    }
  }
}

fn replace_original(picture: Str, nanos_later: Int) {
  nanos = io.stat("in/a.png")?.modified.to_nanos() else panic("there's no original")
  io.save("in/a.png", picture)
  time = system.FileTime.from_nanos(nanos + nanos_later)
  file_details.set_times("in/a.png", time, time)
}

test "a copy can be used again only if it's whole, and known to be of this original" {
  mishap = each(Mishap.all)
  site = site_with_set()
  bring_about(mishap)
  expect look_at_set(site).reusable.map(made => made.name).join(" ") == mishap.still_good
}

test "nothing can be used again for other dimensions, or if the original was never there" {
  site = site_with_set()
  expect look_at_set(site, width: 10).reusable.is_empty()
  io.remove("in/a.png")
  site.publish(draft(site, ["L", "S"]))
  expect look_at_set(site).reusable.is_empty()
}

test "only a folder is a set" {
  site = open_site()
  expect look_at_set(site) fails NoSet {}
  io.save("out/a.png", "a file")
  expect look_at_set(site) fails NoSet {}
}

test "a record in the form that sets already have is still read" {
  site = site_with_set()
  time = system.FileTime.from_seconds(5, 7)
  file_details.set_times("in/a.png", time, time)
  io.remove("out/a.png/small.png")
  axis = `{"span":{"start":0,"end":9},"pixels":8}`
  record = `{"original":"9x9","stamp":{"length":7,"modified":"5000000007"},"copies":[`
    + `{"name":"large","view":{"across":AXIS,"down":AXIS},"is_exact":true}]}`
  io.save("out/a.png/{record_name}", record.replace("AXIS", axis))
  expect look_at_set(site).reusable == upload_named("a.png").plan.copies()[..1]
}

test "kept copies are drafted even without hard links, and a run can't spoil the published one" {
  Fs.supports_links = each(true, false)
  site = site_with_set()
  good = look_at_set(site).reusable
  whole = upload_named("a.png", 1, kind: :update(good))
  site.draft_kept_copies(whole)
  expect [0, 1].map(step => io.read_text(site.draft(whole, step))) == ["L", "S"]
  expect io.is_same_file(site.draft(whole, 1), "out/a.png/small.png") == Fs.supports_links

  lacking_small = upload_named("a.png", 2, kind: :update(good[..1]))
  site.draft_kept_copies(lacking_small)
  io.open_to_write(site.draft(lacking_small, 0)).write_at(0, "scribble")
  expect visible_set() == "L S" and not io.exists(site.draft(lacking_small, 1))
}

test "an update isn't published if its original has changed, or its set has gone" {
  site = site_with_set()
  update = upload_named("a.png", 1, site.stamp("a.png"), :update(look_at_set(site).reusable))
  site.draft_kept_copies(update)
  io.remove_tree("out/a.png")
  expect site.publish(update) fails NoSet {}
  bring_about(each(:original_missing, :original_longer, :original_a_tick_older))
  expect site.publish(update) fails OriginalChanged { is_update: true }
  expect visible_set() == "no set"
}

test "an add isn't published if its original has changed, and the earlier set stays" {
  site = site_with_set()
  upload = draft(site, ["L2", "S2"])
  bring_about(each(:original_missing, :original_longer, :original_a_tick_older))
  expect site.publish(upload) fails OriginalChanged { is_update: false }
  expect visible_set() == "L S"
}

// FakeDisk makes folders even when it's full, and a real disk doesn't.
data NoRoom {}

NoRoom is Fs {
  forward begin, read, list, list_with_stat, stat_path, prefetch, rename, remove

  fn write(self, _path: Path, _data: [u8]) -> Fs.write { :failed(:full) }
  fn mkdir(self, _at: system.At, _access: system.FolderAccess) -> Fs.mkdir { :failed(:full) }

  fn mkdir_above(self, _at: system.At, _end: Int, _access: system.FolderAccess) -> Fs.mkdir_above {
    :failed(:full)
  }
}

fn try_delete(site: Folders, is_full: Bool) -> Bool {
  if is_full { Fs.fullness = :full }
  var is_deleted = true
  {
    if is_full {
      with Fs = NoRoom {} { site.unpublish("a.png", []) }
    } else {
      site.unpublish("a.png", [])
    }
  } catch _ {
    is_deleted = false
  }

  Fs.fullness = :not_full
  is_deleted
}

test "a set is deleted from a disk that has no room for a folder" {
  site = site_with_set()
  site.remove_drafts("a.png", 0)
  if each(true, false) { site.remove_all_leftovers() }
  expect try_delete(site, is_full: true)
  expect io.list_names("out").all(name => name == work_name) and Fs.files.keys() == ["in/a.png"]
}

test "whenever the power fails on a full disk, a set goes all at once, and no copy of it stays" {
  site = open_site()
  site.publish(draft(site, ["L", "S"]))
  site.remove_all_leftovers()
  changes = each(0..=16)
  Fs.power_loss_after = changes
  is_deleted = try_delete(site, is_full: true)
  if changes == 16 { expect is_deleted }  // So the cuts reach every change.
  Disk.restart(each(0..10))
  site.remove_all_leftovers()  // as the next worker does
  if visible_set() == "no set" {
    expect Fs.files.is_empty()
  } else {
    expect visible_set() == "L S" and not is_deleted
  }
}

test "a set that's stuck after a delete on a full disk holds up no later one, of any name" {
  site = open_site()
  for id in 0..3 {
    site.publish(draft(site, ["L", "S"], id))
    site.remove_all_leftovers()
    pin("out/a.png")
    expect not try_delete(site, is_full: true) and visible_set() == "no set"
  }

  io.make_folders("out/b.png")
  with Fs = NoRoom {} { site.unpublish("b.png", []) }
}
