// These tests run the real main on a simulated machine.
import server/scenarios { CommandResult, main_host, read_file, run_command, start_command, wait }
import ./scenes/helpers/lines {
  add, changed_in_add, delete, events, large_only_line, moved_line, update, urgent, watched_line,
  wider_line, work_line,
}
import ./scenes/helpers/resizers { Picture, loads }
import ./scenes/helpers/site {
  SetOnDisk, expect_moved_or_as_before, files_in_out, originals, read_set, with_sets,
  with_sets_to_move, with_site,
}
import ./scenes/helpers/steps { Action, Site, SiteStep, photos }

test "plan prints each copy's source, cut and memory" with scenarios {
  scenarios.run(main, autostart: false, () => {
    stdout = """
      large: 1600x1200 from 4000x3000+0+0 of the original, 72457216 bytes
      icon: 64x64 from 1200x1200+200+0 of large, 24473600 bytes

      """
    expect run_command("plan 4000x3000 --size icon=crop:64x64 --size large=fit:1600x1600")
      == CommandResult { stdout }
  })
}

test "the estimate follows its options, even for the largest upload" with scenarios {
  scenarios.run(main, autostart: false, () => {
    options = "--size a=fit:10x10 --overhead 1K --bytes-per-pixel 16"
    expect run_command("plan 20x10 {options}").stdout.ends_with(" 5024 bytes\n")
    expect run_command("plan 2147483647x2147483647 {options}").stdout
      .ends_with(" 73786976226118732368 bytes\n")
  })
}

test "a bad command line is refused, with the reason" with scenarios {
  (arguments, reason) = each(
    ("plan 8x8", "--size: is needed at least once"),
    ("plan 8x8 --size a=fit:1x1 --size a=crop:2x2", "--size: has the same name twice"),
    ("plan 8x8 --size a=1x1", "must be like large=fit:1600x1200"),
    ("{work_line} --memory 1M --updates 0", "--updates"),
    ("plan 0x8 --size a=fit:1x1", "must be WIDTHxHEIGHT"),
    ("plan 8x8 --size a=fit:1x1 --overhead lots", "must be a number of bytes"),
  )
  scenarios.run(main, autostart: false, () => {
    refusal = run_command(arguments)
    expect refusal.exit_code == 2 and refusal.stderr.contains(reason)
  })
}

test "on a disk that can't swap folders, a set is replaced only once the new one is whole"
    with scenarios {
  with_site(() => {
    main_host().edit_disk(disk => { disk.supports_swaps = false })
    process = start_command("{work_line} --memory 1M")
    process.type_text(add("a"))
    wait(3s)
    scenarios.write_file("in/a", "new")
    process.type_text(add("a"))
    wait(1.5s)
    expect read_file("out/a/large") == "a > 400x200+0+0 200x100"
    wait(1s)
    expect read_file("out/a/large") == "new > 400x200+0+0 200x100"
    expect events(process.stdout()) == "ready a, ready a" and files_in_out() == "a/icon a/large"
  })
}

test "SIGTERM in the middle of replacing a set without a swap leaves a set" with scenarios {
  delay = 50ms * each(0..=40)
  with_site(() => {
    main_host().edit_disk(disk => { disk.supports_swaps = false })
    process = start_command("{work_line} --memory 1M")
    process.type_text(add("a"))
    wait(3s)
    process.type_text(add("a"))
    wait(1.9s)
    scenarios.set_disk_fault(:slow(100ms), optional: true)
    wait(delay)

    // So the signals reach every call.
    if delay == 2s { expect events(process.stdout()) == "ready a, ready a" }
    process.signal(:term)
    expect process.wait_for_exit(10s) == 143 and files_in_out() == "a/icon a/large"
  })
}

test "a failing disk isn't passed off as ready or as deleted" with scenarios {
  with_site(() => {
    process = start_command("{work_line} --memory 100000")
    process.type_text(add("a") + add("b"))
    wait(3.5s)
    scenarios.set_disk_fault(:error_after(0))
    process.type_text(delete("a"))
    wait(1m)
    expect events(process.stdout()) == "ready a, not_deleted a, failed b"
  })
}

test "SIGTERM stops the runs, removes their drafts and fails no upload" with scenarios {
  with_site(() => {
    process = start_command("{work_line} --memory 200000")
    process.type_text(add("stuck") + add("a") + add("b") + add("c"))
    wait(3.5s)
    process.signal(:term)
    expect process.wait_for_exit(3s) == 143 and process.stderr() == ""
    expect events(process.stdout()) == "ready a" and files_in_out() == "a/icon a/large"
  })
}

test "SIGTERM just as a run ends leaves the backlog alone, and logs nothing" with scenarios {
  with_site(() => {
    process = start_command("{work_line} --memory 100000")
    process.type_text(add("a") + add("b") + add("c") + add("d"))
    wait(1.9s)
    scenarios.set_disk_fault(:slow(100ms))
    wait(0.25s)  // The set of a is being synced.
    process.signal(:term)
    expect process.wait_for_exit(10s) == 143
    expect process.stderr() == ""
  })
}

test "whenever SIGTERM comes, the worker stops quietly, and leaves only whole sets" with scenarios {
  can_swap = each(true, false)
  delay = 100ms * each(0..=30)
  with_site(() => {
    main_host().edit_disk(disk => { disk.supports_swaps = can_swap })
    process = start_command("{work_line} --memory 100000")
    process.type_text(add("a") + add("b"))
    wait(5s)
    process.type_text(add("a") + add("c") + add("d"))
    wait(1.9s)
    scenarios.set_disk_fault(:slow(100ms), optional: true)
    process.type_text(delete("b"))
    wait(delay)

    // So the signals reach every call of the delete, and of replacing a set.
    if delay == 3s {
      expect events(process.stdout()).contains("deleted b, ready a")
    }

    process.signal(:term)
    expect process.wait_for_exit(5s) == 143 and process.stderr() == ""
    expect not process.stdout().contains("reason") and not files_in_out().contains(".work")
    expect read_set("a") == SetOnDisk { picture: "a" }
    for name in ["b", "c", "d"] {
      expect read_set(name) is none or read_set(name) == SetOnDisk { picture: name }
    }
  })
}

test "after a power cut, what was announced is there, and the rest can be sent again"
    with scenarios {
  with_site(() => {
    process = start_command("{work_line} --memory 100000")
    process.type_text(add("a") + add("b"))
    wait(3.5s)
    scenarios.power_loss()
    expect events(process.stdout()) == "ready a"
    expect events(run_command("{work_line} --memory 1M", input: add("b")).stdout) == "ready b"
    expect files_in_out() == "a/icon a/large b/icon b/large"
    expect read_file("out/a/large") == "a > 400x200+0+0 200x100"
  })
}

test "whatever fails, each set is whole or absent, and each answer stays true" with scenarios {
  set_time_limit(120s)
  can_swap = each(true, false)
  with_site(() => {
    main_host().edit_disk(disk => { disk.supports_swaps = can_swap })
    line = "{work_line} --memory 1M"
    expect events(run_command(line, input: add("a") + add("b")).stdout) == "ready a, ready b"
    scenarios.write_file("in/a", "new")
    requests = add("a") + delete("b") + add("c")
    answers = events(simulate(() => run_command(line, input: requests)).stdout)
    scenarios.power_loss()

    expect ["a", "b", "c"].filter_map(name => read_set(name)).all(set => set.sizes == "large icon")
    expect read_set("a")?.picture == "new" or not answers.contains("ready a")
    expect read_set("a") is not none or not can_swap
    expect read_set("b") is none or not answers.split_text(", ").has("deleted b")
    expect read_set("c")?.picture == "c" or not answers.contains("ready c")

    // Sending it all again finishes the work.
    expect events(run_command(line, input: requests).stdout) == "deleted b, ready a, ready c"
    expect files_in_out() == "a/icon a/large c/icon c/large"
    expect read_set("a") == SetOnDisk { picture: "new" }
  })
}

test "an earlier worker's drafts aren't taken for copies" with scenarios {
  with_site(() => {
    for name in ["large", "icon"] { scenarios.write_file("out/.work/blank/0/{name}", "stale") }
    ran = run_command("{work_line} --memory 1M", input: add("blank"))
    expect events(ran.stdout) == "failed blank" and files_in_out() == ""
  })
}

test "--out may be written with a dot or a slash at its end" with scenarios {
  out = each("out/.", "./out/.", "out/", "out/./")
  is_there = each(true, false)
  with_site(() => {
    if is_there { scenarios.write_file("out/a/large", "earlier") }
    line = work_line.replace("--out out", "--out {out}")
    ran = run_command("{line} --memory 1M", input: add("a") + add("b") + delete("b"))
    expect events(ran.stdout) == "deleted b, ready a" and files_in_out() == "a/icon a/large"
  })
}

test "the worker refuses folders that are missing, overlap or are in use" with scenarios {
  (places, reason) = each(
    ("--originals typo --out other", "--originals isn't a folder"),
    ("--originals in --out in", "--originals and --out overlap"),
    ("--originals in --out .", "--originals and --out overlap"),
    ("--originals in --out in/copies", "--originals and --out overlap"),
    ("--originals in --out out", "another worker is using --out"),
  )
  with_site(() => {
    _ = start_command("{work_line} --memory 1M")
    wait(1s)
    expect run_command("work {places} --resizer resize --memory 1M --size a=fit:1x1")
      == CommandResult { exit_code: 1, stderr: "thumbnails: {reason}\n" }
  })
}

test "the worker stops its runs and exits if nobody reads its answers any more" with scenarios {
  with_site(() => {
    process = start_command("{work_line} --memory 1M")
    process.close_output()
    process.type_text(add("a") + add("stuck"))
    expect process.wait_for_exit(5s) == 1 and files_in_out() == "a/icon a/large"
  })
}

// The originals stay as they are, since the watched resizer knows them by their text.
type AddOrDelete = SiteStep
  where it.action is :add | :urgent_add | :delete | :pause, it.picture is not :b | :c

test "in any mix of adds and deletes, the sets on disk are those that the answers tell of" (
  steps: List<AddOrDelete>,
) with scenarios {
  with_site(() => {
    process = start_command("{watched_line} --memory 250000 --timeout 3s --overtakes 1")

    // A pause is as long as a run, so the next request meets its end.
    var site = Site.new(wanted: [], pause: 1s)
    for step in steps { site.act(step, process) }
    process.close_input()
    expect process.wait_for_exit(1h) == 0
    answers = events(process.stdout()).split_text(", ").list()
    var files = List<Text>()
    for picture in [Picture.a, :giant, :tiny] {
      name = picture.name
      last = answers.last_where(answer => answer.ends_with(" {name}"))
      expect (last == "ready {name}") == site.wanted.has(picture)
      if site.wanted.has(picture) { files.push("{name}/icon {name}/large") }
    }

    expect files_in_out() == files.join(" ")
    expect loads().all(((runs, bytes)) => runs <= 4 and bytes <= 250_000)
    expect originals.all(name => read_file("in/{name}") == name)
  })
}

test "updates that need no run don't keep an add or a timeout waiting" with scenarios {
  names = List.filled_by(40, number => "set{number}")
  with_site(() => {
    for name in names { scenarios.write_file("in/{name}", name) }
    _ = run_command("{work_line} --memory 1M", input: names.map(name => add(name)).join(""))
    process = start_command("{large_only_line} --memory 1M --timeout 5s")
    scenarios.set_disk_fault(:slow(100ms))
    process.type_text(names.map(name => update(name)).join("") + add("a") + add("stuck"))
    process.close_input()
    expect process.wait_for_exit(1h) == 0
    answers = events(process.stdout()).split_text(", ").list()
    expect answers.filter(answer => answer.contains("set")).join("")
      == names.map(name => "ready {name}").join("")
    expect answers.has("ready a")
      and answers.has("failed stuck")
      and answers.last() == "ready set39"
  })
}

test "whatever fails in an update, its set is the earlier one or the new one" with scenarios {
  set_time_limit(120s)
  can_swap = each(true, false)
  with_sets_to_move(can_swap, () => {
    requests = update("a") + update("b") + update("c")
    answers = events(simulate(() => run_command(moved_line, input: requests)).stdout)
    scenarios.power_loss()
    _ = run_command(moved_line)  // This clears .work.
    expect_moved_or_as_before(answers, may_be_lost: not can_swap)

    // Sending it all again finishes the work, and brings no lost set back.
    left = ["a", "b", "c"].filter(name => read_set(name) is not none)
    _ = run_command(moved_line, input: requests)
    expect files_in_out() == left.map(name => "{name}/large {name}/medium").join(" ")
  })
}

test "whichever file call fails in an update, it's answered, and a delete leaves no file"
    with scenarios {
  set_time_limit(120s)
  can_swap = each(true, false)
  is_deleted = each(true, false)
  calls = each(0..=450)
  with_sets_to_move(can_swap, () => {
    process = start_command("{moved_line} --updates 1")
    wait(1s)
    main_host().edit_disk(disk => { disk.failing_calls = [calls] })
    process.type_text(update("a") + update("b") + update("c"))
    wait(5s)

    // So the faults reach every call.
    unused = main_host().edit_disk(disk => replace(edit disk.failing_calls, []))
    if calls == 450 { expect not unused.is_empty() }
    expect process.stdout().lines().size == 3
    if is_deleted {
      process.type_text(delete("a") + delete("b") + delete("c"))
      wait(1s)
      expect files_in_out() == ""
    } else {
      process.close_input()
      expect process.wait_for_exit(1s) == 0
      expect_moved_or_as_before(events(process.stdout()), may_be_lost: false)
    }
  })
}

test "after an outage at any moment, a name has a whole set just if it isn't said to be gone"
    with scenarios {
  set_time_limit(120s)
  request = each(add("b"), update("b"))
  changes = each(0..=50)
  length = each(2, 999)
  with_sets_to_move(false, () => {
    process = start_command(moved_line)
    wait(1s)
    main_host().edit_disk(disk => {
      disk.failing_changes = [changes] + List.filled(length - 1, 0)
    })

    process.type_text(request)
    wait(5s)

    // So the outages reach every change.
    unused = main_host().edit_disk(disk => replace(edit disk.failing_changes, []))
    if changes == 50 { expect unused.size == length }
    process.close_input()
    expect process.wait_for_exit(1s) == 0
    is_gone = process.stdout().contains(`"reason":"its earlier set is gone`)
    expect is_gone == (read_set("b") is none)
    expect_moved_or_as_before(events(process.stdout()), may_be_lost: is_gone)
  })
}

test "whenever SIGTERM comes, updates stop quietly, and leave whole sets" with scenarios {
  can_swap = each(true, false)
  delay = 100ms * each(0..=60)
  with_sets_to_move(can_swap, () => {
    process = start_command("{moved_line} --updates 1")
    wait(1s)
    scenarios.set_disk_fault(:slow(100ms), optional: true)
    process.type_text(update("a") + update("b") + update("c"))
    wait(delay)

    // So the signals reach every call.
    if delay == 6s {
      expect events(process.stdout()) == "ready a, ready b, ready c"
    }

    process.signal(:term)
    expect process.wait_for_exit(5s) == 143 and process.stderr() == ""
    expect not process.stdout().contains("reason") and not files_in_out().contains(".work")
    expect_moved_or_as_before(events(process.stdout()), may_be_lost: false)
  })
}

type RequestOrReplacement = SiteStep
  where it.action is not :add_new | :add_broken, photos.has(it.picture)

test "in any mix of requests and new originals, a last update gives just the wanted copies" (
  steps: List<RequestOrReplacement>,
) with scenarios {
  with_sets_to_move(true, () => {
    process = start_command("{moved_line.replace("--memory 1M", "--memory 130000")} --updates 2")
    var site = Site.new(wanted: photos, pause: 1s)
    for step in steps { site.act(step, process) }
    wait(1m)

    // A wanted upload lacks a set only if it was told to add it again.
    for photo in site.wanted {
      if read_file("out/{photo.name}/large") is not none { continue }
      expect process.stdout().contains(`"upload":"` + photo.name + `","reason":"` + changed_in_add)
      process.type_text(add(photo.name))
    }

    wait(1m)
    for photo in photos { process.type_text(update(photo.name)) }
    process.close_input()
    expect process.wait_for_exit(1m) == 0
    names = photos.filter(photo => site.wanted.has(photo)).map(photo => photo.name)
    expect files_in_out() == names.map(name => "{name}/large {name}/medium").join(" ")
    for name in names { expect read_set(name)?.picture == read_file("in/{name}") }
  })
}

test "a backlog whose originals have all changed is answered in full, and in order" with scenarios {
  count = each(99, 100, 101, 250)
  has_input_ended = each(true, false)
  names = List.filled_by(count, number => "new{number}")
  with_site(() => {
    process = start_command("{work_line} --memory 1M --jobs 1")
    process.type_text(add("a") + names.map(name => add(name)).join(""))
    if has_input_ended { process.close_input() }
    wait(0.5s)
    for name in names { scenarios.write_file("in/{name}", name) }
    wait(5s)
    expect events(process.stdout()) == "ready a, " + names.map(name => "failed {name}").join(", ")
    expect process.exit_code() == if has_input_ended { 0 } else { none }
  })
}

// What README.md says to send for an upload after a restart.
fn Site.follow_advice(self, photo: Picture, output: Str) -> Text {
  name = photo.name
  requests = @sent.filter(sent => sent.picture == photo).map(sent => sent.line)
  answers = @events_for(photo, output)
  if answers.size == requests.size { return "" }

  var again = ""
  deletes = requests.count(line => line == delete(name))
  if answers.count(event => event.ends_with("deleted")) < deletes { again += delete(name) }
  if @wanted.has(photo) {
    again += if requests.all(line => line == update(name)) { update(name) } else { add(name) }
  }

  again
}

type Stop = sigterm | sigkill | power_cut

// This site sends an add whenever it replaces an original, and marks none as urgent.
type RequestOrPause = SiteStep where it.action is not :urgent_add | :replace, photos.has(it.picture)

fn steps_for_a(actions: [Action]) -> List<RequestOrPause> {
  actions.map(action => SiteStep { action, picture: :a })
}

// The disk is slow, so that a stop may come in the middle of a delete, or of publishing a set.
fn expect_advice_to_be_safe(steps: [RequestOrPause], stop: Stop, delay: Duration, can_swap: Bool) {
  with_sets_to_move(can_swap, () => {
    var site = Site.new(wanted: photos, pause: 0.5s), deleted_pictures = Set<Text>()
    worker = start_command("{moved_line} --updates 1")
    wait(1s)
    scenarios.set_disk_fault(:slow(50ms), optional: true)
    for step in steps {
      name = step.picture.name
      if step.action is :delete {
        for picture in [read_set(name)?.picture, read_file("in/{name}")] {
          if picture is some(text) { deleted_pictures.add(text) }
        }
      }

      // A deleted picture is never uploaded again.
      needs_new_picture = step.action is :add and not site.wanted.has(step.picture)
      site.act(if needs_new_picture { SiteStep { ..step, action: :add_new } } else { step }, worker)
    }

    wait(delay)
    match stop {
      :sigterm => worker.signal(:term)
      :sigkill => worker.signal(:kill)
      :power_cut => scenarios.power_loss()
    }

    expect worker.wait_for_exit(10s) is not none
    scenarios.set_disk_fault(:ok)
    requests = photos.map(photo => site.follow_advice(photo, worker.stdout())).join("")
    output = run_command(moved_line, input: requests).stdout

    for photo in photos {
      // As at any time, the site adds again a wanted upload that it's told has failed.
      last = events(output)
          .split_text(", ")
          .list()
          .last_where(event => event.ends_with(" {photo.name}"))
        else site.events_for(photo, worker.stdout()).last()
        else ""
      if site.wanted.has(photo) and last.starts_with("failed") {
        _ = run_command(moved_line, input: add(photo.name))
      }

      original = read_file("in/{photo.name}")
      set = read_set(photo.name)
      if not site.wanted.has(photo) {
        expect set is none
      } else if original != "broken" {
        expect set is some(found) and found.picture == original and found.sizes.starts_with("large")
      }

      expect not deleted_pictures.has(set?.picture else "no set")
    }
  })
}

test "whenever the worker stops, the advice for a restart brings back no deleted upload"
    with scenarios {
  steps = steps_for_a([:add_new, :pause, :delete])
  expect_advice_to_be_safe(steps, each(Stop.all), 50ms * each(0..=12), can_swap: true)
}

test "whenever the worker stops, the advice for a restart loses no upload that was added twice"
    with scenarios {
  steps = steps_for_a([:add_new, :add])
  expect_advice_to_be_safe(steps, each(Stop.all), 100ms * each(0..=35), each(true, false))
}

test "after any three requests for an upload, the advice for a restart is safe" with scenarios {
  set_time_limit(120s)
  kinds: List<Action> = [:add_new, :add_broken, :update, :delete]
  steps = steps_for_a([each(kinds), each(kinds), each(kinds)])
  expect_advice_to_be_safe(steps, :sigkill, 250ms * each(0..=12), can_swap: false)
}

test "after any mix of requests and any stop, the advice for a restart is safe" (
  steps: List<RequestOrPause>,
  stop: Stop,
  moment: u8,
  can_swap: Bool,
) with scenarios {
  set_time_limit(120s)
  expect_advice_to_be_safe(steps, stop, 15ms * Int(moment), can_swap)
}

// Puts this many sets on the disk, and gives the requests to delete them.
fn bulk_delete(count: Size) -> List<Text> {
  for number in 0..count { scenarios.write_file("out/old{number}/large", "old") }
  List.filled_by(count, number => delete("old{number}"))
}

test "a bulk delete holds up no timeout, and only the requests behind it" with scenarios {
  with_site(() => {
    deletes = bulk_delete(200).join("")
    process = start_command("{work_line} --memory 1M --timeout 1.5s")
    process.type_text(add("stuck"))
    wait(0.1s)
    scenarios.set_disk_fault(:slow(20ms))
    process.type_text(deletes + urgent(add("a")))
    process.close_input()

    // The run ignores SIGTERM, so it would be killed at 3.5s.
    wait(4.4s)
    expect process.stdout().contains("took too long") and not process.stdout().contains("old199")
    expect process.wait_for_exit(1m) == 0
    expect events(process.stdout()).ends_with("deleted old199, ready a")
    expect files_in_out() == "a/icon a/large"
  })
}

type Filler = finished_set | unknown_name | with_update | with_bad_line

// When each upload that has runs is answered, if `flood` is sent `delay` after them.
fn answer_times(flood: Str, delay: Duration) -> List<Duration> {
  process = start_command("{wider_line} --memory 1M --timeout 1.5s --jobs 1")
  began = Clock.monotonic()
  process.type_text(add("a") + add("stuck") + add("broken") + update("c"))
  wait(delay)
  process.type_text(flood)
  times = ["a", "stuck", "broken", "c"].map(name => {
    while not process.stdout().contains(`"upload":"` + name + `"`) { wait(100ms) }
    Clock.monotonic() - began
  })

  process.signal(:kill)
  _ = process.wait_for_exit(1s)
  times
}

test "whatever floods in, and whenever, each run's answer comes within a second of its usual time"
    with scenarios {
  set_time_limit(120s)
  filler = each(Filler.all)
  delay = each(0s, 0.5s, 3.2s, 5s)
  is_very_slow = each(false, true)
  with_sets(["a", "c"], () => {
    scenarios.set_disk_fault(:slow(if is_very_slow { 10ms } else { 1ms }))
    usual = answer_times("", delay)
    _ = run_command("{work_line} --memory 1M", input: add("c"))  // So its update has a run again.
    flood = match filler {
      :finished_set => bulk_delete(200).join("")
      :unknown_name => delete("none").repeat(1000)
      :with_update => bulk_delete(200).join(update("none"))
      :with_bad_line => bulk_delete(200).join("nonsense\n")
    }

    // Each run waits for a delete or two. Where one takes 100ms, that adds up over the uploads, so
    // each is judged from the answer before it.
    var lateness = 0s
    for at, time in answer_times(flood, delay) {
      expect time <= usual[at] + lateness + 1s
      if is_very_slow { lateness = time - usual[at] }
    }
  })
}
