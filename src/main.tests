// These tests run the real main on a simulated machine.
import server/scenarios { CommandResult, read_file, run_command, start_command, wait }
import ./scenes/helpers/lines {
  add, changed_in_add, delete, events, large_only_line, moved_line, update, urgent, watched_line,
  wider_line, work_line,
}
import ./scenes/helpers/resizers { Picture, loads }
import ./scenes/helpers/site {
  files_in_out, originals, read_set, with_sets, with_sets_to_move, with_site,
}
import ./scenes/helpers/steps { Site, SiteStep, photos }

test "plan prints each copy's source, cut and memory" with scenarios {
  scenarios.run(main, autostart: false, () => {
    stdout = """
      large: 1600x1200 from 4000x3000+0+0 of the original, 72457216 bytes
      icon: 64x64 from 1200x1200+200+0 of large, 24473600 bytes

      """
    expect run_command("plan 4000x3000 --size icon=crop:64x64 --size large=fit:1600x1600")
      == CommandResult { stdout }
  })
}

test "the estimate follows its options, even for the largest upload" with scenarios {
  scenarios.run(main, autostart: false, () => {
    options = "--size a=fit:10x10 --overhead 1K --bytes-per-pixel 16"
    expect run_command("plan 20x10 {options}").stdout.ends_with(" 5024 bytes\n")
    expect run_command("plan 2147483647x2147483647 {options}").stdout
      .ends_with(" 73786976226118732368 bytes\n")
  })
}

test "a bad command line is refused, with the reason" with scenarios {
  (arguments, reason) = each(
    ("plan 8x8", "--size: is needed at least once"),
    ("plan 8x8 --size a=fit:1x1 --size a=crop:2x2", "--size: has the same name twice"),
    ("plan 8x8 --size a=1x1", "must be like large=fit:1600x1200"),
    ("{work_line} --memory 1M --updates 0", "--updates"),
    ("plan 0x8 --size a=fit:1x1", "must be WIDTHxHEIGHT"),
    ("plan 8x8 --size a=fit:1x1 --overhead lots", "must be a number of bytes"),
  )
  scenarios.run(main, autostart: false, () => {
    refusal = run_command(arguments)
    expect refusal.exit_code == 2 and refusal.stderr.contains(reason)
  })
}

test "--out may be written with a dot or a slash at its end" with scenarios {
  out = each("out/.", "./out/.", "out/", "out/./")
  is_there = each(true, false)
  with_site(() => {
    if is_there { scenarios.write_file("out/a/large", "earlier") }
    line = work_line.replace("--out out", "--out {out}")
    ran = run_command("{line} --memory 1M", input: add("a") + add("b") + delete("b"))
    expect events(ran.stdout) == "deleted b, ready a" and files_in_out() == "a/icon a/large"
  })
}

test "the worker refuses folders that are missing, overlap or are in use" with scenarios {
  (places, reason) = each(
    ("--originals typo --out other", "--originals isn't a folder"),
    ("--originals in --out in", "--originals and --out overlap"),
    ("--originals in --out .", "--originals and --out overlap"),
    ("--originals in --out in/copies", "--originals and --out overlap"),
    ("--originals in --out out", "another worker is using --out"),
  )
  with_site(() => {
    _ = start_command("{work_line} --memory 1M")
    wait(1s)
    expect run_command("work {places} --resizer resize --memory 1M --size a=fit:1x1")
      == CommandResult { exit_code: 1, stderr: "thumbnails: {reason}\n" }
  })
}

// The originals stay as they are, since the watched resizer knows them by their text.
type AddOrDelete = SiteStep
  where it.action is :add | :urgent_add | :delete | :pause, it.picture is not :b | :c

test "in any mix of adds and deletes, the sets on disk are those that the answers tell of" (
  steps: List<AddOrDelete>,
) with scenarios {
  with_site(() => {
    process = start_command("{watched_line} --memory 250000 --timeout 3s --overtakes 1")

    // A pause is as long as a run, so the next request meets its end.
    var site = Site.new(wanted: [], pause: 1s)
    for step in steps { site.act(step, process) }
    process.close_input()
    expect process.wait_for_exit(1h) == 0
    answers = events(process.stdout()).split_text(", ").list()
    var files = List<Text>()
    for picture in [Picture.a, :giant, :tiny] {
      name = picture.name
      last = answers.last_where(answer => answer.ends_with(" {name}"))
      expect (last == "ready {name}") == site.wanted.has(picture)
      if site.wanted.has(picture) { files.push("{name}/icon {name}/large") }
    }

    expect files_in_out() == files.join(" ")
    expect loads().all(((runs, bytes)) => runs <= 4 and bytes <= 250_000)
    expect originals.all(name => read_file("in/{name}") == name)
  })
}

test "updates that need no run don't keep an add or a timeout waiting" with scenarios {
  names = List.filled_by(40, number => "set{number}")
  with_site(() => {
    for name in names { scenarios.write_file("in/{name}", name) }
    _ = run_command("{work_line} --memory 1M", input: names.map(name => add(name)).join(""))
    process = start_command("{large_only_line} --memory 1M --timeout 5s")
    scenarios.set_disk_fault(:slow(100ms))
    process.type_text(names.map(name => update(name)).join("") + add("a") + add("stuck"))
    process.close_input()
    expect process.wait_for_exit(1h) == 0
    answers = events(process.stdout()).split_text(", ").list()
    expect answers.filter(answer => answer.contains("set")).join("")
      == names.map(name => "ready {name}").join("")
    expect answers.has("ready a")
      and answers.has("failed stuck")
      and answers.last() == "ready set39"
  })
}

type RequestOrReplacement = SiteStep
  where it.action is not :add_new | :add_broken, photos.has(it.picture)

test "in any mix of requests and new originals, a last update gives just the wanted copies" (
  steps: List<RequestOrReplacement>,
) with scenarios {
  with_sets_to_move(true, () => {
    process = start_command("{moved_line.replace("--memory 1M", "--memory 130000")} --updates 2")
    var site = Site.new(wanted: photos, pause: 1s)
    for step in steps { site.act(step, process) }
    wait(1m)

    // A wanted upload lacks a set only if it was told to add it again.
    for photo in site.wanted {
      if read_file("out/{photo.name}/large") is not none { continue }
      expect process.stdout().contains(`"upload":"` + photo.name + `","reason":"` + changed_in_add)
      process.type_text(add(photo.name))
    }

    wait(1m)
    for photo in photos { process.type_text(update(photo.name)) }
    process.close_input()
    expect process.wait_for_exit(1m) == 0
    names = photos.filter(photo => site.wanted.has(photo)).map(photo => photo.name)
    expect files_in_out() == names.map(name => "{name}/large {name}/medium").join(" ")
    for name in names { expect read_set(name)?.picture == read_file("in/{name}") }
  })
}

test "a backlog whose originals have all changed is answered in full, and in order" with scenarios {
  count = each(99, 100, 101, 250)
  has_input_ended = each(true, false)
  names = List.filled_by(count, number => "new{number}")
  with_site(() => {
    process = start_command("{work_line} --memory 1M --jobs 1")
    process.type_text(add("a") + names.map(name => add(name)).join(""))
    if has_input_ended { process.close_input() }
    wait(0.5s)
    for name in names { scenarios.write_file("in/{name}", name) }
    wait(5s)
    expect events(process.stdout()) == "ready a, " + names.map(name => "failed {name}").join(", ")
    expect process.exit_code() == if has_input_ended { 0 } else { none }
  })
}

// Puts this many sets on the disk, and gives the requests to delete them.
fn bulk_delete(count: Size) -> List<Text> {
  for number in 0..count { scenarios.write_file("out/old{number}/large", "old") }
  List.filled_by(count, number => delete("old{number}"))
}

test "a bulk delete holds up no timeout, and only the requests behind it" with scenarios {
  with_site(() => {
    deletes = bulk_delete(200).join("")
    process = start_command("{work_line} --memory 1M --timeout 1.5s")
    process.type_text(add("stuck"))
    wait(0.1s)
    scenarios.set_disk_fault(:slow(20ms))
    process.type_text(deletes + urgent(add("a")))
    process.close_input()

    // The run ignores SIGTERM, so it would be killed at 3.5s.
    wait(4.4s)
    expect process.stdout().contains("took too long") and not process.stdout().contains("old199")
    expect process.wait_for_exit(1m) == 0
    expect events(process.stdout()).ends_with("deleted old199, ready a")
    expect files_in_out() == "a/icon a/large"
  })
}

type Filler = finished_set | unknown_name | with_update | with_bad_line

// When each upload that has runs is answered, if `flood` is sent `delay` after them.
fn answer_times(flood: Str, delay: Duration) -> List<Duration> {
  process = start_command("{wider_line} --memory 1M --timeout 1.5s --jobs 1")
  began = Clock.monotonic()
  process.type_text(add("a") + add("stuck") + add("broken") + update("c"))
  wait(delay)
  process.type_text(flood)
  times = ["a", "stuck", "broken", "c"].map(name => {
    while not process.stdout().contains(`"upload":"` + name + `"`) { wait(100ms) }
    Clock.monotonic() - began
  })

  process.signal(:kill)
  _ = process.wait_for_exit(1s)
  times
}

test "whatever floods in, and whenever, each run's answer comes within a second of its usual time"
    with scenarios {
  set_time_limit(120s)
  filler = each(Filler.all)
  delay = each(0s, 0.5s, 3.2s, 5s)
  is_very_slow = each(false, true)
  with_sets(["a", "c"], () => {
    scenarios.set_disk_fault(:slow(if is_very_slow { 10ms } else { 1ms }))
    usual = answer_times("", delay)
    _ = run_command("{work_line} --memory 1M", input: add("c"))  // So its update has a run again.
    flood = match filler {
      :finished_set => bulk_delete(200).join("")
      :unknown_name => delete("none").repeat(1000)
      :with_update => bulk_delete(200).join(update("none"))
      :with_bad_line => bulk_delete(200).join("nonsense\n")
    }

    // Each run waits for a delete or two. Where one takes 100ms, that adds up over the uploads, so
    // each is judged from the answer before it.
    var lateness = 0s
    for at, time in answer_times(flood, delay) {
      expect time <= usual[at] + lateness + 1s
      if is_very_slow { lateness = time - usual[at] }
    }
  })
}
