// These tests run the real main on a simulated machine.
import server/scenarios { CommandResult, main_host, read_file, run_command, start_command, wait }
import ./scenes/helpers/lines {
  add, changed_in_add, delete, events, failed, large_only_line, line_with, moved_line, ready,
  update, urgent, watched_line, wider_line, work_line,
}
import ./scenes/helpers/resizers { Picture, loads }
import ./scenes/helpers/site {
  SetOnDisk, expect_answers, expect_moved_or_as_before, files_in_out, originals, read_set,
  record_file, run_count, with_sets, with_sets_to_move, with_site,
}
import ./scenes/helpers/steps { Action, Site, SiteStep, photos }

test "plan prints each copy's source, cut and memory" with scenarios {
  scenarios.run(main, autostart: false, () => {
    stdout = """
      large: 1600x1200 from 4000x3000+0+0 of the original, 72457216 bytes
      icon: 64x64 from 1200x1200+200+0 of large, 24473600 bytes

      """
    expect run_command("plan 4000x3000 --size icon=crop:64x64 --size large=fit:1600x1600")
      == CommandResult { stdout }
  })
}

test "the estimate follows its options, even for the largest upload" with scenarios {
  scenarios.run(main, autostart: false, () => {
    options = "--size a=fit:10x10 --overhead 1K --bytes-per-pixel 16"
    expect run_command("plan 20x10 {options}").stdout.ends_with(" 5024 bytes\n")
    expect run_command("plan 2147483647x2147483647 {options}").stdout
      .ends_with(" 73786976226118732368 bytes\n")
  })
}

test "a bad command line is refused, with the reason" with scenarios {
  (arguments, reason) = each(
    ("plan 8x8", "--size: is needed at least once"),
    ("plan 8x8 --size a=fit:1x1 --size a=crop:2x2", "--size: has the same name twice"),
    ("plan 8x8 --size a=1x1", "must be like large=fit:1600x1200"),
    ("{work_line} --memory 1M --updates 0", "--updates"),
    ("plan 0x8 --size a=fit:1x1", "must be WIDTHxHEIGHT"),
    ("plan 8x8 --size a=fit:1x1 --overhead lots", "must be a number of bytes"),
  )
  scenarios.run(main, autostart: false, () => {
    refusal = run_command(arguments)
    expect refusal.exit_code == 2 and refusal.stderr.contains(reason)
  })
}

test "on a disk that can't swap folders, a set is replaced only once the new one is whole"
    with scenarios {
  with_site(() => {
    main_host().edit_disk(disk => { disk.supports_swaps = false })
    process = start_command("{work_line} --memory 1M")
    process.type_text(add("a"))
    wait(3s)
    scenarios.write_file("in/a", "new")
    process.type_text(add("a"))
    wait(1.5s)
    expect read_file("out/a/large") == "a > 400x200+0+0 200x100"
    wait(1s)
    expect read_file("out/a/large") == "new > 400x200+0+0 200x100"
    expect events(process.stdout()) == "ready a, ready a" and files_in_out() == "a/icon a/large"
  })
}

test "SIGTERM in the middle of replacing a set without a swap leaves a set" with scenarios {
  delay = 50ms * each(0..=40)
  with_site(() => {
    main_host().edit_disk(disk => { disk.supports_swaps = false })
    process = start_command("{work_line} --memory 1M")
    process.type_text(add("a"))
    wait(3s)
    process.type_text(add("a"))
    wait(1.9s)
    scenarios.set_disk_fault(:slow(100ms), optional: true)
    wait(delay)

    // So the signals reach every call.
    if delay == 2s { expect events(process.stdout()) == "ready a, ready a" }
    process.signal(:term)
    expect process.wait_for_exit(10s) == 143 and files_in_out() == "a/icon a/large"
  })
}

test "a failing disk isn't passed off as ready or as deleted" with scenarios {
  with_site(() => {
    process = start_command("{work_line} --memory 100000")
    process.type_text(add("a") + add("b"))
    wait(3.5s)
    scenarios.set_disk_fault(:error_after(0))
    process.type_text(delete("a"))
    wait(1m)
    expect events(process.stdout()) == "ready a, not_deleted a, failed b"
  })
}

test "SIGTERM stops the runs, removes their drafts and fails no upload" with scenarios {
  with_site(() => {
    process = start_command("{work_line} --memory 200000")
    process.type_text(add("stuck") + add("a") + add("b") + add("c"))
    wait(3.5s)
    process.signal(:term)
    expect process.wait_for_exit(3s) == 143 and process.stderr() == ""
    expect events(process.stdout()) == "ready a" and files_in_out() == "a/icon a/large"
  })
}

test "SIGTERM just as a run ends leaves the backlog alone, and logs nothing" with scenarios {
  with_site(() => {
    process = start_command("{work_line} --memory 100000")
    process.type_text(add("a") + add("b") + add("c") + add("d"))
    wait(1.9s)
    scenarios.set_disk_fault(:slow(100ms))
    wait(0.25s)  // The set of a is being synced.
    process.signal(:term)
    expect process.wait_for_exit(10s) == 143
    expect process.stderr() == ""
  })
}

test "whenever SIGTERM comes, the worker stops quietly, and leaves only whole sets" with scenarios {
  can_swap = each(true, false)
  delay = 100ms * each(0..=30)
  with_site(() => {
    main_host().edit_disk(disk => { disk.supports_swaps = can_swap })
    process = start_command("{work_line} --memory 100000")
    process.type_text(add("a") + add("b"))
    wait(5s)
    process.type_text(add("a") + add("c") + add("d"))
    wait(1.9s)
    scenarios.set_disk_fault(:slow(100ms), optional: true)
    process.type_text(delete("b"))
    wait(delay)

    // So the signals reach every call of the delete, and of replacing a set.
    if delay == 3s {
      expect events(process.stdout()).contains("deleted b, ready a")
    }

    process.signal(:term)
    expect process.wait_for_exit(5s) == 143 and process.stderr() == ""
    expect not process.stdout().contains("reason") and not files_in_out().contains(".work")
    expect read_set("a") == SetOnDisk { picture: "a" }
    for name in ["b", "c", "d"] {
      expect read_set(name) is none or read_set(name) == SetOnDisk { picture: name }
    }
  })
}

test "after a power cut, what was announced is there, and the rest can be sent again"
    with scenarios {
  with_site(() => {
    process = start_command("{work_line} --memory 100000")
    process.type_text(add("a") + add("b"))
    wait(3.5s)
    scenarios.power_loss()
    expect events(process.stdout()) == "ready a"
    expect events(run_command("{work_line} --memory 1M", input: add("b")).stdout) == "ready b"
    expect files_in_out() == "a/icon a/large b/icon b/large"
    expect read_file("out/a/large") == "a > 400x200+0+0 200x100"
  })
}

test "whatever fails, each set is whole or absent, and each answer stays true" with scenarios {
  set_time_limit(120s)
  can_swap = each(true, false)
  with_site(() => {
    main_host().edit_disk(disk => { disk.supports_swaps = can_swap })
    line = "{work_line} --memory 1M"
    expect events(run_command(line, input: add("a") + add("b")).stdout) == "ready a, ready b"
    scenarios.write_file("in/a", "new")
    requests = add("a") + delete("b") + add("c")
    answers = events(simulate(() => run_command(line, input: requests)).stdout)
    scenarios.power_loss()

    expect ["a", "b", "c"].filter_map(name => read_set(name)).all(set => set.sizes == "large icon")
    expect read_set("a")?.picture == "new" or not answers.contains("ready a")
    expect read_set("a") is not none or not can_swap
    expect read_set("b") is none or not answers.split_text(", ").has("deleted b")
    expect read_set("c")?.picture == "c" or not answers.contains("ready c")

    // Sending it all again finishes the work.
    expect events(run_command(line, input: requests).stdout) == "deleted b, ready a, ready c"
    expect files_in_out() == "a/icon a/large c/icon c/large"
    expect read_set("a") == SetOnDisk { picture: "new" }
  })
}

test "an earlier worker's drafts aren't taken for copies" with scenarios {
  with_site(() => {
    for name in ["large", "icon"] { scenarios.write_file("out/.work/blank/0/{name}", "stale") }
    ran = run_command("{work_line} --memory 1M", input: add("blank"))
    expect events(ran.stdout) == "failed blank" and files_in_out() == ""
  })
}

test "--out may be written with a dot or a slash at its end" with scenarios {
  out = each("out/.", "./out/.", "out/", "out/./")
  is_there = each(true, false)
  with_site(() => {
    if is_there { scenarios.write_file("out/a/large", "earlier") }
    line = work_line.replace("--out out", "--out {out}")
    ran = run_command("{line} --memory 1M", input: add("a") + add("b") + delete("b"))
    expect events(ran.stdout) == "deleted b, ready a" and files_in_out() == "a/icon a/large"
  })
}

test "the worker refuses folders that are missing, overlap or are in use" with scenarios {
  (places, reason) = each(
    ("--originals typo --out other", "--originals isn't a folder"),
    ("--originals in --out in", "--originals and --out overlap"),
    ("--originals in --out .", "--originals and --out overlap"),
    ("--originals in --out in/copies", "--originals and --out overlap"),
    ("--originals in --out out", "another worker is using --out"),
  )
  with_site(() => {
    _ = start_command("{work_line} --memory 1M")
    wait(1s)
    expect run_command("work {places} --resizer resize --memory 1M --size a=fit:1x1")
      == CommandResult { exit_code: 1, stderr: "thumbnails: {reason}\n" }
  })
}

test "the worker stops its runs and exits if nobody reads its answers any more" with scenarios {
  with_site(() => {
    process = start_command("{work_line} --memory 1M")
    process.close_output()
    process.type_text(add("a") + add("stuck"))
    expect process.wait_for_exit(5s) == 1 and files_in_out() == "a/icon a/large"
  })
}

// The originals stay as they are, since the watched resizer knows them by their text.
type AddOrDelete = SiteStep
  where it.action is :add | :urgent_add | :delete | :pause, it.picture is not :b | :c

test "in any mix of adds and deletes, the sets on disk are those that the answers tell of" (
  steps: List<AddOrDelete>,
) with scenarios {
  with_site(() => {
    process = start_command("{watched_line} --memory 250000 --timeout 3s --overtakes 1")

    // A pause is as long as a run, so the next request meets its end.
    var site = Site.new(wanted: [], pause: 1s)
    for step in steps { site.act(step, process) }
    process.close_input()
    expect process.wait_for_exit(1h) == 0
    answers = events(process.stdout()).split_text(", ").list()
    var files = List<Text>()
    for picture in [Picture.a, :giant, :tiny] {
      name = picture.name
      last = answers.last_where(answer => answer.ends_with(" {name}"))
      expect (last == "ready {name}") == site.wanted.has(picture)
      if site.wanted.has(picture) { files.push("{name}/icon {name}/large") }
    }

    expect files_in_out() == files.join(" ")
    expect loads().all(((runs, bytes)) => runs <= 4 and bytes <= 250_000)
    expect originals.all(name => read_file("in/{name}") == name)
  })
}

test "an update makes just the missing copy, from a kept one and within a small budget"
    with scenarios {
  with_sets(["a"], () => {
    scenarios.write_file("out/a/large", "as it was")
    stdout = `{"event":"ready","upload":"a","copies":[{"file":"large","width":200,"height":100},`
      + `{"file":"medium","width":100,"height":50},{"file":"icon","width":10,"height":10}],`
      + `"kept":["large","icon"]}`
      + "\n"
    expect run_command("{wider_line} --memory 25000", input: update("a"))
      == CommandResult { stdout }
    expect read_file("out/a/large") == "as it was"
    expect read_file("out/a/medium") == "as it was > 200x100+0+0 100x50"
    expect files_in_out() == "a/icon a/large a/medium" and run_count() == 3
  })
}

test "with nothing to make, nothing runs, and a set is replaced only to drop a copy"
    with scenarios {
  with_sets(["a"], () => {
    // A set that was published again would lose this space.
    marked = " " + (read_file("out/a/{record_file}") else panic("there's no record"))
    scenarios.write_file("out/a/{record_file}", marked)
    ran = run_command("{work_line} --memory 0", input: update("a"))
    expect ran.stdout.ends_with(`"kept":["large","icon"]}` + "\n")
    expect read_file("out/a/{record_file}") == marked

    dropped = run_command("{large_only_line} --memory 0", input: update("a"))
    expect dropped.stdout.ends_with(`"kept":["large"]}` + "\n")
    expect files_in_out() == "a/large" and run_count() == 2
  })
}

test "an update makes every copy again if it can't trust the set, and the next one trusts it"
    with scenarios {
  (path, text) = each(("in/a", "new"), ("out/a/{record_file}", ""), ("out/a/large.cache", "left"))
  with_sets(["a"], () => {
    scenarios.write_file(path, text)
    line = "{work_line} --memory 1M"
    expect run_command(line, input: update("a")).stdout.contains(`"kept":[]`)
    expect read_set("a")?.picture == read_file("in/a") and files_in_out() == "a/icon a/large"
    expect run_command(line, input: update("a")).stdout.contains(`"kept":["large","icon"]`)
  })
}

test "an update that fails leaves the earlier set, and none creates one" with scenarios {
  (request, memory, reason) = each(
    (update("b"), 100_000, "it has no set to update"),
    (update("a"), 24_999, "a copy needs 25000 bytes, and the budget is 24999"),
    (update("a"), 25_000, "medium: the resizer exited with 3"),
  )
  with_sets(["a"], () => {
    scenarios.write_file("out/a/large", "broken")
    ran = run_command("{wider_line} --memory {memory}", input: request)
    expect events(ran.stdout).starts_with("failed") and ran.stdout.contains(reason)
    expect files_in_out() == "a/icon a/large" and read_file("out/a/large") == "broken"
  })
}

test "an update is refused while its name is in progress, and gives way to an add or a delete"
    with scenarios {
  (first, second, expected, files) = each(
    (add("a"), update("a"), "refused, ready a", "a/icon a/large a/medium"),
    (update("a"), update("a"), "refused, ready a", "a/icon a/large a/medium"),
    (update("a"), add("a"), "ready a", "a/icon a/large a/medium"),
    (update("a"), add("a", 4000, 2000), "failed a", "a/icon a/large"),
    (update("a"), delete("a") + update("a"), "deleted a, failed a", ""),
  )
  delay = each(0s, 0.5s)
  with_sets(["a"], () => {
    process = start_command("{wider_line} --memory 1M")
    process.type_text(first)
    wait(delay)
    process.type_text(second)
    wait(1m)
    expect events(process.stdout()) == expected and files_in_out() == files
    expect process.stdout().contains("kept") == (first == second)
  })
}

test "an update fails if its original changes, and starts no run after that" with scenarios {
  // The update waits for two runs that fail, and from 2s on has two runs of its own.
  (delay, runs) = each((0.5s, 0), (2.5s, 1), (3.5s, 2))
  with_sets(["a"], () => {
    expect events(run_command("{large_only_line} --memory 1M", input: update("a")).stdout)
      == "ready a"
    process = start_command("{wider_line} --memory 1M --jobs 1")
    process.type_text(add("blank") + add("broken") + update("a"))
    wait(delay)
    scenarios.write_file("in/a", "new")
    wait(1m)
    expect process.stdout()
      .ends_with(`"upload":"a","reason":"its original changed during the update"}` + "\n")
    expect run_count() == 4 + runs and files_in_out() == "a/large"
  })
}

test "updates beyond the limit are held in order, and an add goes ahead of those" with scenarios {
  (limit, order) = each(
    (1, "ready c, ready giant, ready a, ready d, ready b"),
    (2, "ready c, ready a, ready giant, ready d, ready b"),
    (4, "ready c, ready a, ready d, ready b, ready giant"),
  )
  with_sets(["a", "b", "c", "d"], () => {
    input = ["c", "a", "d", "b"].map(name => update(name)).join("") + add("giant")
    ran = run_command("{wider_line} --memory 1M --jobs 1 --updates {limit}", input: input)
    expect ran.exit_code == 0 and events(ran.stdout) == order
  })
}

test "a held update is in progress, and once it's canceled it never begins" with scenarios {
  (request, expected) = each(
    (update("b"), "refused, ready a, ready b, ready c"),
    (add("b"), "ready a, ready b, ready c"),
    (delete("b"), "deleted b, ready a, ready c"),
    (delete("b") + update("b"), "deleted b, ready a, ready c, failed b"),
    (delete("a"), "deleted a, ready b, ready c"),
  )
  with_sets(["a", "b", "c"], () => {
    input = update("a") + update("b") + update("c") + request
    ran = run_command("{wider_line} --memory 1M --jobs 1 --updates 1", input: input)
    expect events(ran.stdout) == expected
  })
}

test "a held update looks at its original only when it begins" with scenarios {
  with_sets(["a", "b"], () => {
    process = start_command("{wider_line} --memory 1M --updates 1")
    process.type_text(update("a") + update("b"))
    wait(0.5s)
    scenarios.write_file("in/b", "new")
    wait(4s)
    expect events(process.stdout()) == "ready a, ready b"
    expect read_file("out/b/large") == "new > 400x200+0+0 200x100"
  })
}

test "an update that fails as its run is to start makes room for the next" with scenarios {
  with_sets(["a", "b"], () => {
    process = start_command("{wider_line} --memory 1M --jobs 1 --updates 1")
    process.type_text(add("blank") + update("a") + update("b"))
    wait(0.5s)
    scenarios.write_file("in/a", "new")
    wait(2s)
    expect events(process.stdout()) == "failed blank, failed a, ready b"
  })
}

test "updates that need no run don't keep an add or a timeout waiting" with scenarios {
  names = List.filled_by(40, number => "set{number}")
  with_site(() => {
    for name in names { scenarios.write_file("in/{name}", name) }
    _ = run_command("{work_line} --memory 1M", input: names.map(name => add(name)).join(""))
    process = start_command("{large_only_line} --memory 1M --timeout 5s")
    scenarios.set_disk_fault(:slow(100ms))
    process.type_text(names.map(name => update(name)).join("") + add("a") + add("stuck"))
    process.close_input()
    expect process.wait_for_exit(1h) == 0
    answers = events(process.stdout()).split_text(", ").list()
    expect answers.filter(answer => answer.contains("set")).join("")
      == names.map(name => "ready {name}").join("")
    expect answers.has("ready a")
      and answers.has("failed stuck")
      and answers.last() == "ready set39"
  })
}

test "one site's sets follow its sizes through eight workers" with scenarios {
  a = update("a.jpg", 4000, 3000)
  b = update("b.jpg", 3000, 4000)
  fits = "large=fit:1600x1600 medium=fit:800x800 small=fit:400x400"
  a_fits = "large:1600x1200 medium:800x600 small:400x300"
  a_with_banner = "large:1600x1200 medium:800x600 banner:1200x300 small:400x300"
  c_fits = "large:300x200 medium:300x200 small:300x200"
  with_site(() => {
    for name in ["a", "b", "c"] { scenarios.write_file("in/{name}.jpg", name) }
    expect_answers(
      "--memory 1G",
      "large=fit:1600x1600 small=fit:400x400 square=crop:200x200",
      [add("a.jpg", 4000, 3000), add("b.jpg", 3000, 4000)],
      [
        ready("a", "large:1600x1200 small:400x300 square:200x200"),
        ready("b", "large:1200x1600 small:300x400 square:200x200"),
      ],
    )
    expect_answers(
      "--memory 1G --updates 1",
      fits,
      [a, b, add("c.jpg", 300, 200)],
      [
        ready("a", a_fits, "large small"),
        ready("c", c_fits),
        ready("b", "large:1200x1600 medium:600x800 small:300x400", "large small"),
      ],
    )

    runs = run_count()
    expect_answers(
      "--memory 1G --updates 1",
      fits,
      [a, update("none.jpg", 640, 480)],
      [ready("a", a_fits, "large medium small"), failed("none", "it has no set to update")],
    )
    expect run_count() == runs

    expect_answers(
      "--memory 32M --updates 1",
      "large=fit:2000x2000 medium=fit:800x800 small=fit:400x400 icon=crop:64x64",
      [a, update("c.jpg", 300, 200)],
      [
        failed("a", "a copy needs 76777216 bytes, and the budget is 33554432"),
        ready("c", "{c_fits} icon:64x64", "large medium small"),
      ],
    )
    expect_answers(
      "--memory 32M",
      "{fits} banner=crop:1200x300",
      [a],
      [ready("a", a_with_banner, "large medium small")],
    )

    scenarios.write_file("in/a.jpg", "another picture")
    expect_answers(
      "--memory 1G --updates 1",
      "{fits} banner=crop:1200x300",
      [a, update("c.jpg", 200, 300)],
      [
        ready("a", a_with_banner, ""),
        ready("c", "large:200x300 medium:200x300 small:200x300 banner:200x50", ""),
      ],
    )

    two = "large=fit:1600x1600 icon=crop:64x64"
    refusal = `{"event":"refused","line":2,"reason":"a.jpg is already in progress"}` + "\n"
    expect_answers(
      "--memory 1G",
      two,
      [a, a, add("a.jpg", 4000, 3000)],
      [refusal, ready("a", "large:1600x1200 icon:64x64")],
    )
    expect_answers(
      "--memory 1G",
      two,
      [b, delete("b.jpg"), b],
      [`{"event":"deleted","upload":"b.jpg"}` + "\n", failed("b", "it has no set to update")],
    )
  })
}

test "whatever fails in an update, its set is the earlier one or the new one" with scenarios {
  set_time_limit(120s)
  can_swap = each(true, false)
  with_sets_to_move(can_swap, () => {
    requests = update("a") + update("b") + update("c")
    answers = events(simulate(() => run_command(moved_line, input: requests)).stdout)
    scenarios.power_loss()
    _ = run_command(moved_line)  // This clears .work.
    expect_moved_or_as_before(answers, may_be_lost: not can_swap)

    // Sending it all again finishes the work, and brings no lost set back.
    left = ["a", "b", "c"].filter(name => read_set(name) is not none)
    _ = run_command(moved_line, input: requests)
    expect files_in_out() == left.map(name => "{name}/large {name}/medium").join(" ")
  })
}

test "whichever file call fails in an update, it's answered, and a delete leaves no file"
    with scenarios {
  set_time_limit(120s)
  can_swap = each(true, false)
  is_deleted = each(true, false)
  calls = each(0..=450)
  with_sets_to_move(can_swap, () => {
    process = start_command("{moved_line} --updates 1")
    wait(1s)
    main_host().edit_disk(disk => { disk.failing_calls = [calls] })
    process.type_text(update("a") + update("b") + update("c"))
    wait(5s)

    // So the faults reach every call.
    unused = main_host().edit_disk(disk => replace(edit disk.failing_calls, []))
    if calls == 450 { expect not unused.is_empty() }
    expect process.stdout().lines().size == 3
    if is_deleted {
      process.type_text(delete("a") + delete("b") + delete("c"))
      wait(1s)
      expect files_in_out() == ""
    } else {
      process.close_input()
      expect process.wait_for_exit(1s) == 0
      expect_moved_or_as_before(events(process.stdout()), may_be_lost: false)
    }
  })
}

test "after an outage at any moment, a name has a whole set just if it isn't said to be gone"
    with scenarios {
  set_time_limit(120s)
  request = each(add("b"), update("b"))
  changes = each(0..=50)
  length = each(2, 999)
  with_sets_to_move(false, () => {
    process = start_command(moved_line)
    wait(1s)
    main_host().edit_disk(disk => {
      disk.failing_changes = [changes] + List.filled(length - 1, 0)
    })

    process.type_text(request)
    wait(5s)

    // So the outages reach every change.
    unused = main_host().edit_disk(disk => replace(edit disk.failing_changes, []))
    if changes == 50 { expect unused.size == length }
    process.close_input()
    expect process.wait_for_exit(1s) == 0
    is_gone = process.stdout().contains(`"reason":"its earlier set is gone`)
    expect is_gone == (read_set("b") is none)
    expect_moved_or_as_before(events(process.stdout()), may_be_lost: is_gone)
  })
}

test "whenever SIGTERM comes, updates stop quietly, and leave whole sets" with scenarios {
  can_swap = each(true, false)
  delay = 100ms * each(0..=60)
  with_sets_to_move(can_swap, () => {
    process = start_command("{moved_line} --updates 1")
    wait(1s)
    scenarios.set_disk_fault(:slow(100ms), optional: true)
    process.type_text(update("a") + update("b") + update("c"))
    wait(delay)

    // So the signals reach every call.
    if delay == 6s {
      expect events(process.stdout()) == "ready a, ready b, ready c"
    }

    process.signal(:term)
    expect process.wait_for_exit(5s) == 143 and process.stderr() == ""
    expect not process.stdout().contains("reason") and not files_in_out().contains(".work")
    expect_moved_or_as_before(events(process.stdout()), may_be_lost: false)
  })
}

type RequestOrReplacement = SiteStep
  where it.action is not :add_new | :add_broken, photos.has(it.picture)

test "in any mix of requests and new originals, a last update gives just the wanted copies" (
  steps: List<RequestOrReplacement>,
) with scenarios {
  with_sets_to_move(true, () => {
    process = start_command("{moved_line.replace("--memory 1M", "--memory 130000")} --updates 2")
    var site = Site.new(wanted: photos, pause: 1s)
    for step in steps { site.act(step, process) }
    wait(1m)

    // A wanted upload lacks a set only if it was told to add it again.
    for photo in site.wanted {
      if read_file("out/{photo.name}/large") is not none { continue }
      expect process.stdout().contains(`"upload":"` + photo.name + `","reason":"` + changed_in_add)
      process.type_text(add(photo.name))
    }

    wait(1m)
    for photo in photos { process.type_text(update(photo.name)) }
    process.close_input()
    expect process.wait_for_exit(1m) == 0
    names = photos.filter(photo => site.wanted.has(photo)).map(photo => photo.name)
    expect files_in_out() == names.map(name => "{name}/large {name}/medium").join(" ")
    for name in names { expect read_set(name)?.picture == read_file("in/{name}") }
  })
}

test "an urgent upload goes first, with the same copies and the same answer" with scenarios {
  with_site(() => {
    line = "{work_line} --memory 1M --jobs 1"
    plain = run_command(line, input: add("a") + add("b")).stdout.lines().map(answer => "{answer}\n")
    files = ["large", "icon", record_file]
    before = files.map(file => read_file("out/b/{file}") else panic("a file is missing"))
    expect run_command(line, input: delete("b") + add("a") + urgent(add("b"))).stdout
      .ends_with(plain[1] + plain[0])
    expect files.filter_map(file => read_file("out/b/{file}")) == before
  })
}

test "an urgent upload waits for a run that has started, and doesn't stop it" with scenarios {
  limit = each("--memory 1M --jobs 1", "--memory 100000")
  with_site(() => {
    process = start_command("{work_line} {limit}")
    process.type_text(add("a") + add("b"))
    wait(0.5s)
    process.type_text(urgent(add("c")))
    wait(2.4s)
    expect process.stdout() == "" and files_in_out() == ".work/0/large .work/2/large"
    wait(1m)
    expect events(process.stdout()) == "ready c, ready a, ready b" and run_count() == 6
  })
}

test "urgent uploads pass a waiting one only as often as any may" with scenarios {
  (overtakes, order) = each(
    (0, "ready a, ready b, ready c, ready d"),
    (2, "ready c, ready a, ready b, ready d"),
    (3, "ready c, ready a, ready b, ready d"),
    (4, "ready c, ready d, ready a, ready b"),
  )
  with_site(() => {
    input = add("a") + add("b") + urgent(add("c")) + urgent(add("d"))
    ran = run_command("{work_line} --memory 1M --jobs 1 --overtakes {overtakes}", input: input)
    expect events(ran.stdout) == order
  })
}

test "only an add is urgent, and only by its own mark" with scenarios {
  (requests, expected) = each(
    (urgent(add("b"), "false"), "ready a, ready b"),
    (urgent(add("b"), `"yes"`), "refused, ready a"),
    (urgent(update("b")), "ready a, ready b"),
    (update("b") + urgent(add("b"), "1"), "refused, ready a, ready b"),
    (update("b") + urgent(add("b")), "ready b, ready a"),
    (add("b") + urgent(add("b")), "refused, ready a, ready b"),
    (urgent(add("b")) + add("b"), "refused, ready b, ready a"),
    (urgent(add("b")) + delete("b") + add("b"), "deleted b, ready a, ready b"),
    (urgent(add("b", 4000, 2000)) + add("b"), "failed b, ready a, ready b"),
  )
  with_sets(["b"], () => {
    ran = run_command("{wider_line} --memory 1M --jobs 1", input: add("a") + requests)
    expect events(ran.stdout) == expected
  })
}

test "the mark ends with its add's answer" with scenarios {
  with_site(() => {
    process = start_command("{work_line} --memory 1M --jobs 1")
    for request in [urgent(add("b")), add("b")] {
      process.type_text(add("a") + request)
      wait(1m)
    }

    expect events(process.stdout()) == "ready b, ready a, ready a, ready b"
  })
}

test "one site marks uploads urgent through six workers" with scenarios {
  two = "large=fit:1600x1600 icon=crop:64x64"
  a = add("a.jpg", 4000, 3000)
  b = add("b.jpg", 3000, 4000)
  me = add("me.jpg", 640, 480)
  a_ready = ready("a", "large:1600x1200 icon:64x64")
  b_ready = ready("b", "large:1200x1600 icon:64x64")
  me_ready = ready("me", "large:640x480 icon:64x64")
  with_site(() => {
    for name in ["a", "b", "c", "d", "me", "big"] { scenarios.write_file("in/{name}.jpg", name) }
    scenarios.write_file("in/bad.jpg", "broken")
    expect_answers("--memory 1G", two, [a, b, urgent(me)], [me_ready, a_ready, b_ready])
    expect_answers(
      "--memory 1G",
      "{two} medium=fit:800x800 small=fit:400x400",
      [update("a.jpg", 4000, 3000), urgent(update("b.jpg", 3000, 4000)), urgent(me)],
      [
        ready("me", "large:640x480 medium:640x480 small:400x300 icon:64x64"),
        ready("a", "large:1600x1200 medium:800x600 small:400x300 icon:64x64", "large icon"),
        ready("b", "large:1200x1600 medium:600x800 small:300x400 icon:64x64", "large icon"),
      ],
    )
    expect_answers(
      "--memory 1G",
      two,
      [a, urgent(b), urgent(add("c.jpg", 2000, 2000), "false"), urgent(add("d.jpg", 1920, 1080))],
      [
        b_ready,
        ready("d", "large:1600x900 icon:64x64"),
        a_ready,
        ready("c", "large:1600x1600 icon:64x64"),
      ],
    )

    refusal = `{"event":"refused","line":3,"reason":"b.jpg is already in progress"}` + "\n"
    expect_answers("--memory 1G", two, [a, b, urgent(b)], [refusal, a_ready, b_ready])
    expect_answers(
      "--memory 1G",
      two,
      [a, urgent(me), urgent(delete("me.jpg"), `"yes"`), me],
      [`{"event":"deleted","upload":"me.jpg"}` + "\n", a_ready, me_ready],
    )
    expect_answers(
      "--memory 1G",
      two,
      [a, urgent(add("big.jpg", 40000, 9000)), urgent(add("bad.jpg", 800, 600)), urgent(me)],
      [
        failed("big", "a copy needs 1459081216 bytes, and the budget is 1073741824"),
        failed("bad", "large.jpg: the resizer exited with 3"),
        me_ready,
        a_ready,
      ],
    )
  })
}

const crops = "wide=crop:300x100 tall=crop:100x300"

// Like expect_answers, but an original is replaced in the middle of the first run.
fn expect_answers_if_replaced(name: Str, sizes: Str, requests: [Text], answers: [Text]) {
  process = start_command(line_with("--memory 1G", sizes))
  process.type_text(requests.join(""))
  process.close_input()
  wait(0.5s)
  scenarios.write_file("in/{name}", "{read_file("in/{name}") else ""} replaced")
  expect process.wait_for_exit(1m) == 0 and process.stdout() == answers.join("")
}

test "an add whose original is replaced fails, leaves any earlier set and can be sent again"
    with scenarios {
  me = add("me.jpg", 4000, 3000)
  again = update("me.jpg", 4000, 3000)
  both = "wide:300x100 tall:100x300"
  with_site(() => {
    scenarios.write_file("in/me.jpg", "me")
    expect_answers_if_replaced("me.jpg", crops, [me], [failed("me", changed_in_add)])
    expect_answers("--memory 1G", crops, [again], [failed("me", "it has no set to update")])
    expect_answers("--memory 1G", crops, [me], [ready("me", both)])

    large = "large=fit:1600x1600"
    expect_answers_if_replaced("me.jpg", large, [urgent(me)], [failed("me", changed_in_add)])
    expect files_in_out() == "me.jpg/tall.jpg me.jpg/wide.jpg"
    expect_answers("--memory 1G", crops, [again], [ready("me", both, "")])
  })
}

test "a waiting add fails without a run if its original is replaced or appears" with scenarios {
  was_there = each(true, false)
  with_site(() => {
    for name in ["a", "c"] { scenarios.write_file("in/{name}.jpg", name) }
    if was_there { scenarios.write_file("in/b.jpg", "b") }
    expect_answers_if_replaced(
      "b.jpg",
      "large=fit:1600x1600",
      [add("a.jpg", 4000, 3000), add("b.jpg", 4000, 3000), add("c.jpg", 640, 480)],
      [ready("a", "large:1600x1200"), failed("b", changed_in_add), ready("c", "large:640x480")],
    )
    expect run_count() == 2
  })
}

test "a backlog whose originals have all changed is answered in full, and in order" with scenarios {
  count = each(99, 100, 101, 250)
  has_input_ended = each(true, false)
  names = List.filled_by(count, number => "new{number}")
  with_site(() => {
    process = start_command("{work_line} --memory 1M --jobs 1")
    process.type_text(add("a") + names.map(name => add(name)).join(""))
    if has_input_ended { process.close_input() }
    wait(0.5s)
    for name in names { scenarios.write_file("in/{name}", name) }
    wait(5s)
    expect events(process.stdout()) == "ready a, " + names.map(name => "failed {name}").join(", ")
    expect process.exit_code() == if has_input_ended { 0 } else { none }
  })
}

test "an original that's missing throughout shows up as a failed run" with scenarios {
  with_site(() => {
    expect_answers(
      "--memory 1G",
      "large=fit:1600x1600",
      [add("none.jpg", 4000, 3000)],
      [failed("none", "large.jpg: the resizer exited with 1")],
    )
  })
}

// What README.md says to send for an upload after a restart.
fn Site.follow_advice(self, photo: Picture, output: Str) -> Text {
  name = photo.name
  requests = @sent.filter(sent => sent.picture == photo).map(sent => sent.line)
  answers = @events_for(photo, output)
  if answers.size == requests.size { return "" }

  var again = ""
  deletes = requests.count(line => line == delete(name))
  if answers.count(event => event.ends_with("deleted")) < deletes { again += delete(name) }
  if @wanted.has(photo) {
    again += if requests.all(line => line == update(name)) { update(name) } else { add(name) }
  }

  again
}

type Stop = sigterm | sigkill | power_cut

// This site sends an add whenever it replaces an original, and marks none as urgent.
type RequestOrPause = SiteStep where it.action is not :urgent_add | :replace, photos.has(it.picture)

fn steps_for_a(actions: [Action]) -> List<RequestOrPause> {
  actions.map(action => SiteStep { action, picture: :a })
}

// The disk is slow, so that a stop may come in the middle of a delete, or of publishing a set.
fn expect_advice_to_be_safe(steps: [RequestOrPause], stop: Stop, delay: Duration, can_swap: Bool) {
  with_sets_to_move(can_swap, () => {
    var site = Site.new(wanted: photos, pause: 0.5s), deleted_pictures = Set<Text>()
    worker = start_command("{moved_line} --updates 1")
    wait(1s)
    scenarios.set_disk_fault(:slow(50ms), optional: true)
    for step in steps {
      name = step.picture.name
      if step.action is :delete {
        for picture in [read_set(name)?.picture, read_file("in/{name}")] {
          if picture is some(text) { deleted_pictures.add(text) }
        }
      }

      // A deleted picture is never uploaded again.
      needs_new_picture = step.action is :add and not site.wanted.has(step.picture)
      site.act(if needs_new_picture { SiteStep { ..step, action: :add_new } } else { step }, worker)
    }

    wait(delay)
    match stop {
      :sigterm => worker.signal(:term)
      :sigkill => worker.signal(:kill)
      :power_cut => scenarios.power_loss()
    }

    expect worker.wait_for_exit(10s) is not none
    scenarios.set_disk_fault(:ok)
    requests = photos.map(photo => site.follow_advice(photo, worker.stdout())).join("")
    output = run_command(moved_line, input: requests).stdout

    for photo in photos {
      // As at any time, the site adds again a wanted upload that it's told has failed.
      last = events(output)
          .split_text(", ")
          .list()
          .last_where(event => event.ends_with(" {photo.name}"))
        else site.events_for(photo, worker.stdout()).last()
        else ""
      if site.wanted.has(photo) and last.starts_with("failed") {
        _ = run_command(moved_line, input: add(photo.name))
      }

      original = read_file("in/{photo.name}")
      set = read_set(photo.name)
      if not site.wanted.has(photo) {
        expect set is none
      } else if original != "broken" {
        expect set is some(found) and found.picture == original and found.sizes.starts_with("large")
      }

      expect not deleted_pictures.has(set?.picture else "no set")
    }
  })
}

test "whenever the worker stops, the advice for a restart brings back no deleted upload"
    with scenarios {
  steps = steps_for_a([:add_new, :pause, :delete])
  expect_advice_to_be_safe(steps, each(Stop.all), 50ms * each(0..=12), can_swap: true)
}

test "whenever the worker stops, the advice for a restart loses no upload that was added twice"
    with scenarios {
  steps = steps_for_a([:add_new, :add])
  expect_advice_to_be_safe(steps, each(Stop.all), 100ms * each(0..=35), each(true, false))
}

test "after any three requests for an upload, the advice for a restart is safe" with scenarios {
  set_time_limit(120s)
  kinds: List<Action> = [:add_new, :add_broken, :update, :delete]
  steps = steps_for_a([each(kinds), each(kinds), each(kinds)])
  expect_advice_to_be_safe(steps, :sigkill, 250ms * each(0..=12), can_swap: false)
}

test "after any mix of requests and any stop, the advice for a restart is safe" (
  steps: List<RequestOrPause>,
  stop: Stop,
  moment: u8,
  can_swap: Bool,
) with scenarios {
  set_time_limit(120s)
  expect_advice_to_be_safe(steps, stop, 15ms * Int(moment), can_swap)
}

// Puts this many sets on the disk, and gives the requests to delete them.
fn bulk_delete(count: Size) -> List<Text> {
  for number in 0..count { scenarios.write_file("out/old{number}/large", "old") }
  List.filled_by(count, number => delete("old{number}"))
}

test "a bulk delete holds up no timeout, and only the requests behind it" with scenarios {
  with_site(() => {
    deletes = bulk_delete(200).join("")
    process = start_command("{work_line} --memory 1M --timeout 1.5s")
    process.type_text(add("stuck"))
    wait(0.1s)
    scenarios.set_disk_fault(:slow(20ms))
    process.type_text(deletes + urgent(add("a")))
    process.close_input()

    // The run ignores SIGTERM, so it would be killed at 3.5s.
    wait(4.4s)
    expect process.stdout().contains("took too long") and not process.stdout().contains("old199")
    expect process.wait_for_exit(1m) == 0
    expect events(process.stdout()).ends_with("deleted old199, ready a")
    expect files_in_out() == "a/icon a/large"
  })
}

type Filler = finished_set | unknown_name | with_update | with_bad_line

// When each upload that has runs is answered, if `flood` is sent `delay` after them.
fn answer_times(flood: Str, delay: Duration) -> List<Duration> {
  process = start_command("{wider_line} --memory 1M --timeout 1.5s --jobs 1")
  began = Clock.monotonic()
  process.type_text(add("a") + add("stuck") + add("broken") + update("c"))
  wait(delay)
  process.type_text(flood)
  times = ["a", "stuck", "broken", "c"].map(name => {
    while not process.stdout().contains(`"upload":"` + name + `"`) { wait(100ms) }
    Clock.monotonic() - began
  })

  process.signal(:kill)
  _ = process.wait_for_exit(1s)
  times
}

test "whatever floods in, and whenever, each run's answer comes within a second of its usual time"
    with scenarios {
  set_time_limit(120s)
  filler = each(Filler.all)
  delay = each(0s, 0.5s, 3.2s, 5s)
  is_very_slow = each(false, true)
  with_sets(["a", "c"], () => {
    scenarios.set_disk_fault(:slow(if is_very_slow { 10ms } else { 1ms }))
    usual = answer_times("", delay)
    _ = run_command("{work_line} --memory 1M", input: add("c"))  // So its update has a run again.
    flood = match filler {
      :finished_set => bulk_delete(200).join("")
      :unknown_name => delete("none").repeat(1000)
      :with_update => bulk_delete(200).join(update("none"))
      :with_bad_line => bulk_delete(200).join("nonsense\n")
    }

    // Each run waits for a delete or two. Where one takes 100ms, that adds up over the uploads, so
    // each is judged from the answer before it.
    var lateness = 0s
    for at, time in answer_times(flood, delay) {
      expect time <= usual[at] + lateness + 1s
      if is_very_slow { lateness = time - usual[at] }
    }
  })
}
