// An update makes just the copies that a set lacks, and only so many are under way at once.
import server/scenarios { CommandResult, read_file, run_command, start_command, wait }
import ./helpers/lines {
  add, delete, deleted, events, failed, large_only_line, ready, refused, two_sizes, update,
  wider_line, work_line,
}
import ./helpers/site {
  expect_answers, files_in_out, read_set, record_file, run_count, with_sets, with_site,
}

test "an update makes just the missing copy, from a kept one and within a small budget"
    with scenarios {
  with_sets(["a"], () => {
    scenarios.write_file("out/a/large", "as it was")
    stdout = `{"event":"ready","upload":"a","copies":[{"file":"large","width":200,"height":100},`
      + `{"file":"medium","width":100,"height":50},{"file":"icon","width":10,"height":10}],`
      + `"kept":["large","icon"]}`
      + "\n"
    expect run_command("{wider_line} --memory 25000", input: update("a"))
      == CommandResult { stdout }
    expect read_file("out/a/large") == "as it was"
    expect read_file("out/a/medium") == "as it was > 200x100+0+0 100x50"
    expect files_in_out() == "a/icon a/large a/medium" and run_count() == 3
  })
}

test "with nothing to make, nothing runs, and a set is replaced only to drop a copy"
    with scenarios {
  with_sets(["a"], () => {
    // A set that was published again would lose this space.
    marked = " " + (read_file("out/a/{record_file}") else panic("there's no record"))
    scenarios.write_file("out/a/{record_file}", marked)
    ran = run_command("{work_line} --memory 0", input: update("a"))
    expect ran.stdout.ends_with(`"kept":["large","icon"]}` + "\n")
    expect read_file("out/a/{record_file}") == marked

    dropped = run_command("{large_only_line} --memory 0", input: update("a"))
    expect dropped.stdout.ends_with(`"kept":["large"]}` + "\n")
    expect files_in_out() == "a/large" and run_count() == 2
  })
}

test "an update makes every copy again if it can't trust the set, and the next one trusts it"
    with scenarios {
  (path, text) = each(("in/a", "new"), ("out/a/{record_file}", ""), ("out/a/large.cache", "left"))
  with_sets(["a"], () => {
    scenarios.write_file(path, text)
    line = "{work_line} --memory 1M"
    expect run_command(line, input: update("a")).stdout.contains(`"kept":[]`)
    expect read_set("a")?.picture == read_file("in/a") and files_in_out() == "a/icon a/large"
    expect run_command(line, input: update("a")).stdout.contains(`"kept":["large","icon"]`)
  })
}

test "a resizer's other files are published with a set, and its update then keeps nothing"
    with scenarios {
  wide = "large:1600x1200 icon:64x64"
  tall = "large:1200x1600 icon:64x64"
  with_site(() => {
    for name in ["a", "untidy"] { scenarios.write_file("in/{name}.jpg", name) }
    expect_answers(
      "--memory 1G",
      two_sizes,
      [add("a.jpg", 4000, 3000), add("untidy.jpg", 3000, 4000)],
      [ready("a", wide), ready("untidy", tall)],
    )
    expect read_file("out/untidy.jpg/large.jpg.cache") == "x"
    expect_answers(
      "--memory 1G",
      two_sizes,
      [update("a.jpg", 4000, 3000), update("untidy.jpg", 3000, 4000)],
      [ready("a", wide, "large icon"), ready("untidy", tall, "")],
    )
  })
}

test "an update that fails leaves the earlier set, and none creates one" with scenarios {
  (request, memory, reason) = each(
    (update("b"), 100_000, "it has no set to update"),
    (update("a"), 24_999, "a copy needs 25000 bytes, and the budget is 24999"),
    (update("a"), 25_000, "medium: the resizer exited with 3"),
  )
  with_sets(["a"], () => {
    scenarios.write_file("out/a/large", "broken")
    ran = run_command("{wider_line} --memory {memory}", input: request)
    expect events(ran.stdout).starts_with("failed") and ran.stdout.contains(reason)
    expect files_in_out() == "a/icon a/large" and read_file("out/a/large") == "broken"
  })
}

test "an update is refused while its name is in progress, and gives way to an add or a delete"
    with scenarios {
  (first, second, expected, files) = each(
    (add("a"), update("a"), "refused, ready a", "a/icon a/large a/medium"),
    (update("a"), update("a"), "refused, ready a", "a/icon a/large a/medium"),
    (update("a"), add("a"), "ready a", "a/icon a/large a/medium"),
    (update("a"), add("a", 4000, 2000), "failed a", "a/icon a/large"),
    (update("a"), delete("a") + update("a"), "deleted a, failed a", ""),
  )
  delay = each(0s, 0.5s)
  with_sets(["a"], () => {
    process = start_command("{wider_line} --memory 1M")
    process.type_text(first)
    wait(delay)
    process.type_text(second)
    wait(1m)
    expect events(process.stdout()) == expected and files_in_out() == files
    expect process.stdout().contains("kept") == (first == second)
  })
}

test "updates beyond the limit are held in order, and an add goes ahead of those" with scenarios {
  (limit, order) = each(
    (1, "ready c, ready giant, ready a, ready d, ready b"),
    (2, "ready c, ready a, ready giant, ready d, ready b"),
    (4, "ready c, ready a, ready d, ready b, ready giant"),
  )
  with_sets(["a", "b", "c", "d"], () => {
    input = ["c", "a", "d", "b"].map(name => update(name)).join("") + add("giant")
    ran = run_command("{wider_line} --memory 1M --jobs 1 --updates {limit}", input: input)
    expect ran.exit_code == 0 and events(ran.stdout) == order
  })
}

test "a held update is in progress, and once it's canceled it never begins" with scenarios {
  (request, expected) = each(
    (update("b"), "refused, ready a, ready b, ready c"),
    (add("b"), "ready a, ready b, ready c"),
    (delete("b"), "deleted b, ready a, ready c"),
    (delete("b") + update("b"), "deleted b, ready a, ready c, failed b"),
    (delete("a"), "deleted a, ready b, ready c"),
  )
  with_sets(["a", "b", "c"], () => {
    input = update("a") + update("b") + update("c") + request
    ran = run_command("{wider_line} --memory 1M --jobs 1 --updates 1", input: input)
    expect events(ran.stdout) == expected
  })
}

test "an update that fails as its run is to start makes room for the next" with scenarios {
  with_sets(["a", "b"], () => {
    process = start_command("{wider_line} --memory 1M --jobs 1 --updates 1")
    process.type_text(add("blank") + update("a") + update("b"))
    wait(0.5s)
    scenarios.write_file("in/a", "new")
    wait(2s)
    expect events(process.stdout()) == "failed blank, failed a, ready b"
  })
}

test "as the sizes and originals change, each update keeps just the copies that are still good"
    with scenarios {
  a = update("a.jpg", 4000, 3000)
  b = update("b.jpg", 3000, 4000)
  fits = "large=fit:1600x1600 medium=fit:800x800 small=fit:400x400"
  a_fits = "large:1600x1200 medium:800x600 small:400x300"
  a_with_banner = "large:1600x1200 medium:800x600 banner:1200x300 small:400x300"
  c_fits = "large:300x200 medium:300x200 small:300x200"
  with_site(() => {
    for name in ["a", "b", "c"] { scenarios.write_file("in/{name}.jpg", name) }
    expect_answers(
      "--memory 1G",
      "large=fit:1600x1600 small=fit:400x400 square=crop:200x200",
      [add("a.jpg", 4000, 3000), add("b.jpg", 3000, 4000)],
      [
        ready("a", "large:1600x1200 small:400x300 square:200x200"),
        ready("b", "large:1200x1600 small:300x400 square:200x200"),
      ],
    )
    expect_answers(
      "--memory 1G --updates 1",
      fits,
      [a, b, add("c.jpg", 300, 200)],
      [
        ready("a", a_fits, "large small"),
        ready("c", c_fits),
        ready("b", "large:1200x1600 medium:600x800 small:300x400", "large small"),
      ],
    )

    runs = run_count()
    expect_answers(
      "--memory 1G --updates 1",
      fits,
      [a, update("none.jpg", 640, 480)],
      [ready("a", a_fits, "large medium small"), failed("none", "it has no set to update")],
    )
    expect run_count() == runs

    expect_answers(
      "--memory 32M --updates 1",
      "large=fit:2000x2000 medium=fit:800x800 small=fit:400x400 icon=crop:64x64",
      [a, update("c.jpg", 300, 200)],
      [
        failed("a", "a copy needs 76777216 bytes, and the budget is 33554432"),
        ready("c", "{c_fits} icon:64x64", "large medium small"),
      ],
    )
    expect_answers(
      "--memory 32M",
      "{fits} banner=crop:1200x300",
      [a],
      [ready("a", a_with_banner, "large medium small")],
    )

    scenarios.write_file("in/a.jpg", "another picture")
    expect_answers(
      "--memory 1G --updates 1",
      "{fits} banner=crop:1200x300",
      [a, update("c.jpg", 200, 300)],
      [
        ready("a", a_with_banner, ""),
        ready("c", "large:200x300 medium:200x300 small:200x300 banner:200x50", ""),
      ],
    )

    refusal = refused(2, "a.jpg is already in progress")
    expect_answers(
      "--memory 1G",
      two_sizes,
      [a, a, add("a.jpg", 4000, 3000)],
      [refusal, ready("a", "large:1600x1200 icon:64x64")],
    )
    expect_answers(
      "--memory 1G",
      two_sizes,
      [b, delete("b.jpg"), b],
      [deleted("b"), failed("b", "it has no set to update")],
    )
  })
}
