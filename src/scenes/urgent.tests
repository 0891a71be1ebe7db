// An urgent add goes first, as far as --overtakes allows.
import server/scenarios { read_file, run_command, start_command, wait }
import ./helpers/lines {
  add, delete, deleted, events, failed, ready, refused, two_sizes, update, urgent, wider_line,
  work_line,
}
import ./helpers/site { expect_answers, files_in_out, record_file, run_count, with_sets, with_site }

test "an urgent upload goes first, with the same copies and the same answer" with scenarios {
  with_site(() => {
    line = "{work_line} --memory 1M --jobs 1"
    plain = run_command(line, input: add("a") + add("b")).stdout.lines().map(answer => "{answer}\n")
    files = ["large", "icon", record_file]
    before = files.map(file => read_file("out/b/{file}") else panic("a file is missing"))
    expect run_command(line, input: delete("b") + add("a") + urgent(add("b"))).stdout
      .ends_with(plain[1] + plain[0])
    expect files.filter_map(file => read_file("out/b/{file}")) == before
  })
}

test "an urgent upload waits for a run that has started, and doesn't stop it" with scenarios {
  limit = each("--memory 1M --jobs 1", "--memory 100000")
  with_site(() => {
    process = start_command("{work_line} {limit}")
    process.type_text(add("a") + add("b"))
    wait(0.5s)
    process.type_text(urgent(add("c")))
    wait(2.4s)
    expect process.stdout() == "" and files_in_out() == ".work/0/large .work/2/large"
    wait(1m)
    expect events(process.stdout()) == "ready c, ready a, ready b" and run_count() == 6
  })
}

test "urgent uploads pass a waiting one only as often as any may" with scenarios {
  (overtakes, order) = each(
    (0, "ready a, ready b, ready c, ready d"),
    (2, "ready c, ready a, ready b, ready d"),
    (3, "ready c, ready a, ready b, ready d"),
    (4, "ready c, ready d, ready a, ready b"),
  )
  with_site(() => {
    input = add("a") + add("b") + urgent(add("c")) + urgent(add("d"))
    ran = run_command("{work_line} --memory 1M --jobs 1 --overtakes {overtakes}", input: input)
    expect events(ran.stdout) == order
  })
}

test "only an add is urgent, and only by its own mark" with scenarios {
  (requests, expected) = each(
    (urgent(add("b"), "false"), "ready a, ready b"),
    (urgent(add("b"), `"yes"`), "refused, ready a"),
    (urgent(update("b")), "ready a, ready b"),
    (update("b") + urgent(add("b"), "1"), "refused, ready a, ready b"),
    (update("b") + urgent(add("b")), "ready b, ready a"),
    (add("b") + urgent(add("b")), "refused, ready a, ready b"),
    (urgent(add("b")) + add("b"), "refused, ready b, ready a"),
    (urgent(add("b")) + delete("b") + add("b"), "deleted b, ready a, ready b"),
    (urgent(add("b", 4000, 2000)) + add("b"), "failed b, ready a, ready b"),
  )
  with_sets(["b"], () => {
    ran = run_command("{wider_line} --memory 1M --jobs 1", input: add("a") + requests)
    expect events(ran.stdout) == expected
  })
}

test "the mark ends with its add's answer" with scenarios {
  with_site(() => {
    process = start_command("{work_line} --memory 1M --jobs 1")
    for request in [urgent(add("b")), add("b")] {
      process.type_text(add("a") + request)
      wait(1m)
    }

    expect events(process.stdout()) == "ready b, ready a, ready a, ready b"
  })
}

test "urgent adds are answered before earlier requests, and are refused or fail as others are"
    with scenarios {
  a = add("a.jpg", 4000, 3000)
  b = add("b.jpg", 3000, 4000)
  me = add("me.jpg", 640, 480)
  a_ready = ready("a", "large:1600x1200 icon:64x64")
  b_ready = ready("b", "large:1200x1600 icon:64x64")
  me_ready = ready("me", "large:640x480 icon:64x64")
  with_site(() => {
    for name in ["a", "b", "c", "d", "me", "big"] { scenarios.write_file("in/{name}.jpg", name) }
    scenarios.write_file("in/bad.jpg", "broken")
    expect_answers("--memory 1G", two_sizes, [a, b, urgent(me)], [me_ready, a_ready, b_ready])
    expect_answers(
      "--memory 1G",
      "{two_sizes} medium=fit:800x800 small=fit:400x400",
      [update("a.jpg", 4000, 3000), urgent(update("b.jpg", 3000, 4000)), urgent(me)],
      [
        ready("me", "large:640x480 medium:640x480 small:400x300 icon:64x64"),
        ready("a", "large:1600x1200 medium:800x600 small:400x300 icon:64x64", "large icon"),
        ready("b", "large:1200x1600 medium:600x800 small:300x400 icon:64x64", "large icon"),
      ],
    )
    expect_answers(
      "--memory 1G",
      two_sizes,
      [a, urgent(b), urgent(add("c.jpg", 2000, 2000), "false"), urgent(add("d.jpg", 1920, 1080))],
      [
        b_ready,
        ready("d", "large:1600x900 icon:64x64"),
        a_ready,
        ready("c", "large:1600x1600 icon:64x64"),
      ],
    )

    refusal = refused(3, "b.jpg is already in progress")
    expect_answers("--memory 1G", two_sizes, [a, b, urgent(b)], [refusal, a_ready, b_ready])
    expect_answers(
      "--memory 1G",
      two_sizes,
      [a, urgent(me), urgent(delete("me.jpg"), `"yes"`), me],
      [deleted("me"), a_ready, me_ready],
    )
    expect_answers(
      "--memory 1G",
      two_sizes,
      [a, urgent(add("big.jpg", 40000, 9000)), urgent(add("bad.jpg", 800, 600)), urgent(me)],
      [
        failed("big", "a copy needs 1459081216 bytes, and the budget is 1073741824"),
        failed("bad", "large.jpg: the resizer exited with 3"),
        me_ready,
        a_ready,
      ],
    )
  })
}
