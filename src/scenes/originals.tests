// A set is all of one original, so an upload fails if its original changes.
import server/scenarios { read_file, run_command, start_command, wait }
import ./helpers/lines {
  add, changed_in_add, events, failed, large_only_line, line_with, ready, update, urgent,
  wider_line,
}
import ./helpers/site { expect_answers, files_in_out, run_count, with_sets, with_site }

const crops = "wide=crop:300x100 tall=crop:100x300"

// Like expect_answers, but an original is replaced in the middle of the first run.
fn expect_answers_if_replaced(name: Str, sizes: Str, requests: [Text], answers: [Text]) {
  process = start_command(line_with("--memory 1G", sizes))
  process.type_text(requests.join(""))
  process.close_input()
  wait(0.5s)
  scenarios.write_file("in/{name}", "{read_file("in/{name}") else ""} replaced")
  expect process.wait_for_exit(1m) == 0 and process.stdout() == answers.join("")
}

test "an add whose original is replaced fails, leaves any earlier set and can be sent again"
    with scenarios {
  me = add("me.jpg", 4000, 3000)
  again = update("me.jpg", 4000, 3000)
  both = "wide:300x100 tall:100x300"
  with_site(() => {
    scenarios.write_file("in/me.jpg", "me")
    expect_answers_if_replaced("me.jpg", crops, [me], [failed("me", changed_in_add)])
    expect_answers("--memory 1G", crops, [again], [failed("me", "it has no set to update")])
    expect_answers("--memory 1G", crops, [me], [ready("me", both)])

    large = "large=fit:1600x1600"
    expect_answers_if_replaced("me.jpg", large, [urgent(me)], [failed("me", changed_in_add)])
    expect files_in_out() == "me.jpg/tall.jpg me.jpg/wide.jpg"
    expect_answers("--memory 1G", crops, [again], [ready("me", both, "")])
  })
}

test "a waiting add fails without a run if its original is replaced or appears" with scenarios {
  was_there = each(true, false)
  with_site(() => {
    for name in ["a", "c"] { scenarios.write_file("in/{name}.jpg", name) }
    if was_there { scenarios.write_file("in/b.jpg", "b") }
    expect_answers_if_replaced(
      "b.jpg",
      "large=fit:1600x1600",
      [add("a.jpg", 4000, 3000), add("b.jpg", 4000, 3000), add("c.jpg", 640, 480)],
      [ready("a", "large:1600x1200"), failed("b", changed_in_add), ready("c", "large:640x480")],
    )
    expect run_count() == 2
  })
}

test "an original that's missing throughout shows up as a failed run" with scenarios {
  with_site(() => {
    expect_answers(
      "--memory 1G",
      "large=fit:1600x1600",
      [add("none.jpg", 4000, 3000)],
      [failed("none", "large.jpg: the resizer exited with 1")],
    )
  })
}

test "an update fails if its original changes, and starts no run after that" with scenarios {
  // The update waits for two runs that fail, and from 2s on has two runs of its own.
  (delay, runs) = each((0.5s, 0), (2.5s, 1), (3.5s, 2))
  with_sets(["a"], () => {
    expect events(run_command("{large_only_line} --memory 1M", input: update("a")).stdout)
      == "ready a"
    process = start_command("{wider_line} --memory 1M --jobs 1")
    process.type_text(add("blank") + add("broken") + update("a"))
    wait(delay)
    scenarios.write_file("in/a", "new")
    wait(1m)
    expect process.stdout()
      .ends_with(`"upload":"a","reason":"its original changed during the update"}` + "\n")
    expect run_count() == 4 + runs and files_in_out() == "a/large"
  })
}

test "a held update looks at its original only when it begins" with scenarios {
  with_sets(["a", "b"], () => {
    process = start_command("{wider_line} --memory 1M --updates 1")
    process.type_text(update("a") + update("b"))
    wait(0.5s)
    scenarios.write_file("in/b", "new")
    wait(4s)
    expect events(process.stdout()) == "ready a, ready b"
    expect read_file("out/b/large") == "new > 400x200+0+0 200x100"
  })
}
