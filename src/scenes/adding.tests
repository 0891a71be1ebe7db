// An add makes a set and announces it, or fails alone.
import json
import server/scenarios { CommandResult, read_file, run_command, start_command, wait }
import ./helpers/lines {
  add, delete, events, failed, ready, refused, two_sizes, update, urgent, work_line,
}
import ./helpers/site { expect_answers, files_in_out, with_site }

test "copies are made from one another, and announced with their dimensions" with scenarios {
  with_site(() => {
    stdout = `{"event":"ready","upload":"a","copies":[{"file":"large","width":200,"height":100},`
      + `{"file":"icon","width":10,"height":10}]}`
      + "\n"
    expect run_command("{work_line} --memory 1M", input: add("a")) == CommandResult { stdout }
    expect read_file("out/a/icon") == "a > 400x200+0+0 200x100 > 100x100+50+0 10x10"
    expect files_in_out() == "a/icon a/large" and read_file("in/a") == "a"
  })
}

test "an upload that can't be done fails alone, and leaves nothing" with scenarios {
  (request, reason) = each(
    (add("broken"), "large: the resizer exited with 3"),
    (add("absent"), "large: the resizer exited with 1"),
    (add("blank"), "large is missing or empty"),
    (add("giant", 4000, 2000), "a copy needs 8020000 bytes, and the budget is 100000"),
  )
  with_site(() => {
    ran = run_command("{work_line} --memory 100000", input: request + add("a"))
    name = json.parse(request).at("upload").text()
    expect ran.exit_code == 0 and events(ran.stdout) == "failed {name}, ready a"
    expect ran.stdout.contains(reason) and files_in_out() == "a/icon a/large"
  })
}

test "a bad line or a second add is refused, and a request may come in pieces" with scenarios {
  with_site(() => {
    process = start_command("{work_line} --memory 1M")
    process.type_text("nonsense\n\n" + add("a") + add("a") + add("b")[..9])
    wait(1.5s)
    process.type_text(add("b")[9..].trim())
    process.close_input()
    expect process.wait_for_exit(1m) == 0
    expect events(process.stdout()) == "refused, refused, ready a, ready b"
    expect process.stdout().contains(`"line":4,"reason":"a is already in progress"`)
  })
}

test "a refusal names its line and its field, and blank lines and unknown fields are ignored"
    with scenarios {
  with_site(() => {
    scenarios.write_file("in/a.jpg", "a")
    expect_answers(
      "--memory 1G",
      two_sizes,
      [
        `{"do":"add","upload":"a.jpg","width":32}` + "\n",
        update("a.jpg", 0, 16),
        "\n",
        urgent(add("a.jpg", 32, 16), "null"),
        delete(".work"),
        urgent(update("a.jpg", 32, 16), "null"),
        `{"do":"add","upload":"a.jpg","width":32,"height":16,"caption":"a cat"}` + "\n",
      ],
      [
        refused(1, `"height": is needed`),
        refused(2, `"width": must be 1 to 2147483647`),
        refused(4, `"urgent": is null`),
        refused(5, `"upload": must be a file name with no dot in front`),
        failed("a", "it has no set to update"),
        ready("a", "large:32x16 icon:16x16"),
      ],
    )
  })
}
