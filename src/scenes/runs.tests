// Runs that can't start, hang or fail.
import exec
import server/scenarios { CommandResult, run_command, start_command, wait }
import ./helpers/lines { add, events, failed, ready, two_sizes, work_line }
import ./helpers/site { expect_answers, files_in_out, with_site }

test "a resizer that can't start stops the worker, and fails no upload" with scenarios {
  with_site(() => {
    Exec.only_scripts = true
    stderr = "thumbnails: can't start the resizer: no such file or folder\n"
    expect run_command("{work_line} --memory 1M", input: add("a"))
      == CommandResult { exit_code: 1, stderr }
  })
}

test "a resizer that isn't a program stops the worker too" with scenarios {
  with_site(() => {
    Exec.register("resize", exec.Script { runnable: false })
    stderr = "thumbnails: can't start the resizer: it isn't a program\n"
    expect run_command("{work_line} --memory 1M", input: add("a"))
      == CommandResult { exit_code: 1, stderr }
  })
}

test "a run that hangs is killed, and has its memory until then" with scenarios {
  with_site(() => {
    process = start_command("{work_line} --memory 100000 --timeout 10s")
    process.type_text(add("stuck") + add("b"))
    wait(11.9s)
    expect process.stdout() == "" and files_in_out() == ""
    wait(2.2s)
    expect events(process.stdout()) == "failed stuck, ready b"
    expect process.stdout().contains("large: the resizer took too long")
  })
}

test "a run that hangs, or leaves an empty file or a link, fails only its own upload"
    with scenarios {
  names = ["stuck", "empty", "link", "a"]
  with_site(() => {
    for name in names { scenarios.write_file("in/{name}.jpg", name) }
    expect_answers(
      "--memory 1G --timeout 2s",
      two_sizes,
      names.map(name => add("{name}.jpg", 4000, 3000)),
      [
        failed("stuck", "large.jpg: the resizer took too long"),
        failed("empty", "large.jpg is missing or empty"),
        failed("link", "large.jpg is missing or empty"),
        ready("a", "large:1600x1200 icon:64x64"),
      ],
    )
  })
}

test "when one run fails, the upload's others are stopped" with scenarios {
  with_site(() => {
    // Both of this panorama's copies need the original. Its large fails, and its icon hangs.
    process = start_command("{work_line} --memory 1M")
    process.type_text(add("broken", 4000, 20))
    process.close_input()
    expect process.wait_for_exit(4s) == 0 and events(process.stdout()) == "failed broken"
  })
}
