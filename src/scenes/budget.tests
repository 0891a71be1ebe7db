// Runs share the memory budget, and small uploads don't starve a giant one.
import server/scenarios { run_command, start_command, wait }
import ./helpers/lines { add, delete, events, watched_line, work_line }
import ./helpers/resizers { loads }
import ./helpers/site { files_in_out, run_count, with_site }

test "uploads share the budget, and none shows until its set is whole" with scenarios {
  with_site(() => {
    process = start_command("{work_line} --memory 200000")
    process.type_text(add("a") + add("b") + add("c"))
    wait(1.5s)
    expect process.stdout() == "" and files_in_out() == ".work/0/large .work/1/large"
    wait(1s)
    expect events(process.stdout()) == "ready a, ready b"
    process.close_input()
    expect process.wait_for_exit(2s) == 0
      and events(process.stdout()) == "ready a, ready b, ready c"
  })
}

test "small uploads pass a giant one only as often as they may" with scenarios {
  (overtakes, order) = each(
    (0, "ready a, ready giant, ready b, ready c"),
    (4, "ready a, ready b, ready c, ready giant"),
  )
  with_site(() => {
    input = add("a") + add("giant", 4000, 2000) + add("b") + add("c")
    ran = run_command("{work_line} --memory 8020000 --overtakes {overtakes}", input: input)
    expect events(ran.stdout) == order
  })
}

test "a job whose folder can't be made gives its memory back" with scenarios {
  with_site(() => {
    process = start_command("{work_line} --memory 100000")
    wait(1s)
    scenarios.write_file("out/.work", "a file in the way")
    process.type_text(add("a"))
    wait(1s)
    scenarios.remove_file("out/.work")
    process.type_text(add("b"))
    wait(3s)
    expect events(process.stdout()) == "failed a, ready b" and run_count() == 2
  })
}

test "seen from the runs, the budget is used to the byte, and a killed run still counts"
    with scenarios {
  // The two runs of stuck need 60,100 bytes, and the first ones of a and tiny 100,000 and 8,000.
  (options, most) = each(
    ("--memory 160100", 160_100),
    ("--memory 160099", 100_000),
    ("--memory 1M --jobs 2", 108_000),
  )
  with_site(() => {
    process = start_command("{watched_line} {options}")
    process.type_text(add("stuck", 100))
    wait(0.5s)
    process.type_text(delete("stuck") + add("a") + add("tiny", 20))
    process.close_input()
    expect process.wait_for_exit(1m) == 0 and loads().map(load => load.1).max() == most
    expect events(process.stdout()).split_text(", ").list().sorted()
      == ["deleted stuck", "ready a", "ready tiny"]
  })
}
