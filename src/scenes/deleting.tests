// A delete cancels an upload's work, and leaves none of its copies.
import server/scenarios { main_host, read_file, run_command, start_command, wait }
import ./helpers/lines { add, delete, events, work_line }
import ./helpers/site { files_in_out, with_site }

test "a delete at any moment leaves nothing of the upload, and spares the others" with scenarios {
  // From 2s on, b makes its first copy, and it's ready at 4s.
  (delay, expected) = each(
    (0s, "deleted b, ready a"),
    (2.5s, "ready a, deleted b"),
    (3.5s, "ready a, deleted b"),
    (4.5s, "ready a, ready b, deleted b"),
  )
  with_site(() => {
    process = start_command("{work_line} --memory 100000")
    process.type_text(add("a") + add("b"))
    wait(delay)
    process.type_text(delete("b"))
    wait(1m)
    expect events(process.stdout()) == expected
    expect files_in_out() == "a/icon a/large" and read_file("in/b") == "b"
  })
}

test "a delete removes the drafts of an upload that has no run at the moment" with scenarios {
  with_site(() => {
    // The giant waits for its memory, while b passes it once. So b's second job has to wait too.
    process = start_command("{work_line} --memory 8020000 --overtakes 1")
    process.type_text(add("stuck") + add("giant", 4000, 2000) + add("b"))
    wait(5s)
    expect files_in_out() == ".work/2/large"
    process.type_text(delete("b"))
    wait(0.1s)
    expect events(process.stdout()) == "deleted b" and files_in_out() == ""
  })
}

test "a deleted upload's run is killed, and a namesake waits for its memory" with scenarios {
  with_site(() => {
    process = start_command("{work_line} --memory 100000")
    process.type_text(add("stuck"))
    wait(1s)
    scenarios.write_file("in/stuck", "mended")
    process.type_text(delete("stuck") + add("stuck"))
    wait(1.9s)
    expect events(process.stdout()) == "deleted stuck" and files_in_out() == ""
    wait(2.2s)
    expect events(process.stdout()) == "deleted stuck, ready stuck"
  })
}

test "an upload isn't called deleted while a set that it replaced is still on disk" with scenarios {
  can_swap = each(true, false)
  with_site(() => {
    main_host().edit_disk(disk => { disk.supports_swaps = can_swap })
    process = start_command("{work_line} --memory 1M")
    for picture in ["pinned", "new"] {
      scenarios.write_file("in/a", picture)
      process.type_text(add("a"))
      wait(3s)
    }

    process.type_text(delete("a") + delete("b"))
    wait(1s)
    expect files_in_out().ends_with("/large.cache/copy")
    expect events(process.stdout()) == "ready a, ready a, not_deleted a, deleted b"
  })
}

test "an earlier worker's drafts that can't be removed hold up only their own delete"
    with scenarios {
  with_site(() => {
    scenarios.write_file("in/a", "pinned")
    line = "{work_line} --memory 1M"
    for _ in 0..2 {
      expect events(run_command(line, input: add("a")).stdout) == "ready a"
    }

    ran = run_command(line, input: delete("a") + delete("c") + add("b"))
    expect ran.exit_code == 0 and events(ran.stdout) == "not_deleted a, deleted c, ready b"
    expect ran.stderr.contains("can't remove drafts")
  })
}

test "whichever file call failed before, a delete leaves no file of the upload" with scenarios {
  can_swap = each(true, false)
  calls = each(0..=400)
  with_site(() => {
    main_host().edit_disk(disk => { disk.supports_swaps = can_swap })
    process = start_command("{work_line} --memory 1M")
    process.type_text(add("a"))
    wait(3s)
    main_host().edit_disk(disk => { disk.failing_calls = [calls] })
    process.type_text(add("a") + add("b"))
    wait(1.5s)
    process.type_text(delete("b"))
    wait(3s)

    // So the faults reach every call.
    unused = main_host().edit_disk(disk => replace(edit disk.failing_calls, []))
    if calls == 400 { expect not unused.is_empty() }
    process.type_text(delete("a") + delete("b"))
    wait(1s)
    expect events(process.stdout()).ends_with(", deleted a, deleted b") and files_in_out() == ""
  })
}
