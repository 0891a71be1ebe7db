// A worker that's stopped leaves only whole sets, and the next one doesn't use its drafts.
import server/scenarios { main_host, run_command, start_command, wait }
import ./helpers/lines { add, delete, events, moved_line, update, work_line }
import ./helpers/site {
  SetOnDisk, expect_moved_or_as_before, files_in_out, read_set, with_sets_to_move, with_site,
}

test "SIGTERM stops the runs, removes their drafts and fails no upload" with scenarios {
  with_site(() => {
    process = start_command("{work_line} --memory 200000")
    process.type_text(add("stuck") + add("a") + add("b") + add("c"))
    wait(3.5s)
    process.signal(:term)
    expect process.wait_for_exit(3s) == 143 and process.stderr() == ""
    expect events(process.stdout()) == "ready a" and files_in_out() == "a/icon a/large"
  })
}

test "SIGTERM just as a run ends leaves the backlog alone, and logs nothing" with scenarios {
  with_site(() => {
    process = start_command("{work_line} --memory 100000")
    process.type_text(add("a") + add("b") + add("c") + add("d"))
    wait(1.9s)
    scenarios.set_disk_fault(:slow(100ms))
    wait(0.25s)  // The set of a is being synced.
    process.signal(:term)
    expect process.wait_for_exit(10s) == 143
    expect process.stderr() == ""
  })
}

test "SIGTERM in the middle of replacing a set without a swap leaves a set" with scenarios {
  delay = 50ms * each(0..=40)
  with_site(() => {
    main_host().edit_disk(disk => { disk.supports_swaps = false })
    process = start_command("{work_line} --memory 1M")
    process.type_text(add("a"))
    wait(3s)
    process.type_text(add("a"))
    wait(1.9s)
    scenarios.set_disk_fault(:slow(100ms), optional: true)
    wait(delay)

    // So the signals reach every call.
    if delay == 2s { expect events(process.stdout()) == "ready a, ready a" }
    process.signal(:term)
    expect process.wait_for_exit(10s) == 143 and files_in_out() == "a/icon a/large"
  })
}

test "whenever SIGTERM comes, the worker stops quietly, and leaves only whole sets" with scenarios {
  can_swap = each(true, false)
  delay = 100ms * each(0..=30)
  with_site(() => {
    main_host().edit_disk(disk => { disk.supports_swaps = can_swap })
    process = start_command("{work_line} --memory 100000")
    process.type_text(add("a") + add("b"))
    wait(5s)
    process.type_text(add("a") + add("c") + add("d"))
    wait(1.9s)
    scenarios.set_disk_fault(:slow(100ms), optional: true)
    process.type_text(delete("b"))
    wait(delay)

    // So the signals reach every call of the delete, and of replacing a set.
    if delay == 3s {
      expect events(process.stdout()).contains("deleted b, ready a")
    }

    process.signal(:term)
    expect process.wait_for_exit(5s) == 143 and process.stderr() == ""
    expect not process.stdout().contains("reason") and not files_in_out().contains(".work")
    expect read_set("a") == SetOnDisk { picture: "a" }
    for name in ["b", "c", "d"] {
      expect read_set(name) is none or read_set(name) == SetOnDisk { picture: name }
    }
  })
}

test "whenever SIGTERM comes, updates stop quietly, and leave whole sets" with scenarios {
  can_swap = each(true, false)
  delay = 100ms * each(0..=60)
  with_sets_to_move(can_swap, () => {
    process = start_command("{moved_line} --updates 1")
    wait(1s)
    scenarios.set_disk_fault(:slow(100ms), optional: true)
    process.type_text(update("a") + update("b") + update("c"))
    wait(delay)

    // So the signals reach every call.
    if delay == 6s {
      expect events(process.stdout()) == "ready a, ready b, ready c"
    }

    process.signal(:term)
    expect process.wait_for_exit(5s) == 143 and process.stderr() == ""
    expect not process.stdout().contains("reason") and not files_in_out().contains(".work")
    expect_moved_or_as_before(events(process.stdout()), may_be_lost: false)
  })
}

test "the worker stops its runs and exits if nobody reads its answers any more" with scenarios {
  with_site(() => {
    process = start_command("{work_line} --memory 1M")
    process.close_output()
    process.type_text(add("a") + add("stuck"))
    expect process.wait_for_exit(5s) == 1 and files_in_out() == "a/icon a/large"
  })
}

test "an earlier worker's drafts aren't taken for copies" with scenarios {
  with_site(() => {
    for name in ["large", "icon"] { scenarios.write_file("out/.work/blank/0/{name}", "stale") }
    ran = run_command("{work_line} --memory 1M", input: add("blank"))
    expect events(ran.stdout) == "failed blank" and files_in_out() == ""
  })
}
