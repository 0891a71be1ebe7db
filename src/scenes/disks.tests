// A set is whole or absent, and each answer is true, whatever the disk does.
import server/scenarios { main_host, read_file, run_command, start_command, wait }
import ./helpers/lines { add, delete, events, moved_line, update, work_line }
import ./helpers/site {
  SetOnDisk, expect_moved_or_as_before, files_in_out, read_set, with_sets_to_move, with_site,
}

test "on a disk that can't swap folders, a set is replaced only once the new one is whole"
    with scenarios {
  with_site(() => {
    main_host().edit_disk(disk => { disk.supports_swaps = false })
    process = start_command("{work_line} --memory 1M")
    process.type_text(add("a"))
    wait(3s)
    scenarios.write_file("in/a", "new")
    process.type_text(add("a"))
    wait(1.5s)
    expect read_file("out/a/large") == "a > 400x200+0+0 200x100"
    wait(1s)
    expect read_file("out/a/large") == "new > 400x200+0+0 200x100"
    expect events(process.stdout()) == "ready a, ready a" and files_in_out() == "a/icon a/large"
  })
}

test "a failing disk isn't passed off as ready or as deleted" with scenarios {
  with_site(() => {
    process = start_command("{work_line} --memory 100000")
    process.type_text(add("a") + add("b"))
    wait(3.5s)
    scenarios.set_disk_fault(:error_after(0))
    process.type_text(delete("a"))
    wait(1m)
    expect events(process.stdout()) == "ready a, not_deleted a, failed b"
  })
}

test "after a power cut, what was announced is there, and the rest can be sent again"
    with scenarios {
  with_site(() => {
    process = start_command("{work_line} --memory 100000")
    process.type_text(add("a") + add("b"))
    wait(3.5s)
    scenarios.power_loss()
    expect events(process.stdout()) == "ready a"
    expect events(run_command("{work_line} --memory 1M", input: add("b")).stdout) == "ready b"
    expect files_in_out() == "a/icon a/large b/icon b/large"
    expect read_file("out/a/large") == "a > 400x200+0+0 200x100"
  })
}

test "whatever fails, each set is whole or absent, and each answer stays true" with scenarios {
  set_time_limit(120s)
  can_swap = each(true, false)
  with_site(() => {
    main_host().edit_disk(disk => { disk.supports_swaps = can_swap })
    line = "{work_line} --memory 1M"
    expect events(run_command(line, input: add("a") + add("b")).stdout) == "ready a, ready b"
    scenarios.write_file("in/a", "new")
    requests = add("a") + delete("b") + add("c")
    answers = events(simulate(() => run_command(line, input: requests)).stdout)
    scenarios.power_loss()

    expect ["a", "b", "c"].filter_map(name => read_set(name)).all(set => set.sizes == "large icon")
    expect read_set("a")?.picture == "new" or not answers.contains("ready a")
    expect read_set("a") is not none or not can_swap
    expect read_set("b") is none or not answers.split_text(", ").has("deleted b")
    expect read_set("c")?.picture == "c" or not answers.contains("ready c")

    // Sending it all again finishes the work.
    expect events(run_command(line, input: requests).stdout) == "deleted b, ready a, ready c"
    expect files_in_out() == "a/icon a/large c/icon c/large"
    expect read_set("a") == SetOnDisk { picture: "new" }
  })
}

test "whatever fails in an update, its set is the earlier one or the new one" with scenarios {
  set_time_limit(120s)
  can_swap = each(true, false)
  with_sets_to_move(can_swap, () => {
    requests = update("a") + update("b") + update("c")
    answers = events(simulate(() => run_command(moved_line, input: requests)).stdout)
    scenarios.power_loss()
    _ = run_command(moved_line)  // This clears .work.
    expect_moved_or_as_before(answers, may_be_lost: not can_swap)

    // Sending it all again finishes the work, and brings no lost set back.
    left = ["a", "b", "c"].filter(name => read_set(name) is not none)
    _ = run_command(moved_line, input: requests)
    expect files_in_out() == left.map(name => "{name}/large {name}/medium").join(" ")
  })
}

test "whichever file call fails in an update, it's answered, and a delete leaves no file"
    with scenarios {
  set_time_limit(120s)
  can_swap = each(true, false)
  is_deleted = each(true, false)
  calls = each(0..=450)
  with_sets_to_move(can_swap, () => {
    process = start_command("{moved_line} --updates 1")
    wait(1s)
    main_host().edit_disk(disk => { disk.failing_calls = [calls] })
    process.type_text(update("a") + update("b") + update("c"))
    wait(5s)

    // So the faults reach every call.
    unused = main_host().edit_disk(disk => replace(edit disk.failing_calls, []))
    if calls == 450 { expect not unused.is_empty() }
    expect process.stdout().lines().size == 3
    if is_deleted {
      process.type_text(delete("a") + delete("b") + delete("c"))
      wait(1s)
      expect files_in_out() == ""
    } else {
      process.close_input()
      expect process.wait_for_exit(1s) == 0
      expect_moved_or_as_before(events(process.stdout()), may_be_lost: false)
    }
  })
}

test "after an outage at any moment, a name has a whole set just if it isn't said to be gone"
    with scenarios {
  set_time_limit(120s)
  request = each(add("b"), update("b"))
  changes = each(0..=50)
  length = each(2, 999)
  with_sets_to_move(false, () => {
    process = start_command(moved_line)
    wait(1s)
    main_host().edit_disk(disk => {
      disk.failing_changes = [changes] + List.filled(length - 1, 0)
    })

    process.type_text(request)
    wait(5s)

    // So the outages reach every change.
    unused = main_host().edit_disk(disk => replace(edit disk.failing_changes, []))
    if changes == 50 { expect unused.size == length }
    process.close_input()
    expect process.wait_for_exit(1s) == 0
    is_gone = process.stdout().contains(`"reason":"its earlier set is gone`)
    expect is_gone == (read_set("b") is none)
    expect_moved_or_as_before(events(process.stdout()), may_be_lost: is_gone)
  })
}
