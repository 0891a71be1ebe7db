// No flood of one kind of work holds up the others.
import server/scenarios { run_command, start_command, wait }
import ./helpers/lines {
  add, delete, events, large_only_line, update, urgent, wider_line, work_line,
}
import ./helpers/site { files_in_out, with_sets, with_site }

test "updates that need no run don't keep an add or a timeout waiting" with scenarios {
  names = List.filled_by(40, number => "set{number}")
  with_site(() => {
    for name in names { scenarios.write_file("in/{name}", name) }
    _ = run_command("{work_line} --memory 1M", input: names.map(name => add(name)).join(""))
    process = start_command("{large_only_line} --memory 1M --timeout 5s")
    scenarios.set_disk_fault(:slow(100ms))
    process.type_text(names.map(name => update(name)).join("") + add("a") + add("stuck"))
    process.close_input()
    expect process.wait_for_exit(1h) == 0
    answers = events(process.stdout()).split_text(", ").list()
    expect answers.filter(answer => answer.contains("set")).join("")
      == names.map(name => "ready {name}").join("")
    expect answers.has("ready a")
      and answers.has("failed stuck")
      and answers.last() == "ready set39"
  })
}

test "a backlog whose originals have all changed is answered in full, and in order" with scenarios {
  count = each(99, 100, 101, 250)
  has_input_ended = each(true, false)
  names = List.filled_by(count, number => "new{number}")
  with_site(() => {
    process = start_command("{work_line} --memory 1M --jobs 1")
    process.type_text(add("a") + names.map(name => add(name)).join(""))
    if has_input_ended { process.close_input() }
    wait(0.5s)
    for name in names { scenarios.write_file("in/{name}", name) }
    wait(5s)
    expect events(process.stdout()) == "ready a, " + names.map(name => "failed {name}").join(", ")
    expect process.exit_code() == if has_input_ended { 0 } else { none }
  })
}

// Puts this many sets on the disk, and gives the requests to delete them.
fn bulk_delete(count: Size) -> List<Text> {
  for number in 0..count { scenarios.write_file("out/old{number}/large", "old") }
  List.filled_by(count, number => delete("old{number}"))
}

test "a bulk delete holds up no timeout, and only the requests behind it" with scenarios {
  with_site(() => {
    deletes = bulk_delete(200).join("")
    process = start_command("{work_line} --memory 1M --timeout 1.5s")
    process.type_text(add("stuck"))
    wait(0.1s)
    scenarios.set_disk_fault(:slow(20ms))
    process.type_text(deletes + urgent(add("a")))
    process.close_input()

    // The run ignores SIGTERM, so it would be killed at 3.5s.
    wait(4.4s)
    expect process.stdout().contains("took too long") and not process.stdout().contains("old199")
    expect process.wait_for_exit(1m) == 0
    expect events(process.stdout()).ends_with("deleted old199, ready a")
    expect files_in_out() == "a/icon a/large"
  })
}

type Filler = finished_set | unknown_name | with_update | with_bad_line

// When each upload that has runs is answered, if `flood` is sent `delay` after them.
fn answer_times(flood: Str, delay: Duration) -> List<Duration> {
  process = start_command("{wider_line} --memory 1M --timeout 1.5s --jobs 1")
  began = Clock.monotonic()
  process.type_text(add("a") + add("stuck") + add("broken") + update("c"))
  wait(delay)
  process.type_text(flood)
  times = ["a", "stuck", "broken", "c"].map(name => {
    while not process.stdout().contains(`"upload":"` + name + `"`) { wait(100ms) }
    Clock.monotonic() - began
  })

  process.signal(:kill)
  _ = process.wait_for_exit(1s)
  times
}

test "whatever floods in, and whenever, each run's answer comes within a second of its usual time"
    with scenarios {
  set_time_limit(120s)
  filler = each(Filler.all)
  delay = each(0s, 0.5s, 3.2s, 5s)
  is_very_slow = each(false, true)
  with_sets(["a", "c"], () => {
    scenarios.set_disk_fault(:slow(if is_very_slow { 10ms } else { 1ms }))
    usual = answer_times("", delay)
    _ = run_command("{work_line} --memory 1M", input: add("c"))  // So its update has a run again.
    flood = match filler {
      :finished_set => bulk_delete(200).join("")
      :unknown_name => delete("none").repeat(1000)
      :with_update => bulk_delete(200).join(update("none"))
      :with_bad_line => bulk_delete(200).join("nonsense\n")
    }

    // Each run waits for a delete or two. Where one takes 100ms, that adds up over the uploads, so
    // each is judged from the answer before it.
    var lateness = 0s
    for at, time in answer_times(flood, delay) {
      expect time <= usual[at] + lateness + 1s
      if is_very_slow { lateness = time - usual[at] }
    }
  })
}
