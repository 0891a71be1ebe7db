// Drives the worker in rounds. A round waits until a request comes or a run ends, and stops any run
// that's overdue meanwhile. Then it takes the requests, deals with the runs that have ended, begins
// updates, starts runs and prints the answers. pacing.stet says how much of each one round may do.
import io
import queue
import streams
import system
import tasks
import ./pacing { Pace }
import ./worker { Worker }

// Works until the input has ended and every request has its answer, or until it's canceled.
pub fn run(edit work: Worker) {
  proved require work.uploads.has_lost_no_job()

  work_and_print(edit work) catch e {
    work.shut_down()
    if tasks.is_canceled() { return }  // A signal cut a write short.
    fail e
  }

  work.shut_down()
}

// Answers are printed by a task of their own, through a queue that never fills. So a site that's
// slow to read them can't hold up a delete, or the killing of a run.
fn work_and_print(edit work: Worker) {
  proved require work.uploads.has_lost_no_job()

  _ = queue.Queue<Text>.new(system.no_limit).with_handle(
    output => tasks.all(
      () => {
        handle_events(edit work, line => { _ = queue.put(output, line) })
        queue.close(output)
      },
      () => {
        while queue.pop(output) is :ok(line) { io.write_stdout(line) }
      },
    )
  )
}

fn handle_events(edit work: Worker, print: fn(take Text)) {
  proved require work.uploads.has_lost_no_job()

  var lines = streams.LineReader.new(system.no_limit), chunk = List<u8>(), has_input_ended = false
  var pace = Pace.new(Clock.monotonic())
  while not has_input_ended or pace.was_cut_short() or not work.is_idle() {
    began_waiting = Clock.monotonic()
    patience = pace.next_wait(began_waiting, work.can_begin_update())

    // If the time for deletes ran out, the last chunk may still have lines.
    wants_input = not has_input_ended and pace.has_time_for_deletes()
    (_, _, input) = tasks.race(
      () => work.wait_for_run(),
      () => tasks.sleep(patience),
      () => next_input(wants_input),
    )
    match take input {
      :bytes(bytes) => chunk = bytes
      :ended => has_input_ended = true
      :nothing => {}
      :failed(e) => fail e
    }

    pace.begin_round(Clock.monotonic() - began_waiting, work.has_held_updates())

    // Requests come first, so that a delete wins over a last run that ended in the same round.
    while pace.has_time_for_deletes() and lines.next_from_buffer(edit chunk, has_input_ended) {
      began = Clock.monotonic()
      was_delete = work.handle_line(lines.number, lines.line())
      if was_delete { pace.count_delete(Clock.monotonic() - began) }
      begin_updates(edit work, edit pace)
    }

    work.handle_ended_runs()
    begin_updates(edit work, edit pace)
    start_runs(edit work, edit pace)

    // A cancel makes file calls fail, and the uploads mustn't be blamed for that.
    if tasks.is_canceled() { return }
    for answer in work.take_answers() { print(answer.line()) }
  }
}

fn begin_updates(edit work: Worker, edit pace: Pace) {
  proved require work.uploads.has_lost_no_job()
  claim work.uploads.has_lost_no_job()

  // After a signal no set can be read, and each try would give up another update.
  while work.can_begin_update() and pace.may_begin_update() and not tasks.is_canceled() {
    has_ended = work.begin_next_update()
    if has_ended { pace.count_quick_update() }
  }
}

fn start_runs(edit work: Worker, edit pace: Pace) {
  proved require work.uploads.has_lost_no_job()
  claim work.uploads.has_lost_no_job()

  // After a signal no run can start, and each try would give up another upload.
  while pace.may_start_job() and not tasks.is_canceled() and work.start_next_run() {
    pace.count_start()
  }
}

type Input = bytes(List<u8>) | ended | nothing | failed(io.Error)

fn next_input(is_wanted: Bool) -> Input {
  if not is_wanted {
    _ = tasks.sleep(forever)
    return :nothing
  }

  chunk = io.read_stdin_chunk() catch e {
    return if e.reason is :canceled { :nothing } else { :failed(e) }
  }

  if chunk is some(bytes) { :bytes(bytes) } else { :ended }
}
