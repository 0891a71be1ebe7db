// Waits for requests and for runs to end, at the same time.
import io
import queue
import streams
import system
import tasks
import ./worker { Worker }

// Works until the input has ended and every request has its answer, or until it's canceled.
pub fn run(edit work: Worker) {
  proved require work.uploads.has_lost_no_job()

  work_and_print(edit work) catch e {
    work.shut_down()
    if tasks.is_canceled() { return }  // A signal cut a write short.
    fail e
  }

  work.shut_down()
}

// Answers are printed by a task of their own, through a queue that never fills. So a site that's
// slow to read them can't hold up a delete, or the killing of a run.
fn work_and_print(edit work: Worker) {
  proved require work.uploads.has_lost_no_job()

  _ = queue.Queue<Text>.new(system.no_limit).with_handle(
    output => tasks.all(
      () => {
        handle_events(edit work, line => { _ = queue.put(output, line) })
        queue.close(output)
      },
      () => {
        while queue.pop(output) is :ok(line) { io.write_stdout(line) }
      },
    )
  )
}

fn handle_events(edit work: Worker, print: fn(take Text)) {
  proved require work.uploads.has_lost_no_job()

  var lines = streams.LineReader.new(system.no_limit), has_input_ended = false
  var chunk = List<u8>(), has_lines_left = false
  var last_pause = Clock.monotonic()
  while not (has_input_ended and not has_lines_left and work.is_idle()) {
    is_busy = has_lines_left or work.has_work_in_hand()
    patience = if is_busy { short_wait(edit last_pause) } else { forever }
    began_waiting = Clock.monotonic()
    (_, _, input) = tasks.race(
      () => work.wait_for_run(),
      () => tasks.sleep(patience),
      () => next_input(is_wanted: not has_input_ended and not has_lines_left),
    )
    match take input {
      :bytes(bytes) => chunk = bytes
      :ended => has_input_ended = true
      :nothing => {}
      :failed(e) => fail e
    }

    work.begin_round(waited: Clock.monotonic() - began_waiting)

    // Requests come first, so that a delete wins over a last run that ended in the same round.
    while work.can_take_line() and lines.next_from_buffer(edit chunk, has_input_ended) {
      work.handle_line(lines.number, lines.line())
      work.begin_updates()
    }

    has_lines_left = not work.can_take_line()
    work.handle_ended_runs()
    work.begin_updates()
    work.start_runs()

    // A cancel makes file calls fail, and the uploads mustn't be blamed for that.
    if tasks.is_canceled() { return }
    for answer in work.take_answers() { print(answer.line()) }
  }
}

// Work that's in hand needn't wait for an event. But a wait for the runs that's canceled at once
// may not get to their timeouts, so now and then it's given a moment.
fn short_wait(edit last_pause: MonotonicTime) -> Duration {
  now = Clock.monotonic()
  if now - last_pause < 50ms { return 0s }
  last_pause = now
  1ms
}

type Input = bytes(List<u8>) | ended | nothing | failed(io.Error)

fn next_input(is_wanted: Bool) -> Input {
  if not is_wanted {
    _ = tasks.sleep(forever)
    return :nothing
  }

  chunk = io.read_stdin_chunk() catch e {
    return if e.reason is :canceled { :nothing } else { :failed(e) }
  }

  if chunk is some(bytes) { :bytes(bytes) } else { :ended }
}
