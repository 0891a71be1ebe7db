// Keeps any one kind of work from hogging a round of the event loop, since overdue runs aren't
// stopped, nor answers printed, until a round is over. Each kind that can come in a flood has an
// allowance, and what's beyond that waits for the next round.

// A delete waits for the disk, so deletes are allowed some time. That's long after a quiet spell,
// so that a few requests which are sent together are taken together, and short in a flood.
const most_delete_time = 200ms
const least_delete_time = 2ms

// An update that needs no run makes room for another at once, so --updates alone would let
// thousands begin in a row.
const most_quick_updates = 16

// A job that fails as it's to start frees its slot at once, so a whole backlog could fail in a row,
// as when --originals goes away.
const most_starts = 100

// What's left of this round's allowances.
pub type Pace {
  delete_time: Duration = most_delete_time,
  quick_updates: Size = most_quick_updates,
  starts: Size = most_starts,
  last_pause: MonotonicTime,
}

pub fn Pace.new(now: MonotonicTime) -> Pace { Pace { last_pause: now } }

pub fn Pace.begin_round(edit self, waited: Duration, are_updates_held: Bool) {
  @delete_time = min(max(@delete_time + waited, least_delete_time), most_delete_time)

  // Rounds are kept shortest while updates are held, since an add may be far behind them in the
  // input.
  @quick_updates = if are_updates_held { 1 } else { most_quick_updates }
  @starts = most_starts
}

// Requests are taken in order and any may be a delete, so they all wait once this is false.
pub fn Pace.has_time_for_deletes(self) -> Bool { @delete_time > 0s }
pub fn Pace.count_delete(edit self, took: Duration) { @delete_time -= took }

pub fn Pace.may_begin_update(self) -> Bool { @quick_updates > 0 }
pub fn Pace.count_quick_update(edit self) { @quick_updates -= 1 }

pub fn Pace.may_start_job(self) -> Bool { @starts > 0 }
pub fn Pace.count_start(edit self) { @starts -= 1 }

// Whether the last round may have left requests or jobs that it had no allowance for. Updates that
// it left are still held, so the worker knows of those itself.
pub fn Pace.was_cut_short(self) -> Bool { not @has_time_for_deletes() or not @may_start_job() }

// How long the next round may wait for something to happen. Work that's in hand needn't wait at
// all. But a wait for the runs that's canceled at once may not get to their timeouts, so now and
// then it's given a moment.
pub fn Pace.next_wait(edit self, now: MonotonicTime, can_begin_update: Bool) -> Duration {
  if not @was_cut_short() and not can_begin_update { return forever }
  if now - @last_pause < 50ms { return 0s }
  @last_pause = now
  1ms
}
