test "deletes get the time that the worker has waited, within limits" {
  (waited, allowed) = each((0s, 2ms), (30ms, 30ms), (1h, 200ms))
  var pace = Pace.new(Clock.monotonic())
  pace.count_delete(200ms)
  pace.begin_round(waited, are_updates_held: false)
  pace.count_delete(allowed - 1us)
  expect pace.has_time_for_deletes() and not pace.was_cut_short()
  pace.count_delete(1us)
  expect not pace.has_time_for_deletes() and pace.was_cut_short()
}

test "a round has only so many quick updates and starts" {
  (are_updates_held, allowed) = each((false, 16), (true, 1))
  var pace = Pace.new(Clock.monotonic()), updates = 0, starts = 0
  pace.begin_round(0s, are_updates_held)
  while pace.may_begin_update() {
    pace.count_quick_update()
    updates += 1
  }

  while pace.may_start_job() {
    pace.count_start()
    starts += 1
  }

  expect (updates, starts) == (allowed, 100) and pace.was_cut_short()
}

test "a round with work in hand doesn't wait, apart from a moment now and then" {
  began = Clock.monotonic()
  var pace = Pace.new(began)
  expect pace.next_wait(began, can_begin_update: false) == forever
  pace.count_delete(1s)
  for (since, wait) in [(49ms, 0s), (50ms, 1ms), (99ms, 0s), (100ms, 1ms)] {
    expect pace.next_wait(began + since, can_begin_update: false) == wait
  }
}
