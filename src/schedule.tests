// Lines up an upload of one job for each of `sizes`, numbered from 0, under a budget of 10.
fn line_of(sizes: [Size], max_overtakes: Size = 2, max_jobs: JobCount = 99) -> Schedule {
  var schedule = Schedule.new(Limits { budget: 10, max_jobs, max_overtakes })
  for upload, bytes in sizes { schedule.join(upload, [Job { upload, step: 0, bytes }]) }
  schedule
}

// Starts all that can start, and returns whose jobs they are.
fn Schedule.start_all(edit self) -> List<Int> {
  var uploads = List<Int>()
  while @start_next() is some(job) { uploads.push(job.upload) }
  uploads
}

fn Schedule.finish_oldest(edit self) { @finish(@running[0]) }

test "jobs start in order until the budget is exactly used" {
  var schedule = line_of([4, 6, 1])
  expect schedule.start_all() == [0, 1]
  schedule.finish_oldest()
  expect schedule.start_all() == [2]
}

test "no more jobs run than the limit, however small they are" {
  var schedule = line_of([0, 0, 0], max_jobs: 2)
  expect schedule.start_all() == [0, 1]
}

test "small jobs pass a giant only so often, and then the memory is saved up for it" {
  var schedule = line_of([1, 10, 1, 1, 1])
  expect schedule.start_all() == [0, 2, 3]
  for _ in 0..2 {
    schedule.finish_oldest()
    expect schedule.start_all().is_empty()
  }

  schedule.finish_oldest()
  expect schedule.start_all() == [1]
}

test "with no overtaking, it's first come, first served" {
  var schedule = line_of([1, 10, 1], max_overtakes: 0)
  expect schedule.start_all() == [0]
}

test "an upload that's only waiting for its own run holds nobody up, and keeps its place" {
  var schedule = line_of([5, 5, 5], max_overtakes: 0)
  expect schedule.start_all() == [0, 1]
  schedule.finish_oldest()
  schedule.offer(Job { upload: 0, step: 1, bytes: 5 })
  expect schedule.start_all() == [0]
}

test "an upload that leaves frees the line at once, but its memory only when its run ends" {
  var schedule = line_of([6, 10, 1, 6], max_overtakes: 0)
  expect schedule.start_all() == [0]
  schedule.leave(0)
  schedule.leave(1)
  expect schedule.start_all() == [2] and schedule.running_jobs(0).size == 1
  schedule.finish_oldest()
  expect schedule.start_all() == [3] and schedule.running_jobs(0).is_empty()
}

type Need = Int where 0 <= it <= 10
type Patience = Int where 0 <= it <= 3
type Event = arrive(Need, Need) | end_run(u8)

test "counted from outside, the limits hold and every job runs once" (
  max_overtakes: Patience,
  events: List<Event>,
) {
  var schedule = line_of([], max_overtakes)
  var waiting = List<Job>(), running = List<Job>(), passed = List<Int>()

  // The extra events let all that's left finish.
  for event in events + List.filled(2 * events.size, Event.end_run(0)) {
    match event {
      :arrive(first, second) => {
        upload = passed.size
        jobs = [Job { upload, step: 0, bytes: first }, Job { upload, step: 1, bytes: second }]
        schedule.join(upload, jobs)
        waiting.extend(jobs)
        passed.push(0)
      }
      :end_run(pick) => if not running.is_empty() {
        schedule.finish(running.remove(Int(pick) % running.size))
      }
    }

    while schedule.start_next() is some(started) {
      running.push(waiting.remove(waiting.find(started) else panic("it wasn't waiting")))
      for earlier in 0..started.upload {
        if waiting.any(job => job.upload == earlier) { passed[earlier] += 1 }
      }
    }

    expect running.sum(job => job.bytes) <= 10 and passed.all(times => times <= max_overtakes)
  }

  expect waiting.is_empty()
}
