// Lines up an upload of one job for each of `sizes`, numbered from 0, under a budget of 10.
fn line_of(
  sizes: [Size],
  max_overtakes: Size = 2,
  max_jobs: JobCount = 99,
  urgent: [Int] = [],
) -> Schedule {
  var schedule = Schedule.new(Limits { budget: 10, max_jobs, max_overtakes })
  for upload, bytes in sizes {
    schedule.join(upload, [Job { upload, step: 0, bytes }], urgent.has(upload))
  }

  schedule
}

// Starts all that can start, and returns whose jobs they are.
fn Schedule.start_all(edit self) -> List<Int> {
  var uploads = List<Int>()
  while @start_next() is some(job) { uploads.push(job.upload) }
  uploads
}

fn Schedule.finish_oldest(edit self) { @finish(@running[0]) }

test "jobs start in order until the budget is exactly used" {
  var schedule = line_of([4, 6, 1])
  expect schedule.start_all() == [0, 1]
  schedule.finish_oldest()
  expect schedule.start_all() == [2]
}

test "no more jobs run than the limit, however small they are" {
  var schedule = line_of([0, 0, 0], max_jobs: 2)
  expect schedule.start_all() == [0, 1]
}

test "small jobs pass a giant only so often, and then the memory is saved up for it" {
  var schedule = line_of([1, 10, 1, 1, 1])
  expect schedule.start_all() == [0, 2, 3]
  for _ in 0..2 {
    schedule.finish_oldest()
    expect schedule.start_all().is_empty()
  }

  schedule.finish_oldest()
  expect schedule.start_all() == [1]
}

test "with no overtaking, it's first come, first served" {
  var schedule = line_of([1, 10, 1], max_overtakes: 0)
  expect schedule.start_all() == [0]
}

test "an upload that's only waiting for its own run holds nobody up, and keeps its place" {
  var schedule = line_of([5, 5, 5], max_overtakes: 0)
  expect schedule.start_all() == [0, 1]
  schedule.finish_oldest()
  schedule.offer(Job { upload: 0, step: 1, bytes: 5 })
  expect schedule.start_all() == [0]
}

test "an upload that leaves frees the line at once, but its memory only when its run ends" {
  var schedule = line_of([6, 10, 1, 6], max_overtakes: 0)
  expect schedule.start_all() == [0]
  schedule.leave(0)
  schedule.leave(1)
  expect schedule.start_all() == [2] and schedule.running_jobs(0).size == 1
  schedule.finish_oldest()
  expect schedule.start_all() == [3] and schedule.running_jobs(0).is_empty()
}

test "urgent uploads go first, and each kind goes in the order that it came" {
  var schedule = line_of([1, 1, 1, 1, 1], urgent: [1, 3])
  expect schedule.start_all() == [1, 3, 0, 2, 4]
}

test "an urgent upload's later jobs go first too" {
  var schedule = line_of([1, 1], max_jobs: 1, urgent: [1])
  expect schedule.start_all() == [1]
  schedule.finish_oldest()
  schedule.offer(Job { upload: 1, step: 1, bytes: 1 })
  expect schedule.start_all() == [1]
}

test "others start while no urgent job fits, until they've passed it too often" {
  var schedule = line_of([1, 1, 10, 1, 1, 1], urgent: [0, 2])
  expect schedule.start_all() == [0, 1, 3, 4]
  for _ in 0..4 { schedule.finish_oldest() }
  expect schedule.start_all() == [2]
}

test "urgent uploads pass a waiting one only so often, and go first again once it has started" {
  var schedule = line_of([1, 1, 1], urgent: [1, 2])
  expect schedule.start_next()?.upload == 1 and schedule.start_next()?.upload == 2
  schedule.join(3, [Job { upload: 3, step: 0, bytes: 1 }])
  schedule.join(4, [Job { upload: 4, step: 0, bytes: 1 }], is_urgent: true)
  expect schedule.start_all() == [0, 4, 3]
}

test "an urgent upload can't pass one that's at its limit, even if another is ahead of that" {
  var schedule = line_of([1, 10, 1, 1], max_overtakes: 1)
  expect schedule.start_all() == [0, 2]
  schedule.offer(Job { upload: 0, step: 1, bytes: 1 })
  schedule.join(4, [Job { upload: 4, step: 0, bytes: 1 }], is_urgent: true)
  expect schedule.start_all() == [0]
}

test "with no overtaking, an urgent upload waits its turn" {
  var schedule = line_of([1, 1, 1], max_overtakes: 0, urgent: [2])
  expect schedule.start_all() == [0, 1, 2]
}

type Need = Int where 0 <= it <= 10
type Patience = Int where 0 <= it <= 3

type Event =
  | arrive(List<Need>)
  | arrive_urgently(List<Need>)
  | make_source(u8, Need)
  | leave(u8)
  | end_run(u8)

// What someone who only watches the calls knows. Uploads are numbered as they come.
type Watcher {
  limits: Limits,
  present: List<Int> = [],
  waiting: List<Job> = [],
  running: List<Job> = [],
  passed: List<Int> = [],
  is_urgent: List<Bool> = [],
  jobs_seen: Size = 0,
}

fn Watcher.new_job(edit self, upload: Int, bytes: Size) -> Job {
  job = Job { upload, step: @jobs_seen, bytes }
  @jobs_seen += 1
  @waiting.push(job)
  job
}

fn Watcher.apply(edit self, event: Event, edit schedule: Schedule) {
  match event {
    :arrive(needs) | :arrive_urgently(needs) => {
      upload = @passed.size
      @is_urgent.push(event is :arrive_urgently(_))
      @passed.push(0)
      @present.push(upload)
      schedule.join(
        upload,
        needs.first_items(3).map(bytes => @new_job(upload, bytes)),
        @is_urgent[upload],
      )
    }
    :make_source(pick, bytes) => if not @present.is_empty() {
      schedule.offer(@new_job(@present[Int(pick) % @present.size], bytes))
    }
    :leave(pick) => if not @present.is_empty() {
      upload = @present.remove(Int(pick) % @present.size)
      @waiting.retain(job => job.upload != upload)
      schedule.leave(upload)
    }
    :end_run(pick) => if not @running.is_empty() {
      schedule.finish(@running.remove(Int(pick) % @running.size))
    }
  }

  while schedule.start_next() is some(started) { @see_start(started) }
  for job in @waiting { expect @has_reason_to_wait(job) }
}

fn Watcher.is_waiting(self, upload: Int) -> Bool { @waiting.any(job => job.upload == upload) }
fn Watcher.free_bytes(self) -> Int { @limits.budget - @running.sum(job => job.bytes) }

fn Watcher.see_start(edit self, started: Job) {
  // Of the jobs that could start, the urgent go first, then earlier uploads, then earlier jobs.
  able = @waiting.filter(job => not @has_reason_to_wait(job))
  expect able.min_by(job => (not @is_urgent[job.upload], job.upload, job.step)) == started

  @running.push(@waiting.remove(@waiting.find(started) else panic("it wasn't waiting")))
  for earlier in 0..started.upload {
    if @is_waiting(earlier) { @passed[earlier] += 1 }
  }

  expect @free_bytes() >= 0 and @running.size <= @limits.max_jobs
  expect @passed.all(times => times <= @limits.max_overtakes)
}

fn Watcher.has_reason_to_wait(self, job: Job) -> Bool {
  job.bytes > @free_bytes() or @running.size == @limits.max_jobs or any earlier in 0..job.upload {
    @is_waiting(earlier) and @passed[earlier] == @limits.max_overtakes
  }
}

fn watch(events: [Event], max_overtakes: Size, max_jobs: JobCount) -> Watcher {
  var schedule = line_of([], max_overtakes, max_jobs)
  var watcher = Watcher { limits: Limits { budget: 10, max_jobs, max_overtakes } }
  for event in events { watcher.apply(event, edit schedule) }
  while not watcher.running.is_empty() { watcher.apply(:end_run(0), edit schedule) }
  expect watcher.waiting.is_empty()
  watcher
}

test "counted from outside, the limits hold and every job runs once, in its turn" (
  max_overtakes: Patience,
  has_few_slots: Bool,
  events: List<Event>,
) {
  _ = watch(events, max_overtakes, if has_few_slots { 2 } else { 99 })
}

test "an upload's count lasts its whole stay, and stands still while it waits for a source" {
  events: List<Event> = [
    :arrive([5]),
    :arrive([6]),  // Upload 1 waits,
    :arrive([1]),  // and is passed once.
    :end_run(0),
    :arrive([1]),         // Now its job is running, so this passes nobody.
    :make_source(1, 10),  // It waits again,
    :leave(0),
    :arrive([1]),  // and is passed for the last time.
    :arrive([1]),
  ]
  expect watch(events, 2, 99).passed == [0, 2, 0, 0, 0, 0]
}
