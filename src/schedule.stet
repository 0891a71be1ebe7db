// Decides which job starts next. Uploads stand in line in the order that they came. A later one may
// pass those ahead of it if it's urgent, or with memory that's too little for them, until one of
// them has been passed too often.

pub data Limits { budget: Size, max_jobs: JobCount, max_overtakes: Size }
pub type JobCount = Int where it >= 1

// One run of the resizer, which makes the copy at `step` in an upload's plan.
pub data Job { upload: Int, step: Size, bytes: Size }

// An upload's place in line. `ready` has its jobs whose sources exist, and that haven't started.
data Place { upload: Int, ready: List<Job>, is_urgent: Bool, overtaken: Size = 0 }

fn Place.is_waiting(self) -> Bool { not @ready.is_empty() }

pub type Schedule {
  pub readonly limits: Limits,
  line: List<Place>,
  urgent_count: Size = 0,  // so that a long line isn't searched for urgent uploads in vain
  pub readonly running: List<Job>,
}
  // The estimated memory of running jobs never exceeds the budget.
  claim @running.sum(job => job.bytes) <= @limits.budget
  claim @running.size <= @limits.max_jobs
  // An upload is overtaken no more than the set number of times.
  claim every place in @line { place.overtaken <= @limits.max_overtakes }
  // No job waits for more memory than there will ever be, or in another upload's place.
  claim every place in @line {
    every job in place.ready { job.bytes <= @limits.budget and job.upload == place.upload }
  }
  // Uploads are numbered as they come, so those behind one in line are just the later ones.
  claim every later in 0..@line.size {
    every earlier in 0..later { @line[earlier].upload < @line[later].upload }
  }
  // No job is held twice.
  claim has_no_repeats(@running)
  claim every place in @line {
    has_no_repeats(place.ready) and every job in place.ready { not @running.has(job) }
  }
  claim @urgent_count == @line.count(place => place.is_urgent)
  claim every method { @limits == old @limits }

pub spec fn has_no_repeats(jobs: [Job]) -> Bool {
  every later in 0..jobs.size {
    every earlier in 0..later { jobs[earlier] != jobs[later] }
  }
}

pub spec fn Schedule.has_waiting(self, job: Job) -> Bool {
  any place in @line { place.ready.has(job) }
}

pub spec fn Schedule.is_urgent(self, upload: Int) -> Bool {
  any place in @line { place.upload == upload and place.is_urgent }
}

pub spec fn Schedule.is_all_before(self, upload: Int) -> Bool {
  every place in @line { place.upload < upload }
}

pub fn Schedule.new(limits: Limits) -> Schedule { Schedule { limits, line: [], running: [] } }

// Puts a new upload at the back of the line, even if it's urgent.
pub fn Schedule.join(edit self, upload: Int, ready: [Job], is_urgent: Bool = false) {
  require every job in ready { job.bytes <= @limits.budget and job.upload == upload }
  proved require @is_all_before(upload) and has_no_repeats(ready)
  proved require every job in ready { not @running.has(job) }
  claim @line == old @line + [Place { upload, ready, is_urgent }] and @running == old @running
  claim every job: Job {
    @has_waiting(job) == ((old self).has_waiting(job) or ready.has(job))
  }

  @line.push(Place { upload, ready, is_urgent })
  if is_urgent { @urgent_count += 1 }
}

// Adds a job whose source has just been made. Its upload keeps its place, its count and its
// urgency.
pub fn Schedule.offer(edit self, job: Job) {
  require job.bytes <= @limits.budget
  proved require not @has_waiting(job) and not @running.has(job)
  claim @line.size == (old @line).size and @running == old @running
  claim every at, place in old @line {
    @line[at].upload == place.upload
      and @line[at].overtaken == place.overtaken
      and @line[at].is_urgent == place.is_urgent
  }

  // The job joins the waiting ones, and they all stay.
  claim every other: Job {
    @has_waiting(other) == ((old self).has_waiting(other) or other == job)
  }

  @line[@position_of(job.upload)].ready.push(job)
}

// Takes an upload out of the line. Its running jobs keep their memory until they finish.
pub fn Schedule.leave(edit self, upload: Int) {
  claim @running == old @running
  claim any at, place in old @line {
    place.upload == upload and @line == (old @line)[..at] + (old @line)[at + 1..]
  }

  claim every job: Job {
    @has_waiting(job) == ((old self).has_waiting(job) and job.upload != upload)
  }

  left = @line.remove(@position_of(upload))
  if left.is_urgent { @urgent_count -= 1 }
}

fn Schedule.position_of(self, upload: Int) -> Size {
  @line.find_where(place => place.upload == upload) else panic("the upload isn't in line")
}

pub fn Schedule.start_next(edit self) -> Job? {
  claim if result is none { self == old self }
  claim if result is some(job) { @running == old @running + [job] }

  // The job was ready, and it counts against each upload that was waiting ahead of its own.
  claim if result is some(job) {
    any at, place in old @line {
      place.ready.has(job) and counts_overtakes(old @line, @line, at)
    }
  }

  // The job leaves the waiting ones, and the others stay.
  claim if result is some(job) {
    every other: Job {
      @has_waiting(other) == ((old self).has_waiting(other) and other != job)
    }
  }

  // A job starts whenever one may, and it's the first that fits of the upload whose turn it is.
  claim (result is none) == every at in 0..(old @line).size { not (old self).may_start(at) }
  claim if result is some(job) {
    any at, place in old @line {
      (old self).has_turn(at) and (old self).is_first_to_fit(job, place.ready)
    }
  }

  // The worker never stands idle while an upload waits.
  claim if (old @running).is_empty() and any place in old @line { place.is_waiting() } {
    result is not none
  }

  (position, index) = try @choose()
  overtake(edit @line, position)
  started = @line[position].ready.remove(index)
  @running.push(started)
  started
}

spec fn Schedule.fits(self, job: Job) -> Bool {
  @running.size < @limits.max_jobs
    and @running.sum(each => each.bytes) + job.bytes <= @limits.budget
}

spec fn Schedule.is_first_to_fit(self, job: Job, jobs: [Job]) -> Bool {
  @fits(job) and any index, each in jobs {
    each == job and every earlier in 0..index { not @fits(jobs[earlier]) }
  }
}

// The upload at this position has a job that fits, and would overtake nobody too often.
spec fn Schedule.may_start(self, at: Int) -> Bool {
  @line.get(at) is some(place)
    and (any job in place.ready { @fits(job) })
    and every earlier in 0..at {
      @line[earlier].ready.size == 0 or @line[earlier].overtaken < @limits.max_overtakes
    }
}

// Of the uploads that may start a job, the urgent go before the others, and each kind goes in
// order.
spec fn Schedule.has_turn(self, at: Int) -> Bool {
  @may_start(at) and @line.get(at) is some(place) and every other, rival in @line {
    if @may_start(other) {
      if place.is_urgent == rival.is_urgent { at <= other } else { place.is_urgent }
    }
  }
}

spec fn counts_overtakes(before: [Place], after: [Place], started: Int) -> Bool {
  after.size == before.size and every at, place in before {
    after[at].upload == place.upload
      and after[at].is_urgent == place.is_urgent
      and after[at].overtaken
        == place.overtaken + if at < started and place.ready.size > 0 { 1 } else { 0 }
  }
}

// Finds the next job, as a position in the line and an index among that upload's jobs.
fn Schedule.choose(self) -> (Size, Size)? {
  if @running.size >= @limits.max_jobs { return none }
  if @urgent_count > 0 and @first_that_fits(is_urgent: true) is some(found) { return found }
  @first_that_fits(is_urgent: false)
}

// Looks among the urgent uploads or among the others, and never past one of either kind that can't
// be overtaken again.
fn Schedule.first_that_fits(self, is_urgent: Bool) -> (Size, Size)? {
  free = @limits.budget - @running.sum(job => job.bytes)
  for position, place in @line {
    if place.is_urgent == is_urgent
        and place.ready.find_where(job => job.bytes <= free) is some(index) {
      return (position, index)
    }

    if place.is_waiting() and place.overtaken >= @limits.max_overtakes { return none }
  }

  none
}

fn overtake(edit line: List<Place>, position: Size) {
  for at in 0..position {
    if line[at].is_waiting() { line[at].overtaken += 1 }
  }
}

// Frees a job's memory. Call it only once the job's process is gone.
pub fn Schedule.finish(edit self, job: Job) {
  claim @running.sum(each => each.bytes) == (old @running).sum(each => each.bytes) - job.bytes
  claim @running.size == (old @running).size - 1 and @line == old @line
  claim every other: Job {
    @running.has(other) == ((old @running).has(other) and other != job)
  }

  _ = @running.remove(@running.find(job) else panic("the job isn't running"))
}

pub fn Schedule.running_jobs(self, upload: Int) -> List<Job> {
  @running.filter(job => job.upload == upload)
}
