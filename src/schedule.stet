// Decides which job starts next. Uploads stand in line in the order that they came. A later one may
// use memory that's too little for those ahead of it, until one of them has been passed too often.

pub data Limits { budget: Size, max_jobs: JobCount, max_overtakes: Size }
pub type JobCount = Int where it >= 1

// One run of the resizer, which makes the copy at `step` in an upload's plan.
pub data Job { upload: Int, step: Size, bytes: Size }

// An upload's place in line. `ready` has its jobs whose sources exist, and that haven't started.
data Place { upload: Int, ready: List<Job>, overtaken: Size = 0 }

fn Place.is_waiting(self) -> Bool { not @ready.is_empty() }

pub type Schedule { pub readonly limits: Limits, line: List<Place>, running: List<Job> }
  // The estimated memory of running jobs never exceeds the budget.
  claim @running.sum(job => job.bytes) <= @limits.budget
  claim @running.size <= @limits.max_jobs
  // An upload is overtaken no more than the set number of times.
  claim every place in @line { place.overtaken <= @limits.max_overtakes }
  // No job waits for more memory than there will ever be, or in another upload's place.
  claim every place in @line {
    every job in place.ready { job.bytes <= @limits.budget and job.upload == place.upload }
  }
  claim every method { @limits == old @limits }

pub fn Schedule.new(limits: Limits) -> Schedule { Schedule { limits, line: [], running: [] } }

// Puts a new upload at the back of the line.
pub fn Schedule.join(edit self, upload: Int, ready: [Job]) {
  require every job in ready { job.bytes <= @limits.budget and job.upload == upload }
  claim @line == old @line + [Place { upload, ready }] and @running == old @running

  @line.push(Place { upload, ready })
}

// Adds a job whose source has just been made. Its upload keeps its place and its count.
pub fn Schedule.offer(edit self, job: Job) {
  require job.bytes <= @limits.budget
  claim @line.size == (old @line).size and @running == old @running
  claim every at, place in old @line {
    @line[at].upload == place.upload and @line[at].overtaken == place.overtaken
  }

  @line[@position_of(job.upload)].ready.push(job)
}

// Takes an upload out of the line. Its running jobs keep their memory until they finish.
pub fn Schedule.leave(edit self, upload: Int) {
  claim @running == old @running
  claim any at, place in old @line {
    place.upload == upload and @line == (old @line)[..at] + (old @line)[at + 1..]
  }

  _ = @line.remove(@position_of(upload))
}

fn Schedule.position_of(self, upload: Int) -> Size {
  @line.find_where(place => place.upload == upload) else panic("the upload isn't in line")
}

pub fn Schedule.start_next(edit self) -> Job? {
  claim if result is none { self == old self }
  claim if result is some(job) { @running == old @running + [job] }

  // The job was ready, and it counts against each upload that was waiting ahead of its own.
  claim if result is some(job) {
    any at, place in old @line {
      place.ready.has(job) and counts_overtakes(old @line, @line, at)
    }
  }

  // The worker never stands idle while an upload waits.
  claim if (old @running).is_empty() and any place in old @line { place.is_waiting() } {
    result is not none
  }

  (position, index) = try @choose()
  overtake(edit @line, position)
  started = @line[position].ready.remove(index)
  @running.push(started)
  started
}

spec fn counts_overtakes(before: [Place], after: [Place], started: Int) -> Bool {
  after.size == before.size and every at, place in before {
    after[at].upload == place.upload
      and after[at].overtaken
        == place.overtaken + if at < started and place.ready.size > 0 { 1 } else { 0 }
  }
}

// Finds the first job that fits, as a position in the line and an index among that upload's jobs.
fn Schedule.choose(self) -> (Size, Size)? {
  if @running.size >= @limits.max_jobs { return none }
  free = @limits.budget - @running.sum(job => job.bytes)
  for position, place in @line {
    if place.ready.find_where(job => job.bytes <= free) is some(index) { return (position, index) }
    if place.is_waiting() and place.overtaken >= @limits.max_overtakes { return none }
  }

  none
}

fn overtake(edit line: List<Place>, position: Size) {
  for at in 0..position {
    if line[at].is_waiting() { line[at].overtaken += 1 }
  }
}

// Frees a job's memory. Call it only once the job's process is gone.
pub fn Schedule.finish(edit self, job: Job) {
  claim @running.sum(each => each.bytes) == (old @running).sum(each => each.bytes) - job.bytes
  claim @running.size == (old @running).size - 1 and @line == old @line

  _ = @running.remove(@running.find(job) else panic("the job isn't running"))
}

pub fn Schedule.running_jobs(self, upload: Int) -> List<Job> {
  @running.filter(job => job.upload == upload)
}
