// The uploads in progress. This turns each one's plan into jobs, and gives a job to the schedule
// once its source exists.
import ./geometry { Dimensions }
import ./memory { Estimator }
import ./messages { UploadName }
import ./plans { Plan }
import ./presets { Preset }
import ./schedule { Job, Limits, Schedule }

// An id is never used again, so the last runs of a deleted upload can't be taken for those of a new
// one with its name. `jobs` and `is_made` have an item for each step of the plan.
pub type Upload {
  pub readonly id: Int,
  pub readonly name: UploadName,
  pub readonly plan: Plan,
  jobs: List<Job>,
  is_made: List<Bool>,
}

fn Upload.jobs_from(self, source: Size?) -> List<Job> {
  @jobs.filter(job => @plan.steps[job.step].source == source)
}

pub data TooLarge { bytes: i128, budget: Size }

pub type Uploads {
  sizes: List<Preset>,
  estimator: Estimator,
  schedule: Schedule,
  by_id: Map<Int, Upload> = Map(),
  ids: Map<Text, Int> = Map(),
  next_id: Int = 0,
}

pub fn Uploads.new(sizes: [Preset], estimator: Estimator, limits: Limits) -> Uploads {
  require not sizes.is_empty()

  Uploads { sizes, estimator, schedule: Schedule.new(limits) }
}

pub fn Uploads.id_of(self, name: Str) -> Int? { @ids.get(name) }
pub fn Uploads.get(self, id: Int) -> read Upload? { @by_id.get(id) }
pub fn Uploads.running_jobs(self, id: Int) -> List<Job> { @schedule.running_jobs(id) }

pub fn Uploads.add(edit self, name: UploadName, original: Dimensions) {
  require @id_of(name) is none

  id = @next_id
  plan = Plan.new(original, @sizes)
  budget = @schedule.limits.budget
  var jobs = List<Job>()
  for at, step in plan.steps {
    bytes = @estimator.bytes_for(plan, step)
    if bytes > budget { fail TooLarge { bytes, budget } }
    jobs.push(Job { upload: id, step: at, bytes: Int(bytes) })
  }

  upload = Upload { id, name, plan, jobs, is_made: List.filled(jobs.size, false) }

  // allow(slow-guard): It looks only at this upload's few jobs.
  @schedule.join(id, upload.jobs_from(none))
  @by_id[id] = upload
  @ids[name] = id
  @next_id += 1
}

pub fn Uploads.start_next(edit self) -> Job? { @schedule.start_next() }

// Frees the memory of a run that has ended in any way, even if its upload is gone.
pub fn Uploads.finish(edit self, job: Job) { @schedule.finish(job) }

// Notes that a job's copy exists, and returns true if its upload now has them all.
pub fn Uploads.mark_made(edit self, job: Job) -> Bool {
  edit upload = @by_id[job.upload]
  upload.is_made[job.step] = true
  for next in upload.jobs_from(job.step) { @schedule.offer(next) }
  not upload.is_made.has(false)
}

// Forgets an upload, and those of its jobs that haven't started.
pub fn Uploads.remove(edit self, id: Int) -> Upload {
  upload = @by_id.swap_remove(id) else panic("the upload isn't in progress")
  @ids.swap_remove(upload.name)
  @schedule.leave(id)
  upload
}
