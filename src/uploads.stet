// The uploads in progress. This turns each one's plan into jobs, and gives a job to the schedule
// once its source exists.
import ./geometry { Dimensions }
import ./memory { Estimator, estimate }
import ./messages { UploadName }
import ./plans { MadeCopy, Plan }
import ./presets { Preset }
import ./records { Stamp }
import ./schedule { Job, Limits, Schedule }

// An add makes every copy afresh, and an update may keep some that its set already has.
pub type Kind = add | urgent_add | update(reusable: List<MadeCopy>)

pub fn Kind.reusable(self) -> List<MadeCopy> {
  // So an urgent add has the same plan as an ordinary one.
  claim if self is :add | :urgent_add { result.is_empty() }

  if self is :update(reusable) { reusable } else { [] }
}

// An id is never used again, so the last runs of a deleted upload can't be taken for those of a new
// one with its name.
pub type Upload {
  pub readonly id: Int,
  pub readonly name: UploadName,
  pub readonly plan: Plan,
  pub readonly stamp: Stamp?,  // its original's, as its set was begun
  pub readonly kind: Kind,
  jobs: List<Job>,
  is_made: List<Bool>,
}
  claim @is_made.size == @plan.steps.size and schedule.has_no_repeats(@jobs)
  // Each copy is either kept or has one job.
  claim every job in @jobs {
    job.upload == @id and @plan.steps.get(job.step) is some(step) and not step.is_kept
  }
  claim every at, step in @plan.steps {
    if step.is_kept {
      @is_made[at]
    } else {
      any job in @jobs { job.step == at }
    }
  }
  claim every job in @jobs {
    every other in @jobs { other == job or other.step != job.step }
  }
  claim every at, step in @plan.steps {
    if @is_made[at] and step.source is some(from) { @is_made.get(from) == true }
  }

pub fn Upload.is_update(self) -> Bool { @kind is :update(_) }

pub spec fn Upload.has_copy(self, step: Int) -> Bool { @is_made.get(step) == true }

pub spec fn Upload.has_every_copy(self) -> Bool {
  every step in 0..@plan.steps.size { @has_copy(step) }
}

// The job is one of this upload's. Its source exists, and its copy doesn't yet.
pub spec fn Upload.needs(self, job: Job) -> Bool {
  @jobs.has(job)
    and not @has_copy(job.step)
    and @plan.steps.get(job.step) is some(step)
    and if step.source is some(from) { @has_copy(from) } else { true }
}

// Every copy of its set has been made or kept.
pub fn Upload.is_whole(self) -> Bool { not @is_made.has(false) }

// The jobs that read the original or a kept copy.
fn Upload.first_jobs(self) -> List<Job> {
  @jobs.filter(job => @plan.steps[job.step].source.map(from => @is_made[from]) else true)
}

fn Upload.jobs_from(self, source: Size) -> List<Job> {
  claim schedule.has_no_repeats(result)
  claim every job: Job {
    result.has(job) == (@jobs.has(job) and @plan.steps[job.step].source == source)
  }

  @jobs.filter(job => @plan.steps[job.step].source == source)
}

pub data TooLarge { bytes: i128, budget: Size }

pub TooLarge is Shown {
  fn text(self) -> Text { "a copy needs {@bytes} bytes, and the budget is {@budget}" }
}

pub type Uploads {
  sizes: List<Preset>,
  pub readonly estimator: Estimator,
  pub readonly schedule: Schedule,
  pub readonly by_id: Map<Int, Upload> = Map(),
  ids: Map<Text, Int> = Map(),
  pub readonly update_count: Size = 0,  // so that a long backlog needn't be counted
  next_id: Int = 0,
}
  claim every id, upload in @by_id {
    upload.id == id and id < @next_id and @ids.get(upload.name) == id
  }
  claim every name, id in @ids { @by_id.get(id) is some(upload) and upload.name == name }
  claim @update_count == @by_id.values().count(upload => upload.is_update())
  claim @schedule.is_all_before(@next_id)
  // A job's bytes are the estimate for its step.
  claim every _, upload in @by_id { upload.is_estimated_by(@estimator) }
  // A job waits or runs only while its upload needs it, apart from a removed upload's last runs.
  claim every job: Job {
    if @schedule.has_waiting(job) { @needs(job) }
  }
  claim every job in @schedule.running {
    job.upload < @next_id and (@needs(job) or not @by_id.has(job.upload))
  }
  claim every method {
    @sizes == old @sizes
      and @estimator == old @estimator
      and @schedule.limits == old @schedule.limits
  }
  // An upload that has been removed never comes back.
  claim every method {
    @next_id >= old @next_id
      and every id, _ in @by_id { (old @by_id).has(id) or id >= old @next_id }
  }

spec fn Upload.is_estimated_by(self, estimator: Estimator) -> Bool {
  every job in @jobs {
    @plan.steps.get(job.step) is some(step) and job.bytes == estimate(estimator, @plan, step)
  }
}

pub spec fn Uploads.needs(self, job: Job) -> Bool {
  @by_id.get(job.upload) is some(upload) and upload.needs(job)
}

pub spec fn Uploads.is_complete(self, id: Int) -> Bool {
  @by_id.get(id) is some(upload) and upload.has_every_copy()
}

// The job's run has ended, and what came of it hasn't been noted yet.
pub spec fn Uploads.awaits_outcome(self, job: Job) -> Bool {
  @needs(job) and not @schedule.has_waiting(job) and not @schedule.running.has(job)
}

// Each job that lacks only memory or a slot is in the schedule, where its overtakes are counted.
pub spec fn Uploads.has_lost_no_job(self) -> Bool {
  every job: Job { not @awaits_outcome(job) }
}

// The same, apart from one job whose run has just ended.
pub spec fn Uploads.has_lost_no_job_but(self, ended: Job) -> Bool {
  every job: Job { job == ended or not @awaits_outcome(job) }
}

pub fn Uploads.new(sizes: [Preset], estimator: Estimator, limits: Limits) -> Uploads {
  require not sizes.is_empty()
  claim result.sizes == sizes and result.estimator == estimator and result.schedule.limits == limits
  claim result.by_id.is_empty() and result.schedule.running.is_empty()

  Uploads { sizes, estimator, schedule: Schedule.new(limits) }
}

pub fn Uploads.id_of(self, name: Str) -> Int? {
  claim every id, upload in @by_id { (upload.name == name) == (result == id) }

  @ids.get(name)
}

pub fn Uploads.is_adding(self, name: Str) -> Bool {
  @id_of(name) is some(id) and not @by_id[id].is_update()
}

pub fn Uploads.get(self, id: Int) -> read Upload? { @by_id.get(id) }
pub fn Uploads.running_jobs(self, id: Int) -> List<Job> { @schedule.running_jobs(id) }

pub fn Uploads.add(edit self, name: UploadName, original: Dimensions, stamp: Stamp?, kind: Kind) {
  require @id_of(name) is none
  claim @schedule.running == old @schedule.running
  claim if (old self).has_lost_no_job() { @has_lost_no_job() }

  // An upload is turned away only if one of its jobs is larger than the whole budget.
  spec planned = Plan.new(original, old @sizes, kind.reusable())
  claim fails == any step in planned.steps {
    not step.is_kept and estimate(@estimator, planned, step) > @schedule.limits.budget
  }

  claim if fails { identical(self, old self) }
  claim if succeeds {
    @by_id.get(old @next_id) is some(upload)
      and upload.name == name
      and upload.plan == planned
      and upload.stamp == stamp
      and upload.kind == kind
      and every at, step in planned.steps { upload.has_copy(at) == step.is_kept }
  }

  claim if succeeds { @schedule.is_urgent(old @next_id) == (kind is :urgent_add) }
  claim every other: Int {
    other == old @next_id or @by_id.get(other) == (old @by_id).get(other)
  }

  id = @next_id
  plan = Plan.new(original, @sizes, kind.reusable())
  budget = @schedule.limits.budget
  var jobs = List<Job>()
  for at, step in plan.steps {
    invariant schedule.has_no_repeats(jobs) and every job in jobs { job.step < at }
    invariant every job in jobs {
      job.bytes == estimate(@estimator, plan, plan.steps[job.step])
    }

    if step.is_kept { continue }
    bytes = @estimator.bytes_for(plan, step)
    if bytes > budget { fail TooLarge { bytes, budget } }
    jobs.push(Job { upload: id, step: at, bytes: Int(bytes) })
  }

  is_made = plan.steps.map(step => step.is_kept)
  upload = Upload { id, name, plan, stamp, kind, jobs, is_made }

  // allow(slow-guard): It looks only at this upload's few jobs.
  @schedule.join(id, upload.first_jobs(), is_urgent: kind is :urgent_add)
  if upload.is_update() { @update_count += 1 }
  @by_id[id] = upload
  @ids[name] = id
  @next_id += 1
}

pub fn Uploads.start_next(edit self) -> Job? {
  claim identical(@by_id, old @by_id)
  claim if (old self).has_lost_no_job() { @has_lost_no_job() }
  claim if result is none { @schedule == old @schedule }
  claim if result is some(job) {
    @needs(job) and @schedule.running == old @schedule.running + [job]
  }

  @schedule.start_next()
}

// Frees the memory of a run that has ended in any way, even if its upload is gone.
pub fn Uploads.finish(edit self, job: Job) {
  claim identical(@by_id, old @by_id)
  claim @awaits_outcome(job) == @by_id.has(job.upload)
  claim if (old self).has_lost_no_job() { @has_lost_no_job_but(job) }

  @schedule.finish(job)
}

// Notes that a job's copy exists, and returns true if its upload now has them all.
pub fn Uploads.mark_made(edit self, job: Job) -> Bool {
  proved require @awaits_outcome(job)
  claim @schedule.running == old @schedule.running
  claim if (old self).has_lost_no_job_but(job) { @has_lost_no_job() }
  claim every other: Int {
    other == job.upload or @by_id.get(other) == (old @by_id).get(other)
  }

  claim (old @by_id).get(job.upload) is some(before)
    and @by_id.get(job.upload) is some(after)
    and after.name == before.name
    and after.plan == before.plan
    and every step: Int {
      after.has_copy(step) == (before.has_copy(step) or step == job.step)
    }

  claim result == @is_complete(job.upload)

  edit upload = @by_id[job.upload]
  upload.is_made[job.step] = true
  released = upload.jobs_from(job.step)
  spec before = @schedule
  for done, next in released {
    invariant @schedule.running == before.running and @schedule.limits == before.limits
    invariant @schedule.is_all_before(@next_id)
    invariant every other: Job {
      @schedule.has_waiting(other) == (before.has_waiting(other) or released[..done].has(other))
    }

    @schedule.offer(next)
  }

  upload.is_whole()
}

// Forgets an upload, and those of its jobs that haven't started.
pub fn Uploads.remove(edit self, id: Int) -> Upload {
  claim (old @by_id).get(id) == result and not @by_id.has(id) and @id_of(result.name) is none
  claim every other: Int { other == id or @by_id.get(other) == (old @by_id).get(other) }
  claim @schedule.running == old @schedule.running
  claim every job: Job {
    @awaits_outcome(job) == ((old self).awaits_outcome(job) and job.upload != id)
  }

  upload = @by_id.swap_remove(id) else panic("the upload isn't in progress")
  @ids.swap_remove(upload.name)
  if upload.is_update() { @update_count -= 1 }
  @schedule.leave(id)
  upload
}
