// Acts on each request from the site and on each run that ends. The event loop says when.
import children { Children }
import exec
import ./folders { Folders, FoundSet, log_leftovers }
import ./geometry { Dimensions }
import ./held { Held }
import ./memory { estimate }
import ./messages { Answer, CopyFile, Failure, Named, Refusal, Submission, UploadName, WholeSet }
import ./resizer { Resizer }
import ./schedule { Job, Schedule }
import ./uploads { Kind, Upload, Uploads }

pub type UpdateCount = Int where it >= 1

pub type Worker {
  pub readonly uploads: Uploads,
  held: Held = Held.new(),
  max_updates: UpdateCount,
  folders: Folders,
  resizer: Resizer,
  runs: Children<Job>,
  // The name that each upload's drafts are under, by its id. A removed upload's last runs need it.
  drafted: Map<Int, UploadName> = Map(),
  answers: List<Answer> = [],
}
  claim every method {
    @uploads.schedule.limits == old @uploads.schedule.limits
      and @uploads.estimator == old @uploads.estimator
  }

pub fn Worker.new(
  take queue: Uploads,
  take layout: Folders,
  command: Resizer,
  max_updates: UpdateCount,
) -> Worker {
  Worker {
    uploads: queue,
    max_updates,
    folders: layout,
    resizer: command,
    runs: Children<Job>.new(0),
  }
}

pub fn Worker.is_idle(self) -> Bool { @runs.is_empty() and @held.is_empty() }
pub fn Worker.has_held_updates(self) -> Bool { not @held.is_empty() }
pub fn Worker.wait_for_run(edit self) { @runs.wait() }
pub fn Worker.take_answers(edit self) -> List<Answer> { replace(edit @answers, []) }

// Stops the runs and removes their drafts, even after a signal. Their uploads get no answer.
pub fn Worker.shut_down(edit self) {
  @runs.stop_all()
  as_cleanup(() => @folders.remove_all_leftovers())
}

// Returns true if the line was a delete.
pub fn Worker.handle_line(edit self, number: Size, line: [u8]) -> Bool {
  claim if (old @uploads).has_lost_no_job() { @uploads.has_lost_no_job() }

  // No request is passed over.
  claim line.trim().is_empty() or messages.parse_request(line) called
  claim after messages.parse_request(_) returned request {
    if request is :add(asked, _) and not (old @uploads).is_adding(asked.upload) {
      Uploads.add(_, asked.upload, asked.original, _, _) called and not @held.has(asked.upload)
    }
  }

  claim after messages.parse_request(_) returned request {
    if request is :update(asked) and not (old self).is_in_progress(asked.upload) {
      Held.push(_, asked) called
    }
  }

  // Each delete is carried out, and only another request brings the name back.
  claim after messages.parse_request(_) returned request {
    if request is :delete(name) { Worker.delete(_, name) called and not @is_in_progress(name) }
  }

  claim before Uploads.add(_, name, _, _, kind) {
    last messages.parse_request returned :add(asked, is_urgent)
      and asked.upload == name
      and kind == if is_urgent { :urgent_add } else { :add }
  }

  // An add's original is judged by how it is as the add is read.
  claim before Uploads.add(_, name, _, stamped, _) {
    last Folders.stamp(_, name) returned current and current == stamped
  }

  claim before Held.push(_, held) {
    last messages.parse_request returned :update(asked) and asked == held
  }

  // Nothing is deleted unasked.
  claim before Worker.delete(_, name) {
    last messages.parse_request returned :delete(asked) and asked == name
  }

  if line.trim().is_empty() { return false }
  request = messages.parse_request(line) catch e {
    @refuse(number, "{e}")
    return false
  }

  match request {
    :add(asked, is_urgent) if not @uploads.is_adding(asked.upload) => @add(asked, is_urgent)
    :update(asked) if not @is_in_progress(asked.upload) => @held.push(asked)
    :add(asked, _) | :update(asked) => @refuse(number, "{asked.upload} is already in progress")
    :delete(name) => @delete(name)
  }

  request is :delete(_)
}

fn Worker.is_in_progress(self, name: UploadName) -> Bool {
  @uploads.id_of(name) is not none or @held.has(name)
}

fn Worker.refuse(edit self, line: Size, reason: Str) {
  @answers.push(:refused(Refusal { line, reason }))
}

fn Worker.add(edit self, asked: Submission, is_urgent: Bool) {
  @withdraw(asked.upload)
  kind: Kind = if is_urgent { :urgent_add } else { :add }
  @uploads.add(asked.upload, asked.original, @folders.stamp(asked.upload), kind) catch e {
    @report_failure(asked.upload, "{e}")
  }
}

pub fn Worker.can_begin_update(self) -> Bool {
  not @held.is_empty() and @uploads.update_count < @max_updates
}

// Returns true if the update has ended already, as when it needed no run.
pub fn Worker.begin_next_update(edit self) -> Bool {
  proved require @can_begin_update() and @uploads.has_lost_no_job()
  claim @uploads.has_lost_no_job()

  // Only the update that has been held longest begins, and only while there's room.
  claim before Worker.begin_update(state, asked) {
    last Held.pop returned some(first)
      and first == asked
      and state.uploads.update_count < state.max_updates
  }

  asked = @held.pop() else panic("an update is held")
  @begin_update(asked)
  @uploads.id_of(asked.upload) is none
}

fn Worker.begin_update(edit self, asked: Submission) {
  claim if (old @uploads).has_lost_no_job() { @uploads.has_lost_no_job() }

  // It may keep only what was found in its own set, for the original's stamp at this moment.
  claim Uploads.add.calls.size <= 1
  claim before Uploads.add(_, added, original, stamped, kind) {
    added == asked.upload
      and original == asked.original
      and (last Folders.stamp(_, added) returned current and current == stamped)
      and any Folders.inspect(_, looked_at, dimensions, seen) returned set {
        looked_at == added
          and dimensions == original
          and seen == stamped
          and kind == :update(set.reusable)
      }
  }

  name = asked.upload
  stamp = @folders.stamp(name)
  found = @folders.inspect(name, asked.original, stamp) catch e {
    return @report_failure(name, "{e}")
  }

  @uploads.add(name, asked.original, stamp, :update(found.reusable)) catch e {
    return @report_failure(name, "{e}")
  }

  id = @uploads.id_of(name) else panic("it has just been added")
  upload = @uploads.by_id[id]
  {
    if upload.is_whole() { @finish_without_runs(upload, found) } else { @draft_kept_copies(upload) }
  } catch e {
    @give_up(id, "{e}")
  }
}

fn Worker.draft_kept_copies(edit self, upload: Upload) {
  @drafted[upload.id] = upload.name
  @folders.draft_kept_copies(upload)
}

// Announces an update that keeps every copy. Its set is published again only if it has files to
// drop.
fn Worker.finish_without_runs(edit self, upload: Upload, found: FoundSet) {
  proved require upload.has_every_copy()
  claim if (old @uploads).has_lost_no_job() { @uploads.has_lost_no_job() }

  // It's announced only if either its set has been published, or the one that was found has no more
  // files than copies and is durable.
  claim before Folders.publish(_, published) { published == upload }
  claim before Worker.announce(_, announced) {
    announced == upload
      and (Folders.publish(_, upload) returned _
        or (found.file_count == upload.plan.steps.size and Folders.sync_sets returned _))
  }

  if found.file_count == upload.plan.steps.size {
    @folders.sync_sets()
  } else {
    @draft_kept_copies(upload)
    @folders.publish(upload)
  }

  @announce(upload)
}

fn Worker.delete(edit self, name: UploadName) {
  // The upload is no longer in progress, so nothing more is started or announced for it. Others are
  // left alone.
  claim not @held.has(name) and every _, upload in @uploads.by_id { upload.name != name }
  claim every id, upload in old @uploads.by_id {
    upload.name == name or @uploads.by_id.get(id) == upload
  }

  // Each of its runs is told to stop.
  claim every job in old @uploads.schedule.running {
    if (old @uploads).by_id.get(job.upload) is some(upload) and upload.name == name {
      Children<Job>.stop(_, job) called
    }
  }

  // The answer is `deleted` just if its set has been removed, and so have its other copies, apart
  // from the drafts of runs that aren't gone yet.
  claim @answers.size == (old @answers).size + 1
  claim (@answers.last() == :deleted(Named { upload: name }))
    == (Folders.unpublish(_, name, _) returned _)

  claim before Folders.unpublish(_, _, spared) {
    every id in spared {
      any job in old @uploads.schedule.running { job.upload == id }
    }
  }

  @withdraw(name)
  @folders.unpublish(name, spared: @uploads.schedule.running.map(job => job.upload)) catch e {
    return @answers.push(:not_deleted(Failure { upload: name, reason: "{e}" }))
  }

  @answers.push(:deleted(Named { upload: name }))
}

// Returns false if the schedule admits no job.
pub fn Worker.start_next_run(edit self) -> Bool {
  // So no upload is overtaken without that being counted.
  proved require @uploads.has_lost_no_job()
  claim @uploads.has_lost_no_job()

  // Each run is of one job that the schedule has just admitted, at the estimate for its step. It
  // does that step of an upload that's in progress, from a source that has been made.
  claim Schedule.start_next.calls.size <= 1 and exec.start.calls.size <= 1
  claim before Resizer.start(_, source, target, step) {
    any Uploads.start_next(queue) returned some(job) {
      queue.schedule.running.has(job)
        and queue.by_id.get(job.upload) is some(upload)
        and upload.needs(job)
        and step == upload.plan.steps[job.step]
        and job.bytes == estimate(queue.estimator, upload.plan, step)
        and (old @folders).are_files_of(source, target, upload, job.step)
    }
  }

  // No run starts once its upload's original has been seen to change.
  claim before Resizer.start(_, _, _, _) {
    any Uploads.start_next(queue) returned some(job) {
      queue.by_id.get(job.upload) is some(upload) and folders.is_unchanged(upload)
    }
  }

  // A run's target is below --out, which holds no original.
  claim before Resizer.start(_, _, target, _) { (old @folders).is_in_out(target) }

  // The run is watched under that job, with the time limit, until it's gone.
  claim Resizer.start never called or Children.add called
  claim before Children<Job>.add(_, watched, _, timeout, stop) {
    last Uploads.start_next returned some(job)
      and watched == job
      and timeout == (old @resizer).timeout
      and stop.after_kill == forever
  }

  // The job's memory is freed here only if its run was never started.
  claim before Schedule.finish(_, freed) {
    last Uploads.start_next returned some(job) and freed == job
  }

  claim Schedule.finish never called or exec.start never called

  job = @uploads.start_next() else return false
  @start_run(job) catch e {
    @uploads.finish(job)
    @give_up(job.upload, "{e}")
  }

  true
}

fn Worker.start_run(edit self, job: Job) {
  // So remove_unused_drafts knows of every folder of drafts.
  claim if (old @uploads).by_id.get(job.upload) is some(upload) {
    @drafted.get(job.upload) == upload.name
  }

  upload = @uploads.get(job.upload) else panic("only an upload in progress has jobs to start")
  step = upload.plan.steps[job.step]
  source = step.source.map(at => @folders.draft(upload, at)) else @folders.original(upload.name)
  @drafted[upload.id] = upload.name
  @folders.check_original(upload)
  @folders.prepare_drafts(upload)
  started = @resizer.start(source, @folders.draft(upload, job.step), step)
  if not @runs.add(job, started, @resizer.timeout, resizer.stop_options()) {
    panic("a job starts only once")
  }
}

pub fn Worker.handle_ended_runs(edit self) {
  proved require @uploads.has_lost_no_job()
  claim if succeeds { @uploads.has_lost_no_job() }

  // A job's memory is freed only once its run is gone.
  claim before Schedule.finish(_, job) {
    last Children<Job>.next returned some(:exited(ended, _)) and ended == job
  }

  // A copy counts as made only if its own run ended well, and left nothing running.
  claim before Uploads.mark_made(_, job) {
    last Children<Job>.next returned some(:exited(ended, run))
      and ended == job
      and run.status is :exited(0)
      and run.complete
  }

  while @runs.next() is some(event) {
    :exited(job, run) = event else panic("a run has no pipes")
    @uploads.finish(job)
    @handle_outcome(job, resizer.outcome_of(run))
    @remove_unused_drafts(job.upload)  // This may be the last run of an upload that has ended.
  }
}

fn Worker.handle_outcome(edit self, job: Job, outcome: resizer.Outcome) {
  proved require @uploads.awaits_outcome(job) or not @uploads.by_id.has(job.upload)
  claim if (old @uploads).has_lost_no_job_but(job) { @uploads.has_lost_no_job() }

  upload = @uploads.get(job.upload) else return  // It was canceled while this job ran.
  if outcome is :failed(reason) {
    return @give_up(job.upload, "{folders.file_name(upload, job.step)}: {reason}")
  }

  @accept_copy(upload, job) catch e { @give_up(job.upload, "{e}") }
}

// Counts a run's copy as made. If that was the last, it publishes the set and announces it.
fn Worker.accept_copy(edit self, upload: Upload, job: Job) {
  proved require @uploads.awaits_outcome(job) and @uploads.by_id.get(job.upload) == upload
  claim if (old @uploads).has_lost_no_job_but(job) {
    @uploads.has_lost_no_job_but(job) and (fails or @uploads.has_lost_no_job())
  }

  // A copy counts only if its original was still unchanged after its run.
  claim before Uploads.mark_made(_, _) { folders.is_unchanged(upload) }

  // An upload is announced only after its set has been published.
  claim before Worker.announce(_, announced) { Folders.publish(_, announced) returned _ }

  // A set is published only for an upload in progress, once each of its runs has ended well.
  claim before Folders.publish(_, published) {
    any Uploads.mark_made(queue, _) returned _ {
      queue.by_id.get(published.id) is some(current)
        and current.name == published.name
        and current.plan == published.plan
        and queue.is_complete(published.id)
        and every run in queue.schedule.running { run.upload != published.id }
    }
  }

  @folders.check_original(upload)
  @folders.check_draft(upload, job.step)
  is_whole = @uploads.mark_made(job)
  if is_whole {
    @folders.publish(upload)
    @announce(upload)
  }
}

// Ends an upload with the answer `ready`.
fn Worker.announce(edit self, upload: Upload) {
  // The answer names the upload, and has a copy for each step of its plan.
  claim @answers.last() is some(:ready(set))
    and set.upload == upload.name
    and set.copies.size == upload.plan.steps.size

  var copies = List<CopyFile>(), kept = List<Text>()
  for at, step in upload.plan.steps {
    Dimensions { width, height } = step.view.dimensions()
    file = folders.file_name(upload, at)
    if step.is_kept { kept.push(file) }
    copies.push(CopyFile { file, width, height })
  }

  @answers.push(
    :ready(WholeSet.new(upload.name, copies, if upload.is_update() { kept } else { none }))
  )
  _ = @end_upload(upload.id)
}

// Ends an upload with the answer `failed`.
fn Worker.give_up(edit self, id: Int, reason: Str) {
  claim every job: Job {
    @uploads.awaits_outcome(job) == ((old @uploads).awaits_outcome(job) and job.upload != id)
  }

  upload = @end_upload(id)
  @report_failure(upload.name, reason)
}

fn Worker.report_failure(edit self, name: UploadName, reason: Str) {
  @answers.push(:failed(Failure { upload: name, reason }))
}

// Ends whatever is in progress under this name, even a held update, with no answer.
fn Worker.withdraw(edit self, name: UploadName) {
  @held.cancel(name)
  if @uploads.id_of(name) is some(id) { _ = @end_upload(id) }
}

// Every upload ends here, by way of announce, give_up or withdraw, so their callers have nothing to
// clear up. This drops its waiting jobs, begins to stop its runs and removes its drafts. If it has
// runs, handle_ended_runs removes the drafts once the last of them is gone.
fn Worker.end_upload(edit self, id: Int) -> Upload {
  claim every job in old @uploads.schedule.running {
    if job.upload == id { Children<Job>.stop(_, job) called }
  }

  claim Worker.remove_unused_drafts(_, id) called

  running = @uploads.running_jobs(id)
  for done, job in running {
    invariant every stopped in running[..done] { Children<Job>.stop(_, stopped) called }

    @runs.stop(job)
  }

  upload = @uploads.remove(id)
  @remove_unused_drafts(id)
  upload
}

// Removes an upload's drafts, once it's no longer in progress and no run could write another.
fn Worker.remove_unused_drafts(edit self, id: Int) {
  claim (Folders.remove_drafts(_, _, id) called)
    == ((old @drafted).has(id)
      and not @uploads.by_id.has(id)
      and every job in @uploads.schedule.running { job.upload != id })

  if @uploads.get(id) is not none or not @uploads.running_jobs(id).is_empty() { return }
  name = @drafted.swap_remove(id) else return  // It had none, or they're gone.
  @folders.remove_drafts(name, id) catch e { log_leftovers(e) }
}
