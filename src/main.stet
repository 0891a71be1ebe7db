// The command line. README.md describes it.
import cli
import io
import sockets
import ./event_loop
import ./folders { Folders }
import ./geometry { Dimensions }
import ./held { Held }
import ./memory { Amount, BytesPerPixel, Estimator }
import ./messages { WholeSet }
import ./plans { Plan }
import ./presets { Preset }
import ./resizer { Resizer }
import ./schedule { JobCount, Limits, Schedule }
import ./uploads { Uploads }
import ./worker { UpdateCount, Worker }

// Makes several sizes and crops of each uploaded picture, within a memory budget.
data Options {
  sizes: Presets,  // a copy to make, as NAME=fit:WxH or NAME=crop:WxH
  bytes_per_pixel: BytesPerPixel = 4,  // a run's memory for each pixel that it reads or writes
  overhead: Amount = Amount { bytes: 16 << 20 },  // a run's memory apart from its pixels
  command: Action,
}

type Action =
  | plan(upload: Dimensions)  // print how the copies of a WxH upload would be made
  | work(Work)                // make copies as standard input asks, until it ends

data Work {
  originals: cli.File,       // where the uploads are
  out: cli.File,             // where the copies go, which nothing else may write to
  resizer: cli.Setting,      // is run as PROGRAM SOURCE TARGET WxH+X+Y WxH
  memory: Amount,            // the budget for all running jobs, such as 2G
  jobs: JobCount = 4,        // how many jobs may run at once
  overtakes: Size = 20,      // how many jobs of later uploads may start ahead of a waiting one
  updates: UpdateCount = 4,  // how many updates may be under way at once
  timeout: Timeout = 1m,     // how long a run may take before it's killed
}

type Timeout = Duration where it > 0s, "must be more than 0s"

type Presets = List<Preset>
  where not it.is_empty(), "is needed at least once",
    Set.of(it.map(preset => preset.name)).size == it.size, "has the same name twice"

Options is cli.Cli {
  sizes as "--size SIZE"
  overhead as "--overhead BYTES"
  command as "COMMAND"
}

Work is cli.Cli {
  originals as "--originals FOLDER"
  out as "--out FOLDER"
  resizer as "--resizer PROGRAM"
  memory as "--memory BYTES"
}

// So the claims on these functions cover every run that starts, and all memory that's freed.
claim never uses Exec.spawn except [Resizer.start]
claim never uses Resizer.start except [Worker.start_next_run]
claim never uses Schedule.new except [Uploads.new]
claim never uses Schedule.start_next except [Worker.start_next_run]
claim never uses Schedule.finish except [Worker.start_next_run, Worker.handle_ended_runs]
claim never uses Uploads.mark_made except [Worker.handle_ended_runs]

// So nothing but a request can bring a deleted upload back.
claim never uses Uploads.add except [Worker.handle_line, Worker.begin_next_update]
claim never uses Worker.begin_update except [Worker.begin_next_update]
claim never uses Held.push except [Worker.handle_line]

// So no upload ends without its runs being stopped, and its drafts seen to.
claim never uses Uploads.remove except [Worker.end_upload]

// So only a request to delete a set unpublishes it.
claim never uses Folders.unpublish except [Worker.delete]
claim never uses Worker.delete except [Worker.handle_line]

// So the claims on accept_copy and finish_without_runs cover every set that's published, and
// every announcement.
claim never uses Folders.publish except [Worker.accept_copy, Worker.finish_without_runs]
claim never uses WholeSet.new except [Worker.announce]
claim never uses Worker.announce except [Worker.accept_copy, Worker.finish_without_runs]

fn print_plan(plan: Plan, estimator: Estimator) {
  for step in plan.steps {
    source = step.source.map(at => plan.steps[at].name) else "the original"
    bytes = estimator.bytes_for(plan, step)
    Console.print(
      "{step.name}: {step.view.dimensions()} from {step.cut} of {source}, {bytes} bytes"
    )
  }
}

fn run_worker(work: Work, sizes: [Preset], estimator: Estimator) {
  // Without the slash, no path could be built on a folder that's written as `out/.`.
  layout = Folders.open(work.originals.path(), "{work.out.setting()}/")
  limits = Limits { budget: work.memory.bytes, max_jobs: work.jobs, max_overtakes: work.overtakes }
  command = Resizer { program: work.resizer, timeout: work.timeout }
  var state = Worker.new(Uploads.new(sizes, estimator, limits), layout, command, work.updates)

  // A signal cancels the loop, which then needs long enough to stop its runs.
  (_, received) = sockets.until_signal([:int, :term, :hup], resizer.grace + 3s, () => {
    event_loop.run(edit state)
  })

  if received is some(signal) { Signals.exit_with_signal(signal) }
}

fn main() -> u8 {
  // The sizes, the estimate and the limits are those of the command line.
  claim Uploads.new.calls.size <= 1
  claim before Uploads.new(sizes, estimator, limits) {
    any cli.read<Options>(_, _, _, _, _) returned given {
      given.command is :work(work)
        and sizes == given.sizes
        and estimator.overhead == given.overhead.bytes
        and estimator.bytes_per_pixel == given.bytes_per_pixel
        and limits.budget == work.memory.bytes
        and limits.max_jobs == work.jobs
        and limits.max_overtakes == work.overtakes
    }
  }

  claim before Worker.new(_, _, _, max_updates) {
    any cli.read<Options>(_, _, _, _, _) returned given {
      given.command is :work(work) and max_updates == work.updates
    }
  }

  options = cli.read<Options>("thumbnails") catch e { return cli.report(e) }
  estimator = Estimator {
    overhead: options.overhead.bytes,
    bytes_per_pixel: options.bytes_per_pixel,
  }

  match options.command {
    :plan(upload) => print_plan(Plan.new(upload, options.sizes), estimator)
    :work(work) => run_worker(work, options.sizes, estimator) catch e {
      return io.report(1, "thumbnails: {e}")
    }
  }

  0
}
