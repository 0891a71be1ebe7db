// The outside command that makes one copy.
import cli
import exec { any_argument }
import ./plans { Step }

pub data Resizer { program: cli.Setting, timeout: Duration }

// How long a run has to remove its own temporary files, between SIGTERM and SIGKILL.
pub const grace = 2s

// A killed run is waited for however long it takes, since it has its memory until it's gone.
pub fn stop_options() -> exec.StopOptions { exec.StopOptions { grace, after_kill: forever } }

pub type Outcome = succeeded | failed(reason: Text)

// This is no upload's fault and would happen to them all, so it stops the worker.
pub data CannotStart { reason: LogLine }

pub CannotStart is Shown {
  fn text(self) -> LogLine { "can't start the resizer: {@reason}" }
}

pub fn Resizer.start(self, source: Path, target: Path, step: Step) -> exec.StartResult {
  // A tree ends only when all that it started is gone too, and so has given back its memory.
  claim before exec.start(_, options) { options.group is :tree(_) }

  program = @program.setting()
  geometry: List<Text> = ["{step.cut}", "{step.view.dimensions()}"]
  exec.start(
    "{program} {any_argument(source)} {any_argument(target)} {any_argument(geometry)}",
    exec.Start { error: :inherit, group: :tree(0s) },
  )
}

pub fn outcome_of(run: exec.RunResult) -> Outcome {
  match run.status {
    :exited(0) if run.complete => :succeeded
    :exited(0) => :failed("the resizer left a process running")
    :exited(code) => :failed("the resizer exited with {code}")
    :killed(signal) => :failed("the resizer was killed by signal {signal}")
    :timed_out => :failed("the resizer took too long")
    :needs_terminal => :failed("the resizer asked for the terminal")
    :too_large | :canceled => :failed("the resizer was stopped")
    :not_runnable => fail CannotStart { reason: "it isn't a program" }
    :failed(e) => fail CannotStart { reason: "{e}" }
  }
}
