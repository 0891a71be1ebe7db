// The command line. README.md describes it.
import cli
import ./geometry { Dimensions }
import ./memory { Amount, BytesPerPixel, Estimator }
import ./plans { Plan }
import ./presets { Preset }

// Makes several sizes and crops of each uploaded picture, within a memory budget.
data Options {
  sizes: Presets,  // a copy to make, as NAME=fit:WxH or NAME=crop:WxH
  bytes_per_pixel: BytesPerPixel = 4,  // a run's memory for each pixel that it reads or writes
  overhead: Amount = Amount { bytes: 16 << 20 },  // a run's memory apart from its pixels
  command: Action,
}

type Action =
  | plan(upload: Dimensions)  // print how the copies of a WxH upload would be made

type Presets = List<Preset>
  where not it.is_empty(), "is needed at least once",
    Set.of(it.map(preset => preset.name)).size == it.size, "has the same name twice"

Options is cli.Cli {
  sizes as "--size SIZE"
  overhead as "--overhead BYTES"
  command as "COMMAND"
}

fn print_plan(plan: Plan, estimator: Estimator) {
  for step in plan.steps {
    source = step.source.map(at => plan.steps[at].name) else "the original"
    bytes = estimator.bytes_for(plan, step)
    Console.print(
      "{step.name}: {step.view.dimensions()} from {step.cut} of {source}, {bytes} bytes"
    )
  }
}

fn main() -> u8 {
  options = cli.read<Options>("thumbnails") catch e { return cli.report(e) }
  estimator = Estimator {
    overhead: options.overhead.bytes,
    bytes_per_pixel: options.bytes_per_pixel,
  }

  match options.command {
    :plan(upload) => print_plan(Plan.new(upload, options.sizes), estimator)
  }

  0
}
