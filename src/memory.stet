// Estimates how much memory a run of the resizer takes.
import settings
import ./plans { Plan, Step }

// A number of bytes on the command line, such as 512M.
pub data Amount { bytes: Size }

pub Amount is Shown {
  fn text(self) -> Text { "{@bytes}" }
}

pub Amount is FromText {
  misfit = "must be a number of bytes, such as 512M or 2G"

  fn read(text: Str) -> Amount? {
    Amount { bytes: try Size.of(try settings.SizeBase.binary.parse_size(text)) }
  }
}

pub type BytesPerPixel = Int where 1 <= it <= 1 << 56

pub data Estimator { overhead: Size, bytes_per_pixel: BytesPerPixel }

// The estimate as README.md gives it. A run holds all of its source, however little it cuts out,
// and the copy.
pub spec fn estimate(options: Estimator, plan: Plan, step: Step) -> Int {
  source_pixels = match step.source {
    some(at) => if plan.steps.get(at) is some(source) { pixels_of(source) } else { 0 }
    none => plan.original.width * plan.original.height
  }

  options.overhead + options.bytes_per_pixel * (source_pixels + pixels_of(step))
}

spec fn pixels_of(step: Step) -> Int { step.view.across.pixels * step.view.down.pixels }

// For the largest uploads, this is more than an Int holds.
pub fn Estimator.bytes_for(self, plan: Plan, step: Step) -> i128 {
  claim result == estimate(self, plan, step)

  pixels = i128(plan.view_at(step.source).area()) + step.view.area()
  pixels * @bytes_per_pixel + @overhead
}
