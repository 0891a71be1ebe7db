// The sizes and crops that a site asks for, and what each comes to for one upload.
import ./geometry { Axis, Dimensions, Side, Span, View }

pub type Mode =
  | fit   // the whole picture, shrunk to fit in the box
  | crop  // the largest part of its middle that has the box's shape, shrunk to the box

const name_bytes = ascii_set_where(c => c is 'a'..='z' | '0'..='9' | '-' | '_')

// This names a file. It has no capitals, so that two names differ on any disk.
pub type PresetName = Text where not it.is_empty() and it.bytes.all(c => name_bytes.has(c))

pub data Preset { name: PresetName, mode: Mode, box: Dimensions }

pub Preset is Shown {
  fn text(self) -> Text { "{@name}={@mode.name}:{@box}" }
}

pub Preset is FromText {
  misfit = "must be like large=fit:1600x1200 or icon=crop:64x64"

  fn read(text: Str) -> Preset? {
    (name, rest) = text.cut('=')
    (mode, box) = (try rest).cut(':')
    Preset {
      name: try PresetName.of(name),
      mode: try Mode.from_name(mode),
      box: try Dimensions.read(try box),
    }
  }
}

// Scales `side` by part / whole, to the nearest pixel. Even the thinnest picture keeps one.
fn scale(side: Side, part: Side, whole: Side) -> Int { max((side * part + whole / 2) / whole, 1) }

// Returns the largest rectangle that has the proportions of `shape` and fits in `box`.
fn largest_inside(box: Dimensions, shape: Dimensions) -> Dimensions {
  claim result.width <= box.width and result.height <= box.height
  claim result.width == box.width or result.height == box.height
  claim if not fits_in(shape, box) { fits_in(result, shape) }

  if shape.width * box.height >= shape.height * box.width {
    Dimensions { width: box.width, height: scale(shape.height, box.width, shape.width) }
  } else {
    Dimensions { width: scale(shape.width, box.height, shape.height), height: box.height }
  }
}

fn fits_in(inner: Dimensions, outer: Dimensions) -> Bool {
  inner.width <= outer.width and inner.height <= outer.height
}

fn middle(length: Side, whole: Side) -> Span {
  require length <= whole

  start = (whole - length) / 2
  Span { start, end: start + length }
}

pub fn Preset.view_of(self, original: Dimensions) -> View {
  // A copy fits in its box, and is never an enlargement.
  claim result.across.pixels <= @box.width and result.down.pixels <= @box.height
  claim View.of_original(original).covers(result)

  part = match @mode {
    :fit => original
    :crop => largest_inside(original, @box)
  }

  shrunk = match @mode {
    _ if fits_in(part, @box) => part
    :fit => largest_inside(@box, part)
    :crop => @box
  }

  View {
    across: Axis { span: middle(part.width, original.width), pixels: shrunk.width },
    down: Axis { span: middle(part.height, original.height), pixels: shrunk.height },
  }
}
