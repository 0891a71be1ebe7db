import ./geometry { Axis }
import ./presets { Mode }

fn plan_for(upload: Str, sizes: Str, reusable: [MadeCopy] = []) -> Plan {
  original = Dimensions.read(upload) else panic("bad dimensions")
  Plan.new(
    original,
    sizes.words().map(size => Preset.read(size) else panic("a bad size")),
    reusable,
  )
}

// Lists each copy and its source, in the order of the plan, given a set of the `earlier` sizes.
fn sources(upload: Str, sizes: Str, earlier: Str = "") -> Text {
  plan = plan_for(upload, sizes, plan_for(upload, earlier).copies())
  plan.steps.map(step => "{step.name}<{source_name(plan, step)}").join(" ")
}

fn source_name(plan: Plan, step: Step) -> Text {
  if step.is_kept { "kept" } else { step.source.map(at => plan.steps[at].name) else "original" }
}

test "each copy comes from the smallest one that will do, in whatever order they're given" {
  expect sources("4000x3000", "s=fit:100x100 l=fit:1600x1600 m=fit:800x800") == "l<original m<l s<m"
}

test "a crop is no source for the whole picture, or for a crop of another shape" {
  expect sources("4000x3000", "square=crop:2000x2000 banner=crop:400x100 small=fit:100x100")
    == "square<original banner<original small<original"
}

test "a crop can come from a crop that holds it" {
  expect sources("4000x3000", "square=crop:900x900 tall=crop:100x200")
    == "square<original tall<square"
}

test "a panorama's wide copy is too low for a square, though it has more pixels" {
  sizes = "large=fit:1600x1600 square=crop:200x200"
  expect sources("4000x3000", sizes) == "large<original square<large"
  expect sources("40000x2000", sizes) == "large<original square<original"
}

test "an icon's copies all come from the original" {
  expect sources("16x16", "a=fit:800x800 b=fit:100x100 c=crop:8x8")
    == "a<original b<original c<original"
}

test "a copy with a sliver is used whole, but isn't cut again" {
  expect sources("4001x3000", "all=fit:801x801 square=crop:300x300 tall=crop:50x99 icon=crop:9x9")
    == "all<original square<all tall<all icon<square"
}

test "a copy of a copy with a sliver has the sliver too" {
  expect sources("13x6", "a=crop:11x5 b=crop:6x3 c=crop:4x2 d=crop:1x1") == "a<original b<a c<b d<a"
}

test "a missing copy comes from the smallest kept or new one that will do" {
  sizes = "xl=fit:2000x2000 l=fit:1600x1600 m=fit:800x800 s=fit:400x400 xs=fit:100x100"
  expect sources("4000x3000", sizes, earlier: "l=fit:1600x1600 xs=fit:100x100")
    == "xl<original l<kept m<l s<m xs<kept"
}

test "a copy is kept for its name, part and dimensions, whatever box asked for them" {
  (earlier, expected) = each(
    ("a=fit:400x300", "a<kept b<a"),
    ("a=crop:400x300", "a<kept b<a"),
    ("a=fit:800x800", "a<original b<a"),
    ("renamed=fit:400x400", "a<original b<a"),
  )
  expect sources("4000x3000", "a=fit:400x400 b=fit:40x40", earlier) == expected
}

test "a copy with the right dimensions isn't kept if it shows another part" {
  expect sources("4001x3000", "a=fit:400x400", earlier: "a=crop:400x300") == "a<original"
}

test "a kept copy has the sliver that it was made with, and not the one that an add would give" {
  crops = "square=crop:300x300 tall=crop:50x99"
  expect sources("4001x3000", crops, earlier: "all=fit:801x801 square=crop:300x300")
    == "square<kept tall<original"
  expect sources("4001x3000", "all=fit:801x801 {crops}", earlier: "square=crop:300x300")
    == "all<original square<kept tall<square"
}

type SmallSide = Int where 1 <= it <= 40

type Direction = across | down

fn along(view: View, direction: Direction) -> Axis {
  if direction is :across { view.across } else { view.down }
}

// Follows the cuts back to the original, and returns the two edges that a copy really has there. It
// goes by the cuts and the pixels alone, as a resizer does. A kept copy is followed into the
// `earlier` plans, of which the latest is last.
fn real_edges(plan: Plan, picture: Size?, direction: Direction, earlier: [Plan]) -> (F64, F64) {
  at = picture else return (0.0, F64(along(plan.view_at(none), direction).pixels))
  step = plan.steps[at]
  if step.is_kept {
    before = earlier[earlier.size - 1]
    position = before.steps.find_where(other => other.name == step.name) else panic("it's new")
    return real_edges(before, position, direction, earlier[..earlier.size - 1])
  }

  (start, end) = real_edges(plan, step.source, direction, earlier)
  pixel = (end - start) / F64(along(plan.view_at(step.source), direction).pixels)
  cut = if direction is :across { step.cut.across } else { step.cut.down }
  (start + F64(cut.start) * pixel, start + F64(cut.end) * pixel)
}

// A copy lacks nothing at any of its four edges, and shows nothing more unless it has a sliver.
fn expect_edges(plan: Plan, at: Size, earlier: [Plan] = []) {
  for direction in Direction.all {
    (start, end) = real_edges(plan, at, direction, earlier)
    wanted = along(plan.steps[at].view, direction).span
    for extra in [F64(wanted.start) - start, end - F64(wanted.end)] {
      expect extra >= -1e-9 and (extra <= 1e-9 or not plan.steps[at].is_exact)
    }
  }
}

test "a chain of cuts loses nothing of a wide or a tall upload" {
  sizes = "a=fit:24x24 b=crop:15x15 c=crop:11x5 d=crop:5x11 e=crop:4x3 f=crop:3x4 g=crop:1x1"
  for width in 1..=40 {
    for height in 1..=40 {
      plan = plan_for("{width}x{height}", sizes)
      for at in 0..plan.steps.size { expect_edges(plan, at) }
    }
  }
}

test "whichever sizes come and go, a chain of updates loses nothing, and gives an add's copies" (
  width: SmallSide,
  height: SmallSide,
  choices: [u8; 4],
) {
  all = "a=fit:24x24 b=crop:15x15 c=crop:11x5 d=crop:5x11 e=crop:4x3 f=crop:3x4 g=crop:1x1".words()
    .list()
  var earlier = List<Plan>()
  for choice in choices {
    var chosen = List<Str>()
    for bit, size in all {
      if (Int(choice) >> bit) % 2 == 1 { chosen.push(size) }
    }

    had = earlier.last()?.copies() else []
    plan = plan_for("{width}x{height}", chosen.join(" "), had)
    afresh = plan_for("{width}x{height}", chosen.join(" "))
    expect plan.steps.size == afresh.steps.size
    for at, step in plan.steps {
      expect step.name == afresh.steps[at].name and step.view == afresh.steps[at].view
      expect step.is_kept == had.any(made => made.name == step.name)
      expect_edges(plan, at, earlier)
    }

    earlier.push(plan)
  }
}

test "every size is planned, and a chain of cuts loses nothing" (
  width: SmallSide,
  height: SmallSide,
  sizes: List<(Mode, SmallSide, SmallSide)>,
) {
  original = Dimensions { width, height }
  var wanted = List<Preset>()
  for at, (mode, across, down) in sizes {
    wanted.push(Preset { name: "{at}", mode, box: Dimensions { width: across, height: down } })
  }

  plan = Plan.new(original, wanted)
  for preset in wanted {
    at = plan.steps.find_where(step => step.name == preset.name) else panic("it isn't planned")
    view = preset.view_of(original)
    expect plan.steps[at].view == view
    expect_edges(plan, at)

    // The original is read only if no copy between the two in size would do.
    expect (plan.steps[at].source is not none) == plan.steps.any(other => {
      other.view.covers(view) and view.area() < other.view.area() < width * height
    })
  }
}
