// What a picture shows of its upload, and how to cut one picture out of another.

// The limit is PNG's, which is the longest side that a common format allows.
pub type Side = Int where 1 <= it <= 2_147_483_647
pub type Offset = Int where 0 <= it <= 2_147_483_647

pub data Dimensions { width: Side, height: Side }

pub Dimensions is Shown {
  fn text(self) -> Text { "{@width}x{@height}" }
}

pub Dimensions is FromText {
  misfit = "must be WIDTHxHEIGHT, as in 4000x3000"

  fn read(text: Str) -> Dimensions? {
    (width, height) = text.cut('x')
    Dimensions { width: try parse_side(width), height: try parse_side(try height) }
  }
}

fn parse_side(text: Str) -> Side? { Side.of(try text.parse_digits(10)) }

// Some columns, or some rows, from `start` up to but not including `end`.
pub data Span { start: Offset, end: Offset } where start < end

pub fn Span.length(self) -> Side { @end - @start }

// One direction of a picture, which shows `span` of the original in this many pixels.
pub data Axis { span: Span, pixels: Side }

// A picture, as the part of the original that it shows and its own dimensions.
pub data View { across: Axis, down: Axis }

// A rectangle of a picture, in that picture's own pixels.
pub data Cut { across: Span, down: Span }

pub Cut is Shown {
  fn text(self) -> Text {
    "{@across.length()}x{@down.length()}+{@across.start}+{@down.start}"
  }
}

pub fn View.of_original(original: Dimensions) -> View {
  claim result.across.span.start == 0 and result.down.span.start == 0
  claim result.across.span.end == result.across.pixels == original.width
  claim result.down.span.end == result.down.pixels == original.height

  View {
    across: Axis { span: Span { start: 0, end: original.width }, pixels: original.width },
    down: Axis { span: Span { start: 0, end: original.height }, pixels: original.height },
  }
}

pub fn View.dimensions(self) -> Dimensions {
  Dimensions { width: @across.pixels, height: @down.pixels }
}

pub fn View.area(self) -> Int { @across.pixels * @down.pixels }

// Whether this shows all of `part`, in at least as much detail.
pub fn Axis.covers(self, part: Axis) -> Bool {
  @span.start <= part.span.start
    and part.span.end <= @span.end
    and @pixels * part.span.length() >= part.pixels * @span.length()
}

pub fn View.covers(self, part: View) -> Bool {
  @across.covers(part.across) and @down.covers(part.down)
}

// The cut lies inside the source, isn't stretched to make `part`, and lacks nothing at either edge.
pub spec fn is_sound_span(source: Axis, cut: Span, part: Axis) -> Bool {
  shown = source.span.end - source.span.start
  cut.end <= source.pixels
    and cut.end - cut.start >= part.pixels
    and cut.start * shown <= (part.span.start - source.span.start) * source.pixels
    and cut.end * shown >= (part.span.end - source.span.start) * source.pixels
}

pub spec fn is_sound_cut(source: View, cut: Cut, part: View) -> Bool {
  is_sound_span(source.across, cut.across, part.across)
    and is_sound_span(source.down, cut.down, part.down)
}

// Both ends of the cut are just where `part` has them, so the copy has no sliver.
pub spec fn is_exact_span(source: Axis, cut: Span, part: Axis) -> Bool {
  shown = source.span.end - source.span.start
  cut.start * shown == (part.span.start - source.span.start) * source.pixels
    and cut.end * shown == (part.span.end - source.span.start) * source.pixels
}

pub spec fn is_exact_cut(source: View, cut: Cut, part: View) -> Bool {
  is_exact_span(source.across, cut.across, part.across)
    and is_exact_span(source.down, cut.down, part.down)
}

pub spec fn takes_all_of(cut: Cut, source: View) -> Bool {
  cut.across.start == 0
    and cut.across.end == source.across.pixels
    and cut.down.start == 0
    and cut.down.end == source.down.pixels
}

// A sound cut in the words of SPEC.md: the source isn't smaller, and lacks no part of the copy.
pub proof fn sound_source_is_enough(source: Axis, cut: Span, part: Axis) {
  require is_sound_span(source, cut, part)
  claim source.pixels >= part.pixels
  claim source.span.start <= part.span.start and part.span.end <= source.span.end
}

fn Axis.cut_for(self, part: Axis) -> Span {
  require @covers(part)
  claim is_sound_span(self, result, part)
  claim is_exact_span(self, result, part) == @cuts_exactly(part)
  claim if part.span == @span { result.start == 0 and result.end == @pixels }

  Span {
    start: (part.span.start - @span.start) * @pixels / @span.length(),
    end: ((part.span.end - @span.start) * @pixels).ceil_div(@span.length()),
  }
}

// Returns the pixels that show `part`. An edge that falls inside a pixel takes all of that pixel.
pub fn View.cut_for(self, part: View) -> Cut {
  proved require @covers(part)
  claim is_sound_cut(self, result, part)
  claim is_exact_cut(self, result, part) == @cuts_exactly(part)
  claim if @shows_same_part(part) { takes_all_of(result, self) }

  Cut { across: @across.cut_for(part.across), down: @down.cut_for(part.down) }
}

fn Axis.cuts_exactly(self, part: Axis) -> Bool {
  (part.span.start - @span.start) * @pixels % @span.length() == 0
    and (part.span.end - @span.start) * @pixels % @span.length() == 0
}

// Whether every edge of `part` falls between two of this picture's pixels.
pub fn View.cuts_exactly(self, part: View) -> Bool {
  @across.cuts_exactly(part.across) and @down.cuts_exactly(part.down)
}

pub fn View.shows_same_part(self, other: View) -> Bool {
  @across.span == other.across.span and @down.span == other.down.span
}
