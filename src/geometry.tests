// A square picture of the part of the original from (start, start) to (end, end).
fn square(start: Offset, end: Offset, pixels: Side) -> View {
  axis = Axis { span: Span { start, end }, pixels }
  View { across: axis, down: axis }
}

test "dimensions are two positive numbers" {
  expect Dimensions.read("4000x3000") == Dimensions { width: 4000, height: 3000 }
  expect Dimensions.read(each("", "4", "4x", "0x3", "4x-3", "4x3x2", "2147483648x1")) is none
}

test "a picture doesn't cover what lies outside it" {
  expect square(100, 900, 800).covers(square(100, 900, 10))
  expect not square(100, 900, 800).covers(square(99, 900, 10))
  expect not square(100, 900, 800).covers(square(100, 901, 10))
}

test "a larger picture may have too few pixels in the part that's wanted" {
  expect square(0, 1000, 500).covers(square(400, 600, 100))
  expect not square(0, 1000, 500).covers(square(400, 600, 101))
}

test "a cut is in the source's own pixels" {
  expect "{square(100, 900, 400).cut_for(square(300, 700, 50))}" == "200x200+100+100"
  expect square(100, 900, 400).cuts_exactly(square(300, 700, 50))
}

test "a cut is widened to whole pixels" {
  expect "{square(0, 1000, 100).cut_for(square(259, 741, 20))}" == "50x50+25+25"
  expect not square(0, 1000, 100).cuts_exactly(square(259, 741, 20))
}
