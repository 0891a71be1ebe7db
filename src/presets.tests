// Describes the copy as its dimensions and the part of the original that it shows.
fn copy_of(upload: Str, size: Str) -> Text {
  original = Dimensions.read(upload) else panic("bad dimensions")
  preset = Preset.read("a={size}") else panic("a bad size")
  view = preset.view_of(original)
  "{view.dimensions()} of {View.of_original(original).cut_for(view)}"
}

test "a fit keeps the whole picture and its proportions" {
  expect copy_of("4000x3000", "fit:800x800") == "800x600 of 4000x3000+0+0"
  expect copy_of("2000x3000", "fit:1000x1000") == "667x1000 of 2000x3000+0+0"
}

test "a crop keeps the middle" {
  expect copy_of("4000x3000", "crop:200x200") == "200x200 of 3000x3000+500+0"
  expect copy_of("4000x3000", "crop:800x200") == "800x200 of 4000x1000+0+1000"
}

test "a small upload isn't enlarged" {
  expect copy_of("32x16", "fit:800x800") == "32x16 of 32x16+0+0"
  expect copy_of("32x16", "crop:200x200") == "16x16 of 16x16+8+0"
  expect copy_of("9000x100", "crop:200x200") == "100x100 of 100x100+4450+0"
}

test "the thinnest picture keeps a pixel" {
  expect copy_of("2147483647x1", "fit:800x800") == "800x1 of 2147483647x1+0+0"
  expect copy_of("1x1", "crop:800x200") == "1x1 of 1x1+0+0"
}

test "a size needs a plain name, a mode and a box" {
  expect Preset.read("big_2=crop:8x6")?.text() == "big_2=crop:8x6"
  expect Preset.read(each("a", "a=fit", "a=fit:8", "a=pad:8x6", "=fit:8x6", "../a=fit:8x6")) is none
}
