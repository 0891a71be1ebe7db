// The command lines, requests and answers that the scenes use, as text.
import json

// An upload of 400x200 takes two runs in a row: large needs 100,000 bytes, and then icon 20,100.
pub const work_line =
  "work --originals in --out out --resizer resize --overhead 0 --bytes-per-pixel 1"
    + " --size large=fit:200x200 --size icon=crop:10x10"

pub const watched_line = work_line.replace("resizer resize", "resizer watched")
pub const large_only_line = work_line.replace(" --size icon=crop:10x10", "")

// To a set that work_line made, this adds medium, which comes from large and needs 25,000 bytes.
pub const wider_line = work_line + " --size medium=fit:100x100"

// The sizes that the sets of with_sets_to_move are updated to. So a gains medium and loses icon,
// b only loses icon, and c needs nothing.
pub const moved_line = large_only_line + " --size medium=fit:100x100 --memory 1M"

// For a photo of 4000x3000, these come to large:1600x1200 and icon:64x64.
pub const two_sizes = "large=fit:1600x1600 icon=crop:64x64"

pub fn line_with(options: Str, sizes: Str) -> Text {
  size_options = sizes.words().map(size => "--size {size}").join(" ")
  "work --originals in --out out --resizer resize --jobs 1 {options} {size_options}"
}

pub fn add(name: Str, width: Int = 400, height: Int = 200) -> Text {
  "\{\"do\":\"add\",\"upload\":{json.quote(name)},\"width\":{width},\"height\":{height}}\n"
}

pub fn update(name: Str, width: Int = 400, height: Int = 200) -> Text {
  add(name, width, height).replace(`"do":"add"`, `"do":"update"`)
}

pub fn delete(name: Str) -> Text { "\{\"do\":\"delete\",\"upload\":{json.quote(name)}}\n" }

pub fn urgent(request: Str, value: Str = "true") -> Text {
  request.replace("}\n", `,"urgent":` + value + "}\n")
}

// Shortens the answers to the likes of "ready a, failed b".
pub fn events(output: Str) -> Text {
  var all = List<Text>()
  for line in output.lines() {
    answer = json.parse(line) catch _ { panic("an answer isn't JSON") }
    all.push(["event", "upload"].filter_map(key => answer.at(key).as_text()).join(" "))
  }

  all.join(", ")
}

// The exact answer for NAME.jpg, from the likes of "large:1600x1200 icon:64x64" and "large".
pub fn ready(name: Str, copies: Str, kept: Str? = none) -> Text {
  listed = copies.words().map(word => {
    (size, some(dimensions)) = word.cut(':') else panic("a copy has no dimensions")
    "\{\"file\":\"{size}.jpg\",\"width\":{dimensions.replace("x", `,"height":`)}}"
  })

  tail =
    kept.map(sizes => `,"kept":` + json.encode(sizes.words().map(size => "{size}.jpg"))) else ""
  "\{\"event\":\"ready\",\"upload\":\"{name}.jpg\",\"copies\":[{listed.join(",")}]{tail}}\n"
}

pub fn failed(name: Str, reason: Str) -> Text {
  "\{\"event\":\"failed\",\"upload\":\"{name}.jpg\",\"reason\":\"{reason}\"}\n"
}

pub fn refused(line: Int, reason: Str) -> Text {
  "\{\"event\":\"refused\",\"line\":{line},\"reason\":{json.quote(reason)}}\n"
}

pub fn deleted(name: Str) -> Text { "\{\"event\":\"deleted\",\"upload\":\"{name}.jpg\"}\n" }

pub const changed_in_add = "its original changed during the add"
