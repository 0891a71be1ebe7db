// Sets up the simulated machine that a scene runs the real main on, and looks at what's left there.
import server/scenarios { CommandResult, main_host, read_file, run_command }
import /src/main
import ./lines { add, line_with, moved_line, wider_line, work_line }
import ./resizers { resize_by }

with scenarios

// Each original holds its own name.
pub const originals: List<Text> = ["a", "b", "c", "d", "tiny", "giant", "broken", "blank", "stuck"]

pub fn with_site(scene: fn()) {
  scenarios.run(main.main, autostart: false, other_programs: program => resize_by(program), () => {
    for name in originals { scenarios.write_file("in/{name}", name) }
    scene()
  })
}

// Starts the scene with a set for each name, as work_line makes them.
pub fn with_sets(names: [Str], scene: fn()) {
  with_site(() => {
    ran = run_command("{work_line} --memory 1M", input: names.map(name => add(name)).join(""))
    expect ran.stdout.count(`"ready"`) == names.size
    scene()
  })
}

pub fn with_sets_to_move(can_swap: Bool, scene: fn()) {
  with_sets(["a"], () => {
    _ = run_command("{wider_line} --memory 1M", input: add("b"))
    _ = run_command(moved_line, input: add("c"))
    main_host().edit_disk(disk => { disk.supports_swaps = can_swap })
    scene()
  })
}

pub fn expect_answers(options: Str, sizes: Str, requests: [Text], answers: [Text]) {
  expect run_command(line_with(options, sizes), input: requests.join(""))
    == CommandResult { stdout: answers.join("") }
}

// How many times the resizer has been run so far.
pub fn run_count() -> Size { Exec.calls.count(words => words[0] == "resize") }

pub const record_file = ".thumbnails.json"

// A draft's path is given without its upload's name and its random session, as in .work/0/large.
// A set's record is listed only if no copy is beside it.
pub fn files_in_out() -> Text {
  paths = main_host().edit_disk(disk => disk.files.keys())
  listed = paths.filter(path => {
    folder = path.strip_suffix(record_file) else return true
    not paths.any(other => other != path and other.starts_with(folder))
  })

  listed.filter_map(path => path.strip_prefix("out/")).map(without_session).sorted().join(" ")
}

fn without_session(path: Str) -> Text {
  if path.strip_prefix(".work/")?.cut('-') is some((_, some(rest))) { ".work/{rest}" } else { path }
}

// The text of the original that a set was made from, and the sizes that it has. Unless others are
// given, those are work_line's.
pub data SetOnDisk { picture: Text, sizes: Text = "large icon" }

// Reads the set of a 400x200 upload, and fails the test unless each copy is whole and of the same
// picture. The fake disk shows a file with hard links under only one name, so a kept copy may seem
// to be missing until .work has been cleared.
pub fn read_set(name: Str) -> SetOnDisk? {
  copies = ["large", "medium", "icon"].filter_map(size => {
    text = try read_file("out/{name}/{size}")
    (size, text)
  })

  sizes = copies.map(((size, _)) => size).join(" ")
  picture = (try copies.first()).1.cut(' ').0
  large = "{picture} > 400x200+0+0 200x100"
  medium = "{large} > 200x100+0+0 100x50"
  for (size, text) in copies {
    expect match size {
      "large" => text == large
      "medium" => text == medium
      else => text == "{large} > 100x100+50+0 10x10"
        or (sizes.contains("medium") and text == "{medium} > 50x50+25+0 10x10")
    }
  }

  SetOnDisk { picture, sizes }
}

// Each set of with_sets_to_move is as moved_line makes it, or else it's as before and wasn't
// announced.
pub fn expect_moved_or_as_before(answers: Str, may_be_lost: Bool) {
  for (name, before) in [("a", "large icon"), ("b", "large medium icon"), ("c", "large medium")] {
    set = read_set(name)
    if set != SetOnDisk { picture: name, sizes: "large medium" } {
      expect not answers.contains("ready {name}")
      expect set == SetOnDisk { picture: name, sizes: before } or (may_be_lost and set is none)
    }
  }
}
