// Sets up the simulated machine that a scene runs the real main on, and looks at what's left there.
import server/scenarios { CommandResult, main_host, read_file, run_command }
import /src/main
import ./lines { add, line_with, moved_line, wider_line, work_line }
import ./resizers { resize_by }

with scenarios

// Each original holds its own name.
pub const originals: List<Text> = ["a", "b", "c", "d", "giant", "broken", "blank", "stuck"]

pub fn with_site(scene: fn()) {
  scenarios.run(main.main, autostart: false, other_programs: program => resize_by(program), () => {
    for name in originals { scenarios.write_file("in/{name}", name) }
    scene()
  })
}

// Starts the scene with a set for each name, as work_line makes them.
pub fn with_sets(names: [Str], scene: fn()) {
  with_site(() => {
    ran = run_command("{work_line} --memory 1M", input: names.map(name => add(name)).join(""))
    expect ran.stdout.count(`"ready"`) == names.size
    scene()
  })
}

pub fn with_sets_to_move(can_swap: Bool, scene: fn()) {
  with_sets(["a"], () => {
    _ = run_command("{wider_line} --memory 1M", input: add("b"))
    _ = run_command(moved_line, input: add("c"))
    main_host().edit_disk(disk => { disk.supports_swaps = can_swap })
    scene()
  })
}

pub fn expect_answers(options: Str, sizes: Str, requests: [Text], answers: [Text]) {
  expect run_command(line_with(options, sizes), input: requests.join(""))
    == CommandResult { stdout: answers.join("") }
}

// How many times the resizer has been run so far.
pub fn run_count() -> Size { Exec.calls.count(words => words[0] == "resize") }

pub const record_file = ".thumbnails.json"

// A draft's path is given without its upload's name and its random session, as in .work/0/large.
// A set's record is listed only if no copy is beside it.
pub fn files_in_out() -> Text {
  paths = main_host().edit_disk(disk => disk.files.keys())
  listed = paths.filter(path => {
    folder = path.strip_suffix(record_file) else return true
    not paths.any(other => other != path and other.starts_with(folder))
  })

  listed.filter_map(path => path.strip_prefix("out/")).map(without_session).sorted().join(" ")
}

fn without_session(path: Str) -> Text {
  if path.strip_prefix(".work/")?.cut('-') is some((_, some(rest))) { ".work/{rest}" } else { path }
}

// Names the original that an upload's whole set was made from. Any other set fails the test.
pub fn set_of(name: Str) -> Text? {
  large = read_file("out/{name}/large")
  expect read_file("out/{name}/icon") == large.map(text => "{text} > 100x100+50+0 10x10")
  (try large).strip_suffix(" > 400x200+0+0 200x100") else panic("a copy is cut short")
}

// Lists the sizes in a set, and fails the test if a copy isn't whole. The fake shows a file with
// hard links under only one name, so call this once .work has been cleared.
pub fn sizes_in(name: Str) -> Text {
  ends = [("large", " 200x100"), ("medium", " 100x50"), ("icon", " 10x10")]
  ends
    .filter_map(((size, end)) => {
      picture = try read_file("out/{name}/{size}")
      expect picture.starts_with("{name} > ") and picture.ends_with(end)
      size
    })
    .join(" ")
}

pub fn expect_moved_or_as_before(answers: Str, may_be_lost: Bool) {
  for (name, before) in [("a", "large icon"), ("b", "large medium icon"), ("c", "large medium")] {
    sizes = sizes_in(name)
    if sizes != "large medium" {
      expect not answers.contains("ready {name}")
      expect sizes == before or (may_be_lost and sizes == "")
    }
  }
}
