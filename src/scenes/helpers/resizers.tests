// The resizers that the simulated machine runs, which are called resize and watched.
import file_details
import io
import sockets
import tasks
import server/scenarios { main_host }
import /src/geometry { Dimensions }

pub fn resize_by(program: Str) -> u8 {
  (if program == "watched" { watched_resize() } else { fake_resize() }) catch _ { 1 }
}

// Takes a second, and writes its source's text and then its own arguments, so that a copy tells how
// it was made. Some sources make it misbehave.
fn fake_resize() -> u8 {
  [source, target, cut, size] = Env.args() else return 2
  picture = io.read_text("{source}")
  if picture == "stuck" or (picture == "broken" and size == "10x10") { hang() }
  if tasks.sleep(1s) is not :woke or picture == "broken" { return 3 }
  if picture == "pinned" { pin_beside("{target}") }
  if picture == "untidy" { io.save("{target}.cache", "x", durable: false) }
  match picture {
    "blank" => {}
    "empty" => io.save("{target}", "", durable: false)
    "link" => file_details.make_symlink("nowhere", "{target}")
    else => io.save("{target}", "{picture} > {cut} {size}", durable: false)
  }

  0
}

fn hang() { _ = sockets.ignore_signals([:term], () => tasks.sleep(24h)) }

// Leaves a second copy that the worker can't remove.
fn pin_beside(target: Path) {
  io.make_folders("{target}.cache")
  io.save("{target}.cache/copy", "pinned")
  file_details.chmod("{target}.cache", 0x140)
}

// Resizes, but first it adds up what all the living runs need, itself included, and notes the sum
// in loads/. Each run holds a lock in runs/ for as long as its process lasts.
fn watched_resize() -> u8 {
  [source, _, _, size] = Env.args() else return 2
  bytes = pixels_in(io.read_text("{source}")) + pixels_in("{size}")
  for folder in ["runs", "loads"] { io.make_folders("./{folder}") }
  name = "{Random.below(1 << 60)}-{bytes}"
  _alive = io.lock("runs/{name}")
  living = io.list_names("runs").filter(run => is_locked("runs/{run}"))
  total = living.sum(run => run.cut('-').1?.to_int() else panic("a bad name"))
  io.save("loads/{living.size} {total}", "", durable: false)
  fake_resize()
}

fn is_locked(path: Path) -> Bool {
  _ = io.lock(path, 0s, shared: true) catch io.Error { reason: :busy, .. } { return true }
  false
}

// The originals that the watched resizer knows. Each is 200 high.
pub table Picture | width: Int {
  a               | 400
  b               | 400
  c               | 400
  tiny            | 20
  giant           | 1000
  broken          | 400
  stuck           | 100
}

// An original holds its name, and a copy ends with its dimensions.
fn pixels_in(picture: Str) -> Int {
  if Picture.from_name(picture) is some(original) { return original.width * 200 }
  size = Dimensions.read(picture.words().last() else "") else panic("a picture has no dimensions")
  size.width * size.height
}

// How many runs were alive as each one began, and what they needed.
pub fn loads() -> List<(Int, Int)> {
  paths = main_host().edit_disk(disk => disk.files.keys())
  paths.filter_map(path => {
    (runs, bytes) = (try path.strip_prefix("loads/")).cut(' ')
    (try runs.to_int(), try (try bytes).to_int())
  })
}
