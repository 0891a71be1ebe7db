const photo = Dimensions { width: 400, height: 200 }

// A photo's plan is large from the original, and then square and small from large.
fn with_budget(budget: Size) -> Uploads {
  sizes = ["large=fit:200x200", "square=crop:50x50", "small=fit:20x20"]
  Uploads.new(
    sizes.map(size => Preset.read(size) else panic("a bad size")),
    Estimator { overhead: 0, bytes_per_pixel: 1 },
    Limits { budget, max_jobs: 9, max_overtakes: 0 },
  )
}

fn Uploads.add_photo(edit self, name: UploadName) { @add(name, photo, none, :add) }
fn Uploads.start(edit self) -> Job { @start_next() else panic("no job started") }

fn Uploads.succeed(edit self, job: Job) -> Bool {
  @finish(job)
  @mark_made(job)
}

test "a copy waits for its source, and the set is whole only after the last one" {
  var uploads = with_budget(1_000_000)
  uploads.add_photo("a")
  large = uploads.start()
  expect large == Job { upload: 0, step: 0, bytes: 100_000 } and uploads.start_next() is none
  expect not uploads.succeed(large)

  square = uploads.start()
  small = uploads.start()
  expect (square.bytes, small.bytes) == (22_500, 20_200)
  expect not uploads.succeed(small)
  expect uploads.succeed(square)
}

test "an upload is turned away if a job wouldn't fit even alone" {
  var exact = with_budget(100_000), short = with_budget(99_999)
  exact.add_photo("a")
  expect short.add_photo("a") fails TooLarge { bytes: 100_000, budget: 99_999 }
  expect short.id_of("a") is none and short.start_next() is none
}

test "a removed upload's jobs don't start, and its run isn't mistaken for a namesake's" {
  var uploads = with_budget(100_000)
  uploads.add_photo("a")
  uploads.add_photo("b")
  first = uploads.start()
  for id in [0, 1] { _ = uploads.remove(id) }
  uploads.add_photo("a")
  expect uploads.get(first.upload) is none and uploads.start_next() is none
  uploads.finish(first)
  expect uploads.start().upload == 2 and uploads.id_of("a") == 2
}

// An update of a photo whose set has the copies at these steps of its plan.
fn Uploads.update(edit self, steps: [Size]) {
  copies = Plan.new(photo, @sizes).copies()
  @add("a", photo, none, :update(steps.map(at => copies[at])))
}

test "an update has jobs only for its missing copies, and only those have to fit the budget" {
  var uploads = with_budget(20_200)
  expect uploads.update([0]) fails TooLarge { bytes: 22_500, budget: 20_200 }
  uploads.update([0, 1])
  small = uploads.start()
  expect small == Job { upload: 0, step: 2, bytes: 20_200 }
  expect uploads.succeed(small) and uploads.start_next() is none
}

test "a kept copy isn't made again once a larger one has been" {
  var uploads = with_budget(1_000_000)
  uploads.update([1])
  expect not uploads.succeed(uploads.start())
  expect uploads.start().step == 2 and uploads.start_next() is none
}

test "an update that keeps every copy is whole at once, whatever the budget" {
  var uploads = with_budget(0)
  uploads.update([0, 1, 2])
  expect uploads.start_next() is none and uploads.remove(0).is_whole()
}
