// README.md's advice for a restart brings back no deleted upload, and loses no wanted one.
import server/scenarios { read_file, run_command, start_command, wait }
import ./helpers/lines { add, delete, events, moved_line, update }
import ./helpers/resizers { Picture }
import ./helpers/site { read_set, with_sets_to_move }
import ./helpers/steps { Action, Site, SiteStep, photos }

// What README.md says to send for an upload after a restart.
fn Site.follow_advice(self, photo: Picture, output: Str) -> Text {
  name = photo.name
  requests = @sent.filter(sent => sent.picture == photo).map(sent => sent.line)
  answers = @events_for(photo, output)
  if answers.size == requests.size { return "" }

  var again = ""
  deletes = requests.count(line => line == delete(name))
  if answers.count(event => event.ends_with("deleted")) < deletes { again += delete(name) }
  if @wanted.has(photo) {
    again += if requests.all(line => line == update(name)) { update(name) } else { add(name) }
  }

  again
}

type Stop = sigterm | sigkill | power_cut

// This site sends an add whenever it replaces an original, and marks none as urgent.
type RequestOrPause = SiteStep where it.action is not :urgent_add | :replace, photos.has(it.picture)

fn steps_for_a(actions: [Action]) -> List<RequestOrPause> {
  actions.map(action => SiteStep { action, picture: :a })
}

// The disk is slow, so that a stop may come in the middle of a delete, or of publishing a set.
fn expect_advice_to_be_safe(steps: [RequestOrPause], stop: Stop, delay: Duration, can_swap: Bool) {
  with_sets_to_move(can_swap, () => {
    var site = Site.new(wanted: photos, pause: 0.5s), deleted_pictures = Set<Text>()
    worker = start_command("{moved_line} --updates 1")
    wait(1s)
    scenarios.set_disk_fault(:slow(50ms), optional: true)
    for step in steps {
      name = step.picture.name
      if step.action is :delete {
        for picture in [read_set(name)?.picture, read_file("in/{name}")] {
          if picture is some(text) { deleted_pictures.add(text) }
        }
      }

      // A deleted picture is never uploaded again.
      needs_new_picture = step.action is :add and not site.wanted.has(step.picture)
      site.act(if needs_new_picture { SiteStep { ..step, action: :add_new } } else { step }, worker)
    }

    wait(delay)
    match stop {
      :sigterm => worker.signal(:term)
      :sigkill => worker.signal(:kill)
      :power_cut => scenarios.power_loss()
    }

    expect worker.wait_for_exit(10s) is not none
    scenarios.set_disk_fault(:ok)
    requests = photos.map(photo => site.follow_advice(photo, worker.stdout())).join("")
    output = run_command(moved_line, input: requests).stdout

    for photo in photos {
      // As at any time, the site adds again a wanted upload that it's told has failed.
      last = events(output)
          .split_text(", ")
          .list()
          .last_where(event => event.ends_with(" {photo.name}"))
        else site.events_for(photo, worker.stdout()).last()
        else ""
      if site.wanted.has(photo) and last.starts_with("failed") {
        _ = run_command(moved_line, input: add(photo.name))
      }

      original = read_file("in/{photo.name}")
      set = read_set(photo.name)
      if not site.wanted.has(photo) {
        expect set is none
      } else if original != "broken" {
        expect set is some(found) and found.picture == original and found.sizes.starts_with("large")
      }

      expect not deleted_pictures.has(set?.picture else "no set")
    }
  })
}

test "whenever the worker stops, the advice for a restart brings back no deleted upload"
    with scenarios {
  steps = steps_for_a([:add_new, :pause, :delete])
  expect_advice_to_be_safe(steps, each(Stop.all), 50ms * each(0..=12), can_swap: true)
}

test "whenever the worker stops, the advice for a restart loses no upload that was added twice"
    with scenarios {
  steps = steps_for_a([:add_new, :add])
  expect_advice_to_be_safe(steps, each(Stop.all), 100ms * each(0..=35), each(true, false))
}

test "after any three requests for an upload, the advice for a restart is safe" with scenarios {
  set_time_limit(120s)
  kinds: List<Action> = [:add_new, :add_broken, :update, :delete]
  steps = steps_for_a([each(kinds), each(kinds), each(kinds)])
  expect_advice_to_be_safe(steps, :sigkill, 250ms * each(0..=12), can_swap: false)
}

test "after any mix of requests and any stop, the advice for a restart is safe" (
  steps: List<RequestOrPause>,
  stop: Stop,
  moment: u8,
  can_swap: Bool,
) with scenarios {
  set_time_limit(120s)
  expect_advice_to_be_safe(steps, stop, 15ms * Int(moment), can_swap)
}
