// Generated mixes of requests, which meet one another's runs at every stage.
import server/scenarios { read_file, start_command, wait }
import ./helpers/lines { add, changed_in_add, events, moved_line, update, watched_line }
import ./helpers/resizers { Picture, loads }
import ./helpers/site { files_in_out, originals, read_set, with_sets_to_move, with_site }
import ./helpers/steps { Site, SiteStep, photos }

// The originals stay as they are, since the watched resizer knows them by their text.
type AddOrDelete = SiteStep
  where it.action is :add | :urgent_add | :delete | :pause, it.picture is not :b | :c

test "in any mix of adds and deletes, the sets on disk are those that the answers tell of" (
  steps: List<AddOrDelete>,
) with scenarios {
  with_site(() => {
    process = start_command("{watched_line} --memory 250000 --timeout 3s --overtakes 1")

    // A pause is as long as a run, so the next request meets its end.
    var site = Site.new(wanted: [], pause: 1s)
    for step in steps { site.act(step, process) }
    process.close_input()
    expect process.wait_for_exit(1h) == 0
    answers = events(process.stdout()).split_text(", ").list()
    var files = List<Text>()
    for picture in [Picture.a, :giant, :tiny] {
      name = picture.name
      last = answers.last_where(answer => answer.ends_with(" {name}"))
      expect (last == "ready {name}") == site.wanted.has(picture)
      if site.wanted.has(picture) { files.push("{name}/icon {name}/large") }
    }

    expect files_in_out() == files.join(" ")
    expect loads().all(((runs, bytes)) => runs <= 4 and bytes <= 250_000)
    expect originals.all(name => read_file("in/{name}") == name)
  })
}

type RequestOrReplacement = SiteStep
  where it.action is not :add_new | :add_broken, photos.has(it.picture)

test "in any mix of requests and new originals, a last update gives just the wanted copies" (
  steps: List<RequestOrReplacement>,
) with scenarios {
  with_sets_to_move(true, () => {
    process = start_command("{moved_line.replace("--memory 1M", "--memory 130000")} --updates 2")
    var site = Site.new(wanted: photos, pause: 1s)
    for step in steps { site.act(step, process) }
    wait(1m)

    // A wanted upload lacks a set only if it was told to add it again.
    for photo in site.wanted {
      if read_file("out/{photo.name}/large") is not none { continue }
      expect process.stdout().contains(`"upload":"` + photo.name + `","reason":"` + changed_in_add)
      process.type_text(add(photo.name))
    }

    wait(1m)
    for photo in photos { process.type_text(update(photo.name)) }
    process.close_input()
    expect process.wait_for_exit(1m) == 0
    names = photos.filter(photo => site.wanted.has(photo)).map(photo => photo.name)
    expect files_in_out() == names.map(name => "{name}/large {name}/medium").join(" ")
    for name in names { expect read_set(name)?.picture == read_file("in/{name}") }
  })
}
