// A site that takes any list of steps, and remembers what it has asked for and what it wants.
import json
import server/scenarios { HostProcess, wait }
import ./lines { add, delete, update, urgent }
import ./resizers { Picture }

pub type Action =
  | add
  | urgent_add
  | update
  | delete
  | replace     // put a new picture in the original's place, and send nothing
  | add_new     // do that, and then add it
  | add_broken  // the same, with a picture that the resizer fails on
  | pause

// A test draws the steps that it's about, by a type with a `where`.
pub data SiteStep { action: Action, picture: Picture }

// The uploads that with_sets_to_move has sets for.
pub const photos: List<Picture> = [:a, :b, :c]

pub data Sent { picture: Picture, line: Text }

pub type Site {
  pause: Duration,
  pub readonly wanted: Set<Picture>,
  pub readonly sent: List<Sent> = [],
  replacements: Size = 0,
}

pub fn Site.new(wanted: [Picture], pause: Duration) -> Site {
  Site { pause, wanted: Set.of(wanted) }
}

pub fn Site.act(edit self, step: SiteStep, worker: HostProcess) {
  SiteStep { action, picture } = step
  name = picture.name
  if action is :add_broken { scenarios.write_file("in/{name}", "broken") }
  if action is :replace | :add_new {
    @replacements += 1  // So each picture has its own length.
    scenarios.write_file("in/{name}", "{name}-version{"!".repeat(@replacements)}")
  }

  line = match action {
    :add | :add_new | :add_broken => add(name, picture.width)
    :urgent_add => urgent(add(name, picture.width))
    :update => update(name, picture.width)
    :delete => delete(name)
    :replace => return
    :pause => return wait(@pause)
  }

  if action is :delete {
    @wanted.swap_remove(picture)
  } else if action is not :update {
    @wanted.add(picture)
  }

  @sent.push(Sent { picture, line })
  worker.type_text(line)
}

// The events that answer an upload's requests. A refusal is for the upload on its line.
pub fn Site.events_for(self, picture: Picture, output: Str) -> List<Text> {
  output.lines().filter_map(line => {
    answer = json.parse(line) catch _ { panic("an answer isn't JSON") }
    name = match answer.at("line").as_int() {
      some(number) => @sent[number - 1].picture.name
      none => try answer.at("upload").as_text()
    }

    if name == picture.name { answer.at("event").as_text() } else { none }
  })
}
