// An upload's name stands for just its own files, whatever is in it.
import json
import system
import server/scenarios { read_file, run_command, start_command, wait }
import ./helpers/lines { add, delete, events, work_line }
import ./helpers/site { files_in_out, with_site }

// The simulated disk is keyed by Stet's spelling of a path, and this gives that for exact bytes.
fn on_disk(path: Str) -> Text { system.decode_file_name(path.bytes) }

test "whatever an upload is called, its original is left as it was" with scenarios {
  name = each("-a", "a b", "a.", "a..", "a.b.c", "trash", "large", "é.\u{10fe80}", "a.".repeat(127))
  with_site(() => {
    scenarios.write_file(on_disk("in/{name}"), "picture")
    process = start_command("{work_line} --memory 1M")
    for request in [add(name), add(name), delete(name)] {
      process.type_text(request)
      wait(3s)
      expect read_file(on_disk("in/{name}")) == "picture"
    }

    expect events(process.stdout()) == "ready {name}, ready {name}, deleted {name}"
    expect files_in_out() == ""
  })
}

// A character that's plain, or that means something in a path, a command or JSON, or one of those
// that Stet's paths use for a single byte.
table NamePart | text: Str {
  letter       | "a"
  accent       | "é"
  dot          | "."
  dash         | "-"
  space        | " "
  backslash    | "\\"
  line_break   | "\n"
  leading_byte | "\u{10fec3}"
  later_byte   | "\u{10fea9}"
}

type NameParts = List<NamePart> where it.size <= 8

test "whatever an upload is called, its set is made from its own file and found as announced" (
  parts: NameParts,
) with scenarios {
  name = "x" + parts.map(part => part.text).join("")
  with_site(() => {
    scenarios.write_file(on_disk("in/{name}"), "picture")
    line = "{work_line} --memory 1M"
    ran = run_command(line, input: add(name))
    expect ran.exit_code == 0 and events(ran.stdout) == "ready {name}"
    answer = json.parse(ran.stdout)
    for at in 0..2 {
      file = answer.at("copies").item(at).at("file").text()
      expect read_file(on_disk("out/{name}/{file}"))?.starts_with("picture > ") == true
    }

    expect events(run_command(line, input: delete(name)).stdout) == "deleted {name}"
    expect files_in_out() == ""
  })
}
