// The command line. These tests run the real main on a simulated machine, and so do those in
// scenes/, which has a file for each of the worker's rules.
import server/scenarios { CommandResult, run_command, start_command, wait }
import ./scenes/helpers/lines { add, delete, events, work_line }
import ./scenes/helpers/site { files_in_out, with_site }

test "plan prints each copy's source, cut and memory" with scenarios {
  scenarios.run(main, autostart: false, () => {
    stdout = """
      large: 1600x1200 from 4000x3000+0+0 of the original, 72457216 bytes
      icon: 64x64 from 1200x1200+200+0 of large, 24473600 bytes

      """
    expect run_command("plan 4000x3000 --size icon=crop:64x64 --size large=fit:1600x1600")
      == CommandResult { stdout }
  })
}

test "plan widens a cut to its source's whole pixels" with scenarios {
  scenarios.run(main, autostart: false, () => {
    sizes = "--size all=fit:801x801 --size square=crop:300x300 --size tall=crop:50x99"
      + " --size icon=crop:9x9"
    stdout = """
      all: 801x601 from 4001x3000+0+0 of the original, 66714820 bytes
      square: 300x300 from 601x601+100+0 of all, 19062820 bytes
      tall: 50x99 from 305x601+248+0 of all, 18722620 bytes
      icon: 9x9 from 300x300+0+0 of square, 17137540 bytes

      """
    expect run_command("plan 4001x3000 {sizes}") == CommandResult { stdout }
  })
}

test "the estimate follows its options, even for the largest upload" with scenarios {
  scenarios.run(main, autostart: false, () => {
    options = "--size a=fit:10x10 --overhead 1K --bytes-per-pixel 16"
    expect run_command("plan 20x10 {options}").stdout.ends_with(" 5024 bytes\n")
    expect run_command("plan 2147483647x2147483647 {options}").stdout
      .ends_with(" 73786976226118732368 bytes\n")
  })
}

test "a bad command line is refused, with the reason" with scenarios {
  (arguments, reason) = each(
    ("plan 8x8", "--size: is needed at least once"),
    ("plan 8x8 --size a=fit:1x1 --size a=crop:2x2", "--size: has the same name twice"),
    ("plan 8x8 --size a=1x1", "must be like large=fit:1600x1200"),
    ("{work_line} --memory 1M --updates 0", "--updates"),
    ("plan 0x8 --size a=fit:1x1", "must be WIDTHxHEIGHT"),
    ("plan 8x8 --size a=fit:1x1 --overhead lots", "must be a number of bytes"),
  )
  scenarios.run(main, autostart: false, () => {
    refusal = run_command(arguments)
    expect refusal.exit_code == 2 and refusal.stderr.contains(reason)
  })
}

test "--out may be written with a dot or a slash at its end" with scenarios {
  out = each("out/.", "./out/.", "out/", "out/./")
  is_there = each(true, false)
  with_site(() => {
    if is_there { scenarios.write_file("out/a/large", "earlier") }
    line = work_line.replace("--out out", "--out {out}")
    ran = run_command("{line} --memory 1M", input: add("a") + add("b") + delete("b"))
    expect events(ran.stdout) == "deleted b, ready a" and files_in_out() == "a/icon a/large"
  })
}

test "the worker refuses folders that are missing, overlap or are in use" with scenarios {
  (places, reason) = each(
    ("--originals typo --out other", "--originals isn't a folder"),
    ("--originals in --out in", "--originals and --out overlap"),
    ("--originals in --out .", "--originals and --out overlap"),
    ("--originals in --out in/copies", "--originals and --out overlap"),
    ("--originals in --out out", "another worker is using --out"),
  )
  with_site(() => {
    _ = start_command("{work_line} --memory 1M")
    wait(1s)
    expect run_command("work {places} --resizer resize --memory 1M --size a=fit:1x1")
      == CommandResult { exit_code: 1, stderr: "thumbnails: {reason}\n" }
  })
}
