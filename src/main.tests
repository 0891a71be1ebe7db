// These tests run the real main on a simulated machine.
import server/scenarios { CommandResult, run_command }

test "plan prints each copy's source, cut and memory" with scenarios {
  scenarios.run(main, autostart: false, () => {
    stdout = """
      large: 1600x1200 from 4000x3000+0+0 of the original, 72457216 bytes
      icon: 64x64 from 1200x1200+200+0 of large, 24473600 bytes

      """
    expect run_command("plan 4000x3000 --size icon=crop:64x64 --size large=fit:1600x1600")
      == CommandResult { stdout }
  })
}

test "the estimate follows its options, even for the largest upload" with scenarios {
  scenarios.run(main, autostart: false, () => {
    options = "--size a=fit:10x10 --overhead 1K --bytes-per-pixel 16"
    expect run_command("plan 20x10 {options}").stdout.ends_with(" 5024 bytes\n")
    expect run_command("plan 2147483647x2147483647 {options}").stdout
      .ends_with(" 73786976226118732368 bytes\n")
  })
}

test "a bad command line is refused, with the reason" with scenarios {
  (arguments, reason) = each(
    ("plan 8x8", "--size: is needed at least once"),
    ("plan 8x8 --size a=fit:1x1 --size a=crop:2x2", "--size: has the same name twice"),
    ("plan 8x8 --size a=1x1", "must be like large=fit:1600x1200"),
    ("plan 0x8 --size a=fit:1x1", "must be WIDTHxHEIGHT"),
    ("plan 8x8 --size a=fit:1x1 --overhead lots", "must be a number of bytes"),
  )
  scenarios.run(main, autostart: false, () => {
    refusal = run_command(arguments)
    expect refusal.exit_code == 2 and refusal.stderr.contains(reason)
  })
}
