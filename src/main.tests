// These tests run the real main on a simulated machine. They cover its options, its files and its
// exit codes, and those in command/ cover what it prints.
import server/scenarios { CommandResult, run_command, start_command, write_file }
import ./command/helpers { five_months, refusal }

const small_roll = """
  file,time,device,lat,lon
  b.jpg,2024-05-04 10:05:00,camera,,
  c.jpg,2024-05-04 10:05:01,camera,,
  scan.jpg,,,,
  a.jpg,2024-05-04 10:00:00,phone,51.5,-0.12
  """

// Runs a scene on a machine that has the command, and `small_roll` in roll.csv.
pub fn with_tool(scene: fn()) {
  scenarios.run(main, autostart: false, files: [("roll.csv", small_roll)], scene)
}

test "a table is read from a file or from standard input" with scenarios {
  with_tool(() => {
    expected = CommandResult {
      stdout: """
        Home 2024-05-04 near 51.5000,-0.1200
        Occasion 2024-05-04 10:00 to 10:05 near 51.5000,-0.1200, 3 pictures, cover c.jpg
          10:00:00 a.jpg (phone) at 51.5000,-0.1200
          Burst 10:05:00, 2 pictures, cover c.jpg
            10:05:00 b.jpg (camera) near 51.5000,-0.1200, from a.jpg
            10:05:01 c.jpg (camera) near 51.5000,-0.1200, from a.jpg
        Undated, 1 picture
          scan.jpg

        """,
    }

    expect run_command("roll.csv") == expected
    expect run_command("", input: small_roll) == expected
    expect run_command("-", input: small_roll) == expected
  })
}

test "edits that can't stand give a message and no list" with scenarios {
  with_tool(() => {
    expect run_command("roll.csv --edits edits") == refusal(2, `"edits": no such file or folder`)
    write_file("edits", "join burst a.jpg c.jpg\nsplit trip b.jpg\n")
    expect run_command("roll.csv --edits edits")
      == refusal(1, "edits, line 2: this split is inside the join on line 1")
  })
}

test "--albums can't be used with --show" with scenarios {
  with_tool(() => {
    expect run_command("--albums --show {each(report.Detail.all).name}", input: five_months)
      == refusal(2, "--albums can't be used with --show (see --help)")
  })
}

test "a second file of edits is refused, and doesn't replace the first" with scenarios {
  with_tool(() => {
    write_file("mine", "split occasion b.jpg\n")
    write_file("more", "split burst c.jpg\n")
    expect run_command("roll.csv --edits mine --edits more")
      == refusal(2, "--edits was given twice (see --help)")
  })
}

test "an option without a value may be repeated" with scenarios {
  with_tool(() => {
    expect run_command("roll.csv --albums --albums") == run_command("roll.csv --albums")
  })
}

test "input that's wrong or missing gives a message and no list" with scenarios {
  with_tool(() => {
    expect run_command("x") == refusal(2, `"x": no such file or folder`)
    expect run_command("", input: [0xff]) == refusal(1, "standard input: this isn't UTF-8")
    expect run_command("", input: "file\n")
      == refusal(1, "standard input, line 1: there's no column called time")
  })
}

test "a reader that goes away ends the tool with 141" with scenarios {
  with_tool(() => {
    process = start_command("roll.csv")
    process.close_output()
    expect process.wait_for_exit(1m) == 141
  })
}
