// These tests run the real main on a simulated machine.
import server/scenarios { CommandResult, run_command, start_command, write_file }
import ./command/helpers { first_words, five_months, occasions_in, refusal, run_edited }

const small_roll = """
  file,time,device,lat,lon
  b.jpg,2024-05-04 10:05:00,camera,,
  c.jpg,2024-05-04 10:05:01,camera,,
  scan.jpg,,,,
  a.jpg,2024-05-04 10:00:00,phone,51.5,-0.12
  """

// Runs a scene on a machine that has the command, and `small_roll` in roll.csv.
pub fn with_tool(scene: fn()) {
  scenarios.run(main, autostart: false, files: [("roll.csv", small_roll)], scene)
}

test "a table is read from a file or from standard input" with scenarios {
  with_tool(() => {
    expected = CommandResult {
      stdout: """
        Home 2024-05-04 near 51.5000,-0.1200
        Occasion 2024-05-04 10:00 to 10:05 near 51.5000,-0.1200, 3 pictures, cover c.jpg
          10:00:00 a.jpg (phone) at 51.5000,-0.1200
          Burst 10:05:00, 2 pictures, cover c.jpg
            10:05:00 b.jpg (camera) near 51.5000,-0.1200, from a.jpg
            10:05:01 c.jpg (camera) near 51.5000,-0.1200, from a.jpg
        Undated, 1 picture
          scan.jpg

        """,
    }

    expect run_command("roll.csv") == expected
    expect run_command("", input: small_roll) == expected
    expect run_command("-", input: small_roll) == expected
  })
}

const weekend_away = """
  file,time,lat,lon
  garden,2024-04-01 10:00,51.5074,-0.1278
  tower,2024-05-04 23:50,48.8566,2.3522
  moon,2024-05-05 00:10,,
  cafe,2024-05-05 09:00,48.8566,2.3522
  cat,2024-05-06 08:00,51.5074,-0.1278
  """

test "a trip's occasions are listed under it" with scenarios {
  with_tool(() => {
    expect run_command("", input: weekend_away).stdout == """
      Home 2024-04-01 to 2024-05-06 near 51.5074,-0.1278
      Occasion 2024-04-01 10:00 near 51.5074,-0.1278, 1 picture, cover garden
        10:00:00 garden at 51.5074,-0.1278
      Trip 2024-05-04 to 2024-05-05 near 48.8566,2.3522, 344 km from home, 3 pictures, cover moon
        Occasion 2024-05-04 23:50 to 2024-05-05 00:10 near 48.8566,2.3522, 2 pictures, cover moon
          23:50:00 tower at 48.8566,2.3522
          00:10:00 moon near 48.8566,2.3522, from tower
        Occasion 2024-05-05 09:00 near 48.8566,2.3522, 1 picture, cover cafe
          09:00:00 cafe at 48.8566,2.3522
      Occasion 2024-05-06 08:00 near 51.5074,-0.1278, 1 picture, cover cat
        08:00:00 cat at 51.5074,-0.1278

      """
  })
}

test "--show leaves out what's smaller" with scenarios {
  with_tool(() => {
    expect first_words(run_command("--show trips", input: weekend_away)) == "Home Trip"
    expect first_words(run_command("roll.csv --show trips")) == "Home Undated,"
    expect first_words(run_command("roll.csv --show occasions")) == "Home Occasion Undated,"
    expect first_words(run_command("roll.csv --show bursts")) == "Home Occasion Burst Undated,"
  })
}

test "the owner's edits change the list" with scenarios {
  with_tool(() => {
    write_file("edits", "split occasion moon\njoin trip cafe cat\n")
    list = run_command("--edits edits", input: weekend_away).stdout
    expect list.contains("Trip 2024-05-04 to 2024-05-06")
    expect list.contains("\n  Occasion 2024-05-05 00:10")
  })
}

test "edits that can't stand give a message and no list" with scenarios {
  with_tool(() => {
    expect run_command("roll.csv --edits edits") == refusal(2, `"edits": no such file or folder`)
    write_file("edits", "join burst a.jpg c.jpg\nsplit trip b.jpg\n")
    expect run_command("roll.csv --edits edits")
      == refusal(1, "edits, line 2: this split is inside the join on line 1")
  })
}

test "--albums can't be used with --show" with scenarios {
  with_tool(() => {
    expect run_command("--albums --show {each(report.Detail.all).name}", input: five_months)
      == refusal(2, "--albums can't be used with --show (see --help)")
  })
}

const canon_pairs = """
  file,time,device,lat,lon
  D1.CR2,2024-05-04 10:01:00,reflex,,
  D1.JPG,2024-05-04 10:01:00,reflex,,
  D2.CR2,2024-05-04 10:02:00,reflex,,
  D2.JPG,2024-05-04 10:02:00,reflex,,
  D3.CR2,2024-05-04 10:03:00,reflex,,
  D3.JPG,2024-05-04 10:03:00,reflex,,

  """

test "a split at a JPEG takes its RAW file along" with scenarios {
  with_tool(() => {
    next_day = """
      D4.CR2,2024-05-05 10:00:00,reflex,,
      D4.JPG,2024-05-05 10:00:00,reflex,,
      D5.CR2,2024-05-05 10:00:01,reflex,,
      D5.JPG,2024-05-05 10:00:01,reflex,,
      D6.CR2,2024-05-05 10:00:02,reflex,,
      D6.JPG,2024-05-05 10:00:02,reflex,,
      """
    lines = "split occasion D2.JPG\nsplit burst D6.JPG\n"
    expect run_edited(canon_pairs + next_day, lines) == CommandResult {
      stdout: """
        Home unknown
        Occasion 2024-05-04 10:01, 2 pictures, cover D1.JPG
          10:01:00 D1.CR2 (reflex)
          10:01:00 D1.JPG (reflex)
        Occasion 2024-05-04 10:02 to 10:03, 4 pictures, cover D3.JPG
          10:02:00 D2.CR2 (reflex)
          10:02:00 D2.JPG (reflex)
          10:03:00 D3.CR2 (reflex)
          10:03:00 D3.JPG (reflex)
        Occasion 2024-05-05 10:00, 6 pictures, cover D5.JPG
          Burst 10:00:00, 4 pictures, cover D5.JPG
            10:00:00 D4.CR2 (reflex)
            10:00:00 D4.JPG (reflex)
            10:00:01 D5.CR2 (reflex)
            10:00:01 D5.JPG (reflex)
          10:00:02 D6.CR2 (reflex)
          10:00:02 D6.JPG (reflex)

        """,
    }
  })
}

test "a split is inside a join just when its shot's first file is" with scenarios {
  with_tool(() => {
    expect run_edited(canon_pairs, "join occasion D1.JPG D2.CR2\nsplit occasion D2.JPG\n")
      == refusal(1, "edits, line 2: this split is inside the join on line 1")
    expect occasions_in(run_edited(canon_pairs, "join occasion D2.CR2 D3.JPG\nsplit trip D2.JPG"))
      == "D1.CR2 D1.JPG; D2.CR2 D2.JPG D3.CR2 D3.JPG"
  })
}

test "a split stands even if it parts another shot, and each cover stays in its group"
    with scenarios {
  with_tool(() => {
    roll = """
      file,time
      D1.DNG,2024-05-04 10:00
      D1.HEIC,2024-05-04 10:00
      D2.DNG,2024-05-04 10:00
      D2.HEIC,2024-05-04 10:00
      """
    expect run_edited(roll, "split occasion {each("D2.DNG", "D2.HEIC")}").stdout == """
      Home unknown
      Occasion 2024-05-04 10:00, 1 picture, cover D1.DNG
        10:00:00 D1.DNG
      Occasion 2024-05-04 10:00, 3 pictures, cover D1.HEIC
        Burst 10:00:00, 3 pictures, cover D1.HEIC
          10:00:00 D2.DNG
          10:00:00 D1.HEIC
          10:00:00 D2.HEIC

      """
  })
}

test "a second file of edits is refused, and doesn't replace the first" with scenarios {
  with_tool(() => {
    write_file("mine", "split occasion b.jpg\n")
    write_file("more", "split burst c.jpg\n")
    expect run_command("roll.csv --edits mine --edits more")
      == refusal(2, "--edits was given twice (see --help)")
  })
}

test "input that's wrong or missing gives a message and no list" with scenarios {
  with_tool(() => {
    expect run_command("x") == refusal(2, `"x": no such file or folder`)
    expect run_command("", input: [0xff]) == refusal(1, "standard input: this isn't UTF-8")
    expect run_command("", input: "file\n")
      == refusal(1, "standard input, line 1: there's no column called time")
  })
}

test "a name can't forge a line of the list" with scenarios {
  with_tool(() => {
    expect run_command("", input: "file,time\n\"a\nTrip\",").stdout.contains("a\u{fffd}Trip")
  })
}

test "a name with a direction mark can be copied from the list into an edit" with scenarios {
  with_tool(() => {
    roll = "file,time\na,2024-05-04 10:00\n\u{200f}b,2024-05-04 10:01"
    expect run_command("", input: roll).stdout.contains("10:01:00 \u{fffd}b\n")
    write_file("edits", "split occasion {each("\u{fffd}b", "\u{200f}b")}")
    expect first_words(run_command("--edits edits --show occasions", input: roll))
      == "Home Occasion Occasion"
  })
}

test "a reader that goes away ends the tool with 141" with scenarios {
  with_tool(() => {
    process = start_command("roll.csv")
    process.close_output()
    expect process.wait_for_exit(1m) == 141
  })
}
