// These tests run the real main on a simulated machine.
import server/scenarios { CommandResult, run_command, start_command, write_file }
import ./command/helpers { first_words, five_months, occasions_in, refusal, run_edited }

const small_roll = """
  file,time,device,lat,lon
  b.jpg,2024-05-04 10:05:00,camera,,
  c.jpg,2024-05-04 10:05:01,camera,,
  scan.jpg,,,,
  a.jpg,2024-05-04 10:00:00,phone,51.5,-0.12
  """

// Runs a scene on a machine that has the command, and `small_roll` in roll.csv.
pub fn with_tool(scene: fn()) {
  scenarios.run(main, autostart: false, files: [("roll.csv", small_roll)], scene)
}

test "a table is read from a file or from standard input" with scenarios {
  with_tool(() => {
    expected = CommandResult {
      stdout: """
        Home 2024-05-04 near 51.5000,-0.1200
        Occasion 2024-05-04 10:00 to 10:05 near 51.5000,-0.1200, 3 pictures, cover c.jpg
          10:00:00 a.jpg (phone) at 51.5000,-0.1200
          Burst 10:05:00, 2 pictures, cover c.jpg
            10:05:00 b.jpg (camera) near 51.5000,-0.1200, from a.jpg
            10:05:01 c.jpg (camera) near 51.5000,-0.1200, from a.jpg
        Undated, 1 picture
          scan.jpg

        """,
    }

    expect run_command("roll.csv") == expected
    expect run_command("", input: small_roll) == expected
    expect run_command("-", input: small_roll) == expected
  })
}

const weekend_away = """
  file,time,lat,lon
  garden,2024-04-01 10:00,51.5074,-0.1278
  tower,2024-05-04 23:50,48.8566,2.3522
  moon,2024-05-05 00:10,,
  cafe,2024-05-05 09:00,48.8566,2.3522
  cat,2024-05-06 08:00,51.5074,-0.1278
  """

test "a trip's occasions are listed under it" with scenarios {
  with_tool(() => {
    expect run_command("", input: weekend_away).stdout == """
      Home 2024-04-01 to 2024-05-06 near 51.5074,-0.1278
      Occasion 2024-04-01 10:00 near 51.5074,-0.1278, 1 picture, cover garden
        10:00:00 garden at 51.5074,-0.1278
      Trip 2024-05-04 to 2024-05-05 near 48.8566,2.3522, 344 km from home, 3 pictures, cover moon
        Occasion 2024-05-04 23:50 to 2024-05-05 00:10 near 48.8566,2.3522, 2 pictures, cover moon
          23:50:00 tower at 48.8566,2.3522
          00:10:00 moon near 48.8566,2.3522, from tower
        Occasion 2024-05-05 09:00 near 48.8566,2.3522, 1 picture, cover cafe
          09:00:00 cafe at 48.8566,2.3522
      Occasion 2024-05-06 08:00 near 51.5074,-0.1278, 1 picture, cover cat
        08:00:00 cat at 51.5074,-0.1278

      """
  })
}

test "--show leaves out what's smaller" with scenarios {
  with_tool(() => {
    expect first_words(run_command("--show trips", input: weekend_away)) == "Home Trip"
    expect first_words(run_command("roll.csv --show trips")) == "Home Undated,"
    expect first_words(run_command("roll.csv --show occasions")) == "Home Occasion Undated,"
    expect first_words(run_command("roll.csv --show bursts")) == "Home Occasion Burst Undated,"
  })
}

test "the owner's edits change the list" with scenarios {
  with_tool(() => {
    write_file("edits", "split occasion moon\njoin trip cafe cat\n")
    list = run_command("--edits edits", input: weekend_away).stdout
    expect list.contains("Trip 2024-05-04 to 2024-05-06")
    expect list.contains("\n  Occasion 2024-05-05 00:10")
  })
}

test "edits that can't stand give a message and no list" with scenarios {
  with_tool(() => {
    expect run_command("roll.csv --edits edits") == refusal(2, `"edits": no such file or folder`)
    write_file("edits", "join burst a.jpg c.jpg\nsplit trip b.jpg\n")
    expect run_command("roll.csv --edits edits")
      == refusal(1, "edits, line 2: this split is inside the join on line 1")
  })
}

test "--albums can't be used with --show" with scenarios {
  with_tool(() => {
    expect run_command("--albums --show {each(report.Detail.all).name}", input: five_months)
      == refusal(2, "--albums can't be used with --show (see --help)")
  })
}

const pair_and_burst = """
  file,time,device,lat,lon
  D1.NEF,2024-05-04 10:00:00,reflex,,
  D1.JPG,2024-05-04 10:00:00,reflex,,
  D2.NEF,2024-05-04 10:05:00,reflex,,
  D2.JPG,2024-05-04 10:05:00,reflex,,
  D3.NEF,2024-05-04 10:05:01,reflex,,
  D3.JPG,2024-05-04 10:05:01,reflex,,
  D4.NEF,2024-05-04 10:05:02,reflex,,
  D4.JPG,2024-05-04 10:05:02,reflex,,
  """

test "a lone shot isn't listed or numbered as a burst, even if its files are joined"
    with scenarios {
  with_tool(() => {
    lines = "cover burst D4.NEF\n{each("", "join burst D1.JPG D1.NEF")}"
    expect run_edited(pair_and_burst, lines).stdout == """
      Home unknown
      Occasion 2024-05-04 10:00 to 10:05, 8 pictures, cover D4.NEF
        10:00:00 D1.JPG (reflex)
        10:00:00 D1.NEF (reflex)
        Burst 10:05:00, 6 pictures, cover D4.NEF
          10:05:00 D2.JPG (reflex)
          10:05:00 D2.NEF (reflex)
          10:05:01 D3.JPG (reflex)
          10:05:01 D3.NEF (reflex)
          10:05:02 D4.JPG (reflex)
          10:05:02 D4.NEF (reflex)

      """
    rows = run_edited(pair_and_burst, lines, "--albums").stdout
      .lines()[1..]
      .map(row => "{row.split(',').list()[2]}")
    expect rows == ["", "", "1", "1", "1", "1", "1", "1"]
  })
}

test "a lone shot has no burst to take a cover, until it's joined to another" with scenarios {
  with_tool(() => {
    expect run_edited(pair_and_burst, "cover burst D1.JPG")
      == refusal(1, "edits, line 1: D1.JPG is in no burst")
    expect run_edited(pair_and_burst, "cover burst D1.JPG\njoin burst D1.NEF D2.JPG").stdout
      .contains("Burst 10:00:00, 8 pictures, cover D1.JPG\n")
  })
}

test "a lone shot's files are plain lines, and its JPEG is the cover" with scenarios {
  with_tool(() => {
    roll = """
      file,time,device,lat,lon
      D1.NEF,2024-05-04 10:00:00,reflex,,
      D1.JPG,2024-05-04 10:00:00,reflex,,
      D2.NEF,2024-05-04 10:03:00,reflex,,
      D2.JPG,2024-05-04 10:03:00,reflex,,
      D3.NEF,2024-05-04 10:06:00,reflex,,
      D3.JPG,2024-05-04 10:06:00,reflex,,
      """
    expect run_command("", input: roll) == CommandResult {
      stdout: """
        Home unknown
        Occasion 2024-05-04 10:00 to 10:06, 6 pictures, cover D2.JPG
          10:00:00 D1.JPG (reflex)
          10:00:00 D1.NEF (reflex)
          10:03:00 D2.JPG (reflex)
          10:03:00 D2.NEF (reflex)
          10:06:00 D3.JPG (reflex)
          10:06:00 D3.NEF (reflex)

        """,
    }
  })
}

test "the export numbers only real bursts, and marks the middle shot's JPEG" with scenarios {
  with_tool(() => {
    expect run_command("--albums", input: pair_and_burst) == CommandResult {
      stdout: """
        file,album,burst,cover,lat,lon
        D1.NEF,2024-05-04 1000,,,,
        D1.JPG,2024-05-04 1000,,,,
        D2.NEF,2024-05-04 1000,1,,,
        D2.JPG,2024-05-04 1000,1,,,
        D3.NEF,2024-05-04 1000,1,,,
        D3.JPG,2024-05-04 1000,1,occasion burst,,
        D4.NEF,2024-05-04 1000,1,,,
        D4.JPG,2024-05-04 1000,1,,,

        """,
    }
  })
}

test "an occasion's cover goes by shots, and its counts by files" with scenarios {
  with_tool(() => {
    roll = """
      file,time,device,lat,lon
      I1.HEIC,2024-05-04 10:00:00,phone,,
      I2.HEIC,2024-05-04 10:00:01,phone,,
      I3.HEIC,2024-05-04 10:00:02,phone,,
      D1.NEF,2024-05-04 10:05:00,reflex,,
      D1.JPG,2024-05-04 10:05:00,reflex,,
      D2.NEF,2024-05-04 10:05:01,reflex,,
      D2.JPG,2024-05-04 10:05:01,reflex,,
      D3.NEF,2024-05-04 10:09:00,reflex,,
      D3.JPG,2024-05-04 10:09:00,reflex,,
      """
    expect run_command("--show bursts", input: roll) == CommandResult {
      stdout: """
        Home unknown
        Occasion 2024-05-04 10:00 to 10:09, 9 pictures, cover I2.HEIC
          Burst 10:00:00, 3 pictures, cover I2.HEIC
          Burst 10:05:00, 4 pictures, cover D2.JPG

        """,
    }
  })
}

test "files with another time, folder or device aren't one shot" with scenarios {
  with_tool(() => {
    roll = """
      file,time,device,lat,lon
      D1.JPG,2024-05-04 10:00:00.1,reflex,,
      D1.NEF,2024-05-04 10:00:00.6,reflex,,
      jpg/D2.JPG,2024-05-05 10:00:00,reflex,,
      raw/D2.NEF,2024-05-05 10:00:00,reflex,,
      D3.JPG,2024-05-06 10:00:00,compact,,
      D3.NEF,2024-05-06 10:00:00,reflex,,
      v1.2/a,2024-05-07 10:00:00,reflex,,
      v1.2/b,2024-05-07 10:00:00,reflex,,
      v1.2/D5.NEF,2024-05-08 10:00:00,reflex,,
      v1.2/D5.JPG,2024-05-08 10:00:00,reflex,,
      """
    expect run_command("--show bursts", input: roll) == CommandResult {
      stdout: """
        Home unknown
        Occasion 2024-05-04 10:00, 2 pictures, cover D1.NEF
          Burst 10:00:00, 2 pictures, cover D1.NEF
        Occasion 2024-05-05 10:00, 2 pictures, cover raw/D2.NEF
          Burst 10:00:00, 2 pictures, cover raw/D2.NEF
        Occasion 2024-05-06 10:00, 2 pictures, cover D3.NEF
        Occasion 2024-05-07 10:00, 2 pictures, cover v1.2/b
          Burst 10:00:00, 2 pictures, cover v1.2/b
        Occasion 2024-05-08 10:00, 2 pictures, cover v1.2/D5.JPG

        """,
    }
  })
}

test "a shot's cover is its first JPEG or HEIC, or else its first file" with scenarios {
  with_tool(() => {
    roll = """
      file,time,device,lat,lon
      I1.heic,2024-05-04 10:00:00,phone,,
      I1.MOV,2024-05-04 10:00:00,phone,,
      D2.RAF,2024-05-05 10:00:00,reflex,,
      D2.Jpg,2024-05-05 10:00:00,reflex,,
      D2.DNG,2024-05-05 10:00:00,reflex,,
      D3.NEF,2024-05-06 10:00:00,reflex,,
      D3.DNG,2024-05-06 10:00:00,reflex,,
      D4.HEIC,2024-05-07 10:00:00,reflex,,
      D4.JPG,2024-05-07 10:00:00,reflex,,
      D4.CR3,2024-05-07 10:00:00,reflex,,
      """
    expect run_command("--show bursts", input: roll) == CommandResult {
      stdout: """
        Home unknown
        Occasion 2024-05-04 10:00, 2 pictures, cover I1.heic
        Occasion 2024-05-05 10:00, 3 pictures, cover D2.Jpg
        Occasion 2024-05-06 10:00, 2 pictures, cover D3.DNG
        Occasion 2024-05-07 10:00, 3 pictures, cover D4.JPG

        """,
    }
  })
}

test "a burst's shots go by their first files, even if their files are mixed" with scenarios {
  with_tool(() => {
    roll = """
      file,time,device,lat,lon
      D1.jpeg,2024-05-04 10:00:00,reflex,,
      D1.NEF,2024-05-04 10:00:00,reflex,,
      D2.jpeg,2024-05-04 10:00:00,reflex,,
      D2.NEF,2024-05-04 10:00:00,reflex,,
      D3.jpeg,2024-05-04 10:00:00,reflex,,
      D3.NEF,2024-05-04 10:00:00,reflex,,
      """
    expect run_command("", input: roll) == CommandResult {
      stdout: """
        Home unknown
        Occasion 2024-05-04 10:00, 6 pictures, cover D2.jpeg
          Burst 10:00:00, 6 pictures, cover D2.jpeg
            10:00:00 D1.NEF (reflex)
            10:00:00 D2.NEF (reflex)
            10:00:00 D3.NEF (reflex)
            10:00:00 D1.jpeg (reflex)
            10:00:00 D2.jpeg (reflex)
            10:00:00 D3.jpeg (reflex)

        """,
    }
  })
}

test "a shifted pair is still one shot, and its JPEG covers the trip" with scenarios {
  with_tool(() => {
    roll = """
      file,time,device,lat,lon
      I1.HEIC,2024-05-04 10:00:00,phone,48.86,2.35
      D1.NEF,2024-05-04 09:10:00,reflex,,
      D1.JPG,2024-05-04 09:10:00,reflex,,
      D2.NEF,2024-05-04 09:20:00,reflex,,
      D2.JPG,2024-05-04 09:20:00,reflex,,
      I2.HEIC,2024-05-05 11:00:00,phone,48.86,2.35
      """
    lines = "home 51.5,-0.12\nclock +1:00 D1.NEF D2.JPG\nname trip D1.NEF Paris\n"
    expect run_edited(roll, lines, "--albums") == CommandResult {
      stdout: """
        file,album,burst,cover,lat,lon
        I1.HEIC,2024-05-04 Paris/2024-05-04 1000,,,,
        D1.NEF,2024-05-04 Paris/2024-05-04 1000,,,48.8600,2.3500
        D1.JPG,2024-05-04 Paris/2024-05-04 1000,,trip occasion,48.8600,2.3500
        D2.NEF,2024-05-04 Paris/2024-05-04 1000,,,48.8600,2.3500
        D2.JPG,2024-05-04 Paris/2024-05-04 1000,,,48.8600,2.3500
        I2.HEIC,2024-05-04 Paris/2024-05-05 1100,,occasion,,

        """,
    }
  })
}

const canon_pairs = """
  file,time,device,lat,lon
  D1.CR2,2024-05-04 10:01:00,reflex,,
  D1.JPG,2024-05-04 10:01:00,reflex,,
  D2.CR2,2024-05-04 10:02:00,reflex,,
  D2.JPG,2024-05-04 10:02:00,reflex,,
  D3.CR2,2024-05-04 10:03:00,reflex,,
  D3.JPG,2024-05-04 10:03:00,reflex,,

  """

test "a split at a JPEG takes its RAW file along" with scenarios {
  with_tool(() => {
    next_day = """
      D4.CR2,2024-05-05 10:00:00,reflex,,
      D4.JPG,2024-05-05 10:00:00,reflex,,
      D5.CR2,2024-05-05 10:00:01,reflex,,
      D5.JPG,2024-05-05 10:00:01,reflex,,
      D6.CR2,2024-05-05 10:00:02,reflex,,
      D6.JPG,2024-05-05 10:00:02,reflex,,
      """
    lines = "split occasion D2.JPG\nsplit burst D6.JPG\n"
    expect run_edited(canon_pairs + next_day, lines) == CommandResult {
      stdout: """
        Home unknown
        Occasion 2024-05-04 10:01, 2 pictures, cover D1.JPG
          10:01:00 D1.CR2 (reflex)
          10:01:00 D1.JPG (reflex)
        Occasion 2024-05-04 10:02 to 10:03, 4 pictures, cover D3.JPG
          10:02:00 D2.CR2 (reflex)
          10:02:00 D2.JPG (reflex)
          10:03:00 D3.CR2 (reflex)
          10:03:00 D3.JPG (reflex)
        Occasion 2024-05-05 10:00, 6 pictures, cover D5.JPG
          Burst 10:00:00, 4 pictures, cover D5.JPG
            10:00:00 D4.CR2 (reflex)
            10:00:00 D4.JPG (reflex)
            10:00:01 D5.CR2 (reflex)
            10:00:01 D5.JPG (reflex)
          10:00:02 D6.CR2 (reflex)
          10:00:02 D6.JPG (reflex)

        """,
    }
  })
}

test "a split is inside a join just when its shot's first file is" with scenarios {
  with_tool(() => {
    expect run_edited(canon_pairs, "join occasion D1.JPG D2.CR2\nsplit occasion D2.JPG\n")
      == refusal(1, "edits, line 2: this split is inside the join on line 1")
    expect occasions_in(run_edited(canon_pairs, "join occasion D2.CR2 D3.JPG\nsplit trip D2.JPG"))
      == "D1.CR2 D1.JPG; D2.CR2 D2.JPG D3.CR2 D3.JPG"
  })
}

test "a split stands even if it parts another shot, and each cover stays in its group"
    with scenarios {
  with_tool(() => {
    roll = """
      file,time
      D1.DNG,2024-05-04 10:00
      D1.HEIC,2024-05-04 10:00
      D2.DNG,2024-05-04 10:00
      D2.HEIC,2024-05-04 10:00
      """
    expect run_edited(roll, "split occasion {each("D2.DNG", "D2.HEIC")}").stdout == """
      Home unknown
      Occasion 2024-05-04 10:00, 1 picture, cover D1.DNG
        10:00:00 D1.DNG
      Occasion 2024-05-04 10:00, 3 pictures, cover D1.HEIC
        Burst 10:00:00, 3 pictures, cover D1.HEIC
          10:00:00 D2.DNG
          10:00:00 D1.HEIC
          10:00:00 D2.HEIC

      """
  })
}

test "a lone shot's JPEG covers its occasion, even if a guessed offset parts it" with scenarios {
  with_tool(() => {
    roll = """
      file,time
      B.NEF,2024-05-04 10:00
      C.JPG,2024-05-04 10:00Z
      B.jpeg,2024-05-04 10:00
      P.jpeg,2024-05-04 10:00+00:10
      """
    expect run_edited(roll, "split burst P.jpeg\nsplit burst C.JPG").stdout == """
      Home unknown
      Occasion 2024-05-04 10:00, 4 pictures, cover B.jpeg
        10:00:00 B.jpeg
        10:00:00 P.jpeg
        10:00:00 B.NEF
        10:00:00 C.JPG

      """
  })
}

test "a second file of edits is refused, and doesn't replace the first" with scenarios {
  with_tool(() => {
    write_file("mine", "split occasion b.jpg\n")
    write_file("more", "split burst c.jpg\n")
    expect run_command("roll.csv --edits mine --edits more")
      == refusal(2, "--edits was given twice (see --help)")
  })
}

test "input that's wrong or missing gives a message and no list" with scenarios {
  with_tool(() => {
    expect run_command("x") == refusal(2, `"x": no such file or folder`)
    expect run_command("", input: [0xff]) == refusal(1, "standard input: this isn't UTF-8")
    expect run_command("", input: "file\n")
      == refusal(1, "standard input, line 1: there's no column called time")
  })
}

test "a name can't forge a line of the list" with scenarios {
  with_tool(() => {
    expect run_command("", input: "file,time\n\"a\nTrip\",").stdout.contains("a\u{fffd}Trip")
  })
}

test "a name with a direction mark can be copied from the list into an edit" with scenarios {
  with_tool(() => {
    roll = "file,time\na,2024-05-04 10:00\n\u{200f}b,2024-05-04 10:01"
    expect run_command("", input: roll).stdout.contains("10:01:00 \u{fffd}b\n")
    write_file("edits", "split occasion {each("\u{fffd}b", "\u{200f}b")}")
    expect first_words(run_command("--edits edits --show occasions", input: roll))
      == "Home Occasion Occasion"
  })
}

test "a reader that goes away ends the tool with 141" with scenarios {
  with_tool(() => {
    process = start_command("roll.csv")
    process.close_output()
    expect process.wait_for_exit(1m) == 141
  })
}
