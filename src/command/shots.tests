// Shots of several files, and the bursts and covers that the command makes of them.
import server/scenarios { CommandResult, run_command }
import /src/main { with_tool }
import ./helpers { refusal, run_edited }

const pair_and_burst = """
  file,time,device,lat,lon
  D1.NEF,2024-05-04 10:00:00,reflex,,
  D1.JPG,2024-05-04 10:00:00,reflex,,
  D2.NEF,2024-05-04 10:05:00,reflex,,
  D2.JPG,2024-05-04 10:05:00,reflex,,
  D3.NEF,2024-05-04 10:05:01,reflex,,
  D3.JPG,2024-05-04 10:05:01,reflex,,
  D4.NEF,2024-05-04 10:05:02,reflex,,
  D4.JPG,2024-05-04 10:05:02,reflex,,
  """

test "a lone shot isn't listed or numbered as a burst, even if its files are joined"
    with scenarios {
  with_tool(() => {
    lines = "cover burst D4.NEF\n{each("", "join burst D1.JPG D1.NEF")}"
    expect run_edited(pair_and_burst, lines).stdout == """
      Home unknown
      Occasion 2024-05-04 10:00 to 10:05, 8 pictures, cover D4.NEF
        10:00:00 D1.JPG (reflex)
        10:00:00 D1.NEF (reflex)
        Burst 10:05:00, 6 pictures, cover D4.NEF
          10:05:00 D2.JPG (reflex)
          10:05:00 D2.NEF (reflex)
          10:05:01 D3.JPG (reflex)
          10:05:01 D3.NEF (reflex)
          10:05:02 D4.JPG (reflex)
          10:05:02 D4.NEF (reflex)

      """
    rows = run_edited(pair_and_burst, lines, "--albums").stdout
      .lines()[1..]
      .map(row => "{row.split(',').list()[2]}")
    expect rows == ["", "", "1", "1", "1", "1", "1", "1"]
  })
}

test "a lone shot has no burst to take a cover, until it's joined to another" with scenarios {
  with_tool(() => {
    expect run_edited(pair_and_burst, "cover burst D1.JPG")
      == refusal(1, "edits, line 1: D1.JPG is in no burst")
    expect run_edited(pair_and_burst, "cover burst D1.JPG\njoin burst D1.NEF D2.JPG").stdout
      .contains("Burst 10:00:00, 8 pictures, cover D1.JPG\n")
  })
}

test "a lone shot's files are plain lines, and its JPEG is the cover" with scenarios {
  with_tool(() => {
    roll = """
      file,time,device,lat,lon
      D1.NEF,2024-05-04 10:00:00,reflex,,
      D1.JPG,2024-05-04 10:00:00,reflex,,
      D2.NEF,2024-05-04 10:03:00,reflex,,
      D2.JPG,2024-05-04 10:03:00,reflex,,
      D3.NEF,2024-05-04 10:06:00,reflex,,
      D3.JPG,2024-05-04 10:06:00,reflex,,
      """
    expect run_command("", input: roll) == CommandResult {
      stdout: """
        Home unknown
        Occasion 2024-05-04 10:00 to 10:06, 6 pictures, cover D2.JPG
          10:00:00 D1.JPG (reflex)
          10:00:00 D1.NEF (reflex)
          10:03:00 D2.JPG (reflex)
          10:03:00 D2.NEF (reflex)
          10:06:00 D3.JPG (reflex)
          10:06:00 D3.NEF (reflex)

        """,
    }
  })
}

test "the export numbers only real bursts, and marks the middle shot's JPEG" with scenarios {
  with_tool(() => {
    expect run_command("--albums", input: pair_and_burst) == CommandResult {
      stdout: """
        file,album,burst,cover,lat,lon
        D1.NEF,2024-05-04 1000,,,,
        D1.JPG,2024-05-04 1000,,,,
        D2.NEF,2024-05-04 1000,1,,,
        D2.JPG,2024-05-04 1000,1,,,
        D3.NEF,2024-05-04 1000,1,,,
        D3.JPG,2024-05-04 1000,1,occasion burst,,
        D4.NEF,2024-05-04 1000,1,,,
        D4.JPG,2024-05-04 1000,1,,,

        """,
    }
  })
}

test "an occasion's cover goes by shots, and its counts by files" with scenarios {
  with_tool(() => {
    roll = """
      file,time,device,lat,lon
      I1.HEIC,2024-05-04 10:00:00,phone,,
      I2.HEIC,2024-05-04 10:00:01,phone,,
      I3.HEIC,2024-05-04 10:00:02,phone,,
      D1.NEF,2024-05-04 10:05:00,reflex,,
      D1.JPG,2024-05-04 10:05:00,reflex,,
      D2.NEF,2024-05-04 10:05:01,reflex,,
      D2.JPG,2024-05-04 10:05:01,reflex,,
      D3.NEF,2024-05-04 10:09:00,reflex,,
      D3.JPG,2024-05-04 10:09:00,reflex,,
      """
    expect run_command("--show bursts", input: roll) == CommandResult {
      stdout: """
        Home unknown
        Occasion 2024-05-04 10:00 to 10:09, 9 pictures, cover I2.HEIC
          Burst 10:00:00, 3 pictures, cover I2.HEIC
          Burst 10:05:00, 4 pictures, cover D2.JPG

        """,
    }
  })
}

test "files with another time, folder or device aren't one shot" with scenarios {
  with_tool(() => {
    roll = """
      file,time,device,lat,lon
      D1.JPG,2024-05-04 10:00:00.1,reflex,,
      D1.NEF,2024-05-04 10:00:00.6,reflex,,
      jpg/D2.JPG,2024-05-05 10:00:00,reflex,,
      raw/D2.NEF,2024-05-05 10:00:00,reflex,,
      D3.JPG,2024-05-06 10:00:00,compact,,
      D3.NEF,2024-05-06 10:00:00,reflex,,
      v1.2/a,2024-05-07 10:00:00,reflex,,
      v1.2/b,2024-05-07 10:00:00,reflex,,
      v1.2/D5.NEF,2024-05-08 10:00:00,reflex,,
      v1.2/D5.JPG,2024-05-08 10:00:00,reflex,,
      """
    expect run_command("--show bursts", input: roll) == CommandResult {
      stdout: """
        Home unknown
        Occasion 2024-05-04 10:00, 2 pictures, cover D1.NEF
          Burst 10:00:00, 2 pictures, cover D1.NEF
        Occasion 2024-05-05 10:00, 2 pictures, cover raw/D2.NEF
          Burst 10:00:00, 2 pictures, cover raw/D2.NEF
        Occasion 2024-05-06 10:00, 2 pictures, cover D3.NEF
        Occasion 2024-05-07 10:00, 2 pictures, cover v1.2/b
          Burst 10:00:00, 2 pictures, cover v1.2/b
        Occasion 2024-05-08 10:00, 2 pictures, cover v1.2/D5.JPG

        """,
    }
  })
}

test "a shot's cover is its first JPEG or HEIC, or else its first file" with scenarios {
  with_tool(() => {
    roll = """
      file,time,device,lat,lon
      I1.heic,2024-05-04 10:00:00,phone,,
      I1.MOV,2024-05-04 10:00:00,phone,,
      D2.RAF,2024-05-05 10:00:00,reflex,,
      D2.Jpg,2024-05-05 10:00:00,reflex,,
      D2.DNG,2024-05-05 10:00:00,reflex,,
      D3.NEF,2024-05-06 10:00:00,reflex,,
      D3.DNG,2024-05-06 10:00:00,reflex,,
      D4.HEIC,2024-05-07 10:00:00,reflex,,
      D4.JPG,2024-05-07 10:00:00,reflex,,
      D4.CR3,2024-05-07 10:00:00,reflex,,
      """
    expect run_command("--show bursts", input: roll) == CommandResult {
      stdout: """
        Home unknown
        Occasion 2024-05-04 10:00, 2 pictures, cover I1.heic
        Occasion 2024-05-05 10:00, 3 pictures, cover D2.Jpg
        Occasion 2024-05-06 10:00, 2 pictures, cover D3.DNG
        Occasion 2024-05-07 10:00, 3 pictures, cover D4.JPG

        """,
    }
  })
}

test "a burst's shots go by their first files, even if their files are mixed" with scenarios {
  with_tool(() => {
    roll = """
      file,time,device,lat,lon
      D1.jpeg,2024-05-04 10:00:00,reflex,,
      D1.NEF,2024-05-04 10:00:00,reflex,,
      D2.jpeg,2024-05-04 10:00:00,reflex,,
      D2.NEF,2024-05-04 10:00:00,reflex,,
      D3.jpeg,2024-05-04 10:00:00,reflex,,
      D3.NEF,2024-05-04 10:00:00,reflex,,
      """
    expect run_command("", input: roll) == CommandResult {
      stdout: """
        Home unknown
        Occasion 2024-05-04 10:00, 6 pictures, cover D2.jpeg
          Burst 10:00:00, 6 pictures, cover D2.jpeg
            10:00:00 D1.NEF (reflex)
            10:00:00 D2.NEF (reflex)
            10:00:00 D3.NEF (reflex)
            10:00:00 D1.jpeg (reflex)
            10:00:00 D2.jpeg (reflex)
            10:00:00 D3.jpeg (reflex)

        """,
    }
  })
}

test "a shifted pair is still one shot, and its JPEG covers the trip" with scenarios {
  with_tool(() => {
    roll = """
      file,time,device,lat,lon
      I1.HEIC,2024-05-04 10:00:00,phone,48.86,2.35
      D1.NEF,2024-05-04 09:10:00,reflex,,
      D1.JPG,2024-05-04 09:10:00,reflex,,
      D2.NEF,2024-05-04 09:20:00,reflex,,
      D2.JPG,2024-05-04 09:20:00,reflex,,
      I2.HEIC,2024-05-05 11:00:00,phone,48.86,2.35
      """
    lines = "home 51.5,-0.12\nclock +1:00 D1.NEF D2.JPG\nname trip D1.NEF Paris\n"
    expect run_edited(roll, lines, "--albums") == CommandResult {
      stdout: """
        file,album,burst,cover,lat,lon
        I1.HEIC,2024-05-04 Paris/2024-05-04 1000,,,,
        D1.NEF,2024-05-04 Paris/2024-05-04 1000,,,48.8600,2.3500
        D1.JPG,2024-05-04 Paris/2024-05-04 1000,,trip occasion,48.8600,2.3500
        D2.NEF,2024-05-04 Paris/2024-05-04 1000,,,48.8600,2.3500
        D2.JPG,2024-05-04 Paris/2024-05-04 1000,,,48.8600,2.3500
        I2.HEIC,2024-05-04 Paris/2024-05-05 1100,,occasion,,

        """,
    }
  })
}

test "a lone shot's JPEG covers its occasion, even if a guessed offset parts it" with scenarios {
  with_tool(() => {
    roll = """
      file,time
      B.NEF,2024-05-04 10:00
      C.JPG,2024-05-04 10:00Z
      B.jpeg,2024-05-04 10:00
      P.jpeg,2024-05-04 10:00+00:10
      """
    expect run_edited(roll, "split burst P.jpeg\nsplit burst C.JPG").stdout == """
      Home unknown
      Occasion 2024-05-04 10:00, 4 pictures, cover B.jpeg
        10:00:00 B.jpeg
        10:00:00 P.jpeg
        10:00:00 B.NEF
        10:00:00 C.JPG

      """
  })
}
