// The owner's splits and joins, as the command lists or refuses them.
import server/scenarios { CommandResult, run_command, write_file }
import /src/main { with_tool }
import ./helpers { occasions_in, refusal, run_edited, weekend_away }

test "the owner's edits change the list" with scenarios {
  with_tool(() => {
    write_file("edits", "split occasion moon\njoin trip cafe cat\n")
    list = run_command("--edits edits", input: weekend_away).stdout
    expect list.contains("Trip 2024-05-04 to 2024-05-06")
    expect list.contains("\n  Occasion 2024-05-05 00:10")
  })
}

const canon_pairs = """
  file,time,device,lat,lon
  D1.CR2,2024-05-04 10:01:00,reflex,,
  D1.JPG,2024-05-04 10:01:00,reflex,,
  D2.CR2,2024-05-04 10:02:00,reflex,,
  D2.JPG,2024-05-04 10:02:00,reflex,,
  D3.CR2,2024-05-04 10:03:00,reflex,,
  D3.JPG,2024-05-04 10:03:00,reflex,,

  """

test "a split at a JPEG takes its RAW file along" with scenarios {
  with_tool(() => {
    next_day = """
      D4.CR2,2024-05-05 10:00:00,reflex,,
      D4.JPG,2024-05-05 10:00:00,reflex,,
      D5.CR2,2024-05-05 10:00:01,reflex,,
      D5.JPG,2024-05-05 10:00:01,reflex,,
      D6.CR2,2024-05-05 10:00:02,reflex,,
      D6.JPG,2024-05-05 10:00:02,reflex,,
      """
    lines = "split occasion D2.JPG\nsplit burst D6.JPG\n"
    expect run_edited(canon_pairs + next_day, lines) == CommandResult {
      stdout: """
        Home unknown
        Occasion 2024-05-04 10:01, 2 pictures, cover D1.JPG
          10:01:00 D1.CR2 (reflex)
          10:01:00 D1.JPG (reflex)
        Occasion 2024-05-04 10:02 to 10:03, 4 pictures, cover D3.JPG
          10:02:00 D2.CR2 (reflex)
          10:02:00 D2.JPG (reflex)
          10:03:00 D3.CR2 (reflex)
          10:03:00 D3.JPG (reflex)
        Occasion 2024-05-05 10:00, 6 pictures, cover D5.JPG
          Burst 10:00:00, 4 pictures, cover D5.JPG
            10:00:00 D4.CR2 (reflex)
            10:00:00 D4.JPG (reflex)
            10:00:01 D5.CR2 (reflex)
            10:00:01 D5.JPG (reflex)
          10:00:02 D6.CR2 (reflex)
          10:00:02 D6.JPG (reflex)

        """,
    }
  })
}

test "a split is inside a join just when its shot's first file is" with scenarios {
  with_tool(() => {
    expect run_edited(canon_pairs, "join occasion D1.JPG D2.CR2\nsplit occasion D2.JPG\n")
      == refusal(1, "edits, line 2: this split is inside the join on line 1")
    expect occasions_in(run_edited(canon_pairs, "join occasion D2.CR2 D3.JPG\nsplit trip D2.JPG"))
      == "D1.CR2 D1.JPG; D2.CR2 D2.JPG D3.CR2 D3.JPG"
  })
}

test "a split stands even if it parts another shot, and each cover stays in its group"
    with scenarios {
  with_tool(() => {
    roll = """
      file,time
      D1.DNG,2024-05-04 10:00
      D1.HEIC,2024-05-04 10:00
      D2.DNG,2024-05-04 10:00
      D2.HEIC,2024-05-04 10:00
      """
    expect run_edited(roll, "split occasion {each("D2.DNG", "D2.HEIC")}").stdout == """
      Home unknown
      Occasion 2024-05-04 10:00, 1 picture, cover D1.DNG
        10:00:00 D1.DNG
      Occasion 2024-05-04 10:00, 3 pictures, cover D1.HEIC
        Burst 10:00:00, 3 pictures, cover D1.HEIC
          10:00:00 D2.DNG
          10:00:00 D1.HEIC
          10:00:00 D2.HEIC

      """
  })
}

test "a join can make a burst of two devices, and a split can part a shot's files" with scenarios {
  with_tool(() => {
    roll = """
      file,time,device,lat,lon
      P1.HEIC,2024-05-04 10:00:00,phone,,
      C1.JPG,2024-05-04 10:00:01,compact,,
      C2.JPG,2024-05-04 10:00:02,compact,,
      D1.DNG,2024-05-05 10:00:00,phone,,
      D1.HEIC,2024-05-05 10:00:00,phone,,
      D2.DNG,2024-05-05 10:00:00,phone,,
      D2.HEIC,2024-05-05 10:00:00,phone,,
      """
    expect run_edited(roll, "join burst P1.HEIC C1.JPG\nsplit occasion D2.HEIC\n", "--albums")
      == CommandResult {
        stdout: """
          file,album,burst,cover,lat,lon
          P1.HEIC,2024-05-04 1000,1,,,
          C1.JPG,2024-05-04 1000,1,occasion burst,,
          C2.JPG,2024-05-04 1000,1,,,
          D1.DNG,2024-05-05 1000,,occasion,,
          D1.HEIC,2024-05-05 1000 (2),1,occasion burst,,
          D2.DNG,2024-05-05 1000 (2),1,,,
          D2.HEIC,2024-05-05 1000 (2),1,,,

          """,
      }
  })
}
