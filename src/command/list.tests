// The shape of the list, and the names in it.
import server/scenarios { CommandResult, run_command, write_file }
import /src/main { with_tool }
import ./helpers { first_words, weekend_away }

test "a trip's occasions are listed under it" with scenarios {
  with_tool(() => {
    expect run_command("", input: weekend_away).stdout == """
      Home 2024-04-01 to 2024-05-06 near 51.5074,-0.1278
      Occasion 2024-04-01 10:00 near 51.5074,-0.1278, 1 picture, cover garden
        10:00:00 garden at 51.5074,-0.1278
      Trip 2024-05-04 to 2024-05-05 near 48.8566,2.3522, 344 km from home, 3 pictures, cover moon
        Occasion 2024-05-04 23:50 to 2024-05-05 00:10 near 48.8566,2.3522, 2 pictures, cover moon
          23:50:00 tower at 48.8566,2.3522
          00:10:00 moon near 48.8566,2.3522, from tower
        Occasion 2024-05-05 09:00 near 48.8566,2.3522, 1 picture, cover cafe
          09:00:00 cafe at 48.8566,2.3522
      Occasion 2024-05-06 08:00 near 51.5074,-0.1278, 1 picture, cover cat
        08:00:00 cat at 51.5074,-0.1278

      """
  })
}

test "--show leaves out what's smaller" with scenarios {
  with_tool(() => {
    expect first_words(run_command("--show trips", input: weekend_away)) == "Home Trip"
    expect first_words(run_command("roll.csv --show trips")) == "Home Undated,"
    expect first_words(run_command("roll.csv --show occasions")) == "Home Occasion Undated,"
    expect first_words(run_command("roll.csv --show bursts")) == "Home Occasion Burst Undated,"
  })
}

test "a name can't forge a line of the list" with scenarios {
  with_tool(() => {
    expect run_command("", input: "file,time\n\"a\nTrip\",").stdout.contains("a\u{fffd}Trip")
  })
}

test "a name with a direction mark can be copied from the list into an edit" with scenarios {
  with_tool(() => {
    roll = "file,time\na,2024-05-04 10:00\n\u{200f}b,2024-05-04 10:01"
    expect run_command("", input: roll).stdout.contains("10:01:00 \u{fffd}b\n")
    write_file("edits", "split occasion {each("\u{fffd}b", "\u{200f}b")}")
    expect first_words(run_command("--edits edits --show occasions", input: roll))
      == "Home Occasion Occasion"
  })
}

test "a pause ends an occasion or a burst at one pace, and not at another" with scenarios {
  with_tool(() => {
    roll = """
      file,time,device,lat,lon
      A1,2024-05-04 10:00:00,reflex,,
      A2,2024-05-04 10:00:08,reflex,,
      A3,2024-05-04 10:01:08,reflex,,
      A4,2024-05-04 10:02:08,reflex,,
      A5,2024-05-04 11:32:08,reflex,,
      B1,2024-05-05 10:00:00,reflex,,
      B2,2024-05-05 10:00:08,reflex,,
      B3,2024-05-05 10:20:08,reflex,,
      B4,2024-05-05 10:40:08,reflex,,
      B5,2024-05-05 12:10:08,reflex,,
      """
    expect run_command("--show bursts", input: roll) == CommandResult {
      stdout: """
        Home unknown
        Occasion 2024-05-04 10:00 to 10:02, 4 pictures, cover A3
        Occasion 2024-05-04 11:32, 1 picture, cover A5
        Occasion 2024-05-05 10:00 to 12:10, 5 pictures, cover B2
          Burst 10:00:00, 2 pictures, cover B2

        """,
    }
  })
}
