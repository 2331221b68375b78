// Learned and named homes, as the command lists them.
import server/scenarios { CommandResult, run_command }
import /src/clocks
import /src/main { with_tool }
import ./helpers { refusal, run_edited }

const london = "51.5074,-0.1278"
const paris = "48.8566,2.3522"

// A table with a picture at noon on each date. Each series is named from its letter and 1.
fn table_of(series: [(Text, Text, List<Text>)]) -> Text {
  var roll = "file,time,device,lat,lon\n"
  for (letter, place, dates) in series {
    for i, date in dates { roll.add("{letter}{i + 1},{date} 12:00:00,phone,{place}\n") }
  }

  roll
}

fn date_after(first: Str, days: Int) -> Text {
  midnight = clocks.parse("{first} 00:00") else panic("it's a date")
  clocks.date_text(midnight.local + days * 24h)
}

test "a weekend at the old home doesn't put off a move that's seen once a month" with scenarios {
  with_tool(() => {
    roll = table_of([
      ("L", london, List.filled_by(5, i => "2022-{(i + 8).zero_pad(2)}-01")),
      ("F", paris, List.filled_by(6, i => "2023-0{i + 1}-01")),
      ("V", london, ["2023-01-21", "2023-01-22"]),
    ])
    expect run_command("--show trips", input: roll) == CommandResult {
      stdout: """
        Home 2022-08-01 to 2022-12-01 near 51.5074,-0.1278
        Home 2023-01-01 to 2023-06-01 near 48.8566,2.3522
        Trip 2023-01-21 to 2023-01-22 near 51.5074,-0.1278, 344 km from home, 2 pictures, cover V2

        """,
    }
  })
}

test "a year of visits to the old home are trips, as are earlier ones to the new" with scenarios {
  with_tool(() => {
    visits = List.filled_by(48, i => date_after("2023-01-27", i / 4 * 28 + i % 4))
    roll = table_of([
      ("L", london, List.filled_by(52, i => date_after("2022-01-02", i * 7))),
      ("W", paris, ["2022-03-04", "2022-03-05", "2022-03-11", "2022-03-12"]),
      ("F", paris, List.filled_by(53, i => date_after("2023-01-03", i * 14))),
      ("V", london, visits),
    ])
    var expected = """
      Home 2022-01-02 to 2022-12-25 near 51.5074,-0.1278
      Home 2023-01-03 to 2024-12-31 near 48.8566,2.3522
      Trip 2022-03-04 to 2022-03-05 near 48.8566,2.3522, 344 km from home, 2 pictures, cover W2
      Trip 2022-03-11 to 2022-03-12 near 48.8566,2.3522, 344 km from home, 2 pictures, cover W4

      """
    for i in 0..48 by 4 {
      dates = "{visits[i]} to {visits[i + 3]}"
      expected.add("Trip {dates} near {london}, 344 km from home, 4 pictures, cover V{i + 3}\n")
    }

    expect run_command("--show trips", input: roll) == CommandResult { stdout: expected }
  })
}

const one_holiday = """
  file,time,device,lat,lon
  T10,2024-04-10 12:00:00,phone,35.68,139.69
  T11,2024-04-11 12:00:00,phone,35.68,139.69
  T12,2024-04-12 12:00:00,phone,35.68,139.69
  """

test "with a named home, a roll of one holiday is a trip" with scenarios {
  with_tool(() => {
    lines = "home 51.5,-0.12  # no picture was taken here\n"
    expect run_edited(one_holiday, lines, "--show trips") == CommandResult {
      stdout: """
        Home at 51.5000,-0.1200
        Trip 2024-04-10 to 2024-04-12 near 35.6800,139.6900, 9,560 km from home, 3 pictures, cover T11

        """,
    }

    expect run_edited(one_holiday, "home 51.5,-0.12 2024-01-01\nhome 48.86,2.35 2024-01-01\n")
      == refusal(1, "edits, line 2: the home on line 1 has the same date")
  })
}

test "dated homes take over in turn, without cutting an evening" with scenarios {
  with_tool(() => {
    roll = """
      file,time,device,lat,lon
      L1,2024-05-01 12:00:00,phone,51.5,-0.12
      F1,2024-05-10 12:00:00,phone,48.86,2.35
      L2,2024-05-20 12:00:00,phone,51.5,-0.12
      F2,2024-05-31 23:50:00,phone,48.86,2.35
      F3,2024-06-01 00:10:00,phone,48.86,2.35
      L3,2024-06-10 12:00:00,phone,51.5,-0.12
      """
    lines = "home 40.7,-74 2030-01-01\nhome 48.86,2.35 2024-06-01\nhome 51.5,-0.12 2024-05-15\n"
    expect run_edited(roll, lines, "--show occasions") == CommandResult {
      stdout: """
        Home from 2024-05-15 at 51.5000,-0.1200
        Home from 2024-06-01 at 48.8600,2.3500
        Home from 2030-01-01 at 40.7000,-74.0000
        Occasion 2024-05-01 12:00 near 51.5000,-0.1200, 1 picture, cover L1
        Trip 2024-05-10 near 48.8600,2.3500, 342 km from home, 1 picture, cover F1
          Occasion 2024-05-10 12:00 near 48.8600,2.3500, 1 picture, cover F1
        Occasion 2024-05-20 12:00 near 51.5000,-0.1200, 1 picture, cover L2
        Occasion 2024-05-31 23:50 to 2024-06-01 00:10 near 48.8600,2.3500, 2 pictures, cover F3
        Trip 2024-06-10 near 51.5000,-0.1200, 342 km from home, 1 picture, cover L3
          Occasion 2024-06-10 12:00 near 51.5000,-0.1200, 1 picture, cover L3

        """,
    }
  })
}

test "named homes are listed even without a picture, the undated one first" with scenarios {
  with_tool(() => {
    expect run_edited("file,time\n", "home 3,4 0001-01-01\nhome 1,2").stdout
      == "Home at 1.0000,2.0000\nHome from 0001-01-01 at 3.0000,4.0000\n"
  })
}

test "a trip goes on through 3 silent days but not a minute more, or 10 if it's far away"
    with scenarios {
  with_tool(() => {
    roll = """
      file,time,device,lat,lon
      F1,2024-05-01 12:00,phone,48.86,2.35
      D1,2024-05-02 12:00,reflex,,
      F2,2024-05-04 12:00,phone,48.86,2.35
      F3,2024-05-07 12:01,phone,48.86,2.35
      D2,2024-05-08 12:00,reflex,,
      T1,2024-06-01 12:00,phone,35.68,139.69
      T2,2024-06-11 12:00,phone,35.68,139.69
      """
    expect run_edited(roll, "home 51.5,-0.12\n", "--show occasions") == CommandResult {
      stdout: """
        Home at 51.5000,-0.1200
        Trip 2024-05-01 to 2024-05-04 near 48.8600,2.3500, 342 km from home, 3 pictures, cover D1
          Occasion 2024-05-01 12:00 near 48.8600,2.3500, 1 picture, cover F1
          Occasion 2024-05-02 12:00, 1 picture, cover D1
          Occasion 2024-05-04 12:00 near 48.8600,2.3500, 1 picture, cover F2
        Trip 2024-05-07 near 48.8600,2.3500, 342 km from home, 1 picture, cover F3
          Occasion 2024-05-07 12:01 near 48.8600,2.3500, 1 picture, cover F3
        Occasion 2024-05-08 12:00, 1 picture, cover D2
        Trip 2024-06-01 to 2024-06-11 near 35.6800,139.6900, 9,560 km from home, 2 pictures, cover T2
          Occasion 2024-06-01 12:00 near 35.6800,139.6900, 1 picture, cover T1
          Occasion 2024-06-11 12:00 near 35.6800,139.6900, 1 picture, cover T2

        """,
    }
  })
}

test "a move is put off by a stay back that's 4 days longer than the stay before it"
    with scenarios {
  with_tool(() => {
    roll = """
      file,time,device,lat,lon
      L1,2022-08-01 12:00,phone,51.5074,-0.1278
      L2,2022-09-01 12:00,phone,51.5074,-0.1278
      L3,2022-10-01 12:00,phone,51.5074,-0.1278
      L4,2022-11-01 12:00,phone,51.5074,-0.1278
      L5,2022-12-01 12:00,phone,51.5074,-0.1278
      F1,2023-01-01 12:00,phone,48.8566,2.3522
      F2,2023-02-01 12:00,phone,48.8566,2.3522
      F3,2023-03-01 12:00,phone,48.8566,2.3522
      F4,2023-04-01 12:00,phone,48.8566,2.3522
      F5,2023-05-01 12:00,phone,48.8566,2.3522
      F6,2023-06-01 12:00,phone,48.8566,2.3522
      F7,2023-07-01 12:00,phone,48.8566,2.3522
      V1,2023-01-20 12:00,phone,51.5074,-0.1278
      V2,2023-01-24 12:00,phone,51.5074,-0.1278
      """
    expect run_command("--show trips", input: roll) == CommandResult {
      stdout: """
        Home 2022-08-01 to 2023-01-24 near 51.5074,-0.1278
        Home 2023-02-01 to 2023-07-01 near 48.8566,2.3522
        Trip 2023-01-01 near 48.8566,2.3522, 344 km from home, 1 picture, cover F1

        """,
    }
  })
}
