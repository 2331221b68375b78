// Tables that the command reads or refuses.
import server/scenarios { CommandResult, run_command }
import /src/main { with_tool }
import ./helpers { refusal, run_edited }

test "an export that writes a dash for each missing value is listed" with scenarios {
  with_tool(() => {
    roll = """
      SourceFile,DateTimeOriginal,Model,GPSLatitude,GPSLongitude
      a.jpg,2024:05:04 10:00:00,-,-,-
      b.jpg,2024:05:04 10:05:00,phone,51.5,-0.12
      c.jpg,-,-,-,-
      """
    expect run_command("", input: roll) == CommandResult {
      stdout: """
        Home 2024-05-04 near 51.5000,-0.1200
        Occasion 2024-05-04 10:00 to 10:05 near 51.5000,-0.1200, 2 pictures, cover b.jpg
          10:00:00 a.jpg near 51.5000,-0.1200, from b.jpg
          10:05:00 b.jpg (phone) at 51.5000,-0.1200
        Undated, 1 picture
          c.jpg

        """,
    }
  })
}

test "south and west are read from exiftool's Ref columns, and lent as such" with scenarios {
  with_tool(() => {
    roll = """
      SourceFile,DateTimeOriginal,Model,GPSLatitude,GPSLongitude,GPSLatitudeRef,GPSLongitudeRef
      a.jpg,2024:05:04 10:00:00,phone,33.45,70.66,S,W
      b.jpg,2024:05:04 10:05:00,reflex,-,-,Unknown,-
      c.jpg,2024:05:04 10:15:00,phone,-33.45,-70.66,South,west
      d.jpg,2024:05:04 10:20:00,phone,-33.45,70.66,-,W
      e.jpg,2024:05:04 10:24:00,phone,0,0,N,E
      """
    expect run_edited(roll, "home -33.45,-70.66\n") == CommandResult {
      stdout: """
        Home at -33.4500,-70.6600
        Occasion 2024-05-04 10:00 to 10:24 near -33.4500,-70.6600, 5 pictures, cover c.jpg
          10:00:00 a.jpg (phone) at -33.4500,-70.6600
          10:05:00 b.jpg (reflex) near -33.4500,-70.6600, from a.jpg
          10:15:00 c.jpg (phone) at -33.4500,-70.6600
          10:20:00 d.jpg (phone) at -33.4500,-70.6600
          10:24:00 e.jpg (phone) near -33.4500,-70.6600, from d.jpg

        """,
    }
  })
}

test "north beside negative degrees gives a message and no list" with scenarios {
  with_tool(() => {
    roll = """
      SourceFile,DateTimeOriginal,Model,GPSLatitude,GPSLongitude,GPSLatitudeRef,GPSLongitudeRef
      a.jpg,2024:05:04 10:00:00,phone,48.86,2.35,N,E
      b.jpg,2024:05:05 10:00:00,phone,-33.45,70.66,N,W
      """
    expect run_command("", input: roll)
      == refusal(1, `standard input, line 3: "N" is beside negative degrees`)
  })
}

test "a time with an hour but no minutes gives a message and no list" with scenarios {
  with_tool(() => {
    time = each("2024-05-04 10-05", "2024-05-04 10", "2024-05-04T10Z")
    roll = "file,time,device,lat,lon\na.jpg,{time},phone,,\nb.jpg,2024-05-04 10-14,phone,,\n"
    message = "\"{time}\" isn't a date and time such as 2024-05-04 10:30:00"
    expect run_command("", input: roll) == refusal(1, "standard input, line 2: {message}")
  })
}

test "a table may have semicolons, and come from standard input beside a file of edits"
    with scenarios {
  with_tool(() => {
    roll = """
      file;time;device;lat;lon
      P1;2024-05-04 10:00;phone;51.5074;-0.1278
      D1;2024-05-04 10:30;reflex;;
      P2;2024-05-04 12:00;phone;51.4839;-0.6044
      D2;2024-05-04 13:00;reflex;;
      D3;2024-05-04 13:01;reflex;;
      """
    expect run_edited(roll, "home 51.5074,-0.1278\n") == CommandResult {
      stdout: """
        Home at 51.5074,-0.1278
        Occasion 2024-05-04 10:00 to 10:30 near 51.5074,-0.1278, 2 pictures, cover D1
          10:00:00 P1 (phone) at 51.5074,-0.1278
          10:30:00 D1 (reflex)
        Occasion 2024-05-04 12:00 to 13:01 near 51.4839,-0.6044, 3 pictures, cover D2
          12:00:00 P2 (phone) at 51.4839,-0.6044
          13:00:00 D2 (reflex) near 51.4839,-0.6044, from P2
          13:01:00 D3 (reflex)

        """,
    }
  })
}
