// What the command prints for --albums.
import server/scenarios { CommandResult, run_command }
import /src/main { with_tool }
import ./helpers { five_months, run_edited }

test "the export has a row for each picture, in the table's order" with scenarios {
  with_tool(() => {
    expect run_command("--albums", input: five_months) == CommandResult {
      stdout: """
        file,album,burst,cover,lat,lon
        IMG_104.HEIC,2024-05-06 0800,,occasion,,
        IMG_101.HEIC,2023-12-31 2340,,,,
        scan.tif,Undated,,,,
        IMG_102.HEIC,2024-05-04 Trip/2024-05-04 1000,,,,
        IMG_103.HEIC,2024-05-04 Trip/2024-05-05 1100,,occasion,,
        DSC_001.NEF,2023-12-31 2340,1,,51.5074,-0.1278
        DSC_002.NEF,2023-12-31 2340,1,occasion burst,51.5074,-0.1278
        DSC_003.NEF,2023-12-31 2340,1,,51.5074,-0.1278
        P001.JPG,2024-05-04 Trip/2024-05-04 1000,,trip occasion,48.8584,2.2945
        P002.JPG,2024-05-04 Trip/2024-05-04 1000,,,48.8584,2.2945
        P003.JPG,2024-05-04 Trip/2024-05-04 2000,,occasion,,

        """,
    }
  })
}

test "the export has names and not labels, quoted where they need it" with scenarios {
  with_tool(() => {
    roll = """
      file,time,device,lat,lon
      A.JPG,2024-04-09 23:55:00,reflex,,
      "b,1.JPG",2024-04-09 23:55:01,reflex,,
      C.JPG,2024-04-10 00:10:00,reflex,,
      D.JPG,2024-04-10 00:10:01,reflex,,
      A.JPG,2024-04-10 09:00:00+09:00,phone,35.68,139.69
      A.JPG,,,,
      """
    lines = """
      name occasion A.JPG@2024-04-09T23:55:00 'The "fish" market'
      cover occasion C.JPG
      name trip D.JPG "Tokyo, spring"
      clock +9:00 A.JPG@2024-04-09T23:55:00 D.JPG
      home 51.5,-0.12
      """
    expect run_edited(roll, lines, "--albums") == CommandResult {
      stdout: """
        file,album,burst,cover,lat,lon
        A.JPG,"2024-04-10 Tokyo, spring/2024-04-10 The ""fish"" market",1,,35.6800,139.6900
        "b,1.JPG","2024-04-10 Tokyo, spring/2024-04-10 The ""fish"" market",1,burst,35.6800,139.6900
        C.JPG,"2024-04-10 Tokyo, spring/2024-04-10 The ""fish"" market",2,trip occasion,35.6800,139.6900
        D.JPG,"2024-04-10 Tokyo, spring/2024-04-10 The ""fish"" market",2,burst,35.6800,139.6900
        A.JPG,"2024-04-10 Tokyo, spring/2024-04-10 The ""fish"" market",,,,
        A.JPG,Undated,,,,

        """,
    }
  })
}

test "folders side by side are numbered until they differ" with scenarios {
  with_tool(() => {
    roll = """
      file,time,device,lat,lon
      a,2024-05-04 10:00:00,reflex,,
      b,2024-05-04 10:00:20,reflex,,
      c,2024-05-04 10:00:40,reflex,,
      d,2024-05-04 10:01:00,reflex,,
      e,2024-05-04 10:01:20,reflex,,
      f,2024-05-04 10:01:40,reflex,,
      """
    lines = """
      split occasion b
      split occasion c
      split occasion d
      split occasion e
      split occasion f
      name occasion e "Zoo (2)"
      name trip d zoo
      name occasion d Zoo
      name occasion c Zoo
      join trip d d
      """
    expect run_edited(roll, lines, "--albums") == CommandResult {
      stdout: """
        file,album,burst,cover,lat,lon
        a,2024-05-04 1000,,occasion,,
        b,2024-05-04 1000 (2),,occasion,,
        c,2024-05-04 Zoo,,occasion,,
        d,2024-05-04 zoo (2)/2024-05-04 Zoo,,trip occasion,,
        e,2024-05-04 Zoo (2) (2),,occasion,,
        f,2024-05-04 1001,,occasion,,

        """,
    }
  })
}

test "the export replaces no character of a name or a title" with scenarios {
  with_tool(() => {
    roll = "file,time\n\"a\nb\",\n \u{200f}c\u{1b} ,2024-05-04 10:00"
    expect run_edited(roll, "name occasion \u{fffd}c\u{fffd} \u{200f}Zoo", "--albums").stdout
      == "file,album,burst,cover,lat,lon\n\"a\nb\",Undated,,,,\n\u{200f}c\u{1b},2024-05-04 \u{200f}Zoo,,occasion,,\n"
  })
}

test "the export of an empty table is its header" with scenarios {
  with_tool(() => {
    expect run_command("--albums", input: "file,time\n").stdout
      == "file,album,burst,cover,lat,lon\n"
  })
}

test "a pasted export's borrowed locations aren't lent on" with scenarios {
  with_tool(() => {
    headings =
      each("SourceFile,DateTimeOriginal,Model,GPSLatitude,GPSLongitude", "file,time,device,lat,lon")
    roll = """
      {headings},file,album,burst,cover,lat,lon
      a.jpg,2024:05:04 10:00:00,phone,48.8566,2.3522,a.jpg,2024-05-04 1000,,,,
      b.jpg,2024:05:04 10:50:00,reflex,,,b.jpg,2024-05-04 1000,,occasion,48.8566,2.3522
      c.jpg,2024:05:04 11:40:00,reflex,,,c.jpg,2024-05-04 1000,,,,
      """
    expect run_command("--albums", input: roll) == CommandResult {
      stdout: """
        file,album,burst,cover,lat,lon
        a.jpg,2024-05-04 1000,,,,
        b.jpg,2024-05-04 1000,,occasion,48.8566,2.3522
        c.jpg,2024-05-04 1000,,,,

        """,
    }
  })
}

test "a pasted export may come first, and have the only cells of a row" with scenarios {
  with_tool(() => {
    roll = """
      FILE,Album,Burst,Cover,Lat,Lon,file,time,lat,GPSLongitude,GPSLongitudeRef
      a.jpg,2024-05-04 1000,,,,,a.jpg,2024-05-04 10:00,40.7,74.0,W
      b.jpg,2024-05-04 1000,,occasion,40.7000,-74.0000,,,,,
      ,,,,,,b.jpg,2024-05-04 10:05,,,
      """
    expect run_command("--albums", input: roll) == CommandResult {
      stdout: """
        file,album,burst,cover,lat,lon
        a.jpg,2024-05-04 1000,,,,
        b.jpg,2024-05-04 1000,,occasion,40.7000,-74.0000

        """,
    }
  })
}
