// Offsets and clock lines, as the command lists their pictures.
import server/scenarios { CommandResult, run_command }
import /src/main { with_tool }
import ./helpers { occasions_in, refusal, run_edited }

// In UTC, all but one of these are on another day, and midnight falls during breakfast.
const trip_east = """
  file,time,device,lat,lon
  porch,2024-04-01 20:00-07:00,phone,45.5152,-122.6784
  arrival,2024-05-04 01:00+09:00,phone,35.68,139.69
  tea,2024-05-04 08:59:58,camera,,
  tea,2024-05-04 08:59:59,camera,,
  rice,2024-05-04 09:10+09:00,phone,35.68,139.69
  dawn,2024-05-05 05:00+09:00,phone,35.68,139.69
  taxi,2024-05-05 05:10+09:00,phone,35.68,139.69
  gate,2024-05-05 05:20+09:00,phone,35.68,139.69
  bed,2024-05-06 22:00-07:00,phone,45.5152,-122.6784
  """

test "times are printed as they were written, whatever their offsets" with scenarios {
  with_tool(() => {
    expect run_command("", input: trip_east).stdout == """
      Home 2024-04-01 to 2024-05-06 near 45.5152,-122.6784
      Occasion 2024-04-01 20:00 near 45.5152,-122.6784, 1 picture, cover porch
        20:00:00 porch (phone) at 45.5152,-122.6784
      Trip 2024-05-04 to 2024-05-05 near 35.6800,139.6900, 7,794 km from home, 7 pictures, cover taxi
        Occasion 2024-05-04 01:00 near 35.6800,139.6900, 1 picture, cover arrival
          01:00:00 arrival (phone) at 35.6800,139.6900
        Occasion 2024-05-04 08:59 to 09:10 near 35.6800,139.6900, 3 pictures, cover tea@2024-05-04T08:59:59
          Burst 08:59:58, 2 pictures, cover tea@2024-05-04T08:59:59
            08:59:58 tea@2024-05-04T08:59:58 (camera) near 35.6800,139.6900, from rice
            08:59:59 tea@2024-05-04T08:59:59 (camera) near 35.6800,139.6900, from rice
          09:10:00 rice (phone) at 35.6800,139.6900
        Occasion 2024-05-05 05:00 to 05:20 near 35.6800,139.6900, 3 pictures, cover taxi
          05:00:00 dawn (phone) at 35.6800,139.6900
          05:10:00 taxi (phone) at 35.6800,139.6900
          05:20:00 gate (phone) at 35.6800,139.6900
      Occasion 2024-05-06 22:00 near 45.5152,-122.6784, 1 picture, cover bed
        22:00:00 bed (phone) at 45.5152,-122.6784

      """
  })
}

test "a camera that was left on home time joins the phone's occasions" with scenarios {
  with_tool(() => {
    roll = """
      file,time,device,lat,lon
      P1,2024-04-10 09:00:00+09:00,phone,35.68,139.69
      P2,2024-04-10 15:00:00+09:00,phone,35.32,139.55
      D1,2024-04-09 23:55:00,reflex,,
      D2,2024-04-10 06:10:00,reflex,,
      D3,2024-04-10 06:10:00,reflex,,
      D4,2024-04-20 12:00:00,reflex,,
      P3,2024-04-20 12:05:00+01:00,phone,51.5,-0.12
      """
    expect run_edited(roll, "clock +9:00 D2 D1\nhome 51.5,-0.12\n") == CommandResult {
      stdout: """
        Home at 51.5000,-0.1200
        Trip 2024-04-10 near 35.6800,139.6900, 9,560 km from home, 5 pictures, cover D3
          Occasion 2024-04-10 08:55 to 09:00 near 35.6800,139.6900, 2 pictures, cover P1
            08:55:00 D1 (reflex) near 35.6800,139.6900, from P1
            09:00:00 P1 (phone) at 35.6800,139.6900
          Occasion 2024-04-10 15:00 to 15:10 near 35.3200,139.5500, 3 pictures, cover D3
            15:00:00 P2 (phone) at 35.3200,139.5500
            Burst 15:10:00, 2 pictures, cover D3
              15:10:00 D2 (reflex) near 35.3200,139.5500, from P2
              15:10:00 D3 (reflex) near 35.3200,139.5500, from P2
        Occasion 2024-04-20 12:00 to 12:05 near 51.5000,-0.1200, 2 pictures, cover P3
          12:00:00 D4 (reflex) near 51.5000,-0.1200, from P3
          12:05:00 P3 (phone) at 51.5000,-0.1200

        """,
    }

    expect run_edited(roll, "clock +9:00 D1 P1")
      == refusal(1, "edits, line 1: these pictures are from different devices")
  })
}

test "a shifted picture loses the offset that its row had" with scenarios {
  with_tool(() => {
    roll = """
      file,time,device,lat,lon
      P1,2024-04-10 10:00:00+09:00,phone,35.68,139.69
      M1,2024-04-10 01:05:00+00:00,mirrorless,,
      C1,2024-04-10 10:10:00,compact,,
      """
    expect run_edited(roll, "clock +9:00 M1 M1\n") == CommandResult {
      stdout: """
        Home 2024-04-10 near 35.6800,139.6900
        Occasion 2024-04-10 10:00 to 10:10 near 35.6800,139.6900, 3 pictures, cover M1
          10:00:00 P1 (phone) at 35.6800,139.6900
          10:05:00 M1 (mirrorless) near 35.6800,139.6900, from P1
          10:10:00 C1 (compact) near 35.6800,139.6900, from P1

        """,
    }
  })
}

test "a label keeps the table's time, in the list and in a split" with scenarios {
  with_tool(() => {
    roll = """
      file,time,device,lat,lon
      A.JPG,2024-05-04 10:00:00,compact,,
      B.JPG,2024-05-04 10:20:00,compact,,
      A.JPG,2024-05-04 11:12:30,reflex,,
      C.JPG,2024-05-04 11:32:30,reflex,,
      """
    lines = """
      split occasion A.JPG@2024-05-04T11:12:30
      clock -1:02:30 A.JPG@2024-05-04T11:12:30 C.JPG
      """
    expect run_edited(roll, lines) == CommandResult {
      stdout: """
        Home unknown
        Occasion 2024-05-04 10:00, 1 picture, cover A.JPG@2024-05-04T10:00:00
          10:00:00 A.JPG@2024-05-04T10:00:00 (compact)
        Occasion 2024-05-04 10:10 to 10:30, 3 pictures, cover B.JPG
          10:10:00 A.JPG@2024-05-04T11:12:30 (reflex)
          10:20:00 B.JPG (compact)
          10:30:00 C.JPG (reflex)

        """,
    }
  })
}

test "two clock lines can't cover one picture" with scenarios {
  with_tool(() => {
    roll = """
      file,time,device,lat,lon
      D1,2024-05-04 10:00:00,reflex,,
      D2,2024-05-04 11:00:00,reflex,,
      D3,2024-05-04 12:00:00,reflex,,
      """
    expect run_edited(roll, "clock +1:00 D1 D2\nclock +2:00 D2 D3\n")
      == refusal(1, "edits, line 2: the clock on line 1 covers D2 too")
  })
}

test "on a day that comes twice, offsets in the table or a join mend an occasion" with scenarios {
  with_tool(() => {
    roll = """
      file,time,device
      sydney,2024-05-04 10:00+10:00,phone
      a,2024-05-04 10:05,camera
      b,2024-05-04 10:25,camera
      los_angeles,2024-05-04 10:30-07:00,phone
      """
    expect occasions_in(run_edited(roll, "")) == "sydney a; b los_angeles"
    expect occasions_in(run_edited(roll.replace(",camera", "+10:00,camera"), ""))
      == "sydney a b; los_angeles"
    expect occasions_in(run_edited(roll, "join occasion a b\nsplit occasion los_angeles"))
      == "sydney a b; los_angeles"
  })
}

test "a clock line mends an occasion beside a camera that writes its home offset" with scenarios {
  with_tool(() => {
    (written, shift, unmended) = each(
      ("10:30+01:00", "+0:00", "a; b tokyo c; d e"),
      ("02:30+01:00", "+8:00", "b tokyo c d e; a"),
    )
    roll = """
      file,time,device
      a,2024-05-04 05:00,compact
      b,2024-05-04 09:50,compact
      tokyo,2024-05-04 10:00+09:00,phone
      c,2024-05-04 10:05,compact
      d,2024-05-04 10:25,compact
      e,2024-05-04 {written},reflex
      """
    expect occasions_in(run_edited(roll, "")) == unmended
    expect occasions_in(run_edited(roll, "clock {shift} e e")) == "a; b tokyo c d e"
  })
}

test "a clock line's mistake is reported before that of an earlier line" with scenarios {
  with_tool(() => {
    roll = """
      file,time,device,lat,lon
      D1,2024-05-04 10:00,reflex,,
      D2,2024-05-04 10:05,reflex,,
      """
    expect run_edited(roll, "split day D2\nclock 9:00 D1 D2\n")
      == refusal(1, `edits, line 2: "9:00" isn't a shift such as +9:00 or -0:02:30`)
  })
}

test "shifted files are still told apart as shots by a fraction of a millisecond" with scenarios {
  with_tool(() => {
    roll = """
      file,time,device,lat,lon
      D1.JPG,2024-05-04 10:00:00.0001,reflex,,
      D1.NEF,2024-05-04 10:00:00.0002,reflex,,
      D2.JPG,2024-05-04 10:05:00.5Z,reflex,,
      D2.NEF,2024-05-04 10:05:00.50+00:00,reflex,,
      """
    expect run_edited(roll, "clock +1:00 D1.JPG D2.NEF\n") == CommandResult {
      stdout: """
        Home unknown
        Occasion 2024-05-04 11:00 to 11:05, 4 pictures, cover D1.NEF
          Burst 11:00:00, 2 pictures, cover D1.NEF
            11:00:00 D1.JPG (reflex)
            11:00:00 D1.NEF (reflex)
          11:05:00 D2.JPG (reflex)
          11:05:00 D2.NEF (reflex)

        """,
    }
  })
}
