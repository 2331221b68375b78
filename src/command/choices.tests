// The owner's titles and covers, as the command lists or refuses them.
import server/scenarios { CommandResult }
import /src/main { with_tool }
import ./helpers { five_months, refusal, run_edited }

test "a title follows the first word of its group's line" with scenarios {
  with_tool(() => {
    lines = "name trip P003.JPG 'Paris with Ann'\nname occasion P002.JPG '\u{200f}The \"tower\"'"
    expect run_edited(five_months, lines).stdout
      == run_edited(five_months, "").stdout
        .replace("Trip ", `Trip "Paris with Ann" `)
        .replace("Occasion 2024-05-04 10", "Occasion \"\u{fffd}The \"tower\"\" 2024-05-04 10")
  })
}

test "the list has the owner's titles and covers" with scenarios {
  with_tool(() => {
    lines = """
      name trip P003.JPG "Paris with Ann"
      cover trip IMG_103.HEIC
      name occasion DSC_003.NEF "New Year's Eve"
      cover burst DSC_001.NEF
      cover occasion P002.JPG
      """
    expect run_edited(five_months, lines, "--show bursts") == CommandResult {
      stdout: """
        Home 2023-12-31 to 2024-05-06 near 51.5074,-0.1278
        Occasion "New Year's Eve" 2023-12-31 23:40 to 2024-01-01 00:00 near 51.5074,-0.1278, 4 pictures, cover DSC_001.NEF
          Burst 00:00:05, 3 pictures, cover DSC_001.NEF
        Trip "Paris with Ann" 2024-05-04 to 2024-05-05 near 48.8606,2.3376, 343 km from home, 5 pictures, cover IMG_103.HEIC
          Occasion 2024-05-04 10:00 to 10:21 near 48.8584,2.2945, 3 pictures, cover P002.JPG
          Occasion 2024-05-04 20:00, 1 picture, cover P003.JPG
          Occasion 2024-05-05 11:00 near 48.8606,2.3376, 1 picture, cover IMG_103.HEIC
        Occasion 2024-05-06 08:00 near 51.5074,-0.1278, 1 picture, cover IMG_104.HEIC
        Undated, 1 picture

        """,
    }
  })
}

test "a name or a cover that can't stand gives a message and no list" with scenarios {
  with_tool(() => {
    lines = """
      name occasion P001.JPG Tower
      name occasion P003.JPG Dinner
      join occasion P001.JPG P003.JPG
      """
    expect run_edited(five_months, lines, each("", "--show trips"))
      == refusal(1, "edits, line 2: line 1 gives this occasion a name too")
    expect run_edited(five_months, "cover trip IMG_104.HEIC", each("", "--albums"))
      == refusal(1, "edits, line 1: IMG_104.HEIC is on no trip")
    expect run_edited(five_months, `name trip P001.JPG "Paris/Lyon"`) == refusal(
      1,
      `edits, line 1: a title can't be empty, begin or end with a space, or have /, \ or a control character`,
    )
  })
}
