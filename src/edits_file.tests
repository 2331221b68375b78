import ./arrangements { arranged }
import ./edits { Contradiction, Edits }

const small_roll = """
  file,time
  a,2024-05-04 10:00
  my cat,2024-05-04 11:00
  twin,2024-05-04 12:00
  twin,2024-05-04 13:00
  scan,
  """

fn edits_of(text: Str) -> Edits { arranged(small_roll, text).edits }

fn problem(text: Str) -> Text {
  _ = arranged(small_roll, text) catch BadLine(e) { return "{e.line}: {e.message}" }
  "none"
}

test "edits may have comments, quotes, and a join's pictures in either order" {
  found = edits_of(
    "\u{feff}# mine\r\n\r\nsplit burst 'my cat' # blurred\r\njoin trip twin@2024-05-04T12:00:00 a"
  )
  expect found.splits == [Split { level: :burst, at: 1, line: 3 }]
  expect found.joins == [Join { level: :trip, span: Span { start: 0, end: 3 }, line: 4 }]
}

test "a comment ends with its line, even if that's a lone CR" {
  expect edits_of("# mine\rsplit trip a\r").splits == [Split { level: :trip, at: 0, line: 2 }]
}

test "an edit that can't stand is reported with its line" {
  expect problem("\nsplit trip b") == `2: no dated picture is called "b"`
  expect problem("join trip a scan") == `1: no dated picture is called "scan"`
  expect problem("split trip twin")
    == `1: several pictures are called "twin", such as twin@2024-05-04T12:00:00 and twin@2024-05-04T13:00:00`
  expect problem("split trip 'my cat'\njoin occasion a 'my cat'")
    == "1: this split is inside the join on line 2"
}

test "a line that isn't an edit is reported" {
  expect problem("split day a") == `1: expected trip, occasion or burst, and not "day"`
  expect problem("split trip 'a") == "1: a quote isn't closed"
  expect problem(
    each(
      "split a",
      "join trip a",
      "split trip my cat",
      "merge trip a a",
      "home",
      "home 1,2 2024-06-01 a",
      "cover a",
      "cover occasion a a",
      "name occasion a",
      "name occasion a Paris with Ann",
    )
  )
    == `1: expected "split GROUP PICTURE", "join GROUP PICTURE PICTURE", "clock SHIFT PICTURE PICTURE", "home LAT,LON [DATE]", "name GROUP PICTURE TITLE" or "cover GROUP PICTURE"`
}

test "a clock line that can't be read or applied is reported" {
  expect problem(each("clock +1:00 a", "clock +1:00 a a a")).starts_with("1: expected")
  expect problem("\nclock 9:00 a a") == `2: "9:00" isn't a shift such as +9:00 or -0:02:30`
  expect problem("clock +9:00 a scan") == `1: no dated picture is called "scan"`
  expect problem("clock {each("+", "-")}{each("80000000", "9".repeat(30))}:00 a a")
    == "1: a would leave the years 0001 to 9999"
}

test "a split is refused if the corrected order puts it inside a join, and only then" {
  lines = "split trip twin@2024-05-04T13:00:00\njoin trip a 'my cat'\n"
  expect problem(lines) == "none"
  expect problem(lines + "clock +2:30 'my cat' 'my cat'")
    == "1: this split is inside the join on line 2"
  expect problem(
    "split trip 'my cat'\njoin trip a twin@2024-05-04T12:00:00\nclock +1:30 'my cat' 'my cat'"
  ) == "none"
}

test "a home that can't be read is reported" {
  place = each("51.5", "51.5,", ",3", "-,-", "91,0", "0,181", "nan,1", "1,2,3", "London")
  expect problem("home {place}")
    == "1: \"{place}\" isn't a latitude and longitude such as 51.5074,-0.1278"
  date = each("2023-02-29", "2024-6-1", "2024-06-01T10:00", "June")
  expect problem("home 1,2 {date}") == "1: \"{date}\" isn't a date such as 2024-06-01"
}

test "a home may be on the equator or the meridian, but not at 0,0" {
  expect problem("home {each("0,32.04", "51.48,0")}") == "none"
  expect problem("home {each("0,0", "-0.0,0.000 2024-06-01")}") == "1: 0,0 is no location"
}

test "two homes can't have the same date, or both have none, even in one place" {
  expect problem("home 1,2\nhome 1,2 2024-06-01\nhome 1,2")
    == "3: the home on line 1 has no date either"
  expect problem("home 1,2 2024-06-01\nhome 1,2\nhome 3,4 2024-06-01")
    == "3: the home on line 1 has the same date"
}

test "a name line is refused for a burst, or for a picture that it can't find" {
  expect problem("name burst a Cat") == "1: a burst can't be named"
  expect problem("name occasion scan Cat") == `1: no dated picture is called "scan"`
}

test "a title that wouldn't do for a folder is refused" {
  title = each("", " ", " a", "a ", "a/b", `a\b`, "a\tb", "\u{0}", "\u{1b}", "\u{7f}", "a\u{85}")
  expect problem("name occasion a '{title}'")
    == `1: a title can't be empty, begin or end with a space, or have /, \ or a control character`
}

test "any other title is accepted" {
  title = each("a  b", "..", "#1", `"a", b`, "Café: 東京?", "\u{200f}a", "a\u{a0}", "a".repeat(300))
  expect problem("name occasion a '{title}'") == "none"
}

test "a name is for a group as the other lines leave it, wherever they are in the file" {
  names = "name trip a Cats\nname trip 'my cat' Cats\n"
  expect problem(names) == "1: a is on no trip"
  expect problem(names + "join trip a a") == "2: line 1 gives this trip a name too"
  expect problem(names + "join trip a a\nsplit trip 'my cat'") == "2: my cat is on no trip"
  expect problem(names + "join trip a a\nclock +48:00 a a\njoin trip 'my cat' 'my cat'") == "none"
}

test "a cover line that can't stand is reported" {
  expect problem("cover day a") == `1: expected trip, occasion or burst, and not "day"`
  expect problem("cover occasion scan") == `1: no dated picture is called "scan"`
  expect problem("cover burst a") == "1: a is in no burst"
  expect problem("cover burst a\njoin burst a 'my cat'\ncover burst 'my cat'")
    == "3: line 1 gives this burst a cover too"
}

table Named | word: Str                  | at: Size {
  plain     | "a"                        | 0
  quoted    | "'my cat'"                 | 1
  timed     | "twin@2024-05-04T13:00:00" | 3
}

type Line = split(Level, Named) | join(Level, Named, Named) | comment

test "no edit in the file is lost or changed" (lines: List<Line>) {
  line_end = each("\n", "\r\n", "\r")
  var text = "", splits = List<Split>(), joins = List<Join>()
  for index, content in lines {
    line = index + 1
    match content {
      :split(level, picture) => {
        text.add("split {level.name} {picture.word}{line_end}")
        splits.push(Split { level, at: picture.at, line })
      }
      :join(level, one, other) => {
        text.add("join {level.name} {one.word} {other.word}{line_end}")
        (first, last) = if one.at < other.at { (one, other) } else { (other, one) }
        joins.push(Join { level, span: Span { start: first.at, end: last.at + 1 }, line })
      }
      :comment => text.add("# split trip a{line_end}")
    }
  }

  expected = Edits(splits, joins) catch Contradiction { split, join } {
    expect problem(text) == "{split.line}: this split is inside the join on line {join.line}"
    return
  }

  expect edits_of(text) == expected
}
