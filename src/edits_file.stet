// Reads the owner's edits. An edit that can't be applied is a mistake, and is never skipped.
import shlex
import time { Date }
import ./edits { Contradiction, Edits, Join, Level, Split }
import ./labels { Labels }
import ./named_homes { NamedHome, NamedHomes, SameDate }
import ./places { Place }
import ./roll_table { BadLine }
import ./spans { Span }

pub fn parse(text: Str, labels: Labels) -> Edits {
  var splits = List<Split>(), joins = List<Join>(), homes = NamedHomes.empty()
  with_lf = text.trim_prefix("\u{feff}").replace("\r\n", "\n").replace("\r", "\n")
  for index, content in with_lf.lines() {
    line = index + 1
    words = shlex.split(content, skip_comments: true)
      else fail BadLine { line, message: "a quote isn't closed" }
    match words {
      [] => {}
      ["split", group, picture] => {
        splits.push(Split {
          level: parse_level(group, line),
          at: find(labels, picture, line),
          line,
        })
      }
      ["join", group, one, other] => {
        level = parse_level(group, line)
        (a, b) = (find(labels, one, line), find(labels, other, line))
        joins.push(Join { level, span: Span { start: min(a, b), end: max(a, b) + 1 }, line })
      }
      ["home", place] => add_home(edit homes, place, none, line)
      ["home", place, date] => add_home(edit homes, place, parse_date(date, line), line)
      else => fail BadLine {
        line,
        message: `expected "split GROUP PICTURE", "join GROUP PICTURE PICTURE" or "home LAT,LON [DATE]"`,
      }
    }
  }

  Edits(splits, joins, homes) catch Contradiction { split, join } {
    fail BadLine { line: split.line, message: "this split is inside the join on line {join.line}" }
  }
}

fn parse_level(word: Str, line: Int) -> Level {
  Level.from_name(word)
    else fail BadLine { line, message: "expected trip, occasion or burst, and not \"{word}\"" }
}

fn add_home(edit homes: NamedHomes, place: Str, since: Date?, line: Int) {
  homes.add(NamedHome { place: parse_place(place, line), since, line }) catch SameDate { earlier } {
    clash = if since is none { "has no date either" } else { "has the same date" }
    fail BadLine { line, message: "the home on line {earlier.line} {clash}" }
  }
}

fn parse_place(word: Str, line: Int) -> Place {
  (lat, lon) = word.cut(',')
  if lat.to_float() is some(north) and lon?.to_float() is some(east) {
    if north == 0.0 and east == 0.0 { fail BadLine { line, message: "0,0 is no location" } }
    if Place.of(north, east) is some(place) { return place }
  }

  fail BadLine {
    line,
    message: "\"{word}\" isn't a latitude and longitude such as 51.5074,-0.1278",
  }
}

fn parse_date(word: Str, line: Int) -> Date {
  Date.parse(word) else fail BadLine { line, message: "\"{word}\" isn't a date such as 2024-06-01" }
}

fn find(labels: Labels, word: Str, line: Int) -> Size {
  match labels.find(word) {
    [only] => only
    [] => fail BadLine { line, message: "no dated picture is called \"{word}\"" }
    [first, second, ..] => fail BadLine {
      line,
      message: "several pictures are called \"{word}\", such as {labels.of(first)} and {labels.of(second)}",
    }
  }
}
