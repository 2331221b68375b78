// Reads the owner's edits. An edit that can't be applied is a mistake, and is never skipped.
import shlex
import time { Date }
import ./albums { Album }
import ./choices { Choice, Choices, Title }
import ./clocks
import ./corrections { Correction, Refusal }
import ./edits { Contradiction, Edits, Join, Level, Split }
import ./labels { Labels }
import ./locations
import ./mistakes { BadLine }
import ./named_homes { NamedHome, NamedHomes, SameDate }
import ./places { Place }
import ./rolls { Picture, Roll }
import ./shots
import ./spans { Span }

// Groups the roll as the text says. Names and covers wait until the groups are made.
pub fn arrange(text: Str, edit roll: Roll, edit labels: Labels) -> (Album, Choices) {
  parsed = apply(text, edit roll, edit labels)
  album = albums.arrange(roll, parsed.edits)
  chosen = choose(parsed.choices, album, roll, labels)
  (album, chosen)
}

data Parsed { edits: Edits, choices: List<Choice> }

// Applies the clock lines to the roll, and returns the other lines, which go by its corrected
// order.
fn apply(text: Str, edit roll: Roll, edit labels: Labels) -> Parsed {
  // No split leaves a file of its own shot behind.
  claim if succeeds {
    every split in result.edits.splits { shots.is_first_file(split.at, roll.pictures) }
  }

  lines = text.trim_prefix("\u{feff}")
    .replace("\r\n", "\n")
    .replace("\r", "\n")
    .lines()
    .map(content => shlex.split(content, skip_comments: true))

  clock_lines = parse_clocks(lines, labels)
  if not clock_lines.is_empty() {
    roll = corrections.apply(roll, clock_lines) catch e { fail explain(e, labels) }
    labels.follow(roll.positions)
  }

  parse_others(lines, roll.pictures, labels)
}

fn choose(lines: [Choice], album: Album, roll: Roll, labels: Labels) -> Choices {
  Choices(lines, album, roll.pictures) catch choices.Refusal { choice, earlier } {
    message = if earlier is some(other) {
      gift = if other.wish is :cover { "a cover" } else { "a name" }
      "line {other.line} gives this {choice.level.name} {gift} too"
    } else {
      "{labels.of(choice.at)} is {if choice.level is :trip { "on no trip" } else { "in no burst" }}"
    }

    fail BadLine { line: choice.line, message }
  }
}

// A line's words, or none if a quote isn't closed.
type Words = List<Text>?

fn parse_clocks(lines: [Words], labels: Labels) -> List<Correction> {
  var found = List<Correction>()
  for index, words in lines {
    line = index + 1
    some(["clock", shift, one, other]) = words else continue
    found.push(Correction {
      shift: clocks.parse_shift(shift)
        else fail BadLine { line, message: "\"{shift}\" isn't a shift such as +9:00 or -0:02:30" },
      one: find(labels, one, line),
      other: find(labels, other, line),
      line,
    })
  }

  found
}

fn explain(refusal: Refusal, labels: Labels) -> BadLine {
  message = match refusal.reason {
    :different_devices => "these pictures are from different devices"
    :already_shifted(at, line) => "the clock on line {line} covers {labels.of(at)} too"
    :outside_years(at) => "{labels.of(at)} would leave the years 0001 to 9999"
  }

  BadLine { line: refusal.line, message }
}

fn parse_others(lines: [Words], pictures: [Picture], labels: Labels) -> Parsed {
  first_files = shots.first_files(pictures)
  var splits = List<Split>(), joins = List<Join>(), homes = NamedHomes.empty()
  var chosen = List<Choice>()
  for index, content in lines {
    line = index + 1
    words = content else fail BadLine { line, message: "a quote isn't closed" }
    match words {
      [] | ["clock", _, _, _] => {}
      ["split", group, picture] => {
        splits.push(Split {
          level: parse_level(group, line),
          at: first_files[find(labels, picture, line)],
          line,
        })
      }
      ["join", group, one, other] => {
        level = parse_level(group, line)
        (a, b) = (find(labels, one, line), find(labels, other, line))
        joins.push(Join { level, span: Span { start: min(a, b), end: max(a, b) + 1 }, line })
      }
      ["home", place] => add_home(edit homes, place, none, line)
      ["home", place, date] => add_home(edit homes, place, parse_date(date, line), line)
      ["name", group, picture, title] => {
        level = parse_level(group, line)
        if level is :burst { fail BadLine { line, message: "a burst can't be named" } }
        at = find(labels, picture, line)
        chosen.push(Choice { wish: :title(parse_title(title, line)), level, at, line })
      }
      ["cover", group, picture] => {
        level = parse_level(group, line)
        chosen.push(Choice { wish: :cover, level, at: find(labels, picture, line), line })
      }
      else => fail BadLine {
        line,
        message: `expected "split GROUP PICTURE", "join GROUP PICTURE PICTURE", "clock SHIFT PICTURE PICTURE", "home LAT,LON [DATE]", "name GROUP PICTURE TITLE" or "cover GROUP PICTURE"`,
      }
    }
  }

  made = Edits(splits, joins, homes) catch Contradiction { split, join } {
    fail BadLine { line: split.line, message: "this split is inside the join on line {join.line}" }
  }

  Parsed { edits: made, choices: chosen }
}

fn parse_level(word: Str, line: Int) -> Level {
  Level.from_name(word)
    else fail BadLine { line, message: "expected trip, occasion or burst, and not \"{word}\"" }
}

fn parse_title(word: Text, line: Int) -> Title {
  Title.of(word) else fail BadLine {
    line,
    message: `a title can't be empty, begin or end with a space, or have /, \ or a control character`,
  }
}

fn add_home(edit homes: NamedHomes, place: Str, since: Date?, line: Int) {
  homes.add(NamedHome { place: parse_place(place, line), since, line }) catch SameDate { earlier } {
    clash = if since is none { "has no date either" } else { "has the same date" }
    fail BadLine { line, message: "the home on line {earlier.line} {clash}" }
  }
}

fn parse_place(word: Str, line: Int) -> Place {
  (lat, lon) = word.cut(',')
  locations.parse(lat, lon, line) else fail BadLine { line, message: "0,0 is no location" }
}

fn parse_date(word: Str, line: Int) -> Date {
  Date.parse(word) else fail BadLine { line, message: "\"{word}\" isn't a date such as 2024-06-01" }
}

fn find(labels: Labels, word: Str, line: Int) -> Size {
  match labels.find(word) {
    [only] => only
    [] => fail BadLine { line, message: "no dated picture is called \"{word}\"" }
    [first, second, ..] => fail BadLine {
      line,
      message: "several pictures are called \"{word}\", such as {labels.of(first)} and {labels.of(second)}",
    }
  }
}
