// Reads the owner's edits. A line that can't be read is a mistake, and is never skipped.
import shlex
import time { Date }
import ./choices { Choice, Title }
import ./clocks
import ./corrections { Correction }
import ./edits { Join, Level, Split }
import ./labels { Labels }
import ./locations
import ./mistakes { BadLine }
import ./named_homes { NamedHome, NamedHomes, SameDate }
import ./places { Place }
import ./spans { Span }

// The file's lines as words. The clock lines are kept apart because they reorder the roll, so the
// other lines' pictures can only be looked up once they've been applied.
pub type EditsFile { clock_lines: List<ClockLine> = [], other_lines: List<OtherLine> = [] }

data ClockLine { shift: Text, one: Text, other: Text, line: Int }

// It has no words if a quote isn't closed.
data OtherLine { words: List<Text>?, line: Int }

pub fn EditsFile.new(text: Str) -> EditsFile {
  var file = EditsFile {}
  unix_text = text.trim_prefix("\u{feff}").replace("\r\n", "\n").replace("\r", "\n")
  for index, content in unix_text.lines() {
    line = index + 1
    words = shlex.split(content, skip_comments: true)
    if words is some(["clock", shift, one, other]) {
      file.clock_lines.push(ClockLine { shift, one, other, line })
    } else {
      file.other_lines.push(OtherLine { words, line })
    }
  }

  file
}

pub fn EditsFile.parse_clocks(self, labels: Labels) -> List<Correction> {
  @clock_lines.map(ClockLine { shift, one, other, line } => Correction {
    shift: parse_shift(shift, line),
    one: find(labels, one, line),
    other: find(labels, other, line),
    line,
  })
}

// What the lines other than clock lines ask for. Each split is at just the file that it names.
pub data Requests {
  splits: List<Split> = [],
  joins: List<Join> = [],
  homes: NamedHomes = NamedHomes.empty(),
  choices: List<Choice> = [],
}

pub fn EditsFile.parse_others(self, labels: Labels) -> Requests {
  var requests = Requests {}
  for OtherLine { words, line } in @other_lines {
    requests.add(words else fail BadLine { line, message: "a quote isn't closed" }, labels, line)
  }

  requests
}

fn Requests.add(edit self, words: [Text], labels: Labels, line: Int) {
  match words {
    [] => {}
    ["split", group, picture] => {
      level = parse_level(group, line)
      @splits.push(Split { level, at: find(labels, picture, line), line })
    }
    ["join", group, one, other] => {
      level = parse_level(group, line)
      (a, b) = (find(labels, one, line), find(labels, other, line))
      @joins.push(Join { level, span: Span { start: min(a, b), end: max(a, b) + 1 }, line })
    }
    ["home", place] => add_home(edit @homes, place, none, line)
    ["home", place, date] => add_home(edit @homes, place, parse_date(date, line), line)
    ["name", group, picture, title] => {
      level = parse_level(group, line)
      if level is :burst { fail BadLine { line, message: "a burst can't be named" } }
      at = find(labels, picture, line)
      @choices.push(Choice { wish: :title(parse_title(title, line)), level, at, line })
    }
    ["cover", group, picture] => {
      level = parse_level(group, line)
      @choices.push(Choice { wish: :cover, level, at: find(labels, picture, line), line })
    }
    else => fail BadLine {
      line,
      message: `expected "split GROUP PICTURE", "join GROUP PICTURE PICTURE", "clock SHIFT PICTURE PICTURE", "home LAT,LON [DATE]", "name GROUP PICTURE TITLE" or "cover GROUP PICTURE"`,
    }
  }
}

fn parse_shift(word: Str, line: Int) -> Duration {
  clocks.parse_shift(word)
    else fail BadLine { line, message: "\"{word}\" isn't a shift such as +9:00 or -0:02:30" }
}

fn parse_level(word: Str, line: Int) -> Level {
  Level.from_name(word)
    else fail BadLine { line, message: "expected trip, occasion or burst, and not \"{word}\"" }
}

fn parse_title(word: Text, line: Int) -> Title {
  Title.of(word) else fail BadLine {
    line,
    message: `a title can't be empty, begin or end with a space, or have /, \ or a control character`,
  }
}

fn add_home(edit homes: NamedHomes, place: Str, since: Date?, line: Int) {
  homes.add(NamedHome { place: parse_place(place, line), since, line }) catch SameDate { earlier } {
    clash = if since is none { "has no date either" } else { "has the same date" }
    fail BadLine { line, message: "the home on line {earlier.line} {clash}" }
  }
}

fn parse_place(word: Str, line: Int) -> Place {
  (lat, lon) = word.cut(',')
  locations.parse(lat, lon, line) else fail BadLine { line, message: "0,0 is no location" }
}

fn parse_date(word: Str, line: Int) -> Date {
  Date.parse(word) else fail BadLine { line, message: "\"{word}\" isn't a date such as 2024-06-01" }
}

fn find(labels: Labels, word: Str, line: Int) -> Size {
  match labels.find(word) {
    [only] => only
    [] => fail BadLine { line, message: "no dated picture is called \"{word}\"" }
    [first, second, ..] => fail BadLine {
      line,
      message: "several pictures are called \"{word}\", such as {labels.of(first)} and {labels.of(second)}",
    }
  }
}
