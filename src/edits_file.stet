// Reads the owner's edits. An edit that can't be applied is a mistake, and is never skipped.
import shlex
import ./edits { Contradiction, Edits, Join, Level, Split }
import ./labels { Labels }
import ./roll_table { BadLine }
import ./spans { Span }

pub fn parse(text: Str, labels: Labels) -> Edits {
  var splits = List<Split>(), joins = List<Join>()
  with_lf = text.trim_prefix("\u{feff}").replace("\r\n", "\n").replace("\r", "\n")
  for index, content in with_lf.lines() {
    line = index + 1
    words = shlex.split(content, skip_comments: true)
      else fail BadLine { line, message: "a quote isn't closed" }
    match words {
      [] => {}
      ["split", group, picture] => {
        splits.push(Split {
          level: parse_level(group, line),
          at: find(labels, picture, line),
          line,
        })
      }
      ["join", group, one, other] => {
        level = parse_level(group, line)
        (a, b) = (find(labels, one, line), find(labels, other, line))
        joins.push(Join { level, span: Span { start: min(a, b), end: max(a, b) + 1 }, line })
      }
      else => fail BadLine {
        line,
        message: `expected "split GROUP PICTURE" or "join GROUP PICTURE PICTURE"`,
      }
    }
  }

  Edits(splits, joins) catch Contradiction { split, join } {
    fail BadLine { line: split.line, message: "this split is inside the join on line {join.line}" }
  }
}

fn parse_level(word: Str, line: Int) -> Level {
  Level.from_name(word)
    else fail BadLine { line, message: "expected trip, occasion or burst, and not \"{word}\"" }
}

fn find(labels: Labels, word: Str, line: Int) -> Size {
  match labels.find(word) {
    [only] => only
    [] => fail BadLine { line, message: "no dated picture is called \"{word}\"" }
    [first, second, ..] => fail BadLine {
      line,
      message: "several pictures are called \"{word}\", such as {labels.of(first)} and {labels.of(second)}",
    }
  }
}
