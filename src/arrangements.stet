// Takes a roll through the owner's edits to its groups. An edit that can't stand is a mistake, and
// is never skipped.
import ./albums { Album }
import ./choices { Choice, Choices }
import ./corrections { Correction }
import ./edits { Contradiction, Edits, Split }
import ./edits_file { EditsFile, Requests }
import ./labels { Labels }
import ./mistakes { BadLine }
import ./rolls { Picture, Roll }
import ./shots

// Everything here refers to the pictures in their corrected order.
pub type Arrangement {
  pub readonly roll: Roll,
  pub readonly labels: Labels,
  pub readonly edits: Edits,
  pub readonly album: Album,
  pub readonly chosen: Choices,
}
  // No split leaves a file of its own shot behind.
  claim every split in @edits.splits { shots.is_first_file(split.at, @roll.pictures) }

// The clock lines come first, since they reorder the roll. Names and covers come last, since
// they're for the finished groups.
pub fn Arrangement.new(take roll: Roll, edits_text: Str) -> Arrangement {
  file = EditsFile(edits_text)
  var labels = Labels(roll.pictures)
  clock_lines = file.parse_clocks(labels)
  if not clock_lines.is_empty() {
    roll = corrected(roll, clock_lines, labels)
    labels.follow(roll.positions)
  }

  requests = file.parse_others(labels)
  edits = edits_of(requests, roll.pictures)
  album = albums.arrange(roll, edits)
  chosen = choices_of(requests.choices, album, roll.pictures, labels)
  Arrangement { roll, labels, edits, album, chosen }
}

fn corrected(roll: Roll, clock_lines: [Correction], labels: Labels) -> Roll {
  corrections.apply(roll, clock_lines) catch refusal {
    message = match refusal.reason {
      :different_devices => "these pictures are from different devices"
      :already_shifted(at, line) => "the clock on line {line} covers {labels.of(at)} too"
      :outside_years(at) => "{labels.of(at)} would leave the years 0001 to 9999"
    }

    fail BadLine { line: refusal.line, message }
  }
}

fn edits_of(requests: Requests, pictures: [Picture]) -> Edits {
  splits = at_first_files(requests.splits, pictures)
  Edits(splits, requests.joins, requests.homes) catch Contradiction { split, join } {
    fail BadLine { line: split.line, message: "this split is inside the join on line {join.line}" }
  }
}

// Moves each split to the first file of its shot.
fn at_first_files(splits: [Split], pictures: [Picture]) -> List<Split> {
  claim every split in result { shots.is_first_file(split.at, pictures) }

  if splits.is_empty() { return [] }  // This saves looking through the whole roll.
  first_files = shots.first_files(pictures)
  splits.map(split => Split { ..split, at: first_files[split.at] })
}

fn choices_of(lines: [Choice], album: Album, pictures: [Picture], labels: Labels) -> Choices {
  Choices(lines, album, pictures) catch choices.Refusal { choice, earlier } {
    message = if earlier is some(other) {
      gift = if other.wish is :cover { "a cover" } else { "a name" }
      "line {other.line} gives this {choice.level.name} {gift} too"
    } else {
      "{labels.of(choice.at)} is {if choice.level is :trip { "on no trip" } else { "in no burst" }}"
    }

    fail BadLine { line: choice.line, message }
  }
}
