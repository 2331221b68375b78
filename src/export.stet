// The CSV that a script makes the albums from.
import ./albums { Album }
import ./choices { Choices }
import ./covers
import ./edits { Level }
import ./export_columns
import ./folders
import ./places { Place }
import ./rolls { Picture, Roll }

pub fn render(roll: Roll, album: Album, chosen: Choices) -> Text {
  var text = export_columns.headings.join(",") + "\n"
  for row in rows_of(roll, album, chosen) {
    burst = row.burst.map(number => "{number}") else ""
    cover = row.cover_of.map(level => level.name).join(" ")
    lat_and_lon = row.borrowed?.text() else ","
    text.add("{cell(row.file)},{cell(row.album)},{burst},{cover},{lat_and_lon}\n")
  }

  text
}

data Row {
  file: Text,
  album: Text,
  burst: Size? = none,
  cover_of: List<Level> = [],
  borrowed: Place? = none,
}

fn rows_of(roll: Roll, album: Album, chosen: Choices) -> List<Row> {
  require album.size() == roll.pictures.size

  // Each row of the table has one of the export, in its place.
  claim result.size == roll.entries.size
  claim every k, entry in roll.entries {
    match entry {
      :undated(name) => result[k] == Row { file: name, album: "Undated" }
      :dated(at) =>
        result[k].file == roll.pictures[at].name and result[k].borrowed == album.lenders[at]?.place
    }
  }

  // Two dated pictures share an album just when they share an occasion.
  claim every i, one in roll.entries {
    every j, other in roll.entries {
      if one is :dated(a) and other is :dated(b) {
        if any occasion in album.occasions { occasion.span.has(a) and occasion.span.has(b) } {
          result[i].album == result[j].album
        } else {
          result[i].album.lower_ascii() != result[j].album.lower_ascii()
        }
      }
    }
  }

  // A picture has a burst's number just when its shot isn't alone.
  claim every k, entry in roll.entries {
    if entry is :dated(at) {
      (result[k].burst is not none) == album.is_in_burst(at, roll.pictures)
    }
  }

  paths = folders.of_occasions(roll.pictures, album, chosen)
  numbers = burst_numbers(album, roll.pictures)
  cover_of = cover_levels(album, roll.pictures, chosen)
  roll.entries.map(entry => match entry {
    :undated(name) => Row { file: name, album: "Undated" }
    :dated(at) => Row {
      file: roll.pictures[at].name,
      album: paths[album.find_occasion(at)],
      burst: numbers[at],
      cover_of: cover_of[at],
      borrowed: album.lenders[at]?.place,
    }
  })
}

// For each picture, the number of its burst in its occasion, from 1.
fn burst_numbers(album: Album, pictures: [Picture]) -> List<Size?> {
  require album.size() == pictures.size
  claim result.size == album.size()
  claim every at, number in result { (number is not none) == album.is_in_burst(at, pictures) }

  var numbers: List<Size?> = List.filled(album.size(), none)
  for occasion in album.occasions {
    spec before = numbers
    bursts = occasion.bursts(pictures)
    for index, burst in bursts {
      invariant numbers.size == pictures.size and every at, number in numbers {
        (number is not none) == (before[at] is not none or any i in 0..index { bursts[i].has(at) })
      }

      spec so_far = numbers
      for i, at in burst {
        invariant numbers.size == pictures.size and every other, number in numbers {
          (number is not none) == (so_far[other] is not none or burst[..i].has(other))
        }

        numbers[at] = index + 1
      }
    }
  }

  numbers
}

// For each picture, the groups that it's the cover of, from the largest.
fn cover_levels(album: Album, pictures: [Picture], chosen: Choices) -> List<List<Level>> {
  var levels = List.filled(album.size(), List<Level>())
  for section in album.sections() {
    if section.trip is not none {
      levels[covers.of_trip(section.occasions, pictures, chosen)].push(:trip)
    }

    for occasion in section.occasions {
      levels[covers.of_occasion(occasion, pictures, chosen)].push(:occasion)
      for burst in occasion.bursts(pictures) {
        levels[covers.of_burst(burst, pictures, chosen)].push(:burst)
      }
    }
  }

  levels
}

const needs_quotes = ascii_set(",\"\n\r")

// The csv library would also quote a cell that begins with a byte-order mark.
fn cell(text: Str) -> Text {
  if text.find_in(needs_quotes) is none { text } else { "\"{text.replace("\"", "\"\"")}\"" }
}

test cell {
  "\u{feff} =a;\t'\u{2028}" => "\u{feff} =a;\t'\u{2028}"
  "a,b"                     => `"a,b"`
  `"a"`                     => "\"\"\"a\"\"\""
  "a\nb"                    => "\"a\nb\""
  "a\rb"                    => "\"a\rb\""
}
