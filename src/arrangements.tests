import ./clocks
import ./edits { Level }
import ./export
import ./generated { CommonSpot, Zone, table_of }
import ./report
import ./roll_table
import ./samples

// Other modules' tests use this and `printed` too, to start from a table and its edits.
pub fn arranged(table_text: Str, edits_text: Str) -> Arrangement {
  Arrangement(roll_table.parse(table_text), edits_text)
}

// The list and the export.
pub fn printed(table_text: Str, lines: [Text]) -> (Text, Text) {
  Arrangement { roll, labels, album, chosen, .. } = arranged(table_text, lines.join("\n"))
  (report.render(roll, labels, album, chosen, :pictures), export.render(roll, album, chosen))
}

table Shift | text: Str  | length: Duration {
  nothing   | "+0:00"    | 0s
  step      | "+0:40"    | 40m
  back      | "-1:20:01" | -4801s
  east      | "+9:00"    | 9h
  days      | "-48:00"   | -48h
}

table Device | cell: Str {
  phone      | "phone"
  camera     | "camera"
  unknown    | ""
}

// The times are coarse, so that many tie. Each may also begin a clock line, to another row.
data Row { tick: u8, device: Device, zone: Zone?, spot: CommonSpot, clock: (Shift, u8)? }

fn Row.local(self) -> Moment { Moment.epoch() + Int(@tick) % 48 * 40m }

fn Row.text(self, name: Str, shift: Duration?) -> Text {
  local = @local() + (shift else 0s)
  suffix = if shift is none { @zone?.suffix else "" } else { "" }
  "{name},{clocks.date_text(local)} {clocks.second_text(local)}{suffix},{@device.cell},{@spot.cells()}"
}

// The list, or none if the edits are refused.
fn list_of(rows: [Text], lines: [Text]) -> Text? {
  (list, _) = printed(table_of(rows), lines) catch _ { return none }
  list
}

test "clock lines give the list of a table that was corrected by hand, in any order of lines" (
  rows: List<Row>,
  others: List<(Level, u8, u8?)>,
  has_homes: Bool,
) {
  if rows.is_empty() { return }
  written = List.filled_by(rows.size, at => rows[at].text("{at}", none))
  var shifts: List<Duration?> = List.filled(rows.size, none)
  var clock_lines = List<Text>()
  for at, row in rows {
    (shift, to) = row.clock else continue
    other = rows[Int(to) % rows.size]
    line = "clock {shift.text} {at} {Int(to) % rows.size}"
    covered = List.filled_by(rows.size, i => i).filter(i => {
      rows[i].device == row.device
        and [row.local(), rows[i].local(), other.local()].sorted()[1] == rows[i].local()
    })

    if other.device != row.device or covered.any(i => shifts[i] is not none) {
      expect list_of(written, clock_lines + [line]) is none
      expect list_of(written, [line] + clock_lines) is none
    } else {
      clock_lines.push(line)
      for i in covered { shifts[i] = shift.length }
    }
  }

  // Many more would nearly always contradict each other.
  var other_lines = others.first_items(3).map(((level, from, to)) => match to {
    some(end) => "join {level.name} {Int(from) % rows.size} {Int(end) % rows.size}"
    none => "split {level.name} {Int(from) % rows.size}"
  })

  if has_homes {
    other_lines.extend(["home 51.5,-0.12", "home 48.86,2.35 1970-01-02"])
  }

  by_hand = List.filled_by(rows.size, at => rows[at].text("{at}", shifts[at]))
  lines = clock_lines + other_lines
  expect list_of(written, lines) == list_of(by_hand, other_lines)
  expect list_of(written.reversed(), lines.reversed()) == list_of(by_hand, other_lines)
}

// The pictures all have one name and few times, and only their locations tell them apart.
test "a label means the same picture after a clock line, even among twins" (
  first: Row,
  rest: List<Row>,
  shift: Shift,
) {
  records = List.filled_by(rest.size + 1, at => {
    row = rest.get(at) else first
    reading = clocks.Reading {
      local: Moment.epoch() + Int(row.tick) % 3 * 40m,
      offset: row.zone?.offset,
    }

    rolls.Record("a", row.device.cell, reading, samples.place(1.0, F64(at) / 100.0))
  })

  before = samples.dated_roll(records)
  old_labels = Labels(before.pictures)
  names = List.filled_by(records.size, at => "{old_labels.of(at)}")
  shifted = names[before.positions[0]]
  lines = names.map(name => "join trip {name} {name}") + ["clock {shift.text} {shifted} {shifted}"]
  after = Arrangement(before, lines.join("\n"))
  expect after.edits.joins.size == names.size
  for at, join in after.edits.joins {
    expect after.roll.pictures[join.span.start].place == before.pictures[at].place
    expect after.labels.of(join.span.start) == names[at]
  }
}
