// Checks titles, covers and the export, from the text of a table and its edits to the text that's
// printed.
import csv
import ./arrangements { printed }
import ./generated { Cells }
import ./list_model { Gift, Line, Model, groups_in }
import ./mistakes { BadLine }

test "the list and the export agree with a plain model, in any order of lines" (
  rows: List<Cells>,
  splits: List<(Level, u8)>,
  shifted: u8?,
  wishes: List<(Gift, Level, u8)>,
) {
  names = List.filled_by(rows.size, row => "p{row}")
  table_text = generated.table_of(List.filled_by(rows.size, row => rows[row].row(names[row])))
  dated = List.filled_by(rows.size, row => row).filter(row => rows[row].time is not :undated)
  if dated.is_empty() { return }
  picks = List.filled_by(256, n => names[dated[n % dated.size]])
  var lines = splits.map(((level, pick)) => "split {level.name} {picks[pick]}")
  lines.push("home 51.5,-0.12")
  if shifted is some(pick) { lines.push("clock +13:50 {picks[pick]} {picks[pick]}") }

  (plain, _) = printed(table_text, lines)
  var model = Model { groups: groups_in(plain.lines()), lines: [] }
  for (gift, level, pick) in wishes {
    line = Line { gift, level, name: picks[pick] }
    if model.holder(level, line.name) is some(group)
        and model.line_for(group, gift is :cover) is none
        and (gift is :cover or level is not :burst) {
      model.lines.push(line)
      lines.push(line.text())
    } else {
      expect printed(table_text, lines + [line.text()]) fails BadLine { line: lines.size + 1, .. }
      expect printed(table_text, [line.text()] + lines) fails BadLine { .. }
    }
  }

  (list, exported) = printed(table_text, lines)
  expect list == model.list(plain.lines())
  expect csv.rows(exported, ',')[1..] == names.map(name => model.row(name, plain.lines()))
  expect printed(table_text, lines.reversed()) == (list, exported)
}

fn saved_as(separator: csv.Separator, sheet: [List<Text>]) -> Text {
  var writer = csv.Writer.for_programs(separator)
  for row in sheet { writer.write_row(row) }
  writer.take_text()
}

// A row that's none is a blank line, which a spreadsheet keeps and the export doesn't. Each paste
// goes before one of the table's columns or after the last, and may have its headings in capitals.
test "pasting the export beside the table changes neither the list nor the next export" (
  rows: List<Cells?>,
  pastes: List<(u8, Bool)>,
) {
  if pastes.is_empty() { return }
  headings = each("file,time,device,lat,lon", "SourceFile,time,Model,GPSLatitude,GPSLongitude")
  var lines: List<Text> = [headings, "first,2024-05-04 10:00,phone,51.5,-0.12"]
  for number, row in rows { lines.push(row.map(cells => cells.row("p{number}")) else "") }

  title: List<Text> = ["name occasion first 'Ann, Bo; Cy|Di'"]
  before = printed(lines.join("\n"), title)
  exported = csv.rows(before.1, ',')
  var sheet =
    csv.rows(lines.map(line => if line.is_empty() { ",,,," } else { line }).join("\n"), ',')
  for (column, is_shouted) in pastes.first_items(3).sorted_by(paste => -(Int(paste.0) % 6)) {
    for number, edit row in sheet {
      for cell in (exported.get(number) else List<Text>.filled(6, "")).reversed() {
        row.insert(
          Int(column) % 6,
          if number == 0 and is_shouted { " {cell.upper_ascii()}" } else { cell },
        )
      }
    }
  }

  expect printed(saved_as(each(',', ';', '\t'), sheet), title) == before
}

test "any name and title come back from the export as they were written" (name: Text, title: Text) {
  if name.trim().is_empty() or choices.Title.of(title) is none { return }
  quoted = "\"{name.replace("\"", "\"\"")}\""
  (_, exported) = printed("file,time\na,2024-05-04 10:00\n{quoted},\n", [
    "name occasion a '{title.replace("'", `'\''`)}'",
  ])
  expect csv.rows(exported, ',')[1..].map(row => (row[0], row[1]))
    == [("a", "2024-05-04 {title}"), (name.trim(), "Undated")]
}
