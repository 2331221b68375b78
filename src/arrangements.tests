// The one way in which tests get from a table and its edits to the groups, or to what's printed.
import ./export
import ./report
import ./roll_table

pub fn arranged(table_text: Str, edits_text: Str) -> Arrangement {
  Arrangement(roll_table.parse(table_text), edits_text)
}

// The list and the export.
pub fn printed(table_text: Str, lines: [Text]) -> (Text, Text) {
  Arrangement { roll, labels, album, chosen, .. } = arranged(table_text, lines.join("\n"))
  (report.render(roll, labels, album, chosen, :pictures), export.render(roll, album, chosen))
}
