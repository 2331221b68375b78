// The export's columns, which the owner may paste back into the table.

pub const headings: List<Text> = ["file", "album", "burst", "cover", "lat", "lon"]

// The positions of a table's own columns. Wherever the export's headings stand side by side in
// their order, those columns were pasted in. The headings have to be trimmed, and in lower case.
pub fn own_columns(table_headings: [Text]) -> List<Size> {
  var own = List<Size>(), at = 0
  while at < table_headings.size {
    if table_headings[at..].first_items(headings.size) == headings {
      at += headings.size
    } else {
      own.push(at)
      at += 1
    }
  }

  own
}

expect own_columns(["file"] + headings + headings + ["time"]) == [0, 13]
expect own_columns(headings[..5]) == [0, 1, 2, 3, 4]
