// Reads a roll from a CSV table.
import csv
import ./clocks
import ./places { Place }
import ./rolls { Record, Roll }

// A mistake in one of the owner's files.
pub data BadLine { line: Int, message: Text }

// If a table has several of these headings, the first filled cell is used. The longer ones are
// exiftool's.
table Column | headings: List<Text> {
  file       | ["file", "name", "sourcefile", "filename"]
  time       | ["time", "subsecdatetimeoriginal", "datetimeoriginal"]
  device     | ["device", "model"]
  lat        | ["lat", "latitude", "gpslatitude"]
  lon        | ["lon", "lng", "longitude", "gpslongitude"]
}

pub fn parse(text: Str) -> Roll {
  parse_rows(text) catch csv.ParseError(e) {
    fail BadLine { line: e.line, message: "{e.kind.message()}" }
  }
}

fn parse_rows(text: Str) -> Roll {
  var reader = csv.reader(text, csv.guess_separator(text))
  headings = if reader.next() { reader.row.map(name => name.trim().lower_ascii()) } else { [] }
  layout = Layout(headings, reader.line)

  var records = List<Record>(), undated = List<Text>()
  while reader.next() {
    if reader.row.size != headings.size {
      fail csv.ParseError { line: reader.line, kind: :wrong_cell_count }
    }

    name = layout.cell(reader.row, :file)
    time = layout.cell(reader.row, :time)
    place = parse_place(layout, reader)
    if name.is_empty() {
      fail BadLine { line: reader.line, message: "the file has no name" }
    }

    if clocks.is_undated(time) {
      undated.push(name)
      continue
    }

    reading = clocks.parse(time) else fail BadLine {
      line: reader.line,
      message: "\"{time}\" isn't a date and time such as 2024-05-04 10:30:00",
    }

    records.push(Record { name, device: layout.cell(reader.row, :device), reading, place })
  }

  Roll(records, undated)
}

// Where each column's cells are in a row, in the order of its headings.
type Layout { positions: Map<Column, List<Size>> }

fn Layout.new(headings: [Text], line: Size) -> Layout {
  var positions = Map<Column, List<Size>>()
  for column in Column.all {
    if column.headings.any(heading => headings.count(other => other == heading) > 1) {
      fail csv.ParseError { line, kind: :duplicate_column }
    }

    positions[column] = column.headings.filter_map(heading => headings.find(heading))
  }

  var needed: List<Column> = [:file, :time]
  if positions[:lat].size + positions[:lon].size > 0 { needed.extend([:lat, :lon]) }
  if needed.first_where(column => positions[column].is_empty()) is some(missing) {
    fail BadLine { line, message: "there's no column called {missing.name}" }
  }

  Layout { positions }
}

// A column that the table leaves out is blank in every row.
fn Layout.cell(self, row: [Text], column: Column) -> Str {
  for at in @positions[column] {
    if not row[at].is_blank() { return row[at].trim() }
  }

  ""
}

fn parse_place(layout: Layout, reader: csv.Reader) -> Place? {
  lat = layout.cell(reader.row, :lat)
  lon = layout.cell(reader.row, :lon)
  if lat.is_empty() and lon.is_empty() { return none }
  if lat.to_float() is some(north) and lon.to_float() is some(east) {
    if north == 0.0 and east == 0.0 { return none }  // Devices write this when they have no fix.
    if Place.of(north, east) is some(place) { return place }
  }

  fail BadLine {
    line: reader.line,
    message: "\"{lat},{lon}\" isn't a latitude and longitude such as 51.5074,-0.1278",
  }
}
