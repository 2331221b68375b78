// Reads a roll from a CSV table.
import csv
import ./clocks
import ./export_columns
import ./locations
import ./mistakes { BadLine }
import ./places { Place }
import ./rolls { Entry, Record, Roll }

// What a column holds. Exif keeps a location's hemispheres apart from its degrees.
type Field = file | time | device | lat | lon | hemisphere

// If a table has several headings for one field, the first here that has a value is used. The
// longer ones are exiftool's. `ref` is the column that may give the hemisphere for those degrees.
table Heading            | field: Field | ref: Heading? {
  file                   | :file        | none
  name                   | :file        | none
  sourcefile             | :file        | none
  filename               | :file        | none
  time                   | :time        | none
  subsecdatetimeoriginal | :time        | none
  datetimeoriginal       | :time        | none
  device                 | :device      | none
  model                  | :device      | none
  lat                    | :lat         | none
  latitude               | :lat         | none
  gpslatitude            | :lat         | :gpslatituderef
  lon                    | :lon         | none
  lng                    | :lon         | none
  longitude              | :lon         | none
  gpslongitude           | :lon         | :gpslongituderef
  gpslatituderef         | :hemisphere  | none
  gpslongituderef        | :hemisphere  | none
}

pub fn parse(text: Str) -> Roll {
  parse_rows(text) catch csv.ParseError(e) {
    fail BadLine { line: e.line, message: "{e.kind.message()}" }
  }
}

fn parse_rows(text: Str) -> Roll {
  var reader = csv.reader(text, csv.guess_separator(text))
  headings = if reader.next() { reader.row.map(name => name.trim().lower_ascii()) } else { [] }
  layout = Layout(headings, reader.line)

  var records = List<Record>(), entries = List<Entry>()
  while reader.next() {
    if reader.row.size != headings.size {
      fail csv.ParseError { line: reader.line, kind: :wrong_cell_count }
    }

    if layout.was_blank_line(reader.row) { continue }
    place = layout.place(reader.row, reader.line)
    name = layout.value(reader.row, :file)
      else fail BadLine { line: reader.line, message: "the file has no name" }
    time = layout.value(reader.row, :time) else {
      entries.push(:undated(name))
      continue
    }

    reading = clocks.parse(time) else fail BadLine {
      line: reader.line,
      message: "\"{time}\" isn't a date and time such as 2024-05-04 10:30:00",
    }

    device = layout.value(reader.row, :device) else ""
    entries.push(:dated(records.size))
    records.push(Record(name, device, reading, place))
  }

  Roll(records, entries)
}

// The position in a row of a column's cell, and that of its Ref if the table has one.
data Column { at: Size, ref_at: Size? }

type Layout {
  // The positions of all the columns, used or not, that aren't a pasted export's.
  own: List<Size>,
  // Each field's columns, in the order of their headings in `Heading`.
  columns: Map<Field, List<Column>>,
}

fn Layout.new(headings: [Text], line: Size) -> Layout {
  own = export_columns.own_columns(headings)
  var positions = Map<Heading, Size>()
  for at in own {
    heading = Heading.from_name(headings[at]) else continue
    if positions.has(heading) { fail csv.ParseError { line, kind: :duplicate_column } }
    positions[heading] = at
  }

  var columns = Map.of(Field.all, field => (field, List<Column>()))
  for heading in Heading.all {
    at = positions.get(heading) else continue
    ref_at = if heading.ref is some(ref) { positions.get(ref) } else { none }
    columns[heading.field].push(Column { at, ref_at })
  }

  var needed: List<Field> = [:file, :time]
  if columns[:lat].size + columns[:lon].size > 0 { needed.extend([:lat, :lon]) }
  if needed.first_where(field => columns[field].is_empty()) is some(missing) {
    fail BadLine { line, message: "there's no column called {missing.name}" }
  }

  Layout { own, columns }
}

// A blank line of the table isn't blank once the export has been pasted beside it.
fn Layout.was_blank_line(self, row: [Text]) -> Bool {
  has_pasted_cells = @own.size < row.size
  has_pasted_cells and @own.all(at => row[at].is_empty())
}

// The first of the field's cells that has a value. A time from a clock that was never set has none.
fn Layout.value(self, row: [Text], field: Field) -> Str? {
  for column in @columns[field] {
    cell = cell_at(row, column.at, field)
    is_blank = if field is :time { clocks.is_undated(cell) } else { cell.is_empty() }
    if not is_blank { return cell }
  }

  none
}

// The columns go in pairs, so that half of one location can't complete another.
fn Layout.place(self, row: [Text], line: Size) -> Place? {
  (lats, lons) = (@columns[:lat], @columns[:lon])
  for pair in 0..max(lats.size, lons.size) {
    (north, east) = (lats.get(pair), lons.get(pair))
    (lat, lon) = (cell_at(row, north?.at, :lat), cell_at(row, east?.at, :lon))
    if lat.is_empty() and lon.is_empty() { continue }
    lat_ref = cell_at(row, north?.ref_at, :hemisphere)
    lon_ref = cell_at(row, east?.ref_at, :hemisphere)
    if locations.parse(lat, lon, line, lat_ref, lon_ref) is some(place) { return place }
  }

  none
}

// It's blank if the table has no such column. Some tools write a dash for a missing value, but that
// may be a file's name.
fn cell_at(row: [Text], position: Size?, field: Field) -> Str {
  at = position else return ""
  cell = row[at].trim()
  if cell == "-" and field is not :file { "" } else { cell }
}
