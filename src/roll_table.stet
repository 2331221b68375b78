// Reads a roll from a CSV table.
import csv
import ./clocks
import ./export
import ./locations
import ./mistakes { BadLine }
import ./places { Place }
import ./rolls { Entry, Record, Roll }

// If a table has several of these headings, the first that has a value is used. The longer ones are
// exiftool's.
table Column | may_be_blank: Bool | headings: List<Text> {
  file       | false              | ["file", "name", "sourcefile", "filename"]
  time       | true               | ["time", "subsecdatetimeoriginal", "datetimeoriginal"]
  device     | true               | ["device", "model"]
  lat        | true               | ["lat", "latitude", "gpslatitude"]
  lon        | true               | ["lon", "lng", "longitude", "gpslongitude"]
  lat_ref    | true               | ["gpslatituderef"]
  lon_ref    | true               | ["gpslongituderef"]
}

// Exif keeps the hemisphere apart from the degrees. A Ref column is only for those under `heading`.
table Axis  | degrees: Column | ref: Column | heading: Str {
  latitude  | :lat            | :lat_ref    | "gpslatitude"
  longitude | :lon            | :lon_ref    | "gpslongitude"
}

pub fn parse(text: Str) -> Roll {
  parse_rows(text) catch csv.ParseError(e) {
    fail BadLine { line: e.line, message: "{e.kind.message()}" }
  }
}

fn parse_rows(text: Str) -> Roll {
  var reader = csv.reader(text, csv.guess_separator(text))
  headings = if reader.next() { reader.row.map(name => name.trim().lower_ascii()) } else { [] }
  layout = Layout(headings, reader.line)

  var records = List<Record>(), entries = List<Entry>()
  while reader.next() {
    if reader.row.size != headings.size {
      fail csv.ParseError { line: reader.line, kind: :wrong_cell_count }
    }

    if layout.was_blank_line(reader.row) { continue }
    place = layout.place(reader.row, reader.line)
    name = layout.first_filled(reader.row, :file)
      else fail BadLine { line: reader.line, message: "the file has no name" }
    times = layout.cells(reader.row, :time)
    time = times.first_where(cell => not clocks.is_undated(cell)) else {
      entries.push(:undated(name))
      continue
    }

    reading = clocks.parse(time) else fail BadLine {
      line: reader.line,
      message: "\"{time}\" isn't a date and time such as 2024-05-04 10:30:00",
    }

    device = layout.first_filled(reader.row, :device) else ""
    entries.push(:dated(records.size))
    records.push(Record { name, device, reading, place })
  }

  Roll(records, entries)
}

// Where each column's cells are in a row, in the order of its headings. A pasted export's
// columns have no heading here.
type Layout { headings: List<Text?>, positions: Map<Column, List<Size>> }

fn Layout.new(written: [Text], line: Size) -> Layout {
  var headings = written.map(heading => some(heading))
  for start in 0..written.size {
    if written[start..].first_items(export.headings.size) == export.headings {
      for at in start..start + export.headings.size { headings[at] = none }
    }
  }

  var positions = Map<Column, List<Size>>()
  for column in Column.all {
    if column.headings.any(heading => headings.count(other => other == heading) > 1) {
      fail csv.ParseError { line, kind: :duplicate_column }
    }

    positions[column] = column.headings.filter_map(heading => headings.find(heading))
  }

  var needed: List<Column> = [:file, :time]
  if positions[:lat].size + positions[:lon].size > 0 { needed.extend([:lat, :lon]) }
  if needed.first_where(column => positions[column].is_empty()) is some(missing) {
    fail BadLine { line, message: "there's no column called {missing.name}" }
  }

  Layout { headings, positions }
}

// A blank line of the table isn't blank once the export has been pasted beside it.
fn Layout.was_blank_line(self, row: [Text]) -> Bool {
  for at, cell in row {
    if @headings[at] is not none and not cell.is_empty() { return false }
  }

  @headings.has(none)
}

// Some exports write a dash for a missing value.
fn Layout.cells(self, row: [Text], column: Column) -> List<Str> {
  @positions[column].map(at => {
    cell = row[at].trim()
    if column.may_be_blank and cell == "-" { "" } else { cell }
  })
}

fn Layout.first_filled(self, row: [Text], column: Column) -> Text? {
  @cells(row, column).first_where(cell => not cell.is_empty())
}

// The columns go in pairs, so that half of one location can't complete another.
fn Layout.place(self, row: [Text], line: Size) -> Place? {
  (lats, lons) = (@cells(row, :lat), @cells(row, :lon))
  for pair in 0..max(lats.size, lons.size) {
    (lat, lon) = (lats.get(pair) else "", lons.get(pair) else "")
    if lat.is_empty() and lon.is_empty() { continue }
    lat_ref = @ref_cell(row, :latitude, pair) else ""
    lon_ref = @ref_cell(row, :longitude, pair) else ""
    if locations.parse(lat, lon, line, lat_ref, lon_ref) is some(place) { return place }
  }

  none
}

// The hemisphere that the row gives for this pair's degrees, if any.
fn Layout.ref_cell(self, row: [Text], axis: Axis, pair: Size) -> Text? {
  heading = @headings[try @positions[axis.degrees].get(pair)]
  if heading == axis.heading { @first_filled(row, axis.ref) } else { none }
}
