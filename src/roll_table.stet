// Reads a roll from a CSV table.
import csv
import ./clocks
import ./places { Place }
import ./rolls { Record, Roll }

// A mistake in one of the owner's files.
pub data BadLine { line: Int, message: Text }

// If a table has several of these headings, the first filled cell is used. The longer ones are
// exiftool's.
table Column | headings: List<Text> {
  file       | ["file", "name", "sourcefile", "filename"]
  time       | ["time", "subsecdatetimeoriginal", "datetimeoriginal"]
  device     | ["device", "model"]
  lat        | ["lat", "latitude", "gpslatitude"]
  lon        | ["lon", "lng", "longitude", "gpslongitude"]
}

pub fn parse(text: Str) -> Roll {
  parse_rows(text) catch csv.ParseError(e) {
    fail BadLine { line: e.line, message: "{e.kind.message()}" }
  }
}

fn parse_rows(text: Str) -> Roll {
  var reader = csv.named_reader(text, csv.guess_separator(text))
  reader.rename_columns(name => name.trim().lower_ascii())
  check_headings(reader)

  var records = List<Record>(), undated = List<Text>()
  while reader.next() {
    name = cell(reader, :file)
    time = cell(reader, :time)
    place = parse_place(reader)
    if name.is_empty() {
      fail BadLine { line: reader.line, message: "the file has no name" }
    }

    if clocks.is_undated(time) {
      undated.push(name)
      continue
    }

    reading = clocks.parse(time) else fail BadLine {
      line: reader.line,
      message: "\"{time}\" isn't a date and time such as 2024-05-04 10:30:00",
    }

    records.push(Record { name, device: cell(reader, :device), reading, place })
  }

  Roll(records, undated)
}

fn has_column(reader: csv.Reader, column: Column) -> Bool {
  column.headings.any(heading => reader.names.has(heading))
}

fn check_headings(reader: csv.Reader) {
  var needed: List<Column> = [:file, :time]
  if has_column(reader, :lat) or has_column(reader, :lon) { needed.extend([:lat, :lon]) }
  if needed.first_where(column => not has_column(reader, column)) is some(missing) {
    fail BadLine { line: reader.line, message: "there's no column called {missing.name}" }
  }
}

// A column that the table leaves out is blank in every row.
fn cell(reader: csv.Reader, column: Column) -> Str {
  for heading in column.headings {
    if reader.get(heading) is some(text) and not text.is_blank() { return text.trim() }
  }

  ""
}

fn parse_place(reader: csv.Reader) -> Place? {
  lat = cell(reader, :lat)
  lon = cell(reader, :lon)
  if lat.is_empty() and lon.is_empty() { return none }
  if lat.to_float() is some(north) and lon.to_float() is some(east) {
    if north == 0.0 and east == 0.0 { return none }  // Devices write this when they have no fix.
    if Place.of(north, east) is some(place) { return place }
  }

  fail BadLine {
    line: reader.line,
    message: "\"{lat},{lon}\" isn't a latitude and longitude such as 51.5074,-0.1278",
  }
}
