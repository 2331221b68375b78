import ./rolls { Picture }

fn problem(text: Str) -> Text {
  _ = parse(text) catch e { return "{e.line}: {e.message}" }
  "none"
}

test "rows are put in order of time, and undated ones are set aside" {
  roll = parse("""
    file,time
    late,2024-05-04 11:00
    scan,
    IMG_10,2024-05-04 10:00
    unset,0000:00:00 00:00:00
    IMG_9,2024-05-04 10:00
    """)
  expect roll.pictures.map(picture => picture.name) == ["IMG_9", "IMG_10", "late"]
  expect roll.undated() == ["scan", "unset"]
}

test "a flight west keeps its order, though the clock goes back" {
  roll = parse("""
    file,time
    landing,2024-05-04 09:00-07:00
    takeoff,2024-05-04 16:00+09:00
    """)
  expect roll.pictures.map(picture => picture.name) == ["takeoff", "landing"]
}

test "the roll says where each dated row went" {
  roll = parse(
    "file,time\nc,2024-05-04 09:00-07:00\nscan,\na,2024-05-04 16:00+09:00\nb,2024-05-04 10:00Z"
  )
  expect roll.positions == [2, 0, 1]
}

test "the roll keeps the table's own order, with the undated rows in their places" {
  roll = parse("file,time\nz,\nb,2024-05-04 11:00\n\nscan,\na,2024-05-04 10:00")
  expect roll.entries == [:undated("z"), :dated(1), :undated("scan"), :dated(0)]
}

test "pictures at one instant go by device and name, whatever their clocks showed" {
  roll = parse("""
    file,time,device
    third,2024-05-04 08:00Z,phone
    IMG_10,2024-05-04 09:00+01:00,camera
    IMG_9,2024-05-04 10:00+02:00,camera
    """)
  expect roll.pictures.map(picture => picture.name) == ["IMG_9", "IMG_10", "third"]
}

test "a camera takes the phone's offset, and changes it in the longest pause" {
  roll = parse("""
    file,time
    a,2024-05-01 09:00
    b,2024-05-01 10:00+01:00
    c,2024-05-01 11:00
    d,2024-05-05 10:00
    e,2024-05-06 10:00+09:00
    f,2024-05-07 10:00
    """)
  expect roll.pictures.map(picture => picture.reading.local - picture.time)
    == [1h, 1h, 1h, 9h, 9h, 9h]
}

test "exiftool's table is read as it is" {
  roll = parse("""
    SourceFile,DateTimeOriginal,Model,GPSLatitude,GPSLongitude,ISO
    "a, b.jpg",2024:05:04 10:00:00,X100,51.5,-0.12,200
    """)
  picture = roll.pictures[0]
  expect (picture.name, picture.device) == ("a, b.jpg", "X100")
  expect picture.place?.text() == "51.5000,-0.1200"
}

test "a blank cell gives way to another column for the same thing" {
  roll = parse("file,SubSecDateTimeOriginal,DateTimeOriginal\na,,2024:05:04 10:00:00")
  expect roll.pictures.size == 1
}

test "a cell that stands for no time gives way too" {
  nothing = each("-", "0000:00:00 00:00:00")
  roll = parse("file,SubSecDateTimeOriginal,DateTimeOriginal\na,{nothing},2024:05:04 10:00:00")
  expect roll.pictures.size == 1
}

const two_locations = "file,time,lat,lon,GPSLatitude,GPSLongitude\na,2024-05-04 10:00"

test "0,0 gives way to another pair of columns" {
  expect parse("{two_locations},0,0,51.5,-0.1").pictures[0].place?.text() == "51.5000,-0.1000"
}

test "half a location isn't made whole from another pair of columns" {
  expect problem("{two_locations},48.8,,51.5,-0.1")
    == `2: "48.8," isn't a latitude and longitude such as 51.5074,-0.1278`
}

table TimeCell | text: Str             | is_time: Bool {
  blank        | " "                   | false
  dash         | "-"                   | false
  zeros        | "0000:00:00 00:00:00" | false
  morning      | "2024:05:04 10:00:00" | true
  evening      | "2024-05-04T20:00Z"   | true
}

table PlaceCells | text: Str        | is_place: Bool {
  blank          | ","              | false
  no_fix         | "0,0"            | false
  greenwich      | "51.4769,0.0000" | true
  equator        | "0.0000,32.0400" | true
}

test "a row's time and location are the first that it has, in any of their columns" (
  times: [TimeCell; 3],
  locations: [PlaceCells; 3],
) {
  roll = parse("""
    file,time,SubSecDateTimeOriginal,DateTimeOriginal,lat,lng,latitude,longitude,GPSLatitude,GPSLongitude
    a,{times.map(cell => cell.text).join(",")},{locations.map(cells => cells.text).join(",")}
    """)
  time = times.first_where(cell => cell.is_time) else {
    expect roll.undated() == ["a"]
    return
  }

  expect roll.pictures.map(picture => some(picture.reading.local))
    == [clocks.parse(time.text)?.local]
  expect (roll.pictures[0].place?.text() else "")
    == (locations.first_where(cells => cells.is_place)?.text else "")
}

table Ref  | of_lat: Str | of_lon: Str | sign: Int? {
  blank    | ""          | " "         | 0
  dash     | "-"         | " - "       | 0
  plus     | "N"         | "e"         | 1
  plus_too | " north"    | "EAST"      | 1
  minus    | "s"         | "W "        | -1
  long     | "SOUTH"     | "West"      | -1
  swapped  | "W"         | "N"         | none
  unknown  | "Unknown"   | "We"        | none
}

type Degrees = Int where -1 <= it <= 1

// A latitude or a longitude. The table has a Ref column for it, unless `ref` is none.
data Half { degrees: Degrees, is_gps: Bool, ref: Ref? }

// The degrees that the table gives, or none if it makes no sense.
fn Half.meant(self) -> Int? {
  sign = if @is_gps and @ref is some(ref) { try ref.sign } else { 0 }
  if sign == 0 { return @degrees }
  if sign > 0 and @degrees < 0 { none } else { sign * @degrees.abs() }
}

test "a location is in the hemispheres that its own columns give, or its row is refused" (
  lat: Half,
  lon: Half,
  is_reversed: Bool,
) {
  // The first pair of columns may have a location of its own, or give way.
  earlier = each(",", "0,0", "5,6")
  var columns: List<(Text, Text)> = [
    ("lat,lon", earlier),
    (if lat.is_gps { "GPSLatitude" } else { "latitude" }, "{lat.degrees}"),
    (if lon.is_gps { "GPSLongitude" } else { "longitude" }, "{lon.degrees}"),
  ]
  if lat.ref is some(ref) { columns.push(("GPSLatitudeRef", ref.of_lat)) }
  if lon.ref is some(ref) { columns.push((" gpslongituderef", ref.of_lon)) }
  if is_reversed { columns.reverse() }
  text = """
    file,time,{columns.map(column => column.0).join(",")}
    a,2024-05-04 10:00,{columns.map(column => column.1).join(",")}
    """

  if earlier == "5,6" {
    expect parse(text).pictures[0].place == Place.of(5.0, 6.0)
  } else if lat.degrees == 0 and lon.degrees == 0 {
    expect parse(text).pictures[0].place is none
  } else if lat.meant() is some(north) and lon.meant() is some(east) {
    expect parse(text).pictures[0].place == Place.of(F64(north), F64(east))
  } else {
    expect parse(text) fails BadLine { line: 2, .. }
  }
}

// Each cell has its value, or is missing. A row may be refused, as for half a location.
test "a missing value is read alike as a blank or a dash, in any columns" (missing: [Bool; 8]) {
  dash = each("-", " - ", `"-"`)
  values = ["2024-05-04 10:00", "2024:05:04 11:00:00", "phone", "X-T5", "-3", "-0.1", "51.5", "2"]
  tables = ["", dash].map(nothing => {
    cells = List.filled_by(values.size, at => if missing[at] { nothing } else { values[at] })
    "file,time,DateTimeOriginal,device,Model,lat,lon,GPSLatitude,GPSLongitude\na,{cells.join(",")}"
  })

  expect problem(tables[1]) == problem(tables[0])
  if problem(tables[0]) == "none" { expect parse(tables[1]) == parse(tables[0]) }
}

test "a dash is still a file's name, and two are still a device's" {
  picture = parse("file,name,time,device\n-,a,2024-05-04 10:00,--").pictures[0]
  expect (picture.name, picture.device) == ("-", "--")
}

test "columns that aren't used may share a heading" {
  expect problem("file,time,Keyword,Keyword\na,2024-05-04 10:00,cat,garden") == "none"
}

test "only the export's six headings, side by side and in order, are ignored" {
  headings = each("file,album,burst,cover,lon,lat", "name,album,burst,cover,lat,lon")
  expect parse("time,{headings}\n2024-05-04 10:00,a,,,,1,1").pictures[0].place is not none
  expect parse("file,album,burst,cover,time,lat,lon\na,,,,2024-05-04 10:00,1,1").pictures[0].place
    is not none
  expect problem("time,file,album,burst,cover,lat,lon\n") == "1: there's no column called file"
}

test "a pasted export doesn't name a picture that has no name" {
  expect problem("file,time,file,album,burst,cover,lat,lon\n,2024-05-04 10:00,a,,,,,")
    == "2: the file has no name"
  expect problem("file,time\n,") == "2: the file has no name"
}

test "a time with no digits is undated" {
  expect parse("file,time\na,{each("    :  :     :  :  ", "-")}").undated() == ["a"]
}

test "tabs and semicolons separate cells too" {
  separator = each("\t", ";")
  expect parse("file{separator}time\na{separator}2024-05-04 10:00\n").pictures.size == 1
}

test "0,0 is no location" {
  expect parse("file,time,lat,lon\na,2024-05-04 10:00,0,0.0").pictures[0].place is none
}

test "a mistake is reported with its line" {
  expect problem("") == "1: there's no column called file"
  expect problem("file,when\n") == "1: there's no column called time"
  expect problem("file,time,lat\n") == "1: there's no column called lon"
  expect problem("file,time,Time\n") == "1: two columns have the same name"
  expect problem("file,time\na{each("", ",2024-05-04 10:00,b")}")
    == "2: a row has a different number of cells than the header"
  expect problem("file,time\n\n,2024-05-04 10:00") == "3: the file has no name"
  expect problem("file,time\na,\"noon") == "2: a quote isn't closed"
  expect problem("file,time,GPSLatitude,GPSLongitude,GPSLatitudeRef\na,2024-05-04 10:00,1,2,W")
    == `2: "W" isn't north or south`
  expect problem("file,time\na,noon")
    == `2: "noon" isn't a date and time such as 2024-05-04 10:30:00`
}

test "half a location, or one that isn't on the Earth, is refused" {
  place = each("51.5,", ",3", "91,0", "0,181", "nan,1", "north,west")
  expect problem("file,time,lat,lon\na,2024-05-04 10:00,{place}")
    == "2: \"{place}\" isn't a latitude and longitude such as 51.5074,-0.1278"
}

table Row     | text: Str {
  phone       | "p,2024-05-04 10:00+02:00,phone,48.8,2.3"
  phone_later | "q,2024-05-04 10:00+01:00,phone,51.5,-0.1"
  camera      | "c,2024-05-04 10:00,camera,,"
  twin        | "c,2024-05-04 10:00,camera,51.5,-0.1"
  evening     | "e,2024-05-04 20:00,camera,,"
  scan        | "s,,,,"
}

fn table_of(rows: [Row]) -> Text {
  "file,time,device,lat,lon\n" + rows.map(row => row.text).join("\n")
}

test "no row is lost, and their order doesn't matter" (rows: List<Row>) {
  roll = parse(table_of(rows))
  expect roll.pictures.size + roll.undated().size == rows.size
  expect roll.pictures == parse(table_of(rows.reversed())).pictures
}

test "each row is read as it would be alone" (rows: List<Row>) {
  roll = parse(table_of(rows))
  for row in Row.all {
    alone = parse(table_of([row]))
    found = if alone.pictures is [only] {
      roll.pictures.count(picture => Picture { ..picture, time: only.time } == only)
    } else {
      roll.undated().count(name => name == alone.undated()[0])
    }

    expect found == rows.count(other => other == row)
  }
}

table Other | heading: Str {
  blank     | ""
  keyword   | "keyword"
  shouted   | " KEYWORD"
  like_time | "time zone"
}

test "other columns change nothing" (rows: List<Row>, before: List<Other>, after: List<Other>) {
  var text = ""
  for number, line in table_of(rows).lines() {
    left = before.map(other => if number == 0 { "{other.heading}," } else { "1," })
    right = after.map(other => if number == 0 { ",{other.heading}" } else { ",x" })
    text.add("{left.join("")}{line}{right.join("")}\n")
  }

  expect parse(text) == parse(table_of(rows))
}

test "rows that differ only in their location keep one order" {
  expect parse(table_of([:camera, :twin])).pictures == parse(table_of([:twin, :camera])).pictures
}

test "a damaged table is read or refused, without a panic" (position: u16, new_byte: u8?) {
  var bytes = table_of(Row.all).into_bytes()
  at = Int(position) % bytes.size
  if new_byte is some(byte) { bytes[at] = byte } else { bytes.truncate(at) }
  if bytes.utf8() is some(text) { _ = problem(text) }
}
