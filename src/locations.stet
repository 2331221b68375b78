// Reads a location, as the table or a home line writes it.
import ./mistakes { BadLine }
import ./places { Place }

table Axis  | positive: Str | negative: Str {
  latitude  | "north"       | "south"
  longitude | "east"        | "west"
}

// Returns none for 0,0, which devices write when they have no fix. `lon` is none if there wasn't
// even a comma for it. Exif keeps the hemispheres apart from the degrees, in `lat_ref` and
// `lon_ref`, and a blank one leaves the sign as it's written.
pub fn parse(lat: Str, lon: Str?, line: Int, lat_ref: Str = "", lon_ref: Str = "") -> Place? {
  if lat.to_float() is some(north) and lon?.to_float() is some(east) {
    if north == 0.0 and east == 0.0 { return none }
    latitude = signed(north, lat_ref, :latitude, line)
    longitude = signed(east, lon_ref, :longitude, line)
    if Place.of(latitude, longitude) is some(place) { return place }
  }

  written = lon.map(text => "{lat},{text}") else lat
  fail BadLine {
    line,
    message: "\"{written}\" isn't a latitude and longitude such as 51.5074,-0.1278",
  }
}

fn signed(degrees: F64, word: Str, axis: Axis, line: Int) -> F64 {
  if word.is_empty() { return degrees }
  if means(word, axis.negative) { return -degrees.abs() }
  if not means(word, axis.positive) {
    fail BadLine { line, message: "\"{word}\" isn't {axis.positive} or {axis.negative}" }
  }

  if degrees < 0.0 {
    fail BadLine { line, message: "\"{word}\" is beside negative degrees" }
  }

  degrees
}

fn means(word: Str, direction: Str) -> Bool {
  word.equals_no_case_ascii(direction) or word.equals_no_case_ascii(direction.first_bytes(1))
}
