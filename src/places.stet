// Points on the Earth.

pub const km = 1000
const earth_radius = 6371 * km

// Meters from the Earth's center. Distances need no special case for the poles or the date line.
type Coordinate = Int where -earth_radius <= it <= earth_radius

type Degrees = Decimal(4)

// The degrees are for printing.
pub type Place {
  latitude: Degrees,
  longitude: Degrees,
  x: Coordinate,
  y: Coordinate,
  z: Coordinate,
}

// Returns none unless the degrees are in range, which a NaN isn't.
pub fn Place.of(latitude: F64, longitude: F64) -> Place? {
  if not (latitude.abs() <= 90.0 and longitude.abs() <= 180.0) { return none }
  north = latitude.to_radians()
  east = longitude.to_radians()
  Place {
    latitude: rounded(latitude),
    longitude: rounded(longitude),
    x: coordinate(north.cos() * east.cos()),
    y: coordinate(north.cos() * east.sin()),
    z: coordinate(north.sin()),
  }
}

fn rounded(degrees: F64) -> Degrees {
  Degrees.units((degrees * 10_000.0).round().to_int() else panic("the degrees are in range"))
}

fn coordinate(share_of_radius: F64) -> Coordinate {
  meters = (share_of_radius * F64(earth_radius)).round()
  meters.to_int(-earth_radius, earth_radius) else panic("a sine or a cosine is at most 1")
}

// This measures in a straight line, which is within 0.1% of the way over the ground up to 900 km.
pub fn Place.is_within(self, meters: Int, other: Place) -> Bool {
  require 0 <= meters <= 900 * km
  proved require meters <= 900 * km

  @squared_distance(other) <= meters * meters
}

pub fn Place.squared_distance(self, other: Place) -> Int {
  (x, y, z) = (@x - other.x, @y - other.y, @z - other.z)
  x * x + y * y + z * z
}

// Over the ground, at any distance. This is slower than `is_within`.
pub fn Place.meters_to(self, other: Place) -> F64 {
  // Using both chords keeps the angle accurate on the far side of the Earth too.
  opposite = Place { ..other, x: -other.x, y: -other.y, z: -other.z }
  chord = F64(@squared_distance(other)).sqrt()
  angle = 2.0 * chord.atan2(F64(@squared_distance(opposite)).sqrt())
  angle * F64(earth_radius)
}

pub fn Place.distance_text(self, other: Place) -> Text {
  "{(@meters_to(other) / F64(km)).to_fixed(0).with_commas()} km"
}

// A cube in a grid. Places within one `width` of each other are in the same cell or in neighbors.
pub type Cell { x: Int, y: Int, z: Int }

pub fn Place.cell(self, width: Int) -> Cell {
  require width > 0

  Cell { x: @x.floor_div(width), y: @y.floor_div(width), z: @z.floor_div(width) }
}

pub fn Cell.with_neighbors(self) -> List<Cell> {
  List.filled_by(27, n => Cell { x: @x + n % 3 - 1, y: @y + n / 3 % 3 - 1, z: @z + n / 9 - 1 })
}

// The most typical of the places. A few stray ones don't pull it away, as they would an average.
pub fn most_central(places: [Place]) -> Place? {
  claim if result is some(central) { places.has(central) } else { places.is_empty() }

  first = try places.first()
  middle = Place {
    ..first,
    x: median(places.map(place => place.x)),
    y: median(places.map(place => place.y)),
    z: median(places.map(place => place.z)),
  }

  places.min_by(place => place.squared_distance(middle))
}

fn median(coordinates: [Coordinate]) -> Coordinate { coordinates.sorted()[coordinates.size / 2] }

pub fn Place.text(self) -> Text { "{@latitude},{@longitude}" }
