// Points on the Earth.

pub type Place { latitude: F64, longitude: F64 }

// Returns none unless the degrees are in range, which a NaN isn't.
pub fn Place.of(latitude: F64, longitude: F64) -> Place? {
  if not (latitude.abs() <= 90.0 and longitude.abs() <= 180.0) { return none }
  Place { latitude, longitude }
}

pub fn Place.text(self) -> Text { "{@latitude.to_fixed(4)},{@longitude.to_fixed(4)}" }

expect Place.of(-90.0, 180.0)?.text() == "-90.0000,180.0000"
expect Place.of(90.1, 0.0) is none
expect Place.of(0.0, -180.1) is none
expect Place.of(F64.nan(), 0.0) is none
