import ./samples { london, paris, place, soho, sydney }

expect Place.of(-90.0, 180.0)?.text() == "-90.0000,180.0000"
expect Place.of(90.1, 0.0) is none
expect Place.of(0.0, -180.1) is none
expect Place.of(F64.nan(), 0.0) is none

expect london.is_within(344 * km, paris) and not london.is_within(343 * km, paris)

test "places are near across the date line and the pole" {
  expect place(0.0, 179.999).is_within(1 * km, place(0.0, -179.999))
  expect place(89.999, 0.0).is_within(1 * km, place(89.999, 180.0))
}

// The claims about lending and trips measure by `is_within` too, so this measures another way.
fn haversine_meters(from: (F64, F64), to: (F64, F64)) -> F64 {
  north = ((to.0 - from.0).to_radians() / 2.0).sin()
  east = ((to.1 - from.1).to_radians() / 2.0).sin()
  share = north * north + from.0.to_radians().cos() * to.0.to_radians().cos() * east * east
  2.0 * 6_371_000.0 * share.sqrt().asin()
}

test "distances up to 900 km are within 0.1% of the way over the ground" (
  start: (i8, i8),
  step: (i8, i8),
  is_short: Bool,
) {
  degrees_per_step = if is_short { 0.0005 } else { 0.04 }
  from = (F64(start.0) * 0.65, F64(start.1) * 1.35)
  to = (from.0 + F64(step.0) * degrees_per_step, from.1 + F64(step.1) * degrees_per_step)
  meters = haversine_meters(from, to).round().to_int() else panic("it's a distance")
  (here, there) = (place(from.0, from.1), place(to.0, to.1))

  // Each coordinate is rounded to a meter.
  error = meters / 1000 + 3
  expect here.is_within(meters + error, there)
  expect meters < error or not here.is_within(meters - error, there)
}

test "the way over the ground is right at any distance" (start: (i8, i8), end: (i8, i8)) {
  from = (F64(start.0) * 0.7, F64(start.1) * 1.4)
  to = (F64(end.0) * 0.7, F64(end.1) * 1.4)
  meters = place(from.0, from.1).meters_to(place(to.0, to.1))

  // Each coordinate is rounded to a meter.
  expect (meters - haversine_meters(from, to)).abs() <= 3.0
}

expect most_central([]) is none
expect most_central([sydney, london, soho, london, paris]) == london

expect london.distance_text(sydney) == "16,994 km"
expect place(10.0, 20.0).distance_text(place(-10.0, -160.0)) == "20,015 km"
