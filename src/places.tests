import ./samples { london, paris, place, soho, sydney }

expect Place.of(-90.0, 180.0)?.text() == "-90.0000,180.0000"
expect Place.of(90.1, 0.0) is none
expect Place.of(0.0, -180.1) is none
expect Place.of(F64.nan(), 0.0) is none

expect london.is_within(344 * km, paris) and not london.is_within(343 * km, paris)

test "places are near across the date line and the pole" {
  expect place(0.0, 179.999).is_within(1 * km, place(0.0, -179.999))
  expect place(89.999, 0.0).is_within(1 * km, place(89.999, 180.0))
}

expect most_central([]) is none
expect most_central([sydney, london, soho, london, paris]) == london

expect london.distance_text(sydney) == "16,994 km"
expect place(10.0, 20.0).distance_text(place(-10.0, -160.0)) == "20,015 km"
