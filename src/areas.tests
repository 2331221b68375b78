import ./samples { london, paris, place, soho, windsor }

expect assign([london, paris, soho, windsor, paris]) == [0, 1, 0, 2, 1]

test "two places share an area just when they're near, wherever the cells' edges fall" (
  north: i8,
  east: i8,
  offset: (i8, i8),
) {
  first = place(F64(north) / 1.5, F64(east) * 1.4)
  second = place(F64(north) / 1.5 + F64(offset.0) / 500.0, F64(east) * 1.4 + F64(offset.1) / 500.0)
  expect (assign([first, second]) == [0, 0]) == first.is_within(25 * km, second)
}
