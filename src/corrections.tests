import ./roll_table
import ./samples { Photo, roll_of, photo }

fn correction(shift: Duration, one: Size, other: Size, line: Int = 1) -> Correction {
  Correction { shift, one, other, line }
}

// The clock time of each picture, in the order from before the corrections.
fn times_after(photos: [Photo], corrections: [Correction]) -> List<Duration> {
  roll = apply(roll_of(photos), corrections)
  roll.positions.map(at => roll.pictures[at].reading.local - Moment.epoch())
}

test "a correction covers its device from one picture to the other, in either order" {
  photos = [
    photo(1h - 1ms),
    photo(1h),
    photo(2h, device: "phone"),
    photo(3h),
    photo(3h),
    photo(3h + 1ms),
  ]
  (one, other) = each((1, 3), (4, 1))
  expect times_after(photos, [correction(9h, one, other)])
    == [1h - 1ms, 10h, 2h, 12h, 12h, 3h + 1ms]
}

test "a picture that's shifted among another line's isn't shifted again" {
  (first, second) = (correction(2h, 0, 0), correction(-3h, 1, 2))
  corrections = each([first, second], [second, first])
  expect times_after([photo(1h), photo(2h), photo(4h)], corrections) == [3h, -1h, 1h]
}

test "a correction goes by the clock, even where the offsets give another order" {
  photos = [
    Photo { after: 10h, offset: 9h },
    Photo { after: 20h, offset: 9h },
    Photo { after: 11h, offset: -8h },
  ]
  expect times_after(photos, [correction(1m, 0, 2)]) == [10h + 1m, 20h, 11h + 1m]
}

test "lines are refused if they share a picture, if only by its time" {
  expect times_after(
    [photo(1h), photo(1h)],
    [correction(0s, 0, 0), correction(0s, 1, 1, line: 2)],
  ) fails Refusal { line: 2, reason: :already_shifted(0, 1) }
}

test "pictures without a device count as one device" {
  photos = [photo(1h, device: ""), photo(2h), photo(3h, device: "")]
  expect times_after(photos, [correction(1m, 0, 2)]) == [1h + 1m, 2h, 3h + 1m]
  expect times_after(photos, [correction(1m, 0, 1)]) fails Refusal {
    reason: :different_devices,
    ..,
  }
}

test "a time may reach the edge of the years 0001 to 9999, but not leave them" {
  roll = roll_table.parse("file,time\na,0001-01-01 00:00:01\nb,9999-12-31 23:59:58.999")
  _ = apply(roll, [correction(-1s, 0, 1)])
  _ = apply(roll, [correction(1s, 0, 1)])
  expect apply(roll, [correction(-1s - 1ms, 0, 1)]) fails Refusal { reason: :outside_years(0), .. }
  expect apply(roll, [correction(1s + 1ms, 0, 1)]) fails Refusal { reason: :outside_years(1), .. }
}

test "a shift of nothing drops an offset, and a neighbor that had taken it takes another" {
  photos = [
    Photo { after: 1h, device: "phone", offset: 9h },
    Photo { after: 2h, offset: 0h },
    photo(3h, device: "compact"),
  ]

  roll = apply(roll_of(photos), [correction(0s, 1, 1)])
  expect roll.pictures.map(picture => picture.reading.local - picture.time) == [9h, 9h, 9h]
}

test "the table's rows follow their pictures to the corrected order" {
  roll =
    roll_table.parse("file,time\nb,2024-05-04 11:00\nscan,\nc,2024-05-04 12:00\na,2024-05-04 10:00")
  expect apply(roll, [correction(3h, 0, 0)]).entries
    == [:dated(0), :undated("scan"), :dated(1), :dated(2)]
}
