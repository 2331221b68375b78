// A camera roll: the pictures in the order in which they were taken.
import ./clocks { Reading }
import ./places { Place }

// A dated row of the table.
pub data Record {
  name: Text,
  device: Text,
  // What its clock showed, or should have if a clock line covers it. Only the owner's edits may go
  // by its hour or its date.
  reading: Reading,
  // The reading as the table has it, whatever the clock lines say. Shots go by this.
  in_table: Reading,
  // Where the device itself said that it was.
  place: Place?,
}

// A row as it's read, before any clock line.
pub fn Record.new(take name: Text, take device: Text, reading: Reading, place: Place?) -> Record {
  Record { name, device, reading, in_table: reading, place }
}

// What's left to tell apart two rows with the same time, device and name.
fn Record.details(self) -> (Duration, Text) { (@reading.offset else -24h, @place?.text() else "") }

// A record's fields, and the time that puts it in order among the rest.
pub data Picture {
  name: Text,
  device: Text,
  reading: Reading,
  in_table: Reading,
  place: Place?,
  // When it was taken, in UTC. If its reading has no offset, this is a guess.
  time: Moment,
}

// The record that it was made from. Its time is left out, since a guess depends on the others.
pub fn Picture.record(self) -> Record {
  Record { name: @name, device: @device, reading: @reading, in_table: @in_table, place: @place }
}

// A row of the table. A dated one holds the position of its record, or in a Roll, of its picture.
pub type Entry = dated(Size) | undated(Text)

pub type Roll {
  pub readonly pictures: List<Picture>,
  // In the table's own order.
  pub readonly entries: List<Entry>,
  // For each record that the roll was made from, the position of its picture.
  pub readonly positions: List<Size>,
}
  claim is_in_order(@pictures)
  claim every picture in @pictures { follows_own_offset(picture) }
  claim has_each_once(@entries, @pictures.size)

// The dated entries are just the positions below `count`, once each.
pub spec fn has_each_once(entries: [Entry], count: Int) -> Bool {
  (every j, entry in entries {
    if entry is :dated(at) {
      at < count and every i in 0..j { entries[i] != entry }
    }
  })
    and every at in 0..count {
      any entry in entries { entry is :dated(found) and found == at }
    }
}

// If it has an offset, its time is no guess.
spec fn follows_own_offset(picture: Picture) -> Bool {
  picture.reading.offset is not some(offset) or picture.time == picture.reading.local - offset
}

pub spec fn is_in_order(pictures: [Picture]) -> Bool {
  every j in 0..pictures.size {
    every i in 0..j { pictures[i].time <= pictures[j].time }
  }
}

// Each of `count` things has a new position of its own.
pub spec fn is_reordering(positions: [Size], count: Int) -> Bool {
  positions.size == count and every j in 0..count {
    positions[j] < count and every i in 0..j { positions[i] != positions[j] }
  }
}

pub fn Roll.new(records: [Record], entries: [Entry]) -> Roll {
  proved require has_each_once(entries, records.size)
  claim result.pictures.size == records.size

  // No row is lost or repeated, and each keeps its name, its device, its clock and its location.
  claim is_permutation(result.pictures.map(row_of_picture), records.map(row_of_record))

  // A time that has an offset is taken at its word.
  claim every record in records {
    any picture in result.pictures { is_picture_of(picture, record) }
  }

  claim every picture in result.pictures {
    any record in records { is_picture_of(picture, record) }
  }

  claim is_reordering(result.positions, records.size)
  claim every row, record in records {
    is_picture_of(result.pictures[result.positions[row]], record)
  }

  claim are_moved(entries, result.entries, result.positions)

  order = in_order_of_time(records)
  pictures = order.map(((row, time)) => {
    Record { name, device, reading, in_table, place } = records[row]
    Picture { name, device, reading, in_table, place, time }
  })

  rows = order.map(timed => timed.0)
  positions = positions_of(rows)
  spec all_rows = List.filled_by(records.size, row => Size(row))
  prove pictures.map(row_of_picture) == rows.map(row => row_of_record(records[row]))
  prove records.map(row_of_record) == all_rows.map(row => row_of_record(records[row]))
  proof permutation_map(rows, all_rows, row => row_of_record(records[row]))

  moved = entries.map(entry => if entry is :dated(row) { :dated(positions[row]) } else { entry })
  prove every at in 0..records.size {
    rows[at] < records.size and positions[rows[at]] == at and any k, entry in entries {
      entry is :dated(row) and row == rows[at] and moved[k] == :dated(at)
    }
  }

  Roll { pictures, entries: moved, positions }
}

// Each entry keeps its place, and a dated one follows its picture to `positions`.
pub spec fn are_moved(before: [Entry], after: [Entry], positions: [Size]) -> Bool {
  after.size == before.size and every k, entry in before {
    match entry {
      :dated(from) => after[k] is :dated(to) and positions.get(from) == to
      :undated(_) => after[k] == entry
    }
  }
}

// The names of the undated pictures, sorted.
pub fn Roll.undated(self) -> List<Text> {
  @entries.filter_map(entry => if entry is :undated(name) { copy name } else { none }).sorted()
}

// Each record's position in `records`, and its time.
fn in_order_of_time(records: [Record]) -> List<(Size, Moment)> {
  claim result.size == records.size
  claim is_permutation(result.map(timed => timed.0), List.filled_by(records.size, row => Size(row)))
  claim every j in 0..result.size {
    every i in 0..j { result[i].1 <= result[j].1 }
  }

  claim every timed in result {
    records.get(timed.0) is some(record)
      and (record.reading.offset is not some(offset) or timed.1 == record.reading.local - offset)
  }

  // Offsets are lent in order of the clocks. Ties don't depend on the order of the rows.
  by_clock = List.filled_by(records.size, row => Size(row)).sorted_by(row => {
    record = records[row]
    (record.reading.local, record.device[..], record.name.size, record.name[..], record.details())
  })

  offsets = clocks.offsets(by_clock.map(row => records[row].reading))
  order = List.filled_by(records.size, at => {
    (by_clock[at], records[by_clock[at]].reading.local - offsets[at])
  })

  spec unsorted = order
  prove unsorted.map(timed => timed.0) == by_clock

  // Clocks in different zones can show one instant, so ties are settled again. IMG_9 comes before
  // IMG_10.
  by_time = order.sorted_by(((row, time)) => {
    record = records[row]
    (time, record.device[..], record.name.size, record.name[..])
  })

  proof permutation_map(by_time, unsorted, timed => timed.0)
  by_time
}

// Where each number is in `rows`.
fn positions_of(rows: [Size]) -> List<Size> {
  proved require is_permutation(rows, List.filled_by(rows.size, row => Size(row)))
  claim is_reordering(result, rows.size)
  claim every row, at in result { rows[at] == row }
  claim every at, row in rows { result.get(row) == at }

  var positions = List.filled(rows.size, Size(0))
  for at, row in rows {
    invariant positions.size == rows.size and every i in 0..at {
      positions[rows[i]] < at and rows[positions[rows[i]]] == rows[i]
    }

    positions[row] = at
  }

  positions
}

// What the table says of a picture, apart from its offset.
spec data Row { name: Text, device: Text, local: Moment, place: Place? }

spec fn row_of_record(record: Record) -> Row {
  Row { name: record.name, device: record.device, local: record.reading.local, place: record.place }
}

spec fn row_of_picture(picture: Picture) -> Row {
  Row {
    name: picture.name,
    device: picture.device,
    local: picture.reading.local,
    place: picture.place,
  }
}

spec fn is_picture_of(picture: Picture, record: Record) -> Bool {
  row_of_picture(picture) == row_of_record(record)
    and picture.reading == record.reading
    and picture.in_table == record.in_table
    and follows_own_offset(picture)
}

pub fn pause_before(pictures: [Picture], at: Size) -> Duration {
  pictures[at].time - pictures[at - 1].time
}

// The pause after each picture but the last.
pub fn pauses(pictures: [Picture]) -> List<Duration> {
  List.filled_by(max(pictures.size - 1, 0), at => pause_before(pictures, at + 1))
}

// A picture that has a location of its own. `at` is its position in the roll.
pub data Fix { at: Size, time: Moment, local: Moment, place: Place }

pub fn Roll.fixes(self) -> List<Fix> {
  claim are_fixes_in_order(result)
  claim every fix in result { is_fix_of(fix, @pictures) }
  claim every at, picture in @pictures {
    if picture.place is not none {
      any fix in result { fix.at == at }
    }
  }

  var fixes = List<Fix>()
  for at, picture in @pictures {
    if picture.place is some(place) {
      fixes.push(Fix { at, time: picture.time, local: picture.reading.local, place })
    }
  }

  fixes
}

pub spec fn is_fix_of(fix: Fix, pictures: [Picture]) -> Bool {
  fix.at < pictures.size
    and pictures[fix.at].time == fix.time
    and pictures[fix.at].reading.local == fix.local
    and pictures[fix.at].place == fix.place
}

pub spec fn are_fixes_in_order(fixes: [Fix]) -> Bool {
  every j in 0..fixes.size {
    every i in 0..j { fixes[i].at < fixes[j].at and fixes[i].time <= fixes[j].time }
  }
}
