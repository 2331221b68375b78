// The owner's corrections to clocks that were wrong.
import ./clocks { Reading }
import ./rolls { Picture, Roll }

// Shifts a device's pictures from `one` to `other`, by the clock times in the table. `line` is
// where the owner wrote so.
pub data Correction { shift: Duration, one: Size, other: Size, line: Int }

pub type Reason = different_devices | already_shifted(at: Size, line: Int) | outside_years(at: Size)
pub data Refusal { line: Int, reason: Reason }

const start_of_year_1: Moment = Moment.from_seconds(-62_135_596_800)
const end_of_year_9999: Moment = Moment.from_seconds(253_402_300_800)

// The result's `positions` say where each picture of `roll` went.
pub fn apply(roll: Roll, corrections: [Correction]) -> Roll {
  require corrections.all(each_one => max(each_one.one, each_one.other) < roll.pictures.size)
  claim succeeds == are_allowed(corrections, roll.pictures)

  // No picture is lost or repeated, and only its time can change.
  claim if succeeds {
    result.pictures.size == roll.pictures.size
      and rolls.is_reordering(result.positions, roll.pictures.size)
      and rolls.are_moved(roll.entries, result.entries, result.positions)
      and every at, before in roll.pictures {
        is_corrected(result.pictures[result.positions[at]], before, corrections, roll.pictures)
      }
  }

  pictures = roll.pictures
  shown = pictures.map(picture => picture.reading.local)
  var records = pictures.map(picture => picture.record())
  var shifted_by: List<Int?> = List.filled(pictures.size, none)
  for done, correction in corrections {
    // The lines so far are allowed, or one would have been refused.
    invariant every j in 0..done { is_allowed(j, corrections, pictures) }

    // Each record shows the lines so far, and no others.
    invariant every k, picture in pictures {
      is_up_to_date(records[k], shifted_by[k], picture, done, corrections, pictures)
    }

    Correction { shift, one, other, line } = correction
    device = pictures[one].device
    if pictures[other].device != device { fail Refusal { line, reason: :different_devices } }
    (earliest, latest) = (min(shown[one], shown[other]), max(shown[one], shown[other]))
    for at, picture in pictures {
      invariant every k in 0..at { may_shift(done, pictures[k], corrections, pictures) }
      invariant every k in 0..at {
        is_up_to_date(records[k], shifted_by[k], pictures[k], done + 1, corrections, pictures)
      }

      invariant every k in at..pictures.size {
        is_up_to_date(records[k], shifted_by[k], pictures[k], done, corrections, pictures)
      }

      if not (earliest <= shown[at] <= latest and picture.device == device) { continue }
      if shifted_by[at] is some(earlier) {
        fail Refusal { line, reason: :already_shifted(at, earlier) }
      }

      local = shown[at] + shift
      if not (start_of_year_1 <= local < end_of_year_9999) {
        fail Refusal { line, reason: :outside_years(at) }
      }

      records[at].reading = Reading { ..picture.reading, local, offset: none }
      shifted_by[at] = line
    }
  }

  Roll(records, roll.entries)
}

spec fn covers(correction: Correction, picture: Picture, pictures: [Picture]) -> Bool {
  one = pictures.get(correction.one) else return false
  other = pictures.get(correction.other) else return false
  local = picture.reading.local
  picture.device == one.device
    and (one.reading.local <= local <= other.reading.local
      or other.reading.local <= local <= one.reading.local)
}

// Each is for one device, no picture is covered twice, and no time leaves the years 0001 to 9999.
spec fn are_allowed(corrections: [Correction], pictures: [Picture]) -> Bool {
  every j in 0..corrections.size { is_allowed(j, corrections, pictures) }
}

spec fn is_allowed(j: Int, corrections: [Correction], pictures: [Picture]) -> Bool {
  correction = corrections.get(j) else return false
  pictures.get(correction.one)?.device == pictures.get(correction.other)?.device
    and every picture in pictures { may_shift(j, picture, corrections, pictures) }
}

spec fn may_shift(
  j: Int,
  picture: Picture,
  corrections: [Correction],
  pictures: [Picture],
) -> Bool {
  correction = corrections.get(j) else return false
  not covers(correction, picture, pictures)
    or (start_of_year_1 <= picture.reading.local + correction.shift < end_of_year_9999
      and every i in 0..j { not covers(corrections[i], picture, pictures) })
}

// The picture's record, after the first `done` corrections.
spec fn is_up_to_date(
  record: rolls.Record,
  shifted_by: Int?,
  picture: Picture,
  done: Int,
  corrections: [Correction],
  pictures: [Picture],
) -> Bool {
  done <= corrections.size
    and (record.name, record.device, record.place) == (picture.name, picture.device, picture.place)
    and record.in_table == picture.in_table
    and (shifted_by is not none) == (any i in 0..done { covers(corrections[i], picture, pictures) })
    and (shifted_by is not none or record.reading == picture.reading)
    and every i in 0..done {
      if covers(corrections[i], picture, pictures) {
        record.reading.local - picture.reading.local == corrections[i].shift
          and record.reading.offset is none
      }
    }
}

// A picture that's covered moves by just that shift, and has no offset. Any other keeps its clock
// time, and its offset if it had one.
spec fn is_corrected(
  after: Picture,
  before: Picture,
  corrections: [Correction],
  pictures: [Picture],
) -> Bool {
  (after.name, after.device, after.place) == (before.name, before.device, before.place)
    and after.in_table == before.in_table
    and (every correction in corrections {
      if covers(correction, before, pictures) {
        after.reading.local - before.reading.local == correction.shift
          and after.reading.offset is none
      }
    })
    and ((any correction in corrections { covers(correction, before, pictures) })
      or (after.reading == before.reading
        and (before.reading.offset is none or after.time == before.time)))
}
