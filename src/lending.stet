// Lends locations to the pictures that have none. A borrowed location is never lent on.
import ./places { Place, km }
import ./rolls { Fix, Picture, Roll }

// How far in time a location is lent.
const reach = 1h

// Within this time of a picture, every location has to agree with the one that it borrows.
const witness_time = 2h
const same_place = 5 * km

// Beyond that, a location only has to be reachable. After a day, all of the Earth is.
const airliner_meters_per_second = 280
const longest_journey = 24h

// For each picture, the one whose location it borrows.
pub fn find_lenders(roll: Roll) -> List<Fix?> {
  claim result.size == roll.pictures.size
  claim every at, lender in result {
    if lender is some(fix) { is_sound(fix, roll.pictures[at], roll.pictures) }
  }

  claim every at, lender in result { is_best(lender, roll.pictures[at], roll.pictures) }

  fixes = roll.fixes()
  by_clock = fixes.sorted_by(fix => fix.local)
  List.filled_by(roll.pictures.size, at => lender_for(roll.pictures, at, fixes, by_clock))
}

fn lender_for(pictures: [Picture], at: Size, fixes: [Fix], by_clock: [Fix]) -> Fix? {
  require at < pictures.size
  proved require are_fixes_of(fixes, pictures) and rolls.are_fixes_in_order(fixes)
  proved require are_fixes_of(by_clock, pictures) and are_by_clock(by_clock)
  claim if result is some(fix) { is_sound(fix, pictures[at], pictures) }
  claim is_best(result, pictures[at], pictures)

  picture = pictures[at]
  if picture.place is not none { return none }
  lender = try find_lender(fixes, picture.time)
  prove is_nearest(lender.time, picture, pictures)
  if picture.reading.offset is not none
      or clocks_agree(by_clock, lender.place, picture.reading.local) {
    return lender
  }

  none
}

// They're just the located pictures.
spec fn are_fixes_of(fixes: [Fix], pictures: [Picture]) -> Bool {
  (every fix in fixes { rolls.is_fix_of(fix, pictures) }) and every at, picture in pictures {
    picture.place is none or any fix in fixes { fix.at == at }
  }
}

spec fn are_by_clock(fixes: [Fix]) -> Bool {
  every j in 0..fixes.size {
    every i in 0..j { fixes[i].local <= fixes[j].local }
  }
}

// The borrower has no location, the lender has its own and is close in time, and no picture in the
// whole roll conflicts with it.
pub spec fn is_sound(lender: Fix, borrower: Picture, pictures: [Picture]) -> Bool {
  borrower.place is none
    and rolls.is_fix_of(lender, pictures)
    and (lender.time - borrower.time).abs() <= 1h
    and every other in pictures { not speaks_against(other, lender.place, borrower) }
}

// A borrower without an offset may have been in the other picture's zone, whichever one it was
// given, so their clocks count too.
spec fn speaks_against(other: Picture, lent: Place, borrower: Picture) -> Bool {
  other.place is some(seen)
    and (not agrees(seen, lent, (other.time - borrower.time).abs())
      or (borrower.reading.offset is none
        and (other.reading.local - borrower.reading.local).abs() <= 2h
        and not seen.is_within(5000, lent)))
}

// The lender is the nearest located picture. A picture only goes without a location if there's none
// within an hour, or if a picture conflicts with the nearest.
pub spec fn is_best(lender: Fix?, borrower: Picture, pictures: [Picture]) -> Bool {
  if lender is some(fix) { return is_nearest(fix.time, borrower, pictures) }
  borrower.place is not none
    or (every other in pictures {
      other.place is none or (other.time - borrower.time).abs() > 1h
    })
    or any nearest in pictures {
      nearest.place is some(lent)
        and is_nearest(nearest.time, borrower, pictures)
        and any other in pictures { speaks_against(other, lent, borrower) }
    }
}

// No located picture is closer to the borrower than this time is.
spec fn is_nearest(time: Moment, borrower: Picture, pictures: [Picture]) -> Bool {
  every other in pictures {
    other.place is none or (time - borrower.time).abs() <= (other.time - borrower.time).abs()
  }
}

spec fn agrees(seen: Place, lent: Place, apart: Duration) -> Bool {
  seen.is_within(5000, lent)
    or apart > 24h
    or (apart > 2h and seen.meters_to(lent) <= F64(280 * apart.seconds()))
}

fn find_lender(fixes: [Fix], time: Moment) -> Fix? {
  proved require rolls.are_fixes_in_order(fixes)
  claim if result is some(lender) {
    fixes.has(lender)
      and (lender.time - time).abs() <= 1h
      and every fix in fixes { agrees(fix.place, lender.place, (fix.time - time).abs()) }
  }

  claim if result is some(lender) {
    every fix in fixes { (lender.time - time).abs() <= (fix.time - time).abs() }
  }

  // It's only refused if the nearest fix is too far off in time, or in conflict.
  claim if result is none and not fixes.is_empty() {
    any nearest in fixes {
      (every fix in fixes { (nearest.time - time).abs() <= (fix.time - time).abs() })
        and ((nearest.time - time).abs() > 1h or any fix in fixes {
          not agrees(fix.place, nearest.place, (fix.time - time).abs())
        })
    }
  }

  first = fixes.partition_point(fix => fix.time - time < -longest_journey)
  end = fixes.partition_point(fix => fix.time - time <= longest_journey)
  witnesses = fixes[first..end]
  nearest = try witnesses.min_by(fix => (fix.time - time).abs())
  if (nearest.time - time).abs() > reach { return none }
  if witnesses.any(fix => conflicts(fix, nearest.place, time)) { none } else { nearest }
}

// Whether the fix speaks against the photographer's being in that place at that time.
fn conflicts(fix: Fix, place: Place, time: Moment) -> Bool {
  if fix.place.is_within(same_place, place) { return false }
  apart = (fix.time - time).abs()
  range = F64(apart.seconds() * airliner_meters_per_second)
  not (apart > witness_time and fix.place.meters_to(place) <= range)
}

// Whether the fixes whose clocks showed about this time are all in that place. A clock can show one
// time twice, as after a flight over the date line.
fn clocks_agree(by_clock: [Fix], place: Place, local: Moment) -> Bool {
  proved require are_by_clock(by_clock)
  claim result == every fix in by_clock {
    (fix.local - local).abs() > 2h or fix.place.is_within(5000, place)
  }

  first = by_clock.partition_point(fix => fix.local - local < -witness_time)
  end = by_clock.partition_point(fix => fix.local - local <= witness_time)
  by_clock[first..end].all(fix => fix.place.is_within(same_place, place))
}
