// Small rolls for tests.
import ./albums { Album }
import ./clocks { Reading }
import ./edits { Edits }
import ./occasions { Occasion }
import ./places { Place }
import ./rolls { Entry, Record, Roll }
import ./spans { Span }

pub const day = 24h

pub fn place(latitude: F64, longitude: F64) -> Place {
  Place.of(latitude, longitude) else panic("a test's places are on the Earth")
}

pub const london: Place = place(51.5074, -0.1278)
pub const soho: Place = place(51.5136, -0.1365)     // 1 km from London
pub const windsor: Place = place(51.4839, -0.6044)  // 33 km
pub const paris: Place = place(48.8566, 2.3522)     // 344 km
pub const sydney: Place = place(-33.8688, 151.2093)

// One dated file. `after` is the time since a midnight, on the device's own clock.
pub data Photo {
  after: Duration,
  place: Place? = none,
  device: Text = "camera",
  offset: Duration? = none,
}

pub fn photo(after: Duration, seen: Place? = none, device: Str = "camera") -> Photo {
  Photo { after, place: seen, device }
}

// Each picture is named after its position in `photos`.
pub fn roll_of(photos: [Photo]) -> Roll {
  records = List.filled_by(photos.size, at => {
    Photo { after, place: seen, device, offset } = photos[at]
    Record("{at}", device, Reading { local: Moment.epoch() + after, offset }, seen)
  })

  dated_roll(records)
}

pub fn dated_roll(records: [Record]) -> Roll {
  Roll(records, List.filled_by(records.size, row => Entry.dated(row)))
}

pub fn album_of(photos: [Photo]) -> Album { albums.arrange(roll_of(photos), Edits([], [])) }

// The pictures of each burst or lone shot, in an occasion of the roll of these photos.
pub fn subjects_of(occasion: Occasion, photos: [Photo]) -> List<List<Size>> {
  occasion.subjects(roll_of(photos).pictures).map(subject => subject.files)
}

pub fn bounds(groups: [Span]) -> List<(Int, Int)> { groups.map(span => (span.start, span.end)) }
