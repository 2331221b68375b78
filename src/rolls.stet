// A camera roll: the pictures in the order in which they were taken.
import ./clocks
import ./places { Place }

// A dated row of the table.
pub data Record { name: Text, device: Text, reading: clocks.Reading, place: Place? }

// What's left to tell apart two rows with the same time, device and name.
fn Record.details(self) -> (Duration, Text) { (@reading.offset else -24h, @place?.text() else "") }

pub data Picture {
  name: Text,
  device: Text,
  time: Moment,
  // What its clock showed, as if in UTC. This is for printing, and no rule may depend on it.
  local: Moment,
  // Where the device itself said that it was.
  place: Place?,
}

pub type Roll { pub readonly pictures: List<Picture>, pub readonly undated: List<Text> }
  claim is_in_order(@pictures)

pub spec fn is_in_order(pictures: [Picture]) -> Bool {
  every j in 0..pictures.size {
    every i in 0..j { pictures[i].time <= pictures[j].time }
  }
}

pub fn Roll.new(take records: List<Record>, take undated: List<Text>) -> Roll {
  claim result.pictures.size == (old records).size

  // Ties don't depend on the order of the rows, and IMG_9 comes before IMG_10.
  records.sort_by(record => {
    (record.reading.local, record.device[..], record.name.size, record.name[..], record.details())
  })

  offsets = clocks.offsets(records.map(record => record.reading))
  var pictures = List.filled_by(records.size, at => {
    record = records[at]
    Picture {
      name: record.name,
      device: record.device,
      time: record.reading.local - offsets[at],
      local: record.reading.local,
      place: record.place,
    }
  })

  pictures.sort_by(picture => picture.time)
  Roll { pictures, undated: undated.sorted() }
}

pub fn pause_before(pictures: [Picture], at: Size) -> Duration {
  pictures[at].time - pictures[at - 1].time
}

// The pause after each picture but the last.
pub fn pauses(pictures: [Picture]) -> List<Duration> {
  List.filled_by(max(pictures.size - 1, 0), at => pause_before(pictures, at + 1))
}

// A picture that has a location of its own. `at` is its position in the roll.
pub data Fix { at: Size, time: Moment, place: Place }

pub fn Roll.fixes(self) -> List<Fix> {
  claim are_fixes_in_order(result)
  claim every fix in result { is_fix_of(fix, @pictures) }
  claim every at, picture in @pictures {
    if picture.place is not none {
      any fix in result { fix.at == at }
    }
  }

  var fixes = List<Fix>()
  for at, picture in @pictures {
    if picture.place is some(place) { fixes.push(Fix { at, time: picture.time, place }) }
  }

  fixes
}

pub spec fn is_fix_of(fix: Fix, pictures: [Picture]) -> Bool {
  fix.at < pictures.size
    and pictures[fix.at].time == fix.time
    and pictures[fix.at].place == fix.place
}

pub spec fn are_fixes_in_order(fixes: [Fix]) -> Bool {
  every j in 0..fixes.size {
    every i in 0..j { fixes[i].at < fixes[j].at and fixes[i].time <= fixes[j].time }
  }
}
