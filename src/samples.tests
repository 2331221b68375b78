// Small rolls for tests.
import ./clocks { Reading }
import ./places { Place }
import ./rolls { Record, Roll }
import ./spans { Span }

pub const day = 24h

// `after` is the time since a midnight.
pub data Shot { after: Duration, place: Place? = none, device: Text = "camera" }

pub fn shot(after: Duration, place: Place? = none, device: Str = "camera") -> Shot {
  Shot { after, place, device }
}

// Each picture is named after its position in `shots`.
pub fn roll_of(shots: [Shot]) -> Roll {
  records = List.filled_by(shots.size, at => Record {
    name: "{at}",
    device: shots[at].device,
    reading: Reading { local: Moment.epoch() + shots[at].after },
    place: shots[at].place,
  })

  Roll(records, [])
}

pub fn bounds(groups: [Span]) -> List<(Int, Int)> { groups.map(span => (span.start, span.end)) }
