// Bursts: runs of pictures that one device took within seconds.
import ./edits { Edits }
import ./pace
import ./rolls { Picture }
import ./spans { Span }

// Returns, for each picture of the occasion, the position of the first picture of its burst.
// Another device may shoot meanwhile, so a burst's pictures needn't be neighbors in the roll.
pub fn find_leaders(pictures: [Picture], occasion: Span, edits: Edits) -> List<Size> {
  require occasion.end <= pictures.size
  claim result.size == occasion.size()
  claim obeys(result, occasion.start, edits)

  limit = pace.burst_limit(rolls.pauses(pictures[occasion.start..occasion.end]))
  var leaders = List<Size>(), latest_by_device = Map<Text, Size>()
  for at in occasion.start..occasion.end {
    // The bursts so far obey the edits, and none that could go on has a split after it.
    invariant leaders.size == at - occasion.start and obeys(leaders, occasion.start, edits)
    invariant every _, latest in latest_by_device {
      occasion.start <= latest < at and every split in edits.splits { not latest < split.at < at }
    }

    picture = pictures[at]
    if edits.is_split(:burst, at) { latest_by_device.clear() }
    follows = if at > occasion.start and edits.is_joined(:burst, at) {
      some(at - 1)
    } else if latest_by_device.get(picture.device) is some(latest)
        and picture.time - pictures[latest].time <= limit {
      some(latest)
    } else {
      none
    }

    leaders.push(if follows is some(earlier) { leaders[earlier - occasion.start] } else { at })
    latest_by_device[picture.device] = at
  }

  leaders
}

// The leaders are for the pictures from `start` on. No burst begins before that, crosses a split or
// ends inside a join.
pub spec fn obeys(leaders: [Size], start: Int, edits: Edits) -> Bool {
  (every i, leader in leaders { start <= leader <= start + i })
    and (every i, leader in leaders {
      every split in edits.splits { not leader < split.at <= start + i }
    })
    and every join in edits.joins {
      every i, leader in leaders {
        if join.level is :burst and start <= join.span.start <= start + i < join.span.end {
          leader == leaders[join.span.start - start]
        }
      }
    }
}
