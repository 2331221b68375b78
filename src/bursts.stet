// Finds the runs of pictures that one device took within seconds. Each is a subject, which
// occasions.stet takes for a burst or a lone shot.
import ./edits { Edits }
import ./pace
import ./rolls { Picture }
import ./spans { Span }

// Returns, for each picture of the occasion, the position of the first picture of its subject.
// Another device may shoot meanwhile, so a subject's pictures needn't be neighbors in the roll.
pub fn find_leaders(pictures: [Picture], occasion: Span, edits: Edits) -> List<Size> {
  require occasion.end <= pictures.size
  proved require rolls.is_in_order(pictures)
  claim result.size == occasion.size()
  claim obeys(result, occasion.start, edits)
  claim are_subjects(result, occasion.start, pictures, edits)

  limit = pace.burst_limit(rolls.pauses(pictures[occasion.start..occasion.end]))
  var leaders = List<Size>(), latest_by_device = Map<Text, Size>()
  for at in occasion.start..occasion.end {
    // The subjects so far obey the edits, and none that could go on has a split after it.
    invariant leaders.size == at - occasion.start and obeys(leaders, occasion.start, edits)
    invariant every _, latest in latest_by_device {
      occasion.start <= latest < at and every split in edits.splits { not latest < split.at < at }
    }

    // Each device's entry is its last picture, unless a split has come since.
    invariant every device, latest in latest_by_device { pictures[latest].device == device }
    invariant every earlier in occasion.start..at {
      is_parted(earlier, at - 1, edits)
        or (latest_by_device.get(pictures[earlier].device) is some(latest) and earlier <= latest)
    }

    // The parts of `are_subjects`, for the pictures so far.
    invariant every leader in leaders { leaders[leader - occasion.start] == leader }
    invariant every i in occasion.start..at {
      has_one_device(i, leaders, occasion.start, pictures, edits)
    }

    invariant every i in occasion.start..at {
      follows_closely(i, leaders, occasion.start, pictures, edits)
    }

    invariant every i in occasion.start..at {
      misses_none(i, leaders, occasion.start, pictures, edits)
    }

    picture = pictures[at]
    if edits.is_split(:burst, at) { latest_by_device.clear() }
    follows = if at > occasion.start and edits.is_joined(:burst, at) {
      some(at - 1)
    } else if latest_by_device.get(picture.device) is some(latest)
        and picture.time - pictures[latest].time <= limit {
      some(latest)
    } else {
      none
    }

    leaders.push(if follows is some(earlier) { leaders[earlier - occasion.start] } else { at })
    latest_by_device[picture.device] = at
  }

  leaders
}

// The leaders are for the pictures from `start` on. No subject begins before that, crosses a split
// or ends inside a join.
pub spec fn obeys(leaders: [Size], start: Int, edits: Edits) -> Bool {
  (every i, leader in leaders { start <= leader <= start + i })
    and (every i, leader in leaders {
      every split in edits.splits { not leader < split.at <= start + i }
    })
    and every join in edits.joins {
      every i, leader in leaders {
        if join.level is :burst and start <= join.span.start <= start + i < join.span.end {
          leader == leaders[join.span.start - start]
        }
      }
    }
}

// What a subject is, for the pictures from `start` on. Its leader is one of its own pictures.
pub spec fn are_subjects(leaders: [Size], start: Int, pictures: [Picture], edits: Edits) -> Bool {
  0 <= start
    and start + leaders.size <= pictures.size
    and (every leader in leaders { leaders.get(leader - start) == leader })
    and (every at in start..start + leaders.size {
      has_one_device(at, leaders, start, pictures, edits)
    })
    and (every at in start..start + leaders.size {
      follows_closely(at, leaders, start, pictures, edits)
    })
    and (every at in start..start + leaders.size {
      misses_none(at, leaders, start, pictures, edits)
    })
}

// The picture is from the same device as the first of its subject, unless the owner joined them.
spec fn has_one_device(
  at: Int,
  leaders: [Size],
  start: Int,
  pictures: [Picture],
  edits: Edits,
) -> Bool {
  leader = leaders[at - start]
  pictures[at].device == pictures[leader].device or is_tied(leader, at, edits)
}

// The picture begins its subject, or is within ten seconds of an earlier one there from its device,
// or is joined to the picture before it.
spec fn follows_closely(
  at: Int,
  leaders: [Size],
  start: Int,
  pictures: [Picture],
  edits: Edits,
) -> Bool {
  leaders[at - start] == at or is_tied(at - 1, at, edits) or any earlier in start..at {
    leaders[earlier - start] == leaders[at - start]
      and pictures[earlier].device == pictures[at].device
      and pictures[at].time - pictures[earlier].time <= 10s
  }
}

// The picture shares a subject with all that its device took in the two seconds before, unless an
// edit comes between them.
spec fn misses_none(
  at: Int,
  leaders: [Size],
  start: Int,
  pictures: [Picture],
  edits: Edits,
) -> Bool {
  every earlier in start..at {
    if pictures[earlier].device == pictures[at].device
        and pictures[at].time - pictures[earlier].time <= 2s {
      leaders[earlier - start] == leaders[at - start]
        or is_parted(earlier, at, edits)
        or is_tied(earlier, at, edits)
    }
  }
}

spec fn is_parted(earlier: Int, later: Int, edits: Edits) -> Bool {
  any split in edits.splits { earlier < split.at <= later }
}

// A join of a burst has two or more of the pictures from `earlier` to `later`.
spec fn is_tied(earlier: Int, later: Int, edits: Edits) -> Bool {
  any join in edits.joins {
    join.level is :burst and max(join.span.start, earlier) < min(join.span.end - 1, later)
  }
}
