// How often the photographer shoots, and how long a pause has to be to count as a break.
// This module sees only the pauses between pictures, so it can't know when midnight is.

// A pause up to this long may be inside a burst, so it says nothing about the pace.
const longest_burst_pause = 10s

// A pause this long always ends an occasion.
pub const rest = 6h

// The pace is measured over this many pauses on each side.
const neighbors = 10

// Whether `pauses[at]` is long enough to end an occasion.
pub fn is_break(pauses: [Duration], at: Size) -> Bool {
  require at < pauses.size
  claim if pauses[at] < 1h { not result }
  claim if pauses[at] >= 6h { result }

  pause = pauses[at]
  pause >= rest or (pause >= 1h and pause >= local_pace(pauses, at) * 12)
}

// Doesn't look past a rest, so that a busy wedding doesn't set the pace for next day's quiet walk.
fn local_pace(pauses: [Duration], at: Size) -> Duration {
  var sample: List<Duration> = [pauses[at]]
  for step in [-1, 1] {
    full = sample.size + neighbors
    var next = at + step
    while sample.size < full and pauses.get(next) is some(pause) and pause < rest {
      if pause > longest_burst_pause { sample.push(pause) }
      next += step
    }
  }

  median(sample)
}

// The longest pause inside a burst, in an occasion with these pauses. Eight seconds is a retake on
// a slow walk, and a new subject at a race.
pub fn burst_limit(pauses: [Duration]) -> Duration {
  claim 2s <= result <= 10s

  sample = pauses.filter(pause => pause > longest_burst_pause)
  if sample.is_empty() { return longest_burst_pause }
  (median(sample) / 10).clamp(2s, longest_burst_pause)
}

// Of two in the middle, this is the shorter.
fn median(take pauses: List<Duration>) -> Duration {
  require not pauses.is_empty()

  pauses.sort()
  pauses[(pauses.size - 1) / 2]
}

test "the same pause is a break at a fast pace, and not at a slow one" {
  expect is_break([1m, 2m, 90m, 1m], 2)
  expect not is_break([20m, 10m, 90m, 30m], 2)
}

test "a break is twelve times the pace" {
  expect is_break([10m, 2h, 10m], 1)
  expect not is_break([10m, 2h - 1s, 10m], 1)
}

test "bursts don't quicken the pace" { expect not is_break([1s, 1s, 1s, 30m, 2h, 10s, 1s], 4) }

test "another day's pace doesn't count" {
  expect not is_break([1m, 1m, 1m, 1m, 6h, 2h, 90m, 20h, 1m, 1m], 5)
}

test "only the nearest pauses count" {
  expect not is_break(List.filled(50, 1m) + List.filled(6, 30m) + [2h], 56)
}

test "ten pauses count, on either side" {
  is_after = each(false, true)
  for (nearest_first, breaks) in [
    (List.filled(5, 1m) + List.filled(5, 30m) + List.filled(5, 1m), false),
    (List.filled(4, 30m) + List.filled(6, 1m) + List.filled(5, 30m), true),
  ] {
    pauses = [2h] + nearest_first
    expect breaks == if is_after { is_break(pauses, 0) } else { is_break(pauses.reversed(), 15) }
  }
}

test "an hour is enough at a fast pace, even with one pause to go by" {
  expect is_break([1m, 1h], 1)
}
