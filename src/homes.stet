// Where home was in each period.
//
// Home is the area that the photographer keeps being seen in, not the one with the most pictures.
// Each sighting earns its area some credit, each move costs some, and the history of homes with the
// most credit wins. Nothing here uses the calendar.
import time
import ./areas
import ./places { Place, km }
import ./rolls { Fix }

const day = 24h

// A stay in one place earns two days' credit a day, so it takes about 15 weeks to pay for moving
// there and back.
const cost_of_moving = day * 120

// An area that's only seen for less than this was a holiday, unless the whole roll is short.
const shortest_residence = day * 21
const short_roll = day * 60

// If two stays differ by no more than this, either may have been the visit.
const long_weekend = day * 3

// A stay at the new home was a holiday if this much time at the old one was still to come.
const months_at_old_home = day * 56

// `first` is the picture at which it takes over, or the end of the roll if it never does.
pub data Home { place: Place, first: Size, source: Source }

// A learned home's `first` and `last` are the first and last pictures that were located there while
// it was home.
pub type Source = learned(last: Size) | named(since: time.Date?)

// In order of time. There are none if no area could be home.
pub fn find(fixes: [Fix]) -> List<Home> {
  sightings = possible_homes(fixes)
  arrivals = find_arrivals(sightings)
  var homes = List<Home>()
  for i, arrival in arrivals {
    period = sightings[arrival..arrivals.get(i + 1) else sightings.size]
    home = home_of(period.filter(seen => seen.area == period[0].area).map(seen => seen.fix))

    // A town on the edge of an area can fall into two of them.
    if edit homes.last() is some(previous) and previous.place.is_within(areas.radius, home.place) {
      previous.source = home.source
    } else {
      homes.push(home)
    }
  }

  homes
}

// A home lasts until the next one takes over, and the first also covers the time before it.
pub fn place_at(homes: [Home], picture: Size) -> Place? {
  claim (result is none) == homes.is_empty()
  claim every i, current in homes {
    if (i == 0 or current.first <= picture)
        and every later in homes[i + 1..] { picture < later.first } {
      result == current.place
    }
  }

  home = homes.last_where(each_home => each_home.first <= picture) else homes.first()
  home?.place
}

data Sighting { fix: Fix, area: Size }

fn possible_homes(fixes: [Fix]) -> List<Sighting> {
  sightings = sightings_of(fixes)
  if length_of(sightings) < short_roll { return sightings }

  by_area = sightings.group_by(sighting => sighting.area)
  sightings.filter(sighting => length_of(by_area[sighting.area]) >= shortest_residence)
}

// The neighborhoods that are seen on the most days become the areas' centers. If an outing did,
// the edge of its area could run through home, and halve its credit.
fn sightings_of(fixes: [Fix]) -> List<Sighting> {
  neighborhoods = fixes.group_by(fix => fix.place.cell(5 * km)).values()
  ranked = neighborhoods.sorted_by(seen => -one_a_day(seen).size).flat_map(seen => seen)
  area_of = areas.assign(ranked.map(fix => fix.place))
  List
    .filled_by(ranked.size, at => Sighting { fix: ranked[at], area: area_of[at] })
    .sorted_by(sighting => sighting.fix.at)
}

fn length_of(sightings: [Sighting]) -> Duration {
  if sightings.is_empty() {
    0s
  } else {
    sightings[sightings.size - 1].fix.time - sightings[0].fix.time
  }
}

// Counts both the months and the days on which an area is seen. The months let a picture at home
// every few weeks outweigh a holiday, and the days let home outweigh a place that's often visited.
fn credit(since_last_seen: Duration?) -> Duration {
  since = since_last_seen else day * 30
  min(since, day * 30) + min(since, day)
}

// The best history in which a sighting is at home: its credit, and its previous sighting at home.
data History { credit: Duration, previous: Size? }

// Returns the positions of the sightings that were at home, by Viterbi's algorithm.
fn best_history(sightings: [Sighting]) -> List<Size> {
  var histories = List<History>(), latest_by_area = Map<Size, Size>(), best: Size? = none
  for at, sighting in sightings {
    latest = latest_by_area.get(sighting.area)
    stayed = History { credit: latest.map(i => histories[i].credit) else 0s, previous: latest }
    moved = History {
      credit: (best.map(i => histories[i].credit) else 0s) - cost_of_moving,
      previous: best,
    }

    var history = if moved.credit > stayed.credit { moved } else { stayed }
    history.credit += credit(latest.map(i => sighting.fix.time - sightings[i].fix.time))

    if best is not some(leading) or history.credit > histories[leading].credit { best = at }
    histories.push(history)
    latest_by_area[sighting.area] = at
  }

  var path = List<Size>(), next = best
  while next is some(at) {
    path.push(at)
    next = histories[at].previous
  }

  path.reversed()
}

// The position of each home's first sighting. The best history says which places were home, but not
// since when: a first visit earns a month of credit, and visits back can outweigh sparse pictures.
fn find_arrivals(sightings: [Sighting]) -> List<Size> {
  var arrivals = List<Size>()
  for period in best_history(sightings).chunks_by(at => sightings[at].area) {
    (first, last) = (period[0], period[period.size - 1])
    arrivals.push(
      arrivals.last().map(previous => find_move(sightings, previous, first, last)) else first
    )
  }

  arrivals
}

// A run of sightings at one home, with none at the other. `first` is its first one's position.
data Stay { first: Size, start: Moment, end: Moment }

fn Stay.length(self) -> Duration { @end - @start }
fn Stay.outlasts(self, other: Duration) -> Bool { @length() - other > long_weekend }

// A stay at the new home, between the one before it at the old home and the next one back there.
data Turn { before: Stay, stay: Stay, back: Stay? }

// The turns from the sighting `first`, at the old home, to `last`, at the new one.
fn turns_between(sightings: [Sighting], first: Size, last: Size) -> List<Turn> {
  in_either = List
    .filled_by(last + 1 - first, i => Size(first + i))
    .filter(at => [sightings[first].area, sightings[last].area].has(sightings[at].area))
  stays = in_either.chunks_by(at => sightings[at].area).map(run => Stay {
    first: run[0],
    start: sightings[run[0]].fix.time,
    end: sightings[run[run.size - 1]].fix.time,
  })

  var turns = List<Turn>()
  for at in 1..stays.size by 2 {
    turns.push(Turn { before: stays[at - 1], stay: stays[at], back: stays.get(at + 1) })
  }

  turns
}

// Returns the sighting at which the new home begins, by the three tests in NOTES.md. The old home
// began at `previous`, and the best history has the new one from `favored` to `last`.
fn find_move(sightings: [Sighting], previous: Size, favored: Size, last: Size) -> Size {
  turns = turns_between(sightings, previous, last)
  after_holidays = turns[count_holidays(turns, favored)..]

  // The stay that has `favored` is no holiday, and leaves both homes long enough, so there's always
  // one that does. The best history only has a home that earns the cost of a move, and that takes
  // over 44 days at two days' credit a day, after 31 for the first sighting. If the old home began
  // with a move too, this test has already left it its 21 days.
  (old_start, new_end) = (sightings[previous].fix.time, sightings[last].fix.time)
  earliest = after_holidays.find_where(turn => turn.before.end - old_start >= shortest_residence)
    else panic("the favored stay leaves the old home long enough")
  latest = after_holidays.find_last_where(turn => new_end - turn.stay.start >= shortest_residence)
    else panic("the favored stay leaves the new home long enough")

  after_holidays[min(first_lasting(after_holidays, earliest), latest)].stay.first
}

// A stay was a holiday, and so were all before it, if months at the old home were still to come.
fn count_holidays(turns: [Turn], favored: Size) -> Size {
  var still_to_come = 0s
  for at, turn in reverse turns {
    // Visits can break up the months at the old home, so those stays add up, less the visits.
    // They don't past `favored`, or a summer there would undo a move that's years old.
    if turn.back is some(back) and back.first < favored and back.outlasts(turn.stay.length()) {
      still_to_come += back.length()
    }

    if still_to_come >= months_at_old_home { return at + 1 }
    still_to_come = max(still_to_come - turn.stay.length(), 0s)
  }

  0
}

// The first turn, from `earliest` on, after which no stay back outlasts the time at the new home.
fn first_lasting(turns: [Turn], earliest: Size) -> Size {
  var first = earliest
  for at in earliest..turns.size {
    // A stay back that rules out `first` rules out the turns since then too, as they began later.
    lasted = turns[at].stay.end - turns[first].stay.start
    if turns[at].back is some(back) and back.outlasts(lasted) { first = at + 1 }
  }

  first
}

// Takes one fix a day, so that a busy afternoon across town doesn't move the house.
fn home_of(fixes: [Fix]) -> Home {
  place = places.most_central(one_a_day(fixes).map(fix => fix.place)) else panic("a home has a fix")
  Home { place, first: fixes[0].at, source: :learned(fixes[fixes.size - 1].at) }
}

fn one_a_day(fixes: [Fix]) -> List<Fix> {
  var daily = List<Fix>()
  for fix in fixes {
    if daily.last() is not some(latest) or fix.time - latest.time >= day { daily.push(fix) }
  }

  daily
}
