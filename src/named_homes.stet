// The homes that the owner has named. With any of these, none is learned from the pictures.
import time { Date }
import ./homes { Home }
import ./places { Place }
import ./rolls { Picture }

// `line` is where the owner wrote so.
pub data NamedHome { place: Place, since: Date?, line: Int }

// The undated home comes first, and the rest by date.
fn NamedHome.rank(self) -> Int { @since?.day_number() else Int.min_value() }

// The earlier line has the same date as the one that's refused, or neither has one.
pub data SameDate { earlier: NamedHome }

pub type NamedHomes { pub readonly by_date: List<NamedHome> }
  claim every j in 0..@by_date.size {
    every i in 0..j { comes_before(@by_date[i], @by_date[j]) }
  }

pub fn NamedHomes.empty() -> NamedHomes { NamedHomes { by_date: [] } }

pub fn NamedHomes.add(edit self, home: NamedHome) {
  claim succeeds
    == every other in old @by_date { comes_before(other, home) or comes_before(home, other) }
  claim if succeeds { is_permutation(@by_date, old @by_date + [home]) }

  at = @by_date.partition_point(other => other.rank() < home.rank())
  if @by_date.get(at) is some(earlier) and earlier.rank() == home.rank() {
    fail SameDate { earlier }
  }

  @by_date.insert(at, home)
}

// A clock can go back over midnight, so the pictures needn't be in order of their dates.
pub fn NamedHomes.in_roll(self, pictures: [Picture]) -> List<Home> {
  claim are_followed(self, pictures, result)

  @by_date.map(home => {
    midnight = home.since?.start_of_day()
    first =
      pictures.find_where(picture => midnight is not some(start) or picture.reading.local >= start)
    Home { place: home.place, first: first else pictures.size, source: :named(home.since) }
  })
}

spec fn comes_before(one: NamedHome, other: NamedHome) -> Bool {
  other.since is some(later)
    and (one.since is not some(earlier) or earlier.day_number() < later.day_number())
}

// The homes are just the named ones. At each picture, home is the latest that has taken over, or
// else the first.
pub spec fn are_followed(named: NamedHomes, pictures: [Picture], all_homes: [Home]) -> Bool {
  all_homes.size == named.by_date.size
    and (every i, home in named.by_date {
      all_homes[i].place == home.place and all_homes[i].source == :named(home.since)
    })
    and every at in 0..pictures.size {
      every i, home in named.by_date {
        if (i == 0 or has_taken_over(home, at, pictures)) and every j in i + 1..named.by_date.size {
          not has_taken_over(named.by_date[j], at, pictures)
        } {
          homes.place_at(all_homes, at) == home.place
        }
      }
    }
}

spec fn has_taken_over(home: NamedHome, at: Int, pictures: [Picture]) -> Bool {
  home.since is not some(date)
    or any k, picture in pictures { k <= at and picture.reading.local >= date.start_of_day() }
}
