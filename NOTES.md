# Notes

## Open questions
SPEC.md is a brief, so these were decided without the owner.
- **Are the cameras' clocks right?** They're taken to show the local time. If one was left on home
  time abroad, or the phone's times were exported in UTC, the table has to give every time its offset.
  Otherwise pictures land in the wrong occasion, and can borrow the location of the wrong hour, with
  no warning. The alternative is an option that gives a device's offset for a period.
- **Which zone is a time without an offset in, when the clocks around it disagree?** That of its
  neighbors by the clock, from any device. On a day that comes twice, or beside a camera that writes
  its home offset, that can cut up an occasion. The alternative is to list such pictures as doubtful.
- **What is conflicting evidence?** Any picture, from any device, whose own location puts the
  photographer somewhere else at about that time. In doubt, a picture stays without a location.
- **Is a second home a trip?** Yes: there's one home at a time, and it's where the pictures say. A
  cottage that's photographed more often than the house is taken for home. So is a holiday, in
  a roll of under 60 days that has few days at home. The alternative is to let the owner name a home.
- **Should a join of bursts take the whole of each burst?** It takes its pictures into the burst of
  its first one, even out of a burst that another device had begun, whose earlier frames stay behind.
- **Are two runs of bursts, hours apart, one occasion?** Yes, under six hours, if neither has a pause
  of over 10 seconds and there's no move, since there's no pace to go by. The alternative is an hour.
- **What if a split falls inside a join?** They can't both stand, so the run is refused.

## Rules that must always hold
1. Every dated picture of mine is in exactly one occasion.
2. A burst is never partly in one occasion and partly in another, and an occasion is never partly
   in a trip.
3. My evening isn't cut in two just because it went past midnight.
4. A picture never borrows a location that another picture contradicts, and never loses its own.
5. My splits and joins always stand. If one can't, I'm told, and get no list that ignores it.
6. The picture that represents a group is one of that group's.

## Other rules
- A time without an offset takes that of the pictures around it. Where those differ, the clock is
  taken to have changed in the longest pause between them. Times are printed as they were written.
- Pictures with the same time are ordered by device and then by name, shorter names first.
- A row that can't be read stops the run. That includes a date without a time of day, and a latitude
  without a longitude.
- A time in the year 0000, or with nothing but spaces, colons and dashes, is undated. A word such as
  "noon" is a row that can't be read. A location of 0,0 is no location.
- An option that's given twice is refused, so all the edits go in one file.
- Of several columns for one thing, the first that has a value counts, in README.md's order.
  Latitudes and longitudes go in pairs.
- Pictures that share both a name and a second are told apart by `~2`, `~3` and so on after the time.
  A label that's another picture's own name is skipped.
- Control characters and direction marks in a name are printed as U+FFFD. An edit may have either.
- Only a picture's own location is lent, or counts toward home. Splits and joins don't affect either.
- An area is the 25 km around a neighborhood. Those that are seen on the most days get theirs first.
- An area that's seen over less than 21 days can't be home, unless all the located pictures are within
  60 days. If no area can, the list says "Home unknown", and every located occasion is on a trip.
- A new home needs about eight monthly sightings, or four at either end of the roll. With fewer,
  they're listed as trips. It's home from its first stay that isn't followed by one at the old home
  that's over 3 days longer, unless that would leave it under 21 days. The earliest home covers all
  before.
- An occasion's place is the most central of its pictures' locations, and decides whether it's away.
- A burst that's split or joined is so for every device that was shooting at the time.
