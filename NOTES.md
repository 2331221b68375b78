# Notes

## Rules that must always hold
1. Every dated picture of mine is in exactly one occasion.
2. A burst is never partly in one occasion and partly in another, and an occasion is never partly
   in a trip.
3. My evening isn't cut in two just because it went past midnight.
4. A picture never borrows a location that another picture contradicts, and never loses its own.
5. A location is never put in another hemisphere than the one that my table gives.
6. My splits and joins always stand, and mean the same pictures after I add a clock line. If one
   can't stand, as when a clock line moves a split into a join, I'm told, and get no list that
   ignores it.
7. A clock line moves just the pictures that it covers, once, by just its shift.
8. A home that I name is never overruled by the pictures.
9. The picture that represents a group is one of that group's.
10. A title or cover that I give is on the group that holds its picture, or I'm told. It never
    changes the groups.
11. One shot alone is never listed as a burst.
12. A split is at its shot's first file, whichever file I name. Apart from that, shots never move a
    file: each is listed and exported once, in the occasion and the trip that it would have if it
    were a shot of its own.
13. The export has each of my table's pictures once, in its place, and two dated pictures share an
    album just when they share an occasion.
14. Pasting the export beside my table never changes the list or the next export.

## Other rules
These are the rules that neither SPEC.md nor README.md gives.

### Options and the table
- An option with a value is refused if it's given twice, so all the edits go in one file.
- A row that can't be read stops the run. That includes a word such as "noon" for a time, a date
  without a time of day, an hour with an offset but no minutes, and a latitude without a longitude.
- A time in the year 0000, or with nothing but spaces, colons and dashes, is undated. A location of
  0,0 is no location.
- Of several columns for one thing, the first that has a value counts, in README.md's order.
  Latitudes and longitudes go in pairs. If `lat` is paired with `GPSLongitude`, or `GPSLatitude` with
  `lon`, the GPS half still takes its Ref. Zero degrees aren't negative, even with a minus.
- A pasted export's headings are matched without regard to case or the spaces around them, but not by
  their other names, such as `latitude`. A row that's empty apart from a pasted export is a blank line.

### Times
- Clocks are taken to show the local time, and times are printed as they were written or corrected.
- A time without an offset takes that of its neighbors from any device. Where those differ, the clock
  is taken to have changed in the longest pause between them. A clock line drops offsets, so a
  neighbor that it doesn't shift may take another offset than before.
- Pictures with the same time are ordered by device and then by name, shorter names first.

### Names and titles
- A name is read without the spaces around it, so the export has none either.
- Pictures that share both a name and a second are told apart by `~2`, `~3` and so on after the time.
  A label that's another picture's own name is skipped.
- The list prints control characters and direction marks as U+FFFD, and an edit may name a picture
  either way. It doesn't escape a double quote inside a title.
- The space that can't begin or end a title is the ordinary one, U+0020. A direction mark isn't a
  control character, so a title may have one.
- A name or cover line is refused just the same whatever `--show` leaves out.
- In the export, a line break is a line feed or a carriage return.

### Shots and bursts
- A shot's files have the same time to its last digit, however it's spelled. So `.5` is `.50` and `Z`
  is `+00:00`, but a time without an offset is never the same as one that has one. Rows with the same
  name, device and time are one shot too.
- If a split parts a shot's files, each part counts as a shot where it lands. A cover that falls on a
  part is picked from the shot's files in that burst, or for a lone part, in that occasion.
- A burst that's split or joined is so for every device that was shooting at the time. A join takes
  its pictures into the burst of its first one, even out of a burst that another device had begun,
  whose earlier frames stay behind. A join of just one shot's files is accepted, and makes no burst.

### Places and homes
- Only a picture's own location is lent, or counts toward home. Splits and joins don't affect either.
- An occasion's place is the most central of its pictures' locations, and decides whether it's away.
- There's one home at a time, so a second home is a trip. The earliest covers all before it.
- A dated home takes over in the corrected order of the pictures, and stays home even if a later
  picture's clock shows the day before.
- An area is the 25 km around a neighborhood, and those that are seen on the most days get theirs
  first. One that's seen over less than 21 days can't be home, unless all the located pictures are
  within 60 days. If no area can, the list says "Home unknown".
- A new home needs about eight monthly sightings, or four at either end of the roll. With fewer,
  they're listed as trips.
- A stay runs from its first picture to its last, with none at the other home between. A move dates
  from the first stay at the new home that passes these three tests, or if none does, from the last
  that passes the first two.
  1. **It isn't a holiday.** A stay is one, and so are all before it, if eight weeks at the old home
     follow. Stays there that are over 3 days longer than the visit before them add up, less the
     visits between. They stop counting where the months and days that are seen begin to favor the
     new home.
  2. **It leaves each home at least 21 days.**
  3. **It lasts.** No later stay at the old home is over 3 days longer than the new home would have
     lasted by then, from this stay's first picture to the last one there before that stay back.
