# Notes

## Open questions
- **Does "followed by" a longer stay at the old home mean next, or at any later time?** Taken as next,
  two weekends of house hunting would be the move. Taken as any time, a long visit back years later
  would put it off. The program takes the middle way that's under "Other rules", and reads "months"
  as eight weeks.

## Rules that must always hold
1. Every dated picture of mine is in exactly one occasion.
2. A burst is never partly in one occasion and partly in another, and an occasion is never partly
   in a trip.
3. My evening isn't cut in two just because it went past midnight.
4. A picture never borrows a location that another picture contradicts, and never loses its own.
5. My splits and joins always stand. If one can't, I'm told, and get no list that ignores it.
6. The picture that represents a group is one of that group's.
7. A clock line moves just the pictures that it covers, once, by just its shift.
8. Every split and join still means the same pictures after I add a clock line, and still stands.
   A clock line that moves a split into a join is refused, since they can't both stand.
9. A home that I name is never overruled by the pictures.
10. The export has each of my table's pictures once, in its place, and two dated pictures share an
    album just when they share an occasion.
11. A title or cover that I give is on the group that holds its picture, or I'm told.
12. Names and covers never change the groups.
13. One shot alone is never listed as a burst.
14. Shots never move a file. Each is listed and exported once, in the occasion and the trip that it
    would have if it were a shot of its own. The one exception is that a split is at its shot's first
    file.
15. A location is never put in another hemisphere than the one that my table gives.
16. A split means the same whichever file of a shot I name.
17. Pasting the export beside my table never changes the list or the next export.

## Other rules
- Clocks are taken to show the local time, unless a clock line corrects them. Times are printed as
  they were written, or as they were corrected.
- A time without an offset takes that of the pictures around it by the clock, from any device. Where
  those differ, the clock is taken to have changed in the longest pause between them. No picture is
  listed as doubtful.
- A shifted picture counts as if the table had its corrected time with no offset, but keeps its label
  and its shot. So a neighbor without an offset keeps its clock time, but may take another offset than
  before.
- The order of the lines in the edits never matters.
- A split inside a join of the same or a smaller kind of group is refused.
- Conflicting evidence is any picture, from any device, whose own location puts the photographer
  somewhere else at about that time. In doubt, a picture stays without a location.
- A burst doesn't set the pace, so two lone bursts under six hours apart can share an occasion.
- Pictures with the same time are ordered by device and then by name, shorter names first.
- A row that can't be read stops the run. That includes a date without a time of day, an hour without
  minutes, with or without an offset, and a latitude without a longitude.
- A time in the year 0000, or with nothing but spaces, colons and dashes, is undated. A word such as
  "noon" is a row that can't be read. A location of 0,0 is no location.
- An option that's given twice is refused, so all the edits go in one file.
- Of several columns for one thing, the first that has a value counts, in README.md's order.
  Latitudes and longitudes go in pairs.
- If `lat` is paired with `GPSLongitude`, or `GPSLatitude` with `lon`, the GPS half still takes its Ref.
  Zero degrees aren't negative, even with a minus.
- A pasted export's headings are matched without regard to case or the spaces around them, but not by
  their other names, such as `latitude`. A row that's empty apart from a pasted export is a blank line.
- Pictures that share both a name and a second are told apart by `~2`, `~3` and so on after the time.
  A label that's another picture's own name is skipped.
- Control characters and direction marks in a name are printed as U+FFFD. An edit may have either.
- Only a picture's own location is lent, or counts toward home. Splits and joins don't affect either.
- There's one home at a time, so a second home is a trip. With any home line, none is learned.
- A dated home takes over at the first picture, in the corrected order, whose printed date is that day
  or later. It stays home even if a later picture's clock shows the day before.
- An area is the 25 km around a neighborhood. Those that are seen on the most days get theirs first.
- An area that's seen over less than 21 days can't be home, unless all the located pictures are within
  60 days. If no area can, the list says "Home unknown", and every located occasion is on a trip.
- A new home needs about eight monthly sightings, or four at either end of the roll. With fewer,
  they're listed as trips. It's home from its first stay that isn't followed by one at the old home
  that's over 3 days longer, unless that would leave either home under 21 days. The earliest home
  covers all before.
- A stay runs from its first picture to its last, with none at the other home between. If the new
  home is seen again after a short visit back, the next stay back is measured against all that time.
- A stay at the new home is a holiday, and so are all before it, if eight weeks at the old home follow.
  Stays there that are over 3 days longer than the visit before them add up, less the visits between.
  They stop counting where the months and days that are seen begin to favor the new home.
- An occasion's place is the most central of its pictures' locations, and decides whether it's away.
- A burst that's split or joined is so for every device that was shooting at the time.
- A join of bursts takes its pictures into the burst of its first one, even out of a burst that
  another device had begun, whose earlier frames stay behind.
- A name or cover line is refused just the same whatever `--show` leaves out. A listed burst is one of
  two or more shots, so `cover burst` is refused for a lone shot's file.
- The space that can't begin or end a title is the ordinary one, U+0020. A direction mark isn't a
  control character, so a title may have one. The list prints it as U+FFFD, and the export keeps it.
- The list doesn't escape a double quote inside a title.
- A name is read without the spaces around it, so the export has none either.
- In the export, a line break is a line feed or a carriage return.
- A shot's files have the same time to its last digit, however it's spelled. So `.5` is `.50`
  and `Z` is `+00:00`, but a time without an offset is never the same as one that has one.
- A clock line neither makes a shot nor parts one, since shots go by the times in the table.
- A join of one shot's files is accepted, as one of a single picture is, and lists no burst.
- A split that parts another shot's files stands. Each part counts as a shot where it lands, and a cover
  that falls on it is picked from the shot's files in that burst, or for a lone part, in that occasion.
- Rows with the same name, device and time are one shot, so a split at any of them is at the first.
- A cover that I choose is just that file, even a RAW file that has a JPEG.
