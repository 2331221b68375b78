# Notes

## Open questions
SPEC.md is a brief, so these were decided without the owner.
- **Are the cameras' clocks right?** They're taken to show the local time. A camera that was left on
  home time abroad has to be corrected in the table, by giving its times their offset.
- **What is conflicting evidence?** Any picture, from any device, whose own location puts the
  photographer somewhere else at about that time. In doubt, a picture stays without a location.
- **What if a split falls inside a join?** They can't both stand, so the run is refused.

## Rules that must always hold
1. Every dated picture of mine is in exactly one occasion.
2. A burst is never partly in one occasion and partly in another, and an occasion is never partly
   in a trip.
3. My evening isn't cut in two just because it went past midnight.
4. A picture never borrows a location that another picture contradicts, and never loses its own.
5. My splits and joins always stand. If one can't, I'm told, and get no list that ignores it.
6. The picture that represents a group is one of that group's.

## Other rules
- A time without an offset takes that of the pictures around it. Where those differ, the clock is
  taken to have changed in the longest pause between them. Times are printed as they were written.
- Pictures with the same time are ordered by device and then by name.
