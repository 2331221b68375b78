# Reviews

## 2027-01-09, after shots (df71111)
**No bug found.** Some gaps could still hurt, and are listed below for the owner.

### What was tried
All of it went through the built program.
- 6,000 random rolls with shots of one to three files, ties, mixed offsets, and splits, joins, clock
  lines, names and covers. Of those, 4,259 had edits that were accepted. Each file was listed and
  exported once, the list and the export agreed, no lone shot was a burst, and each burst had the
  ticket's cover. Shuffling the rows and the edits didn't change the list.
- 600 made-up lives with up to three moves. 598 got the right number of homes, and 502 had every
  picture rightly on or off a trip. The misses that were looked at are like those in 6 below.
- About 40 spellings of a time, odd names and titles, and 3,000 tables with separators, quotes and line
  breaks in their cells. None of those tables was misread, though five were refused. Also empty and
  cut tables, a folder for a file, a full disk, and the program's own output as its input.
- 50,000 pictures with one name, at one instant, all over the world, and with 20,000 edits or 5,000
  clock lines. Each took under a second, except as in 9 below.

### For the owner to decide
The likeliest to hurt come first. None of these runs gives a warning.
1. **A split can part a RAW file from its JPEG.** With D2.CR2 and D2.JPG, `split occasion D2.JPG`
   leaves D2.CR2 in the earlier album, where it may be the cover. The JPEG is the name that you see as
   a cover, so it's the one you'd write. README.md says to split at a shot's first file, but that can
   part its neighbor: D1.DNG, D1.HEIC, D2.DNG and D2.HEIC in one second are listed with both DNGs
   first, and `split occasion D2.DNG` parts D1's files. Should a split move to the edge of its shot?
2. **Some pairs are still a burst of two, with a cover that can't be sent.** This is just as the ticket
   asks. raw/D2.NEF and jpg/D2.JPG get the cover raw/D2.NEF. D3.NEF at `10:00:00.25` and D3.JPG at
   `10:00:00` get D3.NEF. D1.NEF and its sidecar D1.NEF.xmp get the sidecar. Should any be one shot?
3. **A split can take pictures off a trip.** Home is London. P1 is in Paris at 10:00, and D1 and D2
   have no location at 11:30 and 13:00. They're one occasion on a trip. After `split occasion D1`, or
   `split trip D1`, D1 and D2 are on no trip, and leave its folder. That follows from the rule for
   trips, but README.md says that a split "begins a new group at that picture". Should it make a trip?
4. **A guessed offset can lend the wrong city,** in a case that README.md's Limits don't name: a flight
   west. The phone is in Madrid at `07:00+02:00` and in Lisbon at `10:40+01:00`. A camera picture at
   `09:45`, before takeoff, borrows Lisbon and joins the trip, and the export offers that location for
   writing into the file. The two cases that Limits does name cut up occasions as it says.
5. **Pasting the export beside the table changes the next run.** With exiftool's headings, the pasted
   `lat` and `lon` count as the pictures' own, and are lent on: one that's 100 minutes from any real
   location then gets one. Writing them into the files would do the same. With the headings `file`,
   `lat` and `lon`, the table is refused for its repeated columns. And a blank line in the table has
   no row in the export, so the rows after it are pasted one line off.
6. **A learned home can be wrong.** One picture in London, 14 days in Rome and one more in London make
   Rome home, and London two trips. A long holiday in the new or the old city, close to a move, shifts
   its date by weeks. One home of 14 months was missed, with pictures there on 31 days, against 56
   days of holidays at the old one. Home lines are the way out.
7. **A wrong location can be read from a table that looks whole.** `GPSLongitudeRef` is ignored like any
   other column, so `74.0` with `W` is taken as east. A table cut short in its last cell, with `-74.00`
   cut to `-7`, gives a trip of 5,500 km.
8. **The export's names may not suit a disk.** A title of 300 letters is accepted, which is too long for
   a folder. Titles `Été` and `été` on one day get no ` (2)`, so a disk that ignores case would merge
   them. A file called ` a.jpg` is exported without its space, and `=1+1` as it is.
9. **A day of time-lapse is slow.** 50,000 pictures within 14 hours, half of them located, took 3
   seconds, and up to 14 when they were in more than one town. README.md says a tenth of a second.
10. **Two lone bursts at 10:00 and 15:50 are one occasion,** as NOTES.md allows.
11. **A guessed offset can part a shot, with no edit.** It took a table that no camera is likely to
    write, with all five files at `10:00:00`: A.JPG and C.JPG with `+09:00` and B.NEF and B.jpeg with
    none, from one device, and P.JPG with `Z` from another. B's files land in two occasions, and B.NEF
    is a cover. The ticket's rule that no file changes its occasion calls for that.
