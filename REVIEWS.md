# Reviews

## 2027-01-09, after shots (df71111)
**No bug found.** Some gaps could still hurt, and are listed below for the owner.

### What was tried
All of it went through the built program.
- 6,000 random rolls with shots of one to three files, ties, mixed offsets, and splits, joins, clock
  lines, names and covers. Of those, 4,259 had edits that were accepted. Each file was listed and
  exported once, the list and the export agreed, no lone shot was a burst, and each burst had the
  ticket's cover. Shuffling the rows and the edits didn't change the list.
- 600 made-up lives with up to three moves. 598 got the right number of homes, and 502 had every
  picture rightly on or off a trip. The misses that were looked at are like those in 6 below.
- About 40 spellings of a time, odd names and titles, and 3,000 tables with separators, quotes and line
  breaks in their cells. None of those tables was misread, though five were refused. Also empty and
  cut tables, a folder for a file, a full disk, and the program's own output as its input.
- 50,000 pictures with one name, at one instant, all over the world, and with 20,000 edits or 5,000
  clock lines. Each took under a second, except as in 9 below.

### For the owner to decide
The likeliest to hurt come first. None of these runs gives a warning.
1. **A split can part a RAW file from its JPEG.** With D2.CR2 and D2.JPG, `split occasion D2.JPG`
   leaves D2.CR2 in the earlier album, where it may be the cover. The JPEG is the name that you see as
   a cover, so it's the one you'd write. README.md says to split at a shot's first file, but that can
   part its neighbor: D1.DNG, D1.HEIC, D2.DNG and D2.HEIC in one second are listed with both DNGs
   first, and `split occasion D2.DNG` parts D1's files. Should a split move to the edge of its shot?
2. **Some pairs are still a burst of two, with a cover that can't be sent.** This is just as the ticket
   asks. raw/D2.NEF and jpg/D2.JPG get the cover raw/D2.NEF. D3.NEF at `10:00:00.25` and D3.JPG at
   `10:00:00` get D3.NEF. D1.NEF and its sidecar D1.NEF.xmp get the sidecar. Should any be one shot?
3. **A split can take pictures off a trip.** Home is London. P1 is in Paris at 10:00, and D1 and D2
   have no location at 11:30 and 13:00. They're one occasion on a trip. After `split occasion D1`, or
   `split trip D1`, D1 and D2 are on no trip, and leave its folder. That follows from the rule for
   trips, but README.md says that a split "begins a new group at that picture". Should it make a trip?
4. **A guessed offset can lend the wrong city,** in a case that README.md's Limits don't name: a flight
   west. The phone is in Madrid at `07:00+02:00` and in Lisbon at `10:40+01:00`. A camera picture at
   `09:45`, before takeoff, borrows Lisbon and joins the trip, and the export offers that location for
   writing into the file. The two cases that Limits does name cut up occasions as it says.
5. **Pasting the export beside the table changes the next run.** With exiftool's headings, the pasted
   `lat` and `lon` count as the pictures' own, and are lent on: one that's 100 minutes from any real
   location then gets one. Writing them into the files would do the same. With the headings `file`,
   `lat` and `lon`, the table is refused for its repeated columns. And a blank line in the table has
   no row in the export, so the rows after it are pasted one line off.
6. **A learned home can be wrong.** One picture in London, 14 days in Rome and one more in London make
   Rome home, and London two trips. A long holiday in the new or the old city, close to a move, shifts
   its date by weeks. One home of 14 months was missed, with pictures there on 31 days, against 56
   days of holidays at the old one. Home lines are the way out.
7. **A wrong location can be read from a table that looks whole.** `GPSLongitudeRef` is ignored like any
   other column, so `74.0` with `W` is taken as east. A table cut short in its last cell, with `-74.00`
   cut to `-7`, gives a trip of 5,500 km.
8. **The export's names may not suit a disk.** A title of 300 letters is accepted, which is too long for
   a folder. Titles `Été` and `été` on one day get no ` (2)`, so a disk that ignores case would merge
   them. A file called ` a.jpg` is exported without its space, and `=1+1` as it is.
9. **A day of time-lapse is slow.** 50,000 pictures within 14 hours, half of them located, took 3
   seconds, and up to 14 when they were in more than one town. README.md says a tenth of a second.
10. **Two lone bursts at 10:00 and 15:50 are one occasion,** as NOTES.md allows.
11. **A guessed offset can part a shot, with no edit.** It took a table that no camera is likely to
    write, with all five files at `10:00:00`: A.JPG and C.JPG with `+09:00` and B.NEF and B.jpeg with
    none, from one device, and P.JPG with `Z` from another. B's files land in two occasions, and B.NEF
    is a cover. The ticket's rule that no file changes its occasion calls for that.

## 2027-01-09, a second look (8fe55fa)
**One bug found.** The gaps above still stand, and aren't repeated.

### Bug: a short visit to the old home puts off the date of a move
**Input.** Thirteen rows like `a,2022-08-01 12:00,phone,51.5074,-0.1278`, all at noon, with no edits:
- London (51.5074,-0.1278) on the 1st of each month from 2022-08 to 2022-12.
- Paris (48.8566,2.3522) on the 1st of each month from 2023-01 to 2023-06.
- A weekend back in London, on 2023-01-21 and 2023-01-22.

**The right answer** is that Paris is home from 2023-01-01, as it is without those last two rows, and
the weekend is a trip. NOTES.md says that a new home is "home from its first stay that isn't followed
by one at the old home that's over 3 days longer", and this one is a day longer. README.md lists
"short visits don't change the date of a move" as tested.

**What it did,** with `--show trips`, and no warning:

    Home 2022-08-01 to 2023-01-22 near 51.5074,-0.1278
    Home 2023-02-01 to 2023-06-01 near 48.8566,2.3522
    Trip 2023-01-01 near 48.8566,2.3522, 344 km from home, 1 picture, cover …

**It can be off by most of a year.** Take London weekly from 2022-01-02 to 2022-12-25, and Paris every
14 days from 2023-01-03 to 2024-12-31. Add twelve visits to London, 28 days apart from 2023-01-27, each
with a picture on four days running. The first stay in Paris lasts 14 days and the visit after it 3, so
the move is on 2023-01-03. The program says 2023-12-05, and lists 24 trips to Paris and none to London.
With visits of three days it's right.

Of 1,000 made-up moves with one to four visits of up to three days, 85 were dated 7 to 210 days later
than NOTES.md's rule, and none earlier. In 82 of those, pictures came every 14 or 30 days on average.
Gap 6 above is about long holidays, and doesn't cover this. In both examples London is seen on more
days during the disputed time, so README.md's looser "most months and days" could be read either way.

### What was tried
All of it went through the built program.
- 4,000 random rolls against a separate model of the rules for occasions, bursts and borrowed
  locations, with pauses on each limit, mixed offsets, the poles, the date line, and the years 1969 and
  9990. Every one agreed.
- About 50 more spellings of a time, and 30 odd edits, with `#`, escapes and huge shifts. Repeated
  options, closed input and output, a link to the table, and the table twice over.
- 50,000 pictures with 300 more columns, 50,000 devices, 5,000 homes or 75,000 edits, and a roll of a
  million. The slowest took under 4 seconds. Nothing panicked.

### For the owner to decide
None of these runs gives a warning.
1. **One file that's stamped in UTC cuts up a camera's occasion.** The phone has `10:00+02:00` and
   `11:00+02:00` in Paris, and a camera with no offset shoots every five minutes between them. Add a
   video from 12:22, written as `10:22Z`. The camera's 10:05 to 10:25 become a second occasion, listed
   after the first, and lose their location. A friend's picture from another zone does the same.
   README.md's Limits name neither. `clock +2:00` on that one video mends it.
2. **Two cameras of one model are one device,** if the column is exiftool's `Model`. A clock line for
   one then shifts the other's pictures too. A `device` column is the way out.
3. **The albums can get into the next table.** make_albums.py puts them where it's run, so a new scan of
   that folder has both ./D1.JPG and ./albums/…/D1.JPG. Each such pair is a burst of two. A backup
   folder would do the same. Should copies be one shot?
4. **A journey can hide in an occasion at home.** Nine pictures at home, and then seven at 25-minute
   steps to a town 220 km away, are one occasion at home, with no trip.
5. **The night that the clocks go back can put a camera out of order.** With the phone at `00:50+01:00`,
   `01:45+01:00` and `01:15+00:00`, a camera that was left alone has its 01:19 to 01:47 listed before
   its 00:55 to 01:15.
6. **Some columns can surprise.** One called `Name` wins over `SourceFile`, so the export may have no
   paths. `OffsetTimeOriginal` is ignored. `2024-05-04 10-05` is read as 10:00 with an offset of -05:00.
7. **`--albums --albums` is accepted,** though NOTES.md says that an option given twice is refused. It
   does no harm.
