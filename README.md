# Outings

Outings suggests albums for years of pictures from a phone and cameras. You give it a table of when
each picture was taken, on which device, and sometimes where. It works out where you lived, and lists
your trips, your occasions, such as a party or a walk, and your bursts of quick shots, each with a
cover picture. You can correct and name the groups, and export them for a script that makes folders.

It never opens the pictures, and it writes no files. An ordinary roll of fifty thousand pictures takes
about a tenth of a second.

## Running it
Run `stet build` in this folder, which writes the program to tmp/main. Then give it a table. This one
comes with the project:

    $ head -3 examples/roll.csv
    file,time,device,lat,lon
    IMG_101.HEIC,2023-12-31 23:40:00,phone,51.5074,-0.1278
    DSC_001.NEF,2024:01:01 00:00:05,reflex,,

    $ tmp/main examples/roll.csv
    Home 2023-12-31 to 2024-05-06 near 51.5074,-0.1278
    Occasion 2023-12-31 23:40 to 2024-01-01 00:00 near 51.5074,-0.1278, 4 pictures, cover DSC_002.NEF
      23:40:00 IMG_101.HEIC (phone) at 51.5074,-0.1278
      Burst 00:00:05, 3 pictures, cover DSC_002.NEF
        00:00:05 DSC_001.NEF (reflex) near 51.5074,-0.1278, from IMG_101.HEIC
        00:00:06 DSC_002.NEF (reflex) near 51.5074,-0.1278, from IMG_101.HEIC
        00:00:07 DSC_003.NEF (reflex) near 51.5074,-0.1278, from IMG_101.HEIC
    Trip 2024-05-04 to 2024-05-05 near 48.8606,2.3376, 343 km from home, 5 pictures, cover P001.JPG
      Occasion 2024-05-04 10:00 to 10:21 near 48.8584,2.2945, 3 pictures, cover P001.JPG
        10:00:00 IMG_102.HEIC (phone) at 48.8584,2.2945
        10:20:00 P001.JPG (compact) near 48.8584,2.2945, from IMG_102.HEIC
        10:21:00 P002.JPG (compact) near 48.8584,2.2945, from IMG_102.HEIC
      Occasion 2024-05-04 20:00, 1 picture, cover P003.JPG
        20:00:00 P003.JPG (compact)
      Occasion 2024-05-05 11:00 near 48.8606,2.3376, 1 picture, cover IMG_103.HEIC
        11:00:00 IMG_103.HEIC (phone) at 48.8606,2.3376
    Occasion 2024-05-06 08:00 near 51.5074,-0.1278, 1 picture, cover IMG_104.HEIC
      08:00:00 IMG_104.HEIC (phone) at 51.5074,-0.1278
    Undated, 1 picture
      scan.tif

A location after "at" is the picture's own, and one after "near" is borrowed from the picture that's
named. For your own pictures, make a table like that one. It may have exiftool's headings instead.

- `--show trips`, `--show occasions` and `--show bursts` give shorter lists.
- `--edits FILE` applies your splits, joins, clock corrections, homes, titles and covers.
- `--albums` prints a table of each picture's album in place of the list.

Without a file, it reads standard input. It exits with 1 for a mistake in the table or the edits, 2 for
a wrong option or a file that can't be read, and 3 if the output was lost.

## What's proved and what's only tested
These rules are proved for any table and edits that can be read, in a run that doesn't crash:
- Every dated picture is in exactly one occasion. No burst crosses an occasion's edge, and no occasion
  crosses a trip's.
- Consecutive pictures under half an hour apart share an occasion, even across midnight, unless you
  split them.
- A picture only borrows a location if it has none, and if no other picture conflicts with it.
- Your splits and joins stand, unless they contradict each other, and then they're refused.
- A clock line moves just the pictures that it covers, and a home that you name is never overruled.
- A group's cover is one of its own pictures.
- The export has one row for each picture, and two dated pictures share an album just when they share
  an occasion.

Reading the table and the edits, printing the result and measuring distances are only tested. So are
the program's judgments: which longer pauses end an occasion, where home was, which picture makes the
best cover, and which zone a time without an offset is in. The proofs take that guess at the zone as
right. The program has been tried on a made-up life of over 50,000 pictures, but not on a real camera
roll.

The rest of this page is the fine print. [Limits](#limits) says what can go wrong and what to do about
it, and [the last two sections](#the-proofs-in-detail) say just what each proof and test covers.

## The table
The table is CSV in UTF-8, with a header and rows in any order. Other columns are ignored.

| Column | Also called | Holds |
|-|-|-|
| `file` | name, SourceFile, FileName | The picture's name. One that's shared is shown as `NAME@2024-05-04T10:30:00`. |
| `time` | SubSecDateTimeOriginal, DateTimeOriginal | `2024-05-04 10:30:00` or `2024:05:04 10:30:00`, perhaps with a fraction and an offset such as `+02:00`. The seconds may be left out, but not the minutes. Blank if it's undated. |
| `device` | Model | Optional. |
| `lat`, `lon` | latitude, GPSLatitude; lng, longitude, GPSLongitude | Optional, in signed decimal degrees. |
| `GPSLatitudeRef`, `GPSLongitudeRef` | | Optional. N, S, North or South, and E, W, East or West, in either case. |

A lone `-` counts as blank, except as a file's name.

The two Ref columns apply just to `GPSLatitude` and `GPSLongitude`. South and west make the degrees
negative, whether or not they have a minus already, and a blank leaves the sign as written. North or
east beside negative degrees is refused, and so is any other word. Both cells are ignored if the row
has no location, or takes it from other columns.

## Shots
A shot is the files from one press of the shutter, such as D1.NEF and D1.JPG. Files are one shot if
they have the same device, the same time in the table, with any fraction and offset, and exactly the
same name apart from its extension. That's the last dot and what follows it, if that has no `/`. So
raw/D1.NEF and jpg/D1.JPG are two shots. A shot may have one file, two or more.

- A burst needs two shots or more. A lone shot's files are listed as plain pictures, and a
  `cover burst` line for one of them is refused.
- A cover that falls on a shot is its first file that ends in `.jpg`, `.jpeg` or `.heic`, in either
  case, or else its first file. One that you choose is just the file that you name.
- Counts such as `6 pictures` count files, and every file has its own line and its own row.
- A split that names any file of a shot is a split at that shot's first file in the list, also in
  deciding whether it's inside a join. A join means just the files that it names.

## Splits and joins
Keep your edits in a file, one on each line and in any order, and pass it on every run:

    $ tmp/main examples/roll.csv --edits examples/edits.txt --show bursts
    Home 2023-12-31 to 2024-05-06 near 51.5074,-0.1278
    Occasion 2023-12-31 23:40 to 2024-01-01 00:00 near 51.5074,-0.1278, 4 pictures, cover DSC_002.NEF
      Burst 00:00:05, 2 pictures, cover DSC_002.NEF
    Trip 2024-05-04 to 2024-05-05 near 48.8606,2.3376, 343 km from home, 5 pictures, cover P002.JPG
      Occasion 2024-05-04 10:00 to 20:00 near 48.8584,2.2945, 4 pictures, cover P002.JPG
      Occasion 2024-05-05 11:00 near 48.8606,2.3376, 1 picture, cover IMG_103.HEIC
    Occasion 2024-05-06 08:00 near 51.5074,-0.1278, 1 picture, cover IMG_104.HEIC
    Undated, 1 picture

- `split GROUP PICTURE` begins a new group at that picture's shot, and new smaller groups with it.
- `join GROUP PICTURE PICTURE` puts both, and all the pictures between them, in one group. Joining a
  trip makes one, even at home.

GROUP is `trip`, `occasion` or `burst`. Quote a name as in a shell, and begin a comment with `#`. A
split inside a join of the same or a smaller kind of group is refused, and so is a name that doesn't
mean exactly one dated picture.

## Correcting a clock
If a camera was left on home time, or was just wrong, add a line to the edits:

    clock +9:00 DSC_100.NEF DSC_480.NEF

It shifts every picture of their device whose clock time in the table is between those two pictures'
times, inclusive. They may come in either order, or be the same picture. Pictures without a device
count as one device. The shift is a sign, any number of hours, `:MM` and perhaps `:SS`.

A shifted picture is grouped, located and printed as if the table had the corrected time with no
offset, even if its row had one. Its shot and its label keep the table's time, so your splits and joins
still mean the same pictures, and they apply to the corrected order. A clock line is refused if its
pictures are from different devices, if another covers one of the same pictures, or if a time would
leave the years 0001 to 9999. If it moves a split into a join, the run is refused too.

## Naming your home
If the wrong place is taken for home, name yours in the edits. Then none is learned from the pictures.

    home 51.5,-0.12
    home 48.86,2.35 2024-06-01

A dated home takes over at the first picture whose printed date is that day or later. The undated
home, or else the earliest, covers all before. An occasion or a trip is measured from the home at its
last picture. The list begins with all your homes, even those that no picture falls in. Two homes with
the same date are refused, and so are two without one, and a place of 0,0.

## Names and covers
These go in the edits too. Each is for the group that holds its picture, after all your clock lines,
homes, splits and joins, and neither changes the groups.

    name trip P001.JPG "Paris with Ann"
    cover occasion P003.JPG

- `name GROUP PICTURE TITLE` names a trip or an occasion. The list then says
  `Trip "Paris with Ann" 2024-05-04 to …`. A title can't be empty, begin or end with a space, or have
  `/`, `\` or a control character.
- `cover GROUP PICTURE` makes that picture the cover of its trip, occasion or burst. It passes up to a
  larger group that takes its cover from this one, and never down to a smaller one.

A line is refused if it asks for a trip or a listed burst and its picture is in none. So are two name
lines for one group, or two cover lines, even if they agree.

## The export
`--albums` prints CSV in place of the list, and can't be used with `--show`. It has one row for each
picture, in the table's own order, so you can paste it beside the table. That doesn't change the next
run: wherever the export's six headings stand side by side in their order, those columns are ignored.
A blank line in the table has no row in the export, so take those out if the rows are to line up.

    $ tmp/main examples/roll.csv --albums
    file,album,burst,cover,lat,lon
    IMG_101.HEIC,2023-12-31 2340,,,,
    DSC_001.NEF,2023-12-31 2340,1,,51.5074,-0.1278
    DSC_002.NEF,2023-12-31 2340,1,occasion burst,51.5074,-0.1278
    DSC_003.NEF,2023-12-31 2340,1,,51.5074,-0.1278
    IMG_102.HEIC,2024-05-04 Trip/2024-05-04 1000,,,,
    P001.JPG,2024-05-04 Trip/2024-05-04 1000,,trip occasion,48.8584,2.2945
    P002.JPG,2024-05-04 Trip/2024-05-04 1000,,,48.8584,2.2945
    P003.JPG,2024-05-04 Trip/2024-05-04 2000,,occasion,,
    IMG_103.HEIC,2024-05-04 Trip/2024-05-05 1100,,occasion,,
    IMG_104.HEIC,2024-05-06 0800,,occasion,,
    scan.tif,Undated,,,,

| Column | Holds |
|-|-|
| `file` | The name as it was read, never a label. |
| `album` | The occasion's folder, inside its trip's if it's on one, or `Undated`. |
| `burst` | The number of the picture's burst among those that its occasion lists, from 1. Blank for a lone shot. |
| `cover` | Those of `trip`, `occasion` and `burst` that it's the cover of. |
| `lat`, `lon` | A borrowed location, for you to write into the file. Blank for a picture's own. |

A folder's name is its first picture's date and its title. Without a title, a trip has `Trip`, and an
occasion has that picture's hour and minute. If an earlier folder beside it has the name, ignoring the
case of A to Z, it gets the first of ` (2)`, ` (3)` and so on that's free.

A cell is quoted just when it has a comma, a double quote or a line break. No character is replaced,
so a spreadsheet may take a name that begins with `=` for a formula. Import that column as text.

### From the export to folders
Save this as make_albums.py. It copies each picture into a new folder called albums, and leaves the
originals alone. Two files with one name in one album both arrive, the second as `2-NAME`.

```python
import csv, pathlib, shutil

top = pathlib.Path("albums")
top.mkdir()  # Stops if it's there already, so that old and new albums don't mix.
with open("albums.csv", newline="", encoding="utf-8") as export:
    for row in csv.DictReader(export):
        picture, folder = pathlib.Path(row["file"]), top / row["album"]
        folder.mkdir(parents=True, exist_ok=True)
        copy, number = folder / picture.name, 1
        while copy.exists():
            number += 1
            copy = folder / f"{number}-{picture.name}"
        shutil.copy2(picture, copy)
```

The table's `file` column has to hold paths that lead to the pictures from where you run it, as
exiftool's SourceFile does.

    tmp/main roll.csv --edits edits.txt --albums > albums.csv && python3 make_albums.py

## How it decides
- **An occasion** ends at a pause of twelve times the local pace, which is the median of the nearby
  pauses outside bursts. That takes at least an hour, and six hours always do. Half an hour is enough
  after a move of over 25 km. Bursts don't set the pace, so two lone bursts under six hours apart can
  share an occasion.
- **A burst** is two or more of one device's shots that are at most a tenth of the occasion's pace
  apart. That limit is kept between 2 and 10 seconds.
- **A location** is borrowed from the nearest located picture within an hour. It's not borrowed if any
  picture within two hours is over 5 km from there, or if one within a day is beyond an airliner's
  reach. For a time without an offset, the two hours also count by the clocks as they're written.
- **Home**, unless you name it, is the area that's seen in the most months and days, however many
  pictures are taken elsewhere. About 15 weeks in one other place count as a move, or 7 at either end
  of the roll.
- **A move** dates from the first stay at the new home that lasts, however sparse the pictures. Earlier
  holidays there stay trips if about two months at the old home come after them, or a clearly longer
  stay there. A stay is only as long as its pictures show, so lone pictures from each town in turn are
  taken for life at the new home. [NOTES.md](NOTES.md) has the exact rule.
- **A trip** is a run of occasions over 50 km from the home of that time, with any unlocated ones
  between them. It ends at an occasion at home, or after 3 days without a located one (10 days, if
  it's over 500 km away).
- **A cover**, unless you choose it, is from the middle shot of a burst, in the order of the shots'
  first files. An occasion takes that of its burst or lone shot with the most shots, and a trip takes
  that of its occasion with the most bursts and lone shots.

## Limits
The program gives no warning in any of these cases.

### Homes and trips
- **A learned home can be wrong.** Frequent weekends in a town that you later move to can date the move
  years early, and a place that's photographed more often than home can replace it. Home lines settle
  both.
- **A split can drop a part with no location off its trip.** Put it back with `join trip`.
- **A steady journey can hide in an occasion at home,** if you keep shooting on the way. Split the
  occasion where you set out.

### Times without an offset
A time without an offset takes that of its neighbors by the clock. Where that guess is wrong, an
occasion can be cut up or out of order, and a picture can borrow the wrong location. The sure way out
is to write the offsets into those rows of the table, since a clock line can't give a picture an
offset. Joins and splits can mend the groups, but not the borrowed locations. Look for these cases:
- **A day can come twice,** as after a flight east over the date line.
- **A camera may write its home offset** while you're abroad, which its neighbors then take. Give its
  pictures from that trip a clock line, which drops the offset. Use `+0:00` if its clock showed the
  local time, and the difference, such as `+9:00`, if that was left on home time too.
- **One file that's stamped in another zone,** such as a video in UTC, misleads its neighbors in the
  same way. Give that file a clock line that moves it to the local time.
- **Before a flight west,** a picture can take the offset and the location of the place where you land.
- **On the night that the clocks go back,** a camera's pictures can be listed out of order.

### Shots
- **Sidecars, copies, and raw/ beside jpg/ are separate shots,** so they can make bursts and be covers.
  An albums folder that's scanned into the next table is full of such copies. Leave sidecars and copies
  out of the table, and keep a RAW file in its JPEG's folder. A cover line overrules a poor cover.
- **The files of two shots can alternate at one instant,** as in D1.DNG, D2.DNG, D1.HEIC, D2.HEIC. A
  split at D2 still stands at its first file, D2.DNG, even though that parts D1's files.

### Columns
- **Two cameras of one `Model` are one device,** so a clock line for one shifts the other's pictures
  too. Add a `device` column that tells them apart.
- **`Name` wins over `SourceFile`,** so the export may have no paths. Remove or rename that column.
- **`OffsetTimeOriginal` is ignored.** Put the offset at the end of the time instead.

### The export
- **A borrowed location that you write into a file is its own from then on.** In the next table it can
  be lent on, and counts toward home. Write it only into copies if you don't want that.
- **A title can be too long for a folder,** and a disk that ignores case would merge folders called Été
  and été. Choose shorter titles, and ones that differ by more than their case.

### Speed
The tenth of a second is for an ordinary roll. 50,000 pictures in one day, half of them located, take
seconds, and twice as many can take most of a minute. Leave such a time-lapse out of the table, or
blank most of its locations.

## The proofs in detail
These rules hold for any table and edits that can be read, in a run that doesn't crash. They share
three gaps:
- **Reading and printing are only tested.** The proofs begin with the rows and the edits as they were
  read, and end before the list or the CSV is written. Reading includes finding the picture that an
  edit names, and refusing a line that makes no sense.
- **A time without an offset is a guess,** and the proofs take it as right. If it's wrong, pictures
  that were minutes apart can count as hours apart, and a picture can borrow the wrong location.
- **Measuring a distance is only tested.** The proofs use the distances that the program finds.

### Pictures and clocks
- Each dated row becomes exactly one picture, with its name, device, clock time and own location.
  The pictures are in order of time, allowing for their offsets.
- A clock line moves just the pictures that it covers, once, by just its shift, and drops their
  offsets. The others keep their clock times and their own offsets. No picture is lost, or changes its
  name, device, label, shot or own location. The rules below are about the corrected pictures.
- A clock line is refused just when its pictures are from different devices, another line covers one
  of the same pictures, or a time would leave the years 0001 to 9999. Where those years begin and end
  is only tested.

### Occasions, bursts and shots
- Every dated picture is in exactly one occasion, and in one of its bursts or lone shots. No burst
  crosses an occasion's edge, and no occasion crosses a trip's. Occasions and trips are in order, and
  trips don't overlap.
- Consecutive pictures under half an hour apart share an occasion, even across midnight, unless you
  split them. Six hours apart, they don't, unless you join them. Pauses in between are only tested.
- A burst is one device's pictures, each within 10 seconds of an earlier one, except where you joined
  them. In an occasion, one device's pictures within 2 seconds share a burst or a lone shot, unless an
  edit comes between them. Where the limit falls between 2 and 10 seconds is only tested.
- Two files are one shot just when they have the same device, the same time in the table and the same
  name without its extension. Where the extension begins is only tested.
- The export gives a picture a burst's number just when that burst has two shots or more, and
  `cover burst` needs the same. That the list never shows one shot as a burst is only tested.

### Locations, homes and trips
- Only a picture without a location borrows one, from the nearest located picture in time. It goes
  without just when there's none within an hour, or when some picture conflicts with that location, as
  "How it decides" describes.
- An occasion has a place just when one of its pictures has or borrows a location, and it's one of
  those. That it's the most central is only tested.
- An occasion over 50 km from the home of its time is on a trip, as is every located one if home is
  unknown. One that's nearer is only on a trip if you joined it to one. Learning where home was is
  only tested.
- Apart from your edits, a trip ends just where "How it decides" says, and an occasion without a place
  is only on a trip if it lies between two that are away.
- If you name homes, there are no others, and the dates alone say which is home at each picture. A
  home line is refused just when another has the same date, or neither has one.

### Your splits, joins, titles and covers
- A split is always at a shot's first file. That it's the shot that you named is only tested.
- Every join holds its pictures in one group, and no group that you split runs across the split.
  A split promises no more than that: a part that it leaves with no location can drop off its trip.
- Splits and joins are refused as contradictory just when a split is inside a join of the same or a
  smaller kind of group.
- A title that you give is on the trip or the occasion that holds its picture, and a group that you
  didn't name has none. Which titles are allowed is only tested.
- A cover is one of its group's pictures. If you chose one for that group, it's that one.
- A burst's or an occasion's automatic cover is a JPEG or a HEIC, if its shot has one in the same burst
  or lone shot. The rest of the choice is only tested: which names count as those, which shot and which
  of its files is taken, a trip's automatic cover, and passing your cover up to a larger group.
- A name or cover line is refused just when its picture is in no such group, or the group would get two
  names or two covers. Names and covers can't change the groups, which are made without them.

### The export
- It has one row for each of the table's, in the same place, with its name and any borrowed location.
  Each dated picture is in just one row, even after clock lines.
- Two dated pictures share an album just when they share an occasion, even ignoring the case of A to Z.
- The rest is only tested: the folders' names, that an occasion's folder is inside its trip's, which
  number a burst has, and the `cover` cells.

## The tests in detail
`stet prove` checks the proofs, and `stet test --scripts` runs the tests. Each module in src/ has its
tests beside it, those in src/command/ run the whole command, and those in test/ run the built program.

These rules are tested on generated input:
- No row or edit is lost in reading, and a dash is read as a blank. A location is in the hemispheres
  that the table gives, and a time is read just when it has its minutes.
- A time without an offset takes the one that a plain version of the rule gives. Clock lines give the
  list of a table that was corrected by hand, in any order of lines.
- The groups stay the same wherever midnight falls, with or without offsets, and whatever zones the
  times are written in.
- Distances agree with the haversine formula.
- The search for homes does as well as trying every history, and outings don't change where home is.
  Named homes go by the dates as they're printed.
- A move is dated as a plain version of the rule dates it. Holidays before it and short visits after it
  don't change its date, with pictures up to 30 days apart.
- The printed list has just the groups and the locations that the proofs are about, with the right
  counts, and with each cover inside its group. Each printed label means one picture.
- The list's titles and covers and every cell of the export agree with a plain model, in any order of
  lines. Names and titles come back from the CSV as they were written.
- Pasting the export beside the table changes neither the list nor the next export.
- Shots change just the bursts and the covers, as in a plain model. Once each split is at its shot's
  first file, they leave each file in its place, its occasion and its trip, with its location and its
  folder.

Examples test the formats of times, shifts and places, the messages and exit codes, the order of
pictures at one instant, the printed times, and the choice of breaks, homes and covers. The commands on
this page that begin with `$` are run and compared with what's shown, and the script that makes folders
is run on real files.

On a made-up life of over 50,000 pictures, the built program finds the occasions, trips and homes
again, also with a wrong clock that's corrected, and exports them with their titles and covers. A RAW
file beside each camera's JPEG changes no burst or cover there.
