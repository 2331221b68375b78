#!/usr/bin/env python3
"""Makes up years of a photographer's life, and checks that the built program finds it again."""
import csv
import datetime
import os
import random
import subprocess
import time

# Latitude, longitude, and hours ahead of UTC.
HOMES = [(51.5074, -0.1278, 0), (52.5200, 13.4050, 1), (45.5152, -122.6784, -8)]
HOLIDAYS = [(48.86, 2.35, 1), (35.68, 139.69, 9), (-16.8, 179.99, 12), (64.15, -21.94, 0)]
DAYS_PER_HOME = 1500
FIRST_DAY = datetime.datetime(2015, 1, 1)

rng = random.Random(1)
rows, true_occasions, true_trips = [], [], []


def add_picture(local, device, place):
    name = f"{device}/{len(rows)}.jpg"
    if device != "phone":
        rows.append(f"{name},{local:%Y:%m:%d %H:%M:%S},{device},,")
        return name
    lat = place[0] + rng.uniform(-0.005, 0.005)
    lon = (place[1] + rng.uniform(-0.005, 0.005) + 180) % 360 - 180
    rows.append(f"{name},{local:%Y-%m-%dT%H:%M:%S}{place[2]:+03}:00,phone,{lat:.5f},{lon:.5f}")
    return name


def add_occasion(day, hour, place, pace, camera):
    """Shoots about every `pace` seconds for up to three hours, beginning with the phone."""
    local = FIRST_DAY + datetime.timedelta(days=day, hours=hour)
    end = local + datetime.timedelta(seconds=min(pace * rng.uniform(1, 60), 3 * 3600))
    names = [add_picture(local, "phone", place)]
    # A pause is at most eight times another, since a far longer one would rightly be a break.
    while (local := local + datetime.timedelta(seconds=pace * rng.uniform(0.25, 2))) < end:
        device = camera if rng.random() < 0.8 else "phone"
        for _ in range(rng.choice([1, 1, 1, 2, 6])):
            local += datetime.timedelta(seconds=1)
            names.append(add_picture(local, device, place))
    true_occasions.append(frozenset(names))
    return names


def live(home, first_day):
    day = first_day
    while day < first_day + DAYS_PER_HOME - 30:
        # An afternoon's stroll, or a party that goes on past midnight.
        hour, pace = rng.choice([(14, 2400), (10, 600), (23, 300)])
        add_occasion(day, hour, home, pace, rng.choice(["phone", "compact"]))
        day += rng.randint(2, 9)
        if rng.random() < 0.07:
            place, trip = rng.choice(HOLIDAYS + [h for h in HOMES if h != home]), []
            for day in range(day, day + rng.randint(1, 12)):
                trip += add_occasion(day, 9, place, 120, "reflex")
                trip += add_occasion(day, 15, place, 120, "reflex")
            true_trips.append(frozenset(trip))
            day += 3


def run(table, *options, header="file,time,device,lat,lon"):
    with open("roll.csv", "w") as file:
        file.write("\n".join([header, *table]) + "\n")
    started = time.monotonic()
    command = [os.environ["PROGRAM"], "roll.csv", *options]
    output = subprocess.run(command, check=True, stdout=subprocess.PIPE, text=True).stdout
    print(f"{len(table)} pictures in {time.monotonic() - started:.2f} s")
    return output


def groups(output, kind):
    """Returns the pictures that are listed under each heading of this kind."""
    found, open_depth = [], None
    for line in output.splitlines():
        words, depth = line.split(), len(line) - len(line.lstrip())
        if open_depth is not None and depth <= open_depth:
            open_depth = None
        if words[0] == kind:
            found.append((words[-1], []))
            open_depth = depth
        elif open_depth is not None and words[0][0].isdigit():
            found[-1][1].append(words[1])
    assert all(cover in names for cover, names in found)
    return [names for _, names in found]


for number, home in enumerate(HOMES):
    live(home, number * DAYS_PER_HOME)
assert len(rows) >= 50_000, len(rows)
rng.shuffle(rows)
output = run(rows)

occasions = groups(output, "Occasion")
assert sorted(sum(occasions, [])) == sorted(row.split(",")[0] for row in rows)
assert [frozenset(trip) for trip in groups(output, "Trip")] == true_trips
assert [frozenset(occasion) for occasion in occasions] == true_occasions
homes = [line.split()[-1].split(",") for line in output.splitlines() if line.startswith("Home")]
assert len(homes) == len(HOMES), homes
for (lat, lon), home in zip(homes, HOMES):
    assert abs(float(lat) - home[0]) < 0.01 and abs(float(lon) - home[1]) < 0.01, homes

# Join the occasions in pairs, and split each pair after its first picture.
pairs = [(a, b) for a, b in zip(occasions[::2], occasions[1::2]) if len(a) > 1]
with open("edits.txt", "w") as file:
    for a, b in pairs:
        file.write(f"split occasion {a[1]}\njoin occasion {a[1]} {b[-1]}\n")
edited = {frozenset(names) for names in groups(run(rows, "--edits", "edits.txt"), "Occasion")}
assert all(frozenset(a[1:] + b) in edited for a, b in pairs)

# Set the reflex back nine hours, and correct it by a line for each trip. Name the homes too.
reflex = {row.split(",")[0]: row.split(",")[1] for row in rows if row.startswith("reflex")}
wrong = [row for row in rows if not row.startswith("reflex")]
for name, written in reflex.items():
    local = datetime.datetime.strptime(written, "%Y:%m:%d %H:%M:%S") - datetime.timedelta(hours=9)
    wrong.append(f"{name},{local},reflex,,")
with open("edits.txt", "w") as file:
    for trip in true_trips:
        if names := sorted(trip & reflex.keys(), key=reflex.get):
            file.write(f"clock +9:00 {names[0]} {names[-1]}\n")
assert run(wrong) != output
assert run(wrong, "--edits", "edits.txt") == output
with open("edits.txt", "a") as file:
    for number, (lat, lon, _) in enumerate(HOMES):
        moved = FIRST_DAY + datetime.timedelta(days=number * DAYS_PER_HOME)
        file.write(f"home {lat},{lon} {moved:%Y-%m-%d}\n")
named = run(wrong, "--edits", "edits.txt")
assert named.startswith("Home from 2015-01-01 at 51.5074,-0.1278\n")
assert [frozenset(trip) for trip in groups(named, "Trip")] == true_trips

# Name every occasion, choose its last picture for its cover, and export it with the clock corrected.
with open("edits.txt", "a") as file:
    for number, names in enumerate(occasions):
        file.write(f"name occasion {names[0]} 'No. {number}'\ncover occasion {names[-1]}\n")
exported = list(csv.DictReader(run(wrong, "--edits", "edits.txt", "--albums").splitlines()))
assert [row["file"] for row in exported] == [row.split(",")[0] for row in wrong]
by_name, on_trips = {row["file"]: row for row in exported}, frozenset().union(*true_trips)
for number, names in enumerate(occasions):
    (album,) = {by_name[name]["album"] for name in names}
    assert album.endswith(f" No. {number}") and ("/" in album) == (names[0] in on_trips), album
    assert [name for name in names if "occasion" in by_name[name]["cover"]] == names[-1:]


def bursts(listing):
    lines = [line.split() for line in listing.splitlines()]
    return [(words[1], words[-1]) for words in lines if words[0] == "Burst"]


# Save a RAW file beside each of the cameras' pictures. The bursts and their covers stay the same.
raws = [row.replace(".jpg", ".NEF") for row in rows if not row.startswith("phone")]
paired = run(rows + raws)
assert bursts(paired) == bursts(output) != []
assert not any(line.endswith(".NEF") for line in paired.splitlines())
assert [frozenset(names) for names in groups(paired, "Occasion")] == [
    names | {name.replace(".jpg", ".NEF") for name in names if not name.startswith("phone")}
    for names in true_occasions
]
assert run(rows + raws, "--albums").startswith(run(rows, "--albums"))

# A split at a shot's JPEG is one at its RAW file.
seconds = [names[1] for names in occasions if len(names) > 1]
exports = []
for ending in (".jpg", ".NEF"):
    with open("edits.txt", "w") as file:
        for name in seconds:
            if not name.startswith("phone"):
                file.write(f"split occasion {name.replace('.jpg', ending)}\n")
    exports.append(run(rows + raws, "--edits", "edits.txt", "--albums"))
assert exports[0] == exports[1] != run(rows + raws, "--albums")


def as_exif(row):
    name, written, device, lat, lon = row.split(",")
    refs = ("S" if "-" in lat else "N", "W" if "-" in lon else "E")
    return ",".join([name, written, device, lat.lstrip("-"), lon.lstrip("-"), *refs])


# Write the hemispheres apart from the degrees, and paste the export beside the table.
heading, *cells = run(rows, "--albums").splitlines()
exif = "SourceFile,DateTimeOriginal,Model,GPSLatitude,GPSLongitude,GPSLatitudeRef,GPSLongitudeRef"
pasted = [f"{as_exif(row)},{beside}" for row, beside in zip(rows, cells)]
assert run(pasted, header=f"{exif},{heading}") == output

# A move that's followed by 25,000 visits to the old home, which is seen on as many days.
towns = ["51.5,-0.1"] * 400 + ["48.9,2.4", "51.5,-0.1"] * 25_000 + ["48.9,2.4"] * 400
torn = [f"{n},{FIRST_DAY + datetime.timedelta(days=n)},,{town}" for n, town in enumerate(towns)]
assert run(torn, "--show", "trips").splitlines()[1].startswith("Home 2016-02-05 to ")

# One shot of 50,000 files, and one burst of 25,000 pairs.
lone = run([f"D.{n},2024-05-04 10:00,,," for n in range(49_999)] + ["D.jpeg,2024-05-04 10:00,,,"])
assert bursts(lone) == [] and "50,000 pictures, cover D.jpeg\n" in lone
long = run([f"{n}.{ending},2024-05-04 10:00,,," for n in range(25_000) for ending in ("DNG", "JPG")])
assert bursts(long) == [("10:00:00,", "12500.JPG")]

# Many occasions that all want one folder.
with open("edits.txt", "w") as file:
    file.writelines(f"split occasion {n}\n" for n in range(10_000))
alike = run([f"{n},2024-05-04 10:00,,," for n in range(10_000)], "--edits", "edits.txt", "--albums")
assert alike.endswith("\n9999,2024-05-04 1000 (10000),,occasion,,\n")

# The slowest rolls: every picture a witness for every other, and every picture in a new area.
crowded = [f"{n},2024-05-04 10:00,{n % 3},{'51.5,-0.1' if n % 2 else ','}" for n in range(50_000)]
assert run(crowded).count(", from ") == 25_000
scattered = [
    f"{n},{FIRST_DAY + datetime.timedelta(hours=n)},,{rng.uniform(-90, 90)},{rng.uniform(-180, 180)}"
    for n in range(50_000)
]
assert sum(map(len, groups(run(scattered), "Occasion"))) == 50_000
