#!/usr/bin/env python3
"""Runs the built program on large rolls. Each check makes its own table and edits."""
import csv
import datetime
import os
import pathlib
import random
import subprocess
import time

from life import DAYS_PER_HOME, FIRST_DAY, HOMES, Life


def run(rows, *options, edits=None, header="file,time,device,lat,lon"):
    pathlib.Path("roll.csv").write_text("\n".join([header, *rows]) + "\n")
    command = [os.environ["PROGRAM"], "roll.csv", *options]
    if edits is not None:
        pathlib.Path("edits.txt").write_text("\n".join(edits) + "\n")
        command += ["--edits", "edits.txt"]
    started = time.monotonic()
    output = subprocess.run(command, check=True, stdout=subprocess.PIPE, text=True).stdout
    print(f"{len(rows)} pictures in {time.monotonic() - started:.2f} s")
    return output


def groups(listing, kind):
    """Returns the pictures that are listed under each heading of this kind."""
    found, open_depth = [], None
    for line in listing.splitlines():
        words, depth = line.split(), len(line) - len(line.lstrip())
        if open_depth is not None and depth <= open_depth:
            open_depth = None
        if words[0] == kind:
            found.append((words[-1], []))
            open_depth = depth
        elif open_depth is not None and words[0][0].isdigit():
            found[-1][1].append(words[1])
    assert all(cover in names for cover, names in found)
    return [names for _, names in found]


def group_sets(listing, kind):
    return [frozenset(names) for names in groups(listing, kind)]


def bursts(listing):
    """Returns each burst's time and cover."""
    lines = [line.split() for line in listing.splitlines()]
    return [(words[1], words[-1]) for words in lines if words[0] == "Burst"]


def names_of(rows):
    return [row.split(",")[0] for row in rows]


def with_wrong_clock(life):
    """Returns the rows with the reflex set back nine hours, and a clock line for each trip."""
    reflex = {row.split(",")[0]: row.split(",")[1] for row in life.rows if row.startswith("reflex")}
    rows = [row for row in life.rows if not row.startswith("reflex")]
    for name, written in reflex.items():
        local = datetime.datetime.strptime(written, "%Y:%m:%d %H:%M:%S") - datetime.timedelta(hours=9)
        rows.append(f"{name},{local},reflex,,")
    by_trip = [sorted(trip & reflex.keys(), key=reflex.get) for trip in life.trips]
    return rows, [f"clock +9:00 {names[0]} {names[-1]}" for names in by_trip if names]


def with_raw_files(life):
    """Returns the rows with a RAW file beside each of the cameras' pictures."""
    return life.rows + [row.replace(".jpg", ".NEF") for row in life.rows if not row.startswith("phone")]


def home_lines():
    return [
        f"home {lat},{lon} {FIRST_DAY + datetime.timedelta(days=number * DAYS_PER_HOME):%Y-%m-%d}"
        for number, (lat, lon, _) in enumerate(HOMES)
    ]


def as_exif(row):
    name, written, device, lat, lon = row.split(",")
    refs = ("S" if "-" in lat else "N", "W" if "-" in lon else "E")
    return ",".join([name, written, device, lat.lstrip("-"), lon.lstrip("-"), *refs])


# These checks take the made-up life, and its list without any edits.


def check_life_is_found(life, listing):
    assert sorted(sum(groups(listing, "Occasion"), [])) == sorted(names_of(life.rows))
    assert group_sets(listing, "Trip") == life.trips
    assert group_sets(listing, "Occasion") == life.occasions
    homes = [line.split()[-1].split(",") for line in listing.splitlines() if line.startswith("Home")]
    assert len(homes) == len(HOMES), homes
    for (lat, lon), home in zip(homes, HOMES):
        assert abs(float(lat) - home[0]) < 0.01 and abs(float(lon) - home[1]) < 0.01, homes


def check_splits_and_joins(life, listing):
    """Joins the occasions in pairs, and splits each pair after its first picture."""
    occasions = groups(listing, "Occasion")
    pairs = [(a, b) for a, b in zip(occasions[::2], occasions[1::2]) if len(a) > 1]
    edits = [f"split occasion {a[1]}\njoin occasion {a[1]} {b[-1]}" for a, b in pairs]
    edited = set(group_sets(run(life.rows, edits=edits), "Occasion"))
    assert all(frozenset(a[1:] + b) in edited for a, b in pairs)


def check_clock_lines_and_named_homes(life, listing):
    rows, clock_lines = with_wrong_clock(life)
    assert run(rows) != listing
    assert run(rows, edits=clock_lines) == listing
    named = run(rows, edits=clock_lines + home_lines())
    assert named.startswith("Home from 2015-01-01 at 51.5074,-0.1278\n")
    assert group_sets(named, "Trip") == life.trips


def check_export(life, listing):
    """Names every occasion and chooses its last picture for its cover, with a clock corrected."""
    occasions = groups(listing, "Occasion")
    rows, clock_lines = with_wrong_clock(life)
    choices = [
        f"name occasion {names[0]} 'No. {number}'\ncover occasion {names[-1]}"
        for number, names in enumerate(occasions)
    ]
    output = run(rows, "--albums", edits=clock_lines + home_lines() + choices)
    exported = list(csv.DictReader(output.splitlines()))
    assert [row["file"] for row in exported] == names_of(rows)
    by_name, on_trips = {row["file"]: row for row in exported}, frozenset().union(*life.trips)
    for number, names in enumerate(occasions):
        (album,) = {by_name[name]["album"] for name in names}
        assert album.endswith(f" No. {number}") and ("/" in album) == (names[0] in on_trips), album
        assert [name for name in names if "occasion" in by_name[name]["cover"]] == names[-1:]


def check_raw_files_change_no_burst_or_cover(life, listing):
    rows = with_raw_files(life)
    paired = run(rows)
    assert bursts(paired) == bursts(listing) != []
    assert not any(line.endswith(".NEF") for line in paired.splitlines())
    assert group_sets(paired, "Occasion") == [
        names | {name.replace(".jpg", ".NEF") for name in names if not name.startswith("phone")}
        for names in life.occasions
    ]
    assert run(rows, "--albums").startswith(run(life.rows, "--albums"))


def check_split_at_jpeg_is_one_at_raw_file(life, listing):
    rows = with_raw_files(life)
    seconds = [names[1] for names in groups(listing, "Occasion") if len(names) > 1]
    at_jpegs = [f"split occasion {name}" for name in seconds if not name.startswith("phone")]
    at_raws = [line.replace(".jpg", ".NEF") for line in at_jpegs]
    export = run(rows, "--albums", edits=at_jpegs)
    assert export == run(rows, "--albums", edits=at_raws) != run(rows, "--albums")


def check_hemispheres_and_pasted_export(life, listing):
    heading, *cells = run(life.rows, "--albums").splitlines()
    exif = "SourceFile,DateTimeOriginal,Model,GPSLatitude,GPSLongitude,GPSLatitudeRef,GPSLongitudeRef"
    pasted = [f"{as_exif(row)},{beside}" for row, beside in zip(life.rows, cells)]
    assert run(pasted, header=f"{exif},{heading}") == listing


# These checks make extreme rolls of their own.


def check_move_with_many_visits_back():
    """The old home is visited 25,000 times, and is seen on as many days as the new one."""
    towns = ["51.5,-0.1"] * 400 + ["48.9,2.4", "51.5,-0.1"] * 25_000 + ["48.9,2.4"] * 400
    rows = [f"{n},{FIRST_DAY + datetime.timedelta(days=n)},,{town}" for n, town in enumerate(towns)]
    assert run(rows, "--show", "trips").splitlines()[1].startswith("Home 2016-02-05 to ")


def check_one_shot_of_many_files():
    listing = run([f"D.{ending},2024-05-04 10:00,,," for ending in [*range(49_999), "jpeg"]])
    assert bursts(listing) == [] and "50,000 pictures, cover D.jpeg\n" in listing


def check_one_burst_of_many_pairs():
    rows = [f"{n}.{ending},2024-05-04 10:00,,," for n in range(25_000) for ending in ("DNG", "JPG")]
    assert bursts(run(rows)) == [("10:00:00,", "12500.JPG")]


def check_many_occasions_that_want_one_folder():
    rows = [f"{n},2024-05-04 10:00,,," for n in range(10_000)]
    export = run(rows, "--albums", edits=[f"split occasion {n}" for n in range(10_000)])
    assert export.endswith("\n9999,2024-05-04 1000 (10000),,occasion,,\n")


def check_every_picture_a_witness_for_every_other():
    rows = [f"{n},2024-05-04 10:00,{n % 3},{'51.5,-0.1' if n % 2 else ','}" for n in range(50_000)]
    assert run(rows).count(", from ") == 25_000


def check_every_picture_in_a_new_area():
    rng = random.Random(1)
    rows = [
        f"{n},{FIRST_DAY + datetime.timedelta(hours=n)},,{rng.uniform(-90, 90)},{rng.uniform(-180, 180)}"
        for n in range(50_000)
    ]
    assert sum(map(len, groups(run(rows), "Occasion"))) == 50_000


def main():
    life = Life(seed=1)
    assert len(life.rows) >= 50_000, len(life.rows)
    listing = run(life.rows)
    check_life_is_found(life, listing)
    check_splits_and_joins(life, listing)
    check_clock_lines_and_named_homes(life, listing)
    check_export(life, listing)
    check_raw_files_change_no_burst_or_cover(life, listing)
    check_split_at_jpeg_is_one_at_raw_file(life, listing)
    check_hemispheres_and_pasted_export(life, listing)

    check_move_with_many_visits_back()
    check_one_shot_of_many_files()
    check_one_burst_of_many_pairs()
    check_many_occasions_that_want_one_folder()
    check_every_picture_a_witness_for_every_other()
    check_every_picture_in_a_new_area()


main()
