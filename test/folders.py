#!/usr/bin/env python3
"""Runs README.md's script on the built program's export, and checks the folders that it makes."""
import csv
import os
import pathlib
import subprocess
import sys

readme = (pathlib.Path(__file__).parent.parent / "README.md").read_text(encoding="utf-8")
script = readme.split("```python\n")[1].split("```")[0]

ZOO = 'albums/2024-05-04 Trip/2024-05-04 The "zoo", again'
# Each picture's path, its time, and where its copy belongs.
PICTURES = [
    ("one/a.jpg", "2024-05-04 10:00", f"{ZOO}/a.jpg"),
    ("two/a.jpg", "2024-05-04 10:01", f"{ZOO}/2-a.jpg"),
    ('one/b, "c"\n.jpg', "2024-06-01 09:30", 'albums/2024-06-01 0930/b, "c"\n.jpg'),
    ("scan.tif", "", "albums/Undated/scan.tif"),
]

for name, _, _ in PICTURES:
    pathlib.Path(name).parent.mkdir(exist_ok=True)
    pathlib.Path(name).write_text(name)
with open("roll.csv", "w", newline="") as file:
    csv.writer(file).writerows([("file", "time"), *(picture[:2] for picture in PICTURES)])
with open("edits.txt", "w") as file:
    file.write("join trip one/a.jpg two/a.jpg\nname occasion two/a.jpg 'The \"zoo\", again'\n")
with open("albums.csv", "w") as file:
    command = [os.environ["PROGRAM"], "roll.csv", "--edits", "edits.txt", "--albums"]
    subprocess.run(command, check=True, stdout=file)
subprocess.run([sys.executable, "-c", script], check=True)

copies = {str(path): path.read_text() for path in pathlib.Path("albums").rglob("*") if path.is_file()}
assert copies == {copy: name for name, _, copy in PICTURES}, copies
assert all(pathlib.Path(name).read_text() == name for name, _, _ in PICTURES)
