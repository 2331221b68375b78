import ./arrangements { arranged }

// The pictures are named after their positions in `times`.
fn folders_of(times: [Str], lines: Str) -> List<Text> {
  rows = List.filled_by(times.size, at => "{at},{times[at]}")
  made = arranged("file,time\n" + rows.join("\n"), lines)
  of_occasions(made.roll.pictures, made.album, made.chosen)
}

const three_days: List<Str> = ["2024-05-04 09:05", "2024-05-05 23:59:59", "2024-05-06 10:00"]

test "a folder has its first picture's date, and its title or else Trip or the time" {
  expect folders_of(three_days, "join trip 0 1")
    == ["2024-05-04 Trip/2024-05-04 0905", "2024-05-04 Trip/2024-05-05 2359", "2024-05-06 1000"]
  expect folders_of(three_days, "join trip 0 1\nname trip 1 Paris\nname occasion 1 Moon")[1]
    == "2024-05-04 Paris/2024-05-05 Moon"
}

test "a folder goes by the clock as it's printed" {
  expect folders_of(["2024-05-04 01:00+09:00"], "") == ["2024-05-04 0100"]
  expect folders_of(["2024-05-04 23:00"], "clock +1:30 0 0") == ["2024-05-05 0030"]
}

test "a name may come again in another trip, but not beside its like" {
  times = List.filled(5, "2024-05-04 10:00"[..])
  lines = "join trip 0 1\nsplit occasion 1\nsplit trip 2\njoin trip 2 2\nsplit trip 3\nsplit trip 4"
  expect folders_of(times, lines + "\nname occasion 3 TRIP") == [
    "2024-05-04 Trip/2024-05-04 1000",
    "2024-05-04 Trip/2024-05-04 1000 (2)",
    "2024-05-04 Trip (2)/2024-05-04 1000",
    "2024-05-04 TRIP (3)",
    "2024-05-04 1000",
  ]
}

table Wanted | path: Str {
  plain      | "Zoo"
  shouted    | "ZOO"
  second     | "zoo (2)"
  third      | "Zoo (3)"
  twice      | "Zoo (2) (2)"
  accent     | "É"
  small      | "é"
}

test "each folder takes the first free number, ignoring the case of A to Z alone" (
  wanted: List<Wanted>,
) {
  var disk = Disk {}, earlier = List<Text>()
  for name in wanted.map(folder => folder.path) {
    offers = ["{name}"] + List.filled_by(earlier.size, n => "{name} ({n + 2})")
    free = offers.first_where(offer => not earlier.any(path => path.equals_no_case_ascii(offer)))
    path = disk.add(name)
    expect path == free
    earlier.push(path)
  }
}
