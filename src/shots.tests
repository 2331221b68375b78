import ./corrections { Correction }
import ./roll_table
import ./rolls { Roll }

fn roll_of_rows(one: Str, other: Str) -> Roll {
  roll_table.parse("file,time,device\n{one}\n{other}")
}

fn is_one_shot(roll: Roll) -> Bool { are_one(roll.pictures[0], roll.pictures[1]) }

test "files are one shot if only their extensions differ" {
  (name, device) = (each("D1.JPG", "D1.NEF", "D1.", "D1"), each("reflex", ""))
  expect is_one_shot(
    roll_of_rows("D1.NEF,2024-05-04 10:00,{device}", "{name},2024-05-04 10:00,{device}")
  )
}

test "another name or device is another shot" {
  (name, device) = each(
    ("D2.JPG", "reflex"),
    ("d1.JPG", "reflex"),
    ("jpg/D1.JPG", "reflex"),
    ("D1.NEF.JPG", "reflex"),
    ("D1.JPG", "compact"),
    ("D1.JPG", ""),
  )
  expect not is_one_shot(
    roll_of_rows("D1.NEF,2024-05-04 10:00,reflex", "{name},2024-05-04 10:00,{device}")
  )
}

test "a shot has one time, with its fraction and its offset, however that's spelled" {
  (time, is_same) = each(
    ("2024:05:04 10:00:00.50+00:00", true),
    ("2024-05-04T10:00:00.500001Z", false),
    ("2024-05-04T10:00:00.500000001Z", false),
    ("2024-05-04T10:00:00.5", false),
    ("2024-05-04T10:00:00.5+01:00", false),
    ("2024-05-04T11:00:00.5+01:00", false),
  )
  expect is_one_shot(roll_of_rows("D1.NEF,2024-05-04T10:00:00.5Z,", "D1.JPG,{time},")) == is_same
}

test "a clock line neither makes a shot nor parts one" {
  // Each leaves both files at 11:00 with no offset.
  (time, is_same) = each(("10:00Z", true), ("10:00", false), ("11:00", false))
  before = roll_of_rows("D1.JPG,2024-05-04 10:00Z,", "D1.NEF,2024-05-04 {time},")
  after = corrections.apply(before, [Correction { shift: 1h, one: 0, other: 0, line: 1 }])
  expect after.pictures[0].reading == after.pictures[1].reading
  expect is_one_shot(after) == is_same
}
