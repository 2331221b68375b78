import ./roll_table

test "each picture has a label that means it alone" {
  roll = roll_table.parse("""
    file,time
    a,2024-05-04 10:00
    b,2024-05-04 11:00
    b,2025-01-01 12:00
    b,2025-01-01 12:00
    """)

  labels = Labels(roll.pictures)
  expected = ["a", "b@2024-05-04T11:00:00", "b@2025-01-01T12:00:00", "b@2025-01-01T12:00:00~2"]
  for at, label in expected { expect labels.of(at) == label and labels.find(label) == [at] }
  expect labels.find("a@2024-05-04T10:00:00") == [0]
  expect labels.find("b") == [1, 2, 3]
  expect labels.find("c") == []
}

table Name   | text: Str {
  plain      | "a"
  other      | "b"
  like_timed | "a@2024-05-04T10:00:00"
  like_twin  | "a@2024-05-04T10:00:00~2"
}

fn labels_of(rows: [(Name, Bool)]) -> Labels {
  lines =
    rows.map(((name, is_later)) => "{name.text},2024-05-04 {if is_later { 11 } else { 10 }}:00")
  Labels(roll_table.parse("file,time\n" + lines.join("\n")).pictures)
}

test "the label that's printed can be used in an edit, whatever the names" (
  rows: List<(Name, Bool)>,
) {
  labels = labels_of(rows)
  for at in 0..rows.size { expect labels.find(labels.of(at)) == [at] }
}

test "a long label gives way to a picture that has it for a name" {
  labels = labels_of([(:plain, false), (:plain, false), (:like_timed, false)])
  expect labels.of(0) == "a@2024-05-04T10:00:00~2"
  expect labels.of(1) == "a@2024-05-04T10:00:00~3"
  expect labels.of(2) == "a@2024-05-04T10:00:00"
}

test "labels follow their pictures to a new order" {
  var labels = labels_of([(:plain, false), (:plain, false), (:other, false)])
  labels.follow([2, 0, 1])
  for at, label in ["a@2024-05-04T10:00:00~2", "b", "a@2024-05-04T10:00:00"] {
    expect labels.of(at) == label and labels.find(label) == [at]
  }

  expect labels.find("b@2024-05-04T10:00:00") == [1]
}
