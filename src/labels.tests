import ./roll_table

test "each picture has a label that means it alone" {
  roll = roll_table.parse("""
    file,time
    a,2024-05-04 10:00
    b,2024-05-04 11:00
    b,2025-01-01 12:00
    b,2025-01-01 12:00
    """)

  labels = Labels(roll.pictures)
  expected = ["a", "b@2024-05-04T11:00:00", "b@2025-01-01T12:00:00", "b@2025-01-01T12:00:00~2"]
  for at, label in expected { expect labels.of(at) == label and labels.find(label) == [at] }
  expect labels.find("a@2024-05-04T10:00:00") == [0]
  expect labels.find("b") == [1, 2, 3]
  expect labels.find("c") == []
}
