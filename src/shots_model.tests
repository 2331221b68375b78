// Checks shots against a plain model, from the text of a table and its edits to the text that's
// printed.
import csv
import ./arrangements { printed }
import ./edits { Level }
import ./generated { Cells, Time }
import ./list_model { Group, Model, groups_in }
import ./mistakes { BadLine }

table Format | ending: Str | is_sendable: Bool {
  raw        | "NEF"       | false
  negative   | "DNG"       | false
  jpg        | "JPG"       | true
  jpeg       | "jpeg"      | true
  heic       | "Heic"      | true
}

// One row of the table. Files with one stem and time are a shot, since a stem has one device.
data File { stem: Text, format: Format, taken: Cells }

// With another mark than a dot, it has no extension, and so it's a shot of its own.
fn File.name(self, mark: Str = "+") -> Text { "{@stem}{mark}{@format.ending}" }

fn table_of(files: [File], mark: Str) -> Text {
  generated.table_of(files.map(file => file.taken.row(file.name(mark))))
}

// It begins with the groups of the list in which each file is a shot of its own.
data ShotModel { plain: Model, files: Map<Text, File> }

fn ShotModel.files_of_shot(self, name: Text, among: [Text]) -> List<Text> {
  among.filter(other => {
    @files[other].stem == @files[name].stem and @files[other].taken.time == @files[name].taken.time
  })
}

fn ShotModel.first_files(self, names: [Text]) -> List<Text> {
  names.filter(name => @files_of_shot(name, names)[0] == name)
}

fn ShotModel.best_file(self, name: Text, among: [Text]) -> Text {
  its_files = @files_of_shot(name, among)
  its_files.first_where(file => @files[file].format.is_sendable) else its_files[0]
}

fn ShotModel.cover(self, group: Group) -> Text {
  if group.level is :trip {
    before = group.words[group.words.size - 1]
    return @cover(@plain.holder(:occasion, before) else panic("it's listed"))
  }

  if group.level is :burst {
    firsts = @first_files(group.names)
    return @best_file(firsts[firsts.size / 2], group.names)
  }

  var parts = group.names.map(name => @plain.holder(:burst, name)?.names else [name])
  parts.dedup()
  counts = parts.map(part => @first_files(part).size)
  best = List.filled_by(parts.size, i => i).min_by(i => (-counts[i], (i - parts.size / 2).abs()))
    else panic("it has a picture")
  if counts[best] == 1 { return @best_file(parts[best][0], group.names) }
  @cover(@plain.holder(:burst, parts[best][0]) else panic("it has two files"))
}

fn ShotModel.list(self, plain: [Str]) -> Text {
  var list = plain.map(line => "{line}\n")
  for group in @plain.groups {
    list[group.number] = "{plain[group.number].cut_text(", cover ").0}, cover {@cover(group)}\n"
    if group.level is :burst and @first_files(group.names).size == 1 {
      list[group.number] = ""
      for i in 1..=group.names.size { list[group.number + i] = "{plain[group.number + i][2..]}\n" }
    }
  }

  list.join("").replace("+", ".")
}

// A file may have a time of its own, and a join may end between a shot's files. A split at any file
// is one at its shot's first.
test "shots change just the bursts and the covers, as a plain model does" (
  presses: List<(Cells, List<(Format, Time?)>)>,
  splits: List<(Level, u8)>,
  joined: (Level, u8, u8)?,
  shifted: u8?,
) {
  var by_name = Map<Text, File>()
  for number, (taken, saved) in presses.first_items(12) {
    for (format, own_time) in saved {
      file = File {
        stem: "p{number}",
        format,
        taken: Cells { ..taken, time: own_time else taken.time },
      }

      by_name[file.name()] = file
    }
  }

  files = by_name.values()
  dated = files.filter(file => file.taken.time is not :undated)
  if dated.is_empty() { return }
  picks = List.filled_by(256, n => dated[n % dated.size].name("%"))
  var lines: List<Text> = ["home 51.5,-0.12"]
  if joined is some((level, one, other)) {
    lines.push("join {level.name} {picks[one]} {picks[other]}")
  }

  if shifted is some(pick) { lines.push("clock +13:50 {picks[pick]} {picks[pick]}") }
  var dotted = lines.map(line => line.replace("%", "."))
  var plain_lines = lines.map(line => line.replace("%", "+"))

  groups = groups_in(printed(table_of(files, "+"), plain_lines).0.lines())
  in_order = groups.filter(group => group.level is :occasion).flat_map(group => group.names)
  unsplit = ShotModel { plain: Model { groups, lines: [] }, files: by_name }
  for (level, pick) in splits.first_items(3) {
    file = dated[Int(pick) % dated.size]
    dotted.push("split {level.name} {file.name(".")}")
    plain_lines.push("split {level.name} {unsplit.files_of_shot(file.name(), in_order)[0]}")
  }

  (plain, plain_export) = printed(table_of(files, "+"), plain_lines) catch BadLine(refusal) {
    expect printed(table_of(files, "."), dotted) fails refusal
    return
  }

  (list, exported) = printed(table_of(files, "."), dotted)
  model = ShotModel { plain: Model { groups: groups_in(plain.lines()), lines: [] }, files: by_name }
  expect list == model.list(plain.lines())

  rows = csv.rows(exported, ',')[1..]
  listed = Model { groups: groups_in(list.lines()), lines: [] }
  expect rows == files.map(file => listed.row(file.name("."), list.lines()))
  expect rows.map(row => row[1]) == csv.rows(plain_export, ',')[1..].map(row => row[1])
}
