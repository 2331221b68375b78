// A plain model of titles, covers and the export. It begins with the list as it's printed without
// names or covers.
import ./edits { Level }

pub table Gift | title: Str? {
  cover        | none
  zoo          | "Zoo"
  shouted      | "ZOO"
  numbered     | "Zoo (2)"
  trip         | "trip"
  time         | "1000"
}

// Each picture is named after its row.
pub data Line { gift: Gift, level: Level, name: Text }

pub fn Line.text(self) -> Text {
  title = @gift.title else return "cover {@level.name} {@name}"
  "name {@level.name} {@name} '{title}'"
}

// A heading of the list, which is on the line `number`, and the pictures under it.
pub data Group { level: Level, number: Size, words: List<Text>, names: List<Text> }

fn indent(line: Str) -> Int { line.size - line.trim_start().size }

pub fn groups_in(list: [Str]) -> List<Group> {
  var groups = List<Group>()
  for number, line in list {
    words = line.replace(",", "").words().map(word => "{word}")
    level = Level.from_name(words[0].lower_ascii()) else continue
    rest = list[number + 1..]
    under = rest[..rest.find_where(other => indent(other) <= indent(line)) else rest.size]
    names = under.filter(other => other.contains("(")).map(other => "{other.words().list()[1]}")
    groups.push(Group { level, number, words, names })
  }

  groups
}

pub data Model { groups: List<Group>, lines: List<Line> }

pub fn Model.holder(self, level: Level, name: Str) -> Group? {
  @groups.first_where(group => group.level == level and group.names.any(other => other == name))
}

pub fn Model.line_for(self, group: Group, is_cover: Bool) -> Line? {
  @lines.first_where(line => {
    (line.gift is :cover) == is_cover and line.level == group.level and group.names.has(line.name)
  })
}

fn Model.title(self, group: Group) -> Str? { (try @line_for(group, false)).gift.title }

// Without a line, it's the cover of the smaller group that gave it before.
fn Model.cover(self, group: Group) -> Text {
  if @line_for(group, true) is some(line) { return line.name }
  before = group.words[group.words.size - 1]
  if group.level is :burst { return before }
  @holder(Level.all[Int(group.level) - 1], before).map(smaller => @cover(smaller)) else before
}

// Each trip's and occasion's path, by its line of the list.
fn Model.paths(self) -> Map<Size, Text> {
  var paths = Map<Size, Text>()
  for group in @groups.filter(group => group.level is not :burst) {
    trip = if group.level is :occasion { @holder(:trip, group.names[0]) } else { none }
    parent = trip.map(outer => "{paths[outer.number]}/") else ""
    untitled = if group.level is :trip { "Trip" } else { group.words[2].replace(":", "") }
    wanted = "{parent}{group.words[1]} {@title(group) else untitled}"
    var path = copy wanted, number = 1
    while paths.values().any(other => other.equals_no_case_ascii(path)) {
      number += 1
      path = "{wanted} ({number})"
    }

    paths[group.number] = path
  }

  paths
}

pub fn Model.row(self, name: Text, list: [Str]) -> List<Text> {
  occasion = @holder(:occasion, name) else return [name, "Undated", "", "", "", ""]
  bursts = @groups.filter(group => group.level is :burst and occasion.names.has(group.names[0]))
  burst = bursts.find_where(group => group.names.has(name)).map(index => "{index + 1}") else ""
  cover_of = [Level.trip, :occasion, :burst].filter(
    level => @holder(level, name).map(group => @cover(group)) == name
  )
  line = list.first_where(text => text.contains(" {name} (")) else panic("it's listed")
  place = (line.cut_text(" near ").1 else ",").split(',').list()
  album = @paths()[occasion.number]
  [name, album, burst, cover_of.map(level => level.name).join(" "), place[0], place[1]]
}

pub fn Model.list(self, plain: [Str]) -> Text {
  var list = plain.map(line => "{line}\n")
  for group in @groups {
    (heading, _) = plain[group.number].cut_text(", cover ")
    word = group.words[0]
    titled = @title(group).map(title => heading.replace(word, "{word} \"{title}\"")) else heading
    list[group.number] = "{titled}, cover {@cover(group)}\n"
  }

  list.join("")
}
