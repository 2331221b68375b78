// The folders that the export puts the occasions in.
import ./albums { Album }
import ./choices { Choices }
import ./clocks
import ./edits { Level }
import ./rolls { Picture }
import ./spans { Span }

// Each occasion's folder, after its trip's and a slash if it's on a trip.
pub fn of_occasions(pictures: [Picture], album: Album, chosen: Choices) -> List<Text> {
  claim result.size == album.occasions.size

  // No two occasions land in one folder, even on a disk that ignores case.
  claim every j in 0..result.size {
    every i in 0..j { result[i].lower_ascii() != result[j].lower_ascii() }
  }

  var paths = List<Text>(), disk = Disk {}, parent = ""
  for occasion in album.occasions {
    invariant every j, path in paths {
      disk.taken.has(path.lower_ascii())
        and every i in 0..j { paths[i].lower_ascii() != path.lower_ascii() }
    }

    match album.trip_of(occasion) {
      none => parent = ""
      some(trip) => if trip.start == occasion.span.start {
        parent = "{disk.add(name_of(:trip, trip, pictures, chosen))}/"
      }
    }

    paths.push(disk.add("{parent}{name_of(:occasion, occasion.span, pictures, chosen)}"))
  }

  paths
}

fn name_of(level: Level, group: Span, pictures: [Picture], chosen: Choices) -> Text {
  start = pictures[group.start].reading.local
  title = chosen.title(level, group)
    else if level is :trip { "Trip" } else { clocks.minute_text(start).replace(":", "") }
  "{clocks.date_text(start)} {title}"
}

// The paths so far, in lower case. No name has a slash, so only folders side by side can clash.
type Disk {
  taken: Set<Text> = Set(),
  // How many numbers each wanted path has used up, so that many alike don't each start again.
  tried: Map<Text, Int> = Map(),
}

// Takes the first of PATH, PATH (2), PATH (3) and so on that's free.
fn Disk.add(edit self, wanted: Str) -> Text {
  claim not (old @taken).has(result.lower_ascii()) and @taken.has(result.lower_ascii())
  claim every path in old @taken { @taken.has(path) }

  edit number = @tried.get_or_insert(wanted.lower_ascii(), 1)
  var path = copy wanted
  while @taken.has(path.lower_ascii()) {
    number += 1
    path = "{wanted} ({number})"
  }

  @taken.add(path.lower_ascii())
  path
}
