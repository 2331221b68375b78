// What to call each picture, in the list and in the owner's edits. Cameras reuse their file names,
// so one that's shared is followed by its time, as in IMG_1.JPG@2024-05-04T10:30:00.
import printf
import ./clocks
import ./rolls { Picture }

pub type Labels { labels: List<Text>, by_word: Map<Text, List<Size>> }
  claim are_below(@labels.size, @by_word)

spec fn are_below(count: Int, by_word: Map<Text, List<Size>>) -> Bool {
  every _, meant in by_word {
    every at in meant { at < count }
  }
}

pub fn Labels.new(pictures: [Picture]) -> Labels {
  // Names are told apart as they're printed.
  names = pictures.map(picture => printf.replace_control_chars(picture.name))
  var by_word = Map<Text, List<Size>>(), twins = Map<Text, Int>(), long_labels = List<Text>()
  for at, name in names {
    invariant are_below(pictures.size, by_word)

    by_word.get_or_insert(name, []).push(at)
  }

  for at, picture in pictures {
    invariant are_below(pictures.size, by_word)

    local = picture.in_table.local
    timed = "{names[at]}@{clocks.date_text(local)}T{clocks.second_text(local)}"

    // It may be taken by a twin, or be another picture's own name.
    var long = copy timed
    while by_word.has(long) {
      twins.increment(timed)
      long = "{timed}~{twins[timed] + 1}"
    }

    by_word[long] = [at]
    long_labels.push(long)
  }

  labels = List.filled_by(pictures.size, at => {
    name = names[at]
    if by_word[name].size == 1 { name } else { long_labels[at] }
  })

  Labels { labels, by_word }
}

pub fn Labels.of(self, at: Size) -> Str { @labels[at] }

// The pictures that a word could mean. The long form works even if the name isn't shared, so that
// an edit can outlast later imports.
pub fn Labels.find(self, word: Str) -> List<Size> {
  @by_word.get(printf.replace_control_chars(word)) else []
}

// Keeps each label with its picture, when the picture at `at` has gone to `positions[at]`.
pub fn Labels.follow(edit self, positions: [Size]) {
  require positions.size == @labels.size
  proved require rolls.is_reordering(positions, positions.size)
  claim every at, position in positions { @of(position) == (old self).of(at) }
  claim every word: Text {
    @find(word) == (old self).find(word).map(at => positions[at])
  }

  before = replace(edit @labels, List.filled(positions.size, ""))
  for at, label in take before { @labels[positions[at]] = label }
  spec before_move = @by_word
  for _, edit meant in @by_word { meant = meant.map(at => positions[at]) }
  prove every word: Text { @by_word.has(word) == before_move.has(word) }
  prove every word, meant in before_move { @by_word[word] == meant.map(at => positions[at]) }
}
