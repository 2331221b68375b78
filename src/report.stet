// The list that the owner reads.
import printf
import ./clocks
import ./rolls { Picture, Roll }

pub fn render(roll: Roll) -> Text {
  var out = ""
  for picture in roll.pictures {
    add_line(edit out, 0, "{clocks.date_text(picture.local)} {picture_text(picture)}")
  }

  if not roll.undated.is_empty() {
    add_line(edit out, 0, "Undated, {roll.undated.size.with_noun("picture", "pictures")}")
    for name in roll.undated { add_line(edit out, 1, name) }
  }

  out
}

// Names come from the table, so they mustn't be able to start a line or drive the terminal.
fn add_line(edit out: Text, depth: Size, line: Str) {
  out.add("{"  ".repeat(depth)}{printf.replace_control_chars(line)}\n")
}

fn picture_text(picture: Picture) -> Text {
  var text = "{clocks.second_text(picture.local)} {picture.name}"
  if not picture.device.is_empty() { text.add(" ({picture.device})") }
  if picture.place is some(place) { text.add(" at {place.text()}") }
  text
}
