// The command. Only this module reads or writes anything.
import cli
import io
import system
import ./albums { Album }
import ./choices { Choices }
import ./edits { Edits }
import ./edits_file
import ./export
import ./labels { Labels }
import ./mistakes { BadLine }
import ./report
import ./roll_table
import ./rolls { Roll }

// Groups a table of pictures into trips, occasions and bursts.
data Options {
  // CSV with the columns file, time, device, lat and lon (default: standard input)
  file: cli.FileOrDash?,
  // your own lines of "split GROUP PICTURE", "join GROUP PICTURE PICTURE",
  // "clock SHIFT PICTURE PICTURE", "home LAT,LON [DATE]", "name GROUP PICTURE TITLE"
  // and "cover GROUP PICTURE", where GROUP is trip, occasion or burst, and SHIFT is
  // such as +9:00 or -0:02:30
  edits: cli.File?,
  // how far down the list goes, by default to pictures
  show: report.Detail?,
  // print CSV in place of the list, with each picture's album, in the table's order
  albums: Bool,
} where not albums or show is none, "--albums can't be used with --show"

Options is cli.Cli { file as "TABLE", edits as "--edits FILE", show as "--show" }

data Failure { exit_code: u8, message: Text }

const mistake: u8 = 1
const unreadable: u8 = 2
const output_lost: u8 = 3

fn read_text(path: Path?, name: Str) -> Text {
  bytes = io.reader_or_stdin(path).read_all() catch e {
    fail Failure { exit_code: unreadable, message: "{e}" }
  }

  bytes.into_text() else fail Failure { exit_code: mistake, message: "{name}: this isn't UTF-8" }
}

fn mistake_in(name: Str, bad: BadLine) -> Failure {
  Failure { exit_code: mistake, message: "{name}, line {bad.line}: {bad.message}" }
}

fn read_roll(file: cli.File?) -> Roll {
  name = file?.text() else "standard input"
  text = read_text(file?.path(), name)
  roll_table.parse(text) catch e { fail mistake_in(name, e) }
}

fn arrange_with_edits(file: cli.File, edit roll: Roll, edit labels: Labels) -> (Album, Choices) {
  text = read_text(file.path(), file.text())
  edits_file.arrange(text, edit roll, edit labels) catch e { fail mistake_in(file.text(), e) }
}

fn run(options: Options) {
  var roll = read_roll(options.file?.file())
  var labels = Labels(roll.pictures)
  (album, chosen) = if options.edits is some(file) {
    arrange_with_edits(file, edit roll, edit labels)
  } else {
    (albums.arrange(roll, Edits.empty()), Choices.empty())
  }

  output = if options.albums {
    export.render(roll, album, chosen)
  } else {
    report.render(roll, labels, album, chosen, options.show else :pictures)
  }

  io.with_stdout(add => add(output)) catch e {
    fail Failure { exit_code: output_lost, message: "the output is incomplete: {e.text()}" }
  }
}

fn main() -> u8 {
  options = cli.read<Options>("outings", reject_repeats: true) catch e { return cli.report(e) }
  run(options) catch failure {
    return io.report(failure.exit_code, "outings: {system.unquoted_line(failure.message)}")
  }

  0
}
