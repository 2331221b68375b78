// The command. Only this module reads or writes anything.
import cli
import io
import system
import ./arrangements { Arrangement }
import ./export
import ./mistakes { BadLine }
import ./report
import ./roll_table
import ./rolls { Roll }

// Groups a table of pictures into trips, occasions and bursts.
data Options {
  // CSV with the columns file, time, device, lat and lon (default: standard input)
  file: cli.FileOrDash?,
  // your own lines of "split GROUP PICTURE", "join GROUP PICTURE PICTURE",
  // "clock SHIFT PICTURE PICTURE", "home LAT,LON [DATE]", "name GROUP PICTURE TITLE"
  // and "cover GROUP PICTURE", where GROUP is trip, occasion or burst, and SHIFT is
  // such as +9:00 or -0:02:30
  edits: cli.File?,
  // how far down the list goes, by default to pictures
  show: report.Detail?,
  // print CSV in place of the list, with each picture's album, in the table's order
  albums: Bool,
} where not albums or show is none, "--albums can't be used with --show"

Options is cli.Cli { file as "TABLE", edits as "--edits FILE", show as "--show" }

data Failure { exit_code: u8, message: Text }

const mistake: u8 = 1
const unreadable: u8 = 2
const output_lost: u8 = 3

fn read_text(path: Path?, name: Str) -> Text {
  bytes = io.reader_or_stdin(path).read_all() catch e {
    fail Failure { exit_code: unreadable, message: "{e}" }
  }

  bytes.into_text() else fail Failure { exit_code: mistake, message: "{name}: this isn't UTF-8" }
}

fn mistake_in(name: Str, bad: BadLine) -> Failure {
  Failure { exit_code: mistake, message: "{name}, line {bad.line}: {bad.message}" }
}

fn read_roll(file: cli.File?) -> Roll {
  name = file?.text() else "standard input"
  text = read_text(file?.path(), name)
  roll_table.parse(text) catch e { fail mistake_in(name, e) }
}

fn arrange(take roll: Roll, edits: cli.File?) -> Arrangement {
  name = edits?.text() else ""
  text = if edits is some(file) { read_text(file.path(), name) } else { "" }
  Arrangement(roll, text) catch e { fail mistake_in(name, e) }
}

fn run(options: Options) {
  roll = read_roll(options.file?.file())
  arranged = arrange(roll, options.edits)
  output = if options.albums {
    export.render(arranged.roll, arranged.album, arranged.chosen)
  } else {
    detail = options.show else :pictures
    report.render(arranged.roll, arranged.labels, arranged.album, arranged.chosen, detail)
  }

  io.with_stdout(add => add(output)) catch e {
    fail Failure { exit_code: output_lost, message: "the output is incomplete: {e.text()}" }
  }
}

fn main() -> u8 {
  options = cli.read<Options>("outings", reject_repeats: true) catch e { return cli.report(e) }
  run(options) catch failure {
    return io.report(failure.exit_code, "outings: {system.unquoted_line(failure.message)}")
  }

  0
}
