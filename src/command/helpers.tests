// Helpers for the tests of the whole command, which this folder has by subject.
import server/scenarios { CommandResult, run_command, write_file }

pub fn refusal(exit_code: u8, message: Str) -> CommandResult {
  CommandResult { exit_code, stderr: "outings: {message}\n" }
}

// Runs the command on this table, with these lines as its edits.
pub fn run_edited(roll: Str, lines: Str, options: Str = "") -> CommandResult {
  write_file("edits", lines)
  run_command("--edits edits {options}", input: roll)
}

// The first word of each line of the list.
pub fn first_words(ran: CommandResult) -> Text {
  ran.stdout.lines().map(line => line.trim().cut(' ').0).join(" ")
}

// For each occasion, the labels of its pictures.
pub fn occasions_in(ran: CommandResult) -> Text {
  occasions = ran.stdout.split_text("Occasion").list()[1..].map(occasion => {
    occasion.lines()[1..].filter_map(line => line.words().get(1)).join(" ")
  })

  occasions.join("; ")
}
