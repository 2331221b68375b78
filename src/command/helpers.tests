// Helpers for the tests of the whole command, which this folder has by subject.
import server/scenarios { CommandResult, run_command, write_file }

pub const weekend_away = """
  file,time,lat,lon
  garden,2024-04-01 10:00,51.5074,-0.1278
  tower,2024-05-04 23:50,48.8566,2.3522
  moon,2024-05-05 00:10,,
  cafe,2024-05-05 09:00,48.8566,2.3522
  cat,2024-05-06 08:00,51.5074,-0.1278
  """

// New Year's Eve in London, a weekend in Paris and a morning back home, with the rows out of order.
pub const five_months = """
  file,time,device,lat,lon
  IMG_104.HEIC,2024-05-06 08:00:00,phone,51.5074,-0.1278
  IMG_101.HEIC,2023-12-31 23:40:00,phone,51.5074,-0.1278
  scan.tif,,,,
  IMG_102.HEIC,2024-05-04 10:00:00,phone,48.8584,2.2945
  IMG_103.HEIC,2024-05-05 11:00:00,phone,48.8606,2.3376
  DSC_001.NEF,2024:01:01 00:00:05,reflex,,
  DSC_002.NEF,2024:01:01 00:00:06,reflex,,
  DSC_003.NEF,2024:01:01 00:00:07,reflex,,
  P001.JPG,2024:05:04 10:20:00,compact,,
  P002.JPG,2024:05:04 10:21:00,compact,,
  P003.JPG,2024:05:04 20:00:00,compact,,
  """

pub fn refusal(exit_code: u8, message: Str) -> CommandResult {
  CommandResult { exit_code, stderr: "outings: {message}\n" }
}

// Runs the command on this table, with these lines as its edits.
pub fn run_edited(roll: Str, lines: Str, options: Str = "") -> CommandResult {
  write_file("edits", lines)
  run_command("--edits edits {options}", input: roll)
}

// The first word of each line of the list.
pub fn first_words(ran: CommandResult) -> Text {
  ran.stdout.lines().map(line => line.trim().cut(' ').0).join(" ")
}

// For each occasion, the labels of its pictures.
pub fn occasions_in(ran: CommandResult) -> Text {
  occasions = ran.stdout.split_text("Occasion").list()[1..].map(occasion => {
    occasion.lines()[1..].filter_map(line => line.words().get(1)).join(" ")
  })

  occasions.join("; ")
}
