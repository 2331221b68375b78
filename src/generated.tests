// What generated tests draw their rolls from. There are few values, so that they often meet.
import ./places { Place }
import ./samples { day, london, paris, soho, sydney, windsor }

pub table Pause | length: Duration {
  nothing       | 0s
  instant       | 1ms
  frame         | 1s
  retake        | 8s
  stroll        | 5m
  walk          | 20m
  drive         | 40m
  meal          | 90m
  afternoon     | 5h
  night         | 9h
  weekend       | 50h
  days          | day * 4
  months        | day * 70
}

pub table Zone | offset: Duration | suffix: Str {
  utc          | 0h               | "Z"
  summer       | 1h               | "+01:00"
  nepal        | 345m             | "+05:45"
  tokyo        | 9h               | "+09:00"
  pacific      | -8h              | "-08:00"
}

pub table Spot | place: Place? {
  nowhere      | none
  home         | london
  town         | soho
  next_town    | windsor
  abroad       | paris
  far          | sydney
}

// Its `lat` and `lon` in a row of the table.
pub fn Spot.cells(self) -> Text { @place?.text() else "," }

// With just two places, pictures agree often enough to lend their locations.
pub type CommonSpot = Spot where it is :nowhere | :home | :abroad

pub type Device = phone | camera

pub table Time | cell: Str {
  undated      | ""
  frame        | "2024-05-04 10:00:00"
  next         | "2024-05-04 10:00:01"
  retake       | "2024-05-04 10:00:40"
  evening      | "2024-05-04 23:50:00"
  night        | "2024-05-05 00:10:00"
  later        | "2024-05-20 10:00:00"
}

// A row of the table, apart from its name.
pub data Cells { time: Time, device: Device, spot: CommonSpot }

pub fn Cells.row(self, name: Str) -> Text { "{name},{@time.cell},{@device.name},{@spot.cells()}" }

pub fn table_of(rows: [Text]) -> Text { "file,time,device,lat,lon\n" + rows.join("\n") }
