// What generated tests draw their rolls from. There are few values, so that they often meet.
import ./places { Place }
import ./samples { day, london, paris, soho, sydney, windsor }

pub table Pause | length: Duration {
  nothing       | 0s
  instant       | 1ms
  frame         | 1s
  retake        | 8s
  stroll        | 5m
  walk          | 20m
  drive         | 40m
  meal          | 90m
  afternoon     | 5h
  night         | 9h
  weekend       | 50h
  days          | day * 4
  months        | day * 70
}

pub table Zone | offset: Duration | suffix: Str {
  utc          | 0h               | "Z"
  summer       | 1h               | "+01:00"
  nepal        | 345m             | "+05:45"
  tokyo        | 9h               | "+09:00"
  pacific      | -8h              | "-08:00"
}

pub table Spot | place: Place? {
  nowhere      | none
  home         | london
  town         | soho
  next_town    | windsor
  abroad       | paris
  far          | sydney
}

// Its `lat` and `lon` in a row of the table.
pub fn Spot.cells(self) -> Text { @place?.text() else "," }

// With just two places, pictures agree often enough to lend their locations.
pub type CommonSpot = Spot where it is :nowhere | :home | :abroad
