// The list that the owner reads.
import printf
import ./albums { Album }
import ./choices { Choices }
import ./clocks
import ./covers
import ./edits { Level }
import ./homes
import ./labels { Labels }
import ./occasions { Occasion }
import ./places
import ./rolls { Picture, Roll }
import ./spans { Span }

// The smallest thing that's listed.
pub type Detail = trips | occasions | bursts | pictures

pub fn render(roll: Roll, labels: Labels, album: Album, chosen: Choices, detail: Detail) -> Text {
  var report = Report { pictures: roll.pictures, labels, album, chosen, detail }
  report.add_homes()
  report.add_groups()
  report.add_undated(roll.undated())
  report.text
}

type Report {
  pictures: [Picture],
  labels: read Labels,
  album: read Album,
  chosen: read Choices,
  detail: Detail,
  text: Text = "",
}

fn Report.shows(self, detail: Detail) -> Bool { Int(detail) <= Int(@detail) }

// Times are printed as the clocks showed them, and never in UTC.
fn Report.local(self, at: Size) -> Moment { @pictures[at].reading.local }

// Names come from the table, so they mustn't be able to start a line or drive the terminal.
fn Report.add_line(edit self, depth: Size, line: Str) {
  @text.add("{"  ".repeat(depth)}{printf.replace_control_chars(line)}\n")
}

fn Report.add_homes(edit self) {
  if @album.homes.is_empty() { @add_line(0, "Home unknown") }
  for home in @album.homes {
    words = match home.source {
      :learned(last) => "{dates_text(@local(home.first), @local(last))} near"
      :named(some(date)) => "from {date} at"
      :named(none) => "at"
    }

    @add_line(0, "Home {words} {home.place.text()}")
  }
}

fn Report.add_groups(edit self) {
  for section in @album.sections() {
    if section.trip is some(trip) {
      @add_trip(trip, section.occasions)
    } else {
      for occasion in section.occasions { @add_occasion(0, occasion) }
    }
  }
}

fn Report.add_trip(edit self, trip: Span, contents: [Occasion]) {
  dates = dates_text(@local(trip.start), @local(trip.end - 1))
  var line = "Trip{@title_text(:trip, trip)} {dates}"
  if places.most_central(contents.filter_map(occasion => occasion.place)) is some(place) {
    line.add(" near {place.text()}")
    if homes.place_at(@album.homes, trip.end - 1) is some(home) {
      line.add(", {place.distance_text(home)} from home")
    }
  }

  cover = covers.of_trip(contents, @pictures, @chosen)
  @add_line(0, "{line}, {@contents_text(trip.size(), cover)}")
  for occasion in contents { @add_occasion(1, occasion) }
}

fn Report.add_occasion(edit self, depth: Size, occasion: Occasion) {
  if not @shows(:occasions) { return }
  span = occasion.span
  times = times_text(@local(span.start), @local(span.end - 1))
  near = occasion.place.map(place => " near {place.text()}") else ""
  contents = @contents_text(span.size(), covers.of_occasion(occasion, @pictures, @chosen))
  @add_line(depth, "Occasion{@title_text(:occasion, span)} {times}{near}, {contents}")
  for subject in occasion.subjects(@pictures) {
    if subject.is_burst {
      @add_burst(depth + 1, subject.files)
    } else {
      for at in subject.files { @add_picture(depth + 1, at) }
    }
  }
}

fn Report.add_burst(edit self, depth: Size, burst: [Size]) {
  if not @shows(:bursts) { return }
  start = clocks.second_text(@local(burst[0]))
  contents = @contents_text(burst.size, covers.of_burst(burst, @pictures, @chosen))
  @add_line(depth, "Burst {start}, {contents}")
  for at in burst { @add_picture(depth + 1, at) }
}

fn Report.add_picture(edit self, depth: Size, at: Size) {
  if not @shows(:pictures) { return }
  picture = @pictures[at]
  var line = "{clocks.second_text(@local(at))} {@labels.of(at)}"
  if not picture.device.is_empty() { line.add(" ({picture.device})") }
  if picture.place is some(place) { line.add(" at {place.text()}") }
  if @album.lenders[at] is some(lender) {
    line.add(" near {lender.place.text()}, from {@labels.of(lender.at)}")
  }

  @add_line(depth, line)
}

fn Report.add_undated(edit self, names: [Text]) {
  if names.is_empty() { return }
  @add_line(0, "Undated, {count_text(names.size)}")
  if @shows(:pictures) {
    for name in names { @add_line(1, name) }
  }
}

fn Report.title_text(self, level: Level, group: Span) -> Text {
  @chosen.title(level, group).map(title => " \"{title}\"") else ""
}

fn Report.contents_text(self, count: Size, cover: Size) -> Text {
  "{count_text(count)}, cover {@labels.of(cover)}"
}

fn count_text(pictures: Size) -> Text { pictures.with_noun("picture", "pictures") }

fn dates_text(first: Moment, last: Moment) -> Text {
  (start, end) = (clocks.date_text(first), clocks.date_text(last))
  if start == end { start } else { "{start} to {end}" }
}

// Leaves out what the end would only repeat.
fn times_text(first: Moment, last: Moment) -> Text {
  start = "{clocks.date_text(first)} {clocks.minute_text(first)}"
  end = "{clocks.date_text(last)} {clocks.minute_text(last)}"
  if start == end { return start }
  is_one_day = clocks.date_text(first) == clocks.date_text(last)
  "{start} to {if is_one_day { clocks.minute_text(last) } else { end }}"
}

expect times_text(Moment.epoch(), Moment.epoch() + 59s) == "1970-01-01 00:00"
expect times_text(Moment.epoch(), Moment.epoch() + 25h) == "1970-01-01 00:00 to 1970-01-02 01:00"
