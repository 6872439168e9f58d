// Puts the timeline or the summary into words, and lists the lines of the log that weren't used.
import printf
import time
import ./entry { Crossing, Entry, OpenEnds, Span, Trip, Visits }
import ./geo { Position }
import ./recording { Recording }
import ./sentence { LineNumber }
import ./station { Station }
import ./summary { Block }
import ./timeline
import ./timing { DateSource }
import ./totals { Totals }
import ./track { Gap, Millimetres, Point }
import ./track_table { nautical_miles }
import ./voyage { Voyage }

// A damaged log can have thousands of bad lines. They're all counted, and the first are named.
const max_lines_named = 10

// Lines that are printed together, after a blank one.
type Section = List<Text>

pub fn write(recording: Recording, voyage: Voyage) -> Text {
  entries = timeline.draft(voyage, recording.station)
  page("Draft timeline", days(entries, recording.station), recording, voyage)
}

// `only` is the index of the one block to print.
pub fn write_summary(
  recording: Recording,
  voyage: Voyage,
  blocks: [Block],
  only: Size? = none,
) -> Text {
  var sections = List<Section>()
  for index, block in blocks {
    if only is some(chosen) and index != chosen { continue }
    var lines: Section = ["Trip {index + 1} of {blocks.size}"]
    for day in days(block.entries, recording.station) { lines.extend(day) }
    sections.push(lines + describe_totals(block.totals))
  }

  if blocks.is_empty() { sections.push(["No trip is on record."]) }
  page("Trip summary", sections, recording, voyage)
}

fn page(title: Str, take sections: List<Section>, recording: Recording, voyage: Voyage) -> Text {
  var lines: List<Text> = [
    "{title} for {recording.station.name}",
    "Times are UTC. The numbers in brackets are lines of the log.",
  ]

  for section in take sections {
    lines.push("")
    lines.append(section)
  }

  doubts = set_aside(recording) + other_doubts(voyage)
  if not doubts.is_empty() { lines.extend(["", "Not used"]) }
  for doubt in doubts { lines.push("  {doubt}") }
  lines.map(line => "{printf.replace_control_chars(line)}\n").join("")
}

// Each day's heading and its entries.
fn days(entries: [Entry], station: Station) -> List<Section> {
  var sections = List<Section>(), day = ""
  for entry in entries {
    heading = day_heading(entry.point)
    if heading != day { sections.push([heading]) }
    day = heading
    edit lines = sections[sections.size - 1]
    lines.push("  {clock(entry.point.at)}  {describe(entry, station)} [{citation(entry.lines)}]")
  }

  sections
}

// A line of text for each reason that lines were set aside.
pub fn set_aside(recording: Recording) -> List<Text> {
  recording.set_aside.map((reason, lines) => match reason {
    :damaged(damage) => tally(lines, damage.description)
    :unknown_receiver(name) => tally(lines, "from \"{name}\", which isn't in the station's file")
  })
}

fn other_doubts(voyage: Voyage) -> List<Text> {
  var doubts = List<Text>()
  if not voyage.untimed.is_empty() { doubts.push(tally(voyage.untimed, "the time isn't known")) }
  if voyage.disputed_date is some(line) {
    doubts.push("The backup receiver's dates: they disagree with the main's [line {line}]")
  }

  if not voyage.wrong_clock.is_empty() {
    doubts.push(tally(voyage.wrong_clock.keys(), "the backup's clock disagrees with the main's"))
  }

  doubts
}

fn tally(lines: [LineNumber], reason: Str) -> Text {
  named = lines.first_items(max_lines_named).map(line => Span { first: line, last: line })
  rest = if lines.size > named.size {
    " and {(lines.size - named.size).with_commas()} more"
  } else {
    ""
  }

  "{lines.size.with_noun("line", "lines")}: {reason} [{citation(named)}{rest}]"
}

fn citation(spans: [Span]) -> Text {
  parts = spans.map(span => if span.first == span.last {
    "{span.first}"
  } else {
    "{span.first}-{span.last}"
  })

  is_one_line = spans is [only] and only.first == only.last
  "{if is_one_line { "line" } else { "lines" }} {parts.join(", ")}"
}

fn day_heading(point: Point) -> Text { "{time.date(point.at)}{date_caveat(point.date_source)}" }

table date_caveat(source: DateSource) -> Str {
  :line(_) => ""
  :given   => " (dated by --date)"
  :assumed => " (date assumed: this part of the log has none)"
}

fn describe(entry: Entry, station: Station) -> Text {
  point = entry.point
  match entry.event {
    :record_starts if station.is_home(point.fix.position) =>
      "First position, {whereabouts(point, station)}."
    :record_starts | :no_launch =>
      "First position, {whereabouts(point, station)}. The launch is not on record."
    :record_ends if station.is_home(point.fix.position) =>
      "Last position, {whereabouts(point, station)}."
    :record_ends | :no_return =>
      "Last position, {whereabouts(point, station)}. The return is not on record."
    :on_backup(true) => "Using the backup receiver: the main has no fix."
    :on_backup(false) => "Using the backup receiver: nothing usable from the main."
    :on_main => "Using the main receiver."
    :launched(crossing) => describe_crossing("Launched from", crossing, point)
    :left(crossing) => describe_crossing("Left", crossing, point)
    :entered(crossing) => describe_crossing("Entered", crossing, point)
    :returned(crossing) => describe_crossing("Returned to", crossing, point)
    :stopped(duration, OpenEnds { from_gap, into_gap }) => {
      verb = if from_gap { "Already stopped" } else { "Stopped" }
      at_least = if from_gap or into_gap { "at least " } else { "" }
      "{verb} for {at_least}{length(duration)}, {whereabouts(point, station)}."
    }
    :in_area(Visits { area, count, duration, last_at }) => {
      (visits, last) = (count.with_noun("visit", "visits"), clock_beside(last_at, point.at))
      "In {area} for {length(duration)}, in {visits}, last at {last}."
    }
    :halted(until, gaps, OpenEnds { from_gap, into_gap }) => {
      verb = if from_gap { "Already halted" } else { "Halted" }
      end = "{if into_gap { "at least " } else { "" }}{clock_beside(until, point.at)}"
      with_gaps = if gaps == 0 { "" } else { ", with {gaps.with_noun("gap", "gaps")}" }
      "{verb} until {end}{with_gaps}, {whereabouts(point, station)}."
    }
    :under_way => "Under way again."
    :trip(trip) => describe_trip(trip)
    :gap(why, until) => describe_gap(why, point, until)
  }
}

fn describe_crossing(verb: Str, crossing: Crossing, point: Point) -> Text {
  since = crossing.unseen_since else return "{verb} {crossing.area}."
  "{verb} {crossing.area} at some time in the gap since {clock_beside(since, point.at)}."
}

fn describe_trip(trip: Trip) -> Text {
  title = if trip.is_whole { "Trip" } else { "Trip, as far as it was recorded" }
  gaps = if trip.gaps == 0 {
    ""
  } else {
    ", plus an unknown distance in {trip.gaps.with_noun("gap", "gaps")}"
  }

  "{title}: {length(trip.duration)}, {miles(trip.distance)}{gaps}."
}

fn describe_totals(totals: Totals) -> List<Text> {
  rows = [
    ("Under way", totals.under_way, true),
    ("Halted", totals.halted, true),
    ("Not on record", totals.not_on_record, false),
    ("On the backup", totals.on_backup, false),
  ]

  var lines = List<Text>()
  for (title, total, shows_distance) in rows {
    span = total.lines else continue
    if lines.is_empty() { lines.push("Totals") }
    distance = if shows_distance { ", {miles(total.distance)}" } else { "" }
    lines.push("  {title}: {length(total.duration)}{distance}. [{citation([span])}]")
  }

  lines
}

fn miles(distance: Millimetres) -> Text { "{nautical_miles(distance).to_fixed(2)} nm" }

fn describe_gap(why: Gap, from: Point, until: Point) -> Text {
  cause = match why {
    :lost_fix => "no receiver had a fix"
    :silence => "no usable position was recorded"
    :jump => "the position jumps further than a boat could go"
  }

  end = clock_beside(until.at, from.at)
  "GAP of {length(until.at - from.at)}, until {end}: {cause}."
}

fn whereabouts(point: Point, station: Station) -> Text {
  position = point.fix.position
  area = station.place(position) else return "at {on_chart(position)}"
  "in {area} at {on_chart(position)}"
}

// Degrees and decimal minutes, as on a chart.
fn on_chart(position: Position) -> Text {
  "{angle(position.latitude, 2, "N", "S")} {angle(position.longitude, 3, "E", "W")}"
}

// It's rounded before it's split, so that 59.9999' carries into the degrees.
fn angle(degrees: F64, width: u8, plus: Str, minus: Str) -> Text {
  thousandths = (degrees.abs() * 60_000.0).round().to_int() else panic("an angle is at most 180")
  minutes = "{(thousandths / 1000 % 60).zero_pad(2)}.{(thousandths % 1000).zero_pad(3)}"
  "{(thousandths / 60_000).zero_pad(width)}°{minutes}'{if degrees < 0.0 { minus } else { plus }}"
}

fn clock(at: Moment) -> Text { time.format(at)[11..19] }

// With its date, if that isn't the entry's.
fn clock_beside(at: Moment, entry_at: Moment) -> Text {
  if time.date(at) == time.date(entry_at) { clock(at) } else { "{clock(at)} on {time.date(at)}" }
}

// Minutes are "min", since "m" is metres at sea.
fn length(duration: Duration) -> Text {
  seconds = duration.seconds()
  [(seconds / 3600, "h"), (seconds / 60 % 60, "min"), (seconds % 60, "s")]
    .filter(((count, unit)) => count > 0 or (seconds == 0 and unit == "s"))
    .map(((count, unit)) => "{count} {unit}")
    .join(" ")
}
