// A slow, plain version of the printed summary, written from README.md and NOTES.md. It works from
// the model's timeline, and calls none of the program's code.
import ./drawn_log { Settings }
import ./timeline_model { Kind, Line, beside, in_words, place, span }
import ./track_model { Position, Second, areas_at }

data Step { from: Position, to: Position }

// Every block, each after a blank line.
pub fn printed(seconds: [Second], settings: Settings) -> List<Text> {
  track = seconds.filter_map(now => now.position)
  timeline = timeline_model.entries(seconds, settings)
  trips = timeline.filter(line => line.kind is :trip)
  if trips.is_empty() { return ["", "No trip is on record."] }

  var text = List<Text>()
  for index, trip in trips {
    stops = timeline.filter(line => line.kind is :stopped and trip.run.has(line.at))
    halts = halts_of(stops, track)
    var lines: List<Line> = [end(timeline, trip.run[0], :launched, "First", "launch")]
    lines.append(["Harbour", "Reef"].filter_map(area => in_area(area, trip.run, track)))
    lines.extend(halts)
    lines.extend([end(timeline, trip.at, :returned, "Last", "return"), trip])
    lines.sort_by(line => line.at.second)

    text.extend(["", "Trip {index + 1} of {trips.size}"])
    text.append(timeline_model.under_headings(lines).filter(line => line != ""))
    text.append(totals(steps_of(trip.run), halts))
  }

  text
}

fn end(timeline: [Line], at: Position, kind: Kind, title: Str, missing: Str) -> Line {
  if timeline.first_where(line => line.kind == kind and line.at == at) is some(line) { return line }
  words = "{title} position, {place(at)}. The {missing} is not on record"
  Line { at, kind, words, cites: "line {at.line}" }
}

fn in_area(area: Str, run: [Position], track: [Position]) -> Line? {
  is_inside = timeline_model.settled(track, track.map(at => areas_at(at.metres).has(area)))
  inside = run.filter(at => is_inside[track.count(other => other.second < at.second)])
  (at, last) = (try inside.first(), try inside.last())
  within = steps_of(run).filter(step => inside.has(step.from) and inside.has(step.to))
  time = time_of(within.filter(step => step.to.gap == ""))

  // Each visit has one more position than it has steps.
  visits = counted(inside.size - within.size, "visit")
  words = "In {area} for {time}, in {visits}, last at {beside(last, at)}"
  Line { at, kind: :entered, words, cites: span(at, last) }
}

fn halts_of(stops: [Line], track: [Position]) -> List<Line> {
  var groups = List<List<Line>>()
  for index, stop in stops {
    if index == 0 or not joins(last_of(stops[index - 1]), stop.at, track) { groups.push([]) }
    groups[groups.size - 1].push(stop)
  }

  groups.map(group => {
    (at, last) = (group[0].at, last_of(group[group.size - 1]))
    run = between(at, last, track)
    verb = if group[0].words.starts_with("Already") { "Already halted" } else { "Halted" }
    next = track.first_where(other => other.second > last.second)
    bound = if next is some(after) and after.gap == "" { "" } else { "at least " }
    count = steps_of(run).count(step => step.to.gap != "")
    gaps = if count == 0 { "" } else { ", with {counted(count, "gap")}" }
    words = "{verb} until {bound}{beside(last, at)}{gaps}, {place(at)}"
    Line { at, kind: :stopped, words, cites: span(at, last), run }
  })
}

fn joins(last: Position, next: Position, track: [Position]) -> Bool {
  next.second - last.second <= 300
    and between(last, next, track).all(at => (at.metres - last.metres).abs() <= 200)
}

fn totals(steps: [Step], halts: [Line]) -> List<Text> {
  legs = steps.filter(step => step.to.gap == "")
  in_halts = halts.flat_map(halt => steps_of(halt.run))
  var text = total("Under way", legs.filter(step => not in_halts.has(step)), has_distance: true)
    + total("Halted", legs.filter(step => in_halts.has(step)), has_distance: true)
    + total("Not on record", steps.filter(step => step.to.gap != ""))
    + total("On the backup", legs.filter(step => step.to.receiver is :backup))
  if not text.is_empty() { text.insert(0, "Totals") }
  text
}

fn total(title: Str, steps: [Step], has_distance: Bool = false) -> List<Text> {
  if steps.is_empty() { return [] }
  metres = steps.sum(step => (step.to.metres - step.from.metres).abs())
  distance = if has_distance { ", {(F64(metres) / 1852.0).to_fixed(2)} nm" } else { "" }
  ["  {title}: {time_of(steps)}{distance}. [{span(steps[0].from, steps[steps.size - 1].to)}]"]
}

fn steps_of(run: [Position]) -> List<Step> {
  List.filled_by(run.size - 1, index => Step { from: run[index], to: run[index + 1] })
}

fn between(first: Position, last: Position, track: [Position]) -> List<Position> {
  track.filter(at => first.second <= at.second <= last.second)
}

fn last_of(stop: Line) -> Position { stop.run[stop.run.size - 1] }

fn time_of(steps: [Step]) -> Text {
  in_words(steps.sum(step => step.to.second - step.from.second))
}

fn counted(count: Int, noun: Str) -> Text { "{count} {noun}{if count == 1 { "" } else { "s" }}" }
