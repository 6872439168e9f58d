// A slow, plain version of the printed timeline, written from README.md and NOTES.md. It works from
// the model's track, and calls none of the program's code.
import time
import ./drawn_log { Settings, moment_of }
import ./helpers { minutes_north }
import ./track_model { Position, Second, areas_at, is_loss }

// Entries that share a second are read in this order.
pub type Kind =
  | first
  | receiver
  | under_way
  | launched
  | left
  | entered
  | returned
  | stopped
  | trip
  | gap
  | last

// `run` has the positions of a trip or a stop.
pub data Line { at: Position, kind: Kind, words: Text, cites: Text, run: List<Position> = [] }

pub fn entries(seconds: [Second], settings: Settings) -> List<Line> {
  track = seconds.filter_map(now => now.position)
  lines = ends(track)
    + switches(seconds)
    + trips(track)
    + crossings(track, "Harbour")
    + crossings(track, "Reef")
    + stops(track, settings)
    + gaps(track)
  lines.sorted_by(line => (line.at.second, Int(line.kind)))
}

pub fn printed(seconds: [Second], settings: Settings) -> List<Text> {
  under_headings(entries(seconds, settings))
}

// The day headings and the entries, as they're printed.
pub fn under_headings(lines: [Line]) -> List<Text> {
  var text = List<Text>(), day = ""
  for line in lines {
    caveat = if line.at.dated_by is none {
      " (date assumed: this part of the log has none)"
    } else {
      ""
    }

    heading = "{date(line.at)}{caveat}"
    if heading != day { text.extend(["", heading]) }
    day = heading
    text.push("  {clock(line.at)}  {line.words}. [{line.cites}]")
  }

  text
}

fn ends(track: [Position]) -> List<Line> {
  [
    (track[0], Kind.first, "First", "launch"),
    (track[track.size - 1], Kind.last, "Last", "return"),
  ].map(((at, kind, title, missing)) => {
    doubt = if is_home(at) { "" } else { ". The {missing} is not on record" }
    Line { at, kind, words: "{title} position, {place(at)}{doubt}", cites: "line {at.line}" }
  })
}

// A drawn log always starts with a fix from the main.
fn switches(seconds: [Second]) -> List<Line> {
  var lines = List<Line>()
  for index, now in seconds {
    at = now.position else continue
    since = seconds[..index].find_last_where(other => other.position is not none) else continue
    before = seconds[since].position else continue
    if before.receiver == at.receiver { continue }
    recent = seconds[since + 1..index + 1].filter(other => at.second - other.second <= 6 * 3600)
    lost = recent.first_where(other => is_loss(other.said[0]))?.said[0]?.line
    (words, cites) = match (at.receiver, lost) {
      (:main, _) => ("main receiver", "line {at.line}")
      (:backup, some(line)) => ("backup receiver: the main has no fix", pair(line, at.line))
      (:backup, none) =>
        ("backup receiver: nothing usable from the main", pair(before.line, at.line))
    }

    lines.push(Line { at, kind: :receiver, words: "Using the {words}", cites })
  }

  lines
}

// The positions at which the answer changes, and stays changed for the next 10 seconds.
fn lasting(track: [Position], answers: [Bool]) -> List<Size> {
  var found = List<Size>(), settled = answers[0]
  for index, at in track {
    if answers[index] == settled { continue }
    soon = track[index..].count(other => other.second < at.second + 10)
    if not answers[index..index + soon].has(settled) {
      found.push(index)
      settled = answers[index]
    }
  }

  found
}

// Each position's answer at the last lasting change.
pub fn settled(track: [Position], answers: [Bool]) -> List<Bool> {
  edges = lasting(track, answers)
  List.filled_by(track.size, index => answers[edges.last_where(edge => edge <= index) else 0])
}

// Each position's latest answer that holds for 10 seconds, or for most positions within 30 of it.
fn steadied(track: [Position], answers: [Bool]) -> List<Bool> {
  var found = List<Bool>()
  for index, at in track {
    var agreeing = 0, holds = true
    for other, near in track {
      (is_same, ahead) = (answers[other] == answers[index], near.second - at.second)
      if ahead.abs() <= 30 {
        agreeing += if is_same { 1 } else { -1 }
      }

      if 0 < ahead < 10 and not is_same { holds = false }
    }

    found.push(if index == 0 or holds or agreeing > 0 { answers[index] } else { found[index - 1] })
  }

  found
}

fn crossing(track: [Position], index: Size, kind: Kind, words: Str) -> Line {
  (before, at) = (track[index - 1], track[index])
  doubt = if at.leg is none { " at some time in the gap since {beside(before, at)}" } else { "" }
  Line { at, kind, words: "{words}{doubt}", cites: pair(before.line, at.line) }
}

fn crossings(track: [Position], area: Str) -> List<Line> {
  is_inside = track.map(at => areas_at(at.metres).has(area))
  lasting(track, is_inside).map(index => if is_inside[index] {
    crossing(track, index, :entered, "Entered {area}")
  } else {
    crossing(track, index, :left, "Left {area}")
  })
}

fn trips(track: [Position]) -> List<Line> {
  edges = lasting(track, track.map(is_home))
  var lines = edges.map(index => if is_home(track[index]) {
    crossing(track, index, :returned, "Returned to Slip")
  } else {
    crossing(track, index, :launched, "Launched from Slip")
  })

  // The record starts afresh after each gap of more than six hours.
  afresh = List.filled_by(track.size, index => index).filter(index => {
    index == 0 or track[index].second - track[index - 1].second > 6 * 3600
  })

  is_back = settled(track, track.map(is_home))
  for launch in 0..track.size {
    if is_back[launch] or not (afresh.has(launch) or edges.has(launch)) { continue }
    end = afresh.first_where(index => index > launch) else track.size
    back = edges.first_where(edge => launch < edge < end)
    run = track[launch..(back else end - 1) + 1]
    (first, at) = (run[0], run[run.size - 1])
    is_whole = back is not none and first.leg is not none and at.leg is not none
    title = if is_whole { "Trip" } else { "Trip, as far as it was recorded" }
    miles = (F64(run[1..].sum(step => step.leg else 0)) / 1852.0).to_fixed(2)
    counted = if afresh.has(launch) { run[1..] } else { run }
    doubt = match counted.count(step => step.gap != "") {
      0 => ""
      1 => ", plus an unknown distance in 1 gap"
      count => ", plus an unknown distance in {count} gaps"
    }

    words = "{title}: {length(first, at)}, {miles} nm{doubt}"
    lines.push(Line { at, kind: :trip, words, cites: span(first, at), run })
  }

  lines
}

// With no speed from the receiver, it's measured over 3 seconds each way, or else over one leg.
fn knots(unbroken: [Position], index: Size) -> F64 {
  now = unbroken[index]
  if now.knots is some(given) { return F64(given) }
  var around = unbroken.filter(other => (other.second - now.second).abs() <= 3)
  if around.size == 1 { around = copy unbroken[min(index, unbroken.size - 2)..][..2] }
  knots_between(around[0], around[around.size - 1])
}

fn knots_between(from: Position, to: Position) -> F64 {
  F64((to.metres - from.metres).abs()) / F64(to.second - from.second) * 3600.0 / 1852.0
}

// The receiver's speed at this position, or else that of the leg to it.
fn arrives_at(unbroken: [Position], index: Size) -> F64 {
  if unbroken[index].knots is some(given) { return F64(given) }
  knots_between(unbroken[index - 1], unbroken[index])
}

// The leg to this position is longer than 100 m plus what the station's limit would cover.
fn is_passage(unbroken: [Position], index: Size, settings: Settings) -> Bool {
  (from, to) = (unbroken[index - 1], unbroken[index])
  F64((to.metres - from.metres).abs() - 100) * 3600.0
    > settings.slow.knots * 1852.0 * F64(to.second - from.second)
}

fn stops(track: [Position], settings: Settings) -> List<Line> {
  var lines = List<Line>(), pieces = List<List<Position>>()
  for at in track {
    if at.leg is none { pieces.push([]) }
    pieces[pieces.size - 1].push(at)
  }

  is_back = settled(track, track.map(is_home))
  for unbroken in pieces.filter(piece => piece.size > 1) {
    is_slow = List.filled_by(unbroken.size, index => knots(unbroken, index) < settings.slow.knots)
    is_lying = settled(unbroken, steadied(unbroken, is_slow))
    is_moving = List.filled_by(unbroken.size, index => {
      index > 0
        and (is_passage(unbroken, index, settings)
          or (not is_lying[index] and arrives_at(unbroken, index) >= settings.slow.knots))
    })

    is_in = unbroken.map(at => is_back[track.count(other => other.second < at.second)])
    var free_from = 0
    for from in 0..unbroken.size {
      if from < free_from or is_in[from] or not is_lying[from] or not is_slow[from] { continue }
      end = List
        .filled_by(unbroken.size, index => index)
        .first_where(index => index > from and (is_moving[index] or is_in[index]))
      free_from = end else unbroken.size
      (at, last) = (unbroken[from], unbroken[free_from - 1])
      if last.second - at.second < settings.stop.seconds { continue }
      verb = if from == 0 { "Already stopped" } else { "Stopped" }
      bound = if from == 0 or end is none { "at least " } else { "" }
      words = "{verb} for {bound}{length(at, last)}, {place(at)}"
      run = unbroken[from..free_from]
      lines.push(Line { at, kind: :stopped, words, cites: span(at, last), run })
      if end is none or not is_moving[free_from] { continue }
      next = unbroken[free_from]
      cites = pair(last.line, next.line)
      lines.push(Line { at: next, kind: :under_way, words: "Under way again", cites })
    }
  }

  lines
}

fn gaps(track: [Position]) -> List<Line> {
  var lines = List<Line>()
  for index, after in track {
    cause = match after.gap {
      "lost_fix" => "no receiver had a fix"
      "silence" => "no usable position was recorded"
      "jump" => "the position jumps further than a boat could go"
      else => continue
    }

    at = track[index - 1]
    words = "GAP of {length(at, after)}, until {beside(after, at)}: {cause}"
    lines.push(Line { at, kind: :gap, words, cites: span(at, after) })
  }

  lines
}

fn is_home(at: Position) -> Bool { areas_at(at.metres).has("Slip") }

pub fn place(at: Position) -> Text {
  chart = "at 50°{minutes_north(at.metres).to_fixed(3).pad_start(6, '0')}'N 005°00.000'W"
  if areas_at(at.metres).first() is some(area) { "in {area} {chart}" } else { chart }
}

fn pair(one: Int, other: Int) -> Text { "lines {min(one, other)}, {max(one, other)}" }

pub fn span(first: Position, last: Position) -> Text {
  if first.line == last.line { "line {first.line}" } else { "lines {first.line}-{last.line}" }
}

fn date(at: Position) -> Text { time.format(moment_of(at.second))[..10] }
fn clock(at: Position) -> Text { time.format(moment_of(at.second))[11..19] }

pub fn beside(other: Position, at: Position) -> Text {
  if date(other) == date(at) { clock(other) } else { "{clock(other)} on {date(other)}" }
}

fn length(from: Position, to: Position) -> Text { in_words(to.second - from.second) }

pub fn in_words(seconds: Int) -> Text {
  var parts = List<Text>()
  if seconds >= 3600 { parts.push("{seconds / 3600} h") }
  if seconds % 3600 >= 60 { parts.push("{seconds % 3600 / 60} min") }
  if seconds % 60 > 0 or parts.is_empty() { parts.push("{seconds % 60} s") }
  parts.join(" ")
}
