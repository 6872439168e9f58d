// Adds repeats to drawn logs, as from a receiver whose time has stuck. The other lines should come
// out just as they do with blank lines in those places.
import ./calendar
import ./drawn_log { Plan, moment_of }
import ./helpers { hhmmss, no_fix, recording_for, talker_of }
import ./moments
import ./station { Receiver }
import ./timing { Timing }

// The receiver says that it has no fix after each of `count` lines. It gives its last time again,
// or midnight if it's dead.
data Stick { receiver: Receiver, from: u8, count: u8, is_dead: Bool }

type Sticks = List<Stick> where 1 <= it.size <= 4

data Logs { stuck: List<Text> = [], plain: List<Text> = [] }

fn Logs.add(edit self, line: Str, is_repeat: Bool) {
  @stuck.push(line)
  @plain.push(if is_repeat { "" } else { line })
}

fn logs_of(plan: Plan, sticks: [Stick]) -> Logs {
  log = plan.log()
  var logs = Logs {}, last_times = Map<Receiver, Text>()
  for index, truth in log.truths {
    logs.add(log.lines[truth.line - 1], is_repeat: false)
    if truth.meaning is :fix(receiver, _, _) | :lost(receiver, true) {
      last_times[receiver] = hhmmss(moment_of(truth.second))
    }

    for stick in sticks {
      if not (0 <= index - Int(stick.from) % log.truths.size <= stick.count) { continue }
      last = copy (last_times.get(stick.receiver) else "")
      clock: Text = if stick.is_dead or last == "" { "000000" } else { last }
      logs.add(no_fix(talker_of(stick.receiver), clock), clock == last)
      last_times[stick.receiver] = clock
    }
  }

  logs
}

// Each fix's line, its time and where its date came from.
fn fix_times(lines: [Text], plan: Plan) -> List<(Int, Timing)> {
  station = plan.settings.station()
  readings = recording_for(station, lines).readings
  var found = List<(Int, Timing)>()
  for index, timing in calendar.date_fixes(readings, station.gap_seconds, none).timings {
    if timing is some(known) { found.push((readings[index].line, known)) }
  }

  found
}

test "a repeat never changes the day of a fix" (plan: Plan, sticks: Sticks) {
  logs = logs_of(plan, sticks)
  expect fix_times(logs.stuck, plan) == fix_times(logs.plain, plan)
}

// The time that each of these lines was put at, or none if it's under "Not used". A line is left
// out if an earlier one has its place in the row.
fn places(lines: [Text], plan: Plan, is_wanted: fn(Str) -> Bool) -> List<(Int, Moment?)> {
  station = plan.settings.station()
  (readings, gap) = (recording_for(station, lines).readings, station.gap_seconds)
  found = moments.group(readings, calendar.date_fixes(readings, gap, none).timings, gap)
  var placed: List<(Int, Moment?)> = found.untimed.map(line => (line, none))
  for now in found.snapshots {
    if now.heading is some((line, _)) { placed.push((line, now.at)) }
    if now.depth is some((line, _)) { placed.push((line, now.at)) }
    for receiver in Receiver.all {
      if now.word(receiver) is :no_fix(line) { placed.push((line, now.at)) }
    }
  }

  placed.filter(((line, _)) => is_wanted(lines[line - 1]))
}

fn is_instrument(line: Str) -> Bool { line[3..6] is "HDM" | "HDT" | "DPT" }

test "a repeat never changes which row has a heading or a depth" (plan: Plan, sticks: Sticks) {
  logs = logs_of(plan, sticks)
  expect places(logs.stuck, plan, is_instrument) == places(logs.plain, plan, is_instrument)
}

test "a repeat never moves the other receiver's loss" (plan: Plan, stick: Stick) {
  logs = logs_of(plan, [stick])
  other = if stick.receiver is :main { "$GN" } else { "$GP" }
  expect places(logs.stuck, plan, line => line.starts_with(other))
    == places(logs.plain, plan, line => line.starts_with(other))
}
