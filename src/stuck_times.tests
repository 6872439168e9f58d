// Adds repeats to drawn logs, as from a receiver whose time has stuck. The other lines should come
// out just as they do with blank lines in those places.
import time
import ./calendar
import ./drawn_log { Plan, moment_of }
import ./helpers { no_fix, recording_for }
import ./station { Receiver }

// The receiver says that it has no fix after each of `count` lines. It gives its last time again,
// or midnight if it's dead.
data Stick { receiver: Receiver, from: u8, count: u8, is_dead: Bool }

type Sticks = List<Stick> where 1 <= it.size <= 4

data Logs { stuck: List<Text> = [], plain: List<Text> = [] }

fn Logs.add(edit self, line: Str, is_repeat: Bool) {
  @stuck.push(line)
  @plain.push(if is_repeat { "" } else { line })
}

fn logs_of(plan: Plan, sticks: [Stick]) -> Logs {
  log = plan.log()
  var logs = Logs {}, last_times = Map<Receiver, Text>()
  for index, truth in log.truths {
    logs.add(log.lines[truth.line - 1], is_repeat: false)
    if truth.meaning is :fix(receiver, _, _) | :void(receiver, true) {
      last_times[receiver] = time.format(moment_of(truth.second))[11..19].replace(":", "")
    }

    for stick in sticks {
      if not (0 <= index - Int(stick.from) % log.truths.size <= stick.count) { continue }
      last = copy (last_times.get(stick.receiver) else "")
      clock: Text = if stick.is_dead or last == "" { "000000" } else { last }
      logs.add(no_fix(if stick.receiver is :main { "GP" } else { "GN" }, clock), clock == last)
      last_times[stick.receiver] = clock
    }
  }

  logs
}

// Each fix's line, its time and where its date came from.
fn fix_times(lines: [Text], plan: Plan) -> List<(Int, calendar.Timing)> {
  station = plan.settings.station()
  readings = recording_for(station, lines).readings
  var found = List<(Int, calendar.Timing)>()
  for index, timing in calendar.date_fixes(readings, station.gap_seconds, none).timings {
    if timing is some(known) { found.push((readings[index].line, known)) }
  }

  found
}

test "a repeat never changes the day of a fix" (plan: Plan, sticks: Sticks) {
  logs = logs_of(plan, sticks)
  expect fix_times(logs.stuck, plan) == fix_times(logs.plain, plan)
}
