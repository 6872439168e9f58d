// Tests the whole chain, from lines to timeline, against a model written from the README.
import ./drawn_log { Plan }
import ./helpers { Said, line_from, nmea, recording_for, recording_of, rmc, test_station }
import ./report
import ./station { Receiver }
import ./summary
import ./timeline
import ./track_table

// This model places no loss by the lines around it.
type Timed = Said where it is not :untimed_loss

table Wait | seconds: Int {
  one      | 1
  two      | 2
  five     | 5
  ten      | 10
  eleven   | 11
}

data Cycle { wait: Wait, main: Timed, backup: Timed, backup_goes_first: Bool, is_moving: Bool }

// What really happened in one second: the line of each receiver's good fix, and who had none.
data Truth { second: Int, metres: Int, fix_line: [Int?; 2], has_loss: [Bool; 2] }

// Fifteen seconds before the new year.
const start = 1_798_761_585

fn log_and_truth(cycles: [Cycle]) -> (List<Text>, List<Truth>) {
  var lines: List<Text> = [rmc("GP", "235945", "311226")], second = 0, metres = 0
  var truths: List<Truth> = [Truth { second, metres, fix_line: [1, none], has_loss: [false; 2] }]
  for cycle in cycles {
    second += cycle.wait.seconds
    if cycle.is_moving { metres += 15 * cycle.wait.seconds }
    var truth = Truth { second, metres, fix_line: [none; 2], has_loss: [false; 2] }
    for who in if cycle.backup_goes_first { [1, 0] } else { [0, 1] } {
      (receiver, said) = if who == 0 {
        (Receiver.main, cycle.main)
      } else {
        (Receiver.backup, cycle.backup)
      }

      lines.push(line_from(receiver, said, Moment.from_seconds(start + second), metres))
      if said is :dated_fix | :bare_fix { truth.fix_line[who] = lines.size }
      truth.has_loss[who] = said is :lost
    }

    truths.push(truth)
  }

  (lines, truths)
}

// The receiver has a fix on each side of `now`, at most 10 s apart, and says nothing in between.
fn is_pausing(truths: [Truth], who: Size, now: Int) -> Bool {
  spoken = truths.filter(truth => truth.fix_line[who] is not none or truth.has_loss[who])
  before = spoken.last_where(truth => truth.second <= now) else return false
  after = spoken.first_where(truth => truth.second >= now) else return false
  not before.has_loss[who] and not after.has_loss[who] and after.second - before.second <= 10
}

// Each position's second, its line, and the metres on record so far.
fn model(truths: [Truth]) -> List<(Int, Int, Int)> {
  var expected = List<(Int, Int, Int)>(), last = truths[0], total = 0, is_lost = false
  for truth in truths {
    if truth.fix_line[0] is none and is_pausing(truths, 0, truth.second) { continue }
    line = (truth.fix_line[0] else truth.fix_line[1]) else {
      if truth.has_loss.has(true) and not is_pausing(truths, 1, truth.second) { is_lost = true }
      continue
    }

    if not is_lost and truth.second - last.second <= 10 { total += truth.metres - last.metres }
    expected.push((truth.second, line, total))
    last = truth
    is_lost = false
  }

  expected
}

test "the track agrees with the model" (cycles: List<Cycle>) {
  (lines, truths) = log_and_truth(cycles)
  points = track.points(assemble(recording_of(lines)).rows)
  expect points.map(
    point => (point.at.seconds() - start, point.fix.line, (point.total + 500) / 1000)
  ) == model(truths)
}

test "every gap is in the timeline, and every entry cites sound lines from its time" (
  cycles: List<Cycle>,
) {
  (lines, truths) = log_and_truth(cycles)
  voyage = assemble(recording_of(lines))
  entries = timeline.draft(voyage, test_station())
  expect entries.map(entry => entry.point.at).is_sorted()
  expect entries.filter_map(entry => if entry.event is :gap(_, until) { until.at } else { none })
    == track.points(voyage.rows).filter(point => point.leg is :gap(_)).map(point => point.at)

  for entry in entries {
    ends = entry.lines.flat_map(span => [span.first, span.last][..].map(line => line))
    now = truths.first_where(truth => start + truth.second == entry.point.at.seconds())
      else panic("an entry at a time when nothing happened")
    expect ends.any(line => now.fix_line.has(line))
    expect ends.all(line => {
      truths.any(truth => truth.fix_line.has(line))
        or (entry.event is :on_backup(true) and lines[line - 1].contains(",V,"))
    })
  }
}

// Some lines of the log are written again further on or further back, and may be lost from where
// they were.
data Mishap { from: u8, count: u8, to: u8, is_moved: Bool }

// The models only know logs that are in order, so this just looks for harm.
test "in a jumbled log, no position is invented and no distance crosses a real gap" (
  plan: Plan,
  mishaps: List<Mishap>,
) {
  (log, station) = (plan.log(), plan.settings.station())
  var order = List.filled_by(log.lines.size, index => Int(index))
  for mishap in mishaps {
    from = Int(mishap.from) % order.size
    piece = copy order[from..min(from + 1 + Int(mishap.count) % 8, order.size)]
    if mishap.is_moved { order.remove_range(from, from + piece.size) }
    to = Int(mishap.to) % (order.size + 1)
    order = order[..to] + piece + order[to..]
  }

  recording = recording_for(station, order.map(index => log.lines[index]))
  voyage = assemble(recording)
  var last: (Int, Int)? = none
  for point in track.points(voyage.rows) {
    truth = log.truths.first_where(truth => truth.line == order[point.fix.line - 1] + 1)
      else panic("a position from a damaged line")
    :fix(receiver, metres, _) = truth.meaning else panic("a position from a line that has none")
    error = point.at - drawn_log.moment_of(truth.second)
    expect point.receiver == receiver and error.seconds() % 86_400 == 0
    expect error == 0s or point.date_source is :assumed
    if point.leg is :sailed(distance) and last is some((second, place)) {
      expect (truth.second - second).abs() <= plan.settings.gap.seconds
      expect distance == (metres - place).abs() * 1000
    }

    last = (truth.second, metres)
  }

  track_table.write(voyage, station, _ => {})
  expect report.write(recording, voyage).contains("Last position")
  expect report.write_summary(recording, voyage, summary.draft(voyage, station)).count("\nTrip ")
    == timeline.draft(voyage, station).count(entry => entry.event is :trip(_))
}

fn write_up(lines: [Text]) -> Int {
  (recording, station) = (recording_of(lines), test_station())
  voyage = assemble(recording) catch _ { return 0 }
  track_table.write(voyage, station, _ => {})
  report.write(recording, voyage).size
}

table Odd  | text: Str {
  empty    | ""
  zero     | "0"
  minus    | "-1"
  letter   | "V"
  midnight | "000000"
  last     | "235960"
  pole     | "9000.0"
  far      | "18000.0"
  year_0   | "0000"
  year_max | "9999"
  huge     | "99999999999999999999999999"
}

// Damage that's made at random stops at the checksum, so these are given a good one.
test "odd fields never crash it" (edits: List<(u8, u8, Odd)>) {
  var bodies = [
    "GPZDA,235959,31,12,2026,00,00",
    "GPGGA,235959,5000.0,N,00500.0,W,1,08",
    "HCHDG,10.0,1.0,E,2.0,W",
    "GPRMC,,V,,,,,,,,,,N",
    "GNGLL,5000.0,N,00500.0,W,000000,A,A",
    "SDDBT,41.0,f,12.5,M,6.8,F",
    "GPRMC,000001,A,5000.1,N,00500.0,W,22.4,084.5,010127,,,A",
    "GPGGA,120000,5000.0,N,00500.0,W,1,08",
  ].map(body => body.split(',').map(field => "{field}"))

  for (which, at, odd) in edits {
    edit body = bodies[Int(which) % bodies.size]
    body[Int(at) % body.size] = odd.text
  }

  lines = bodies.map(body => nmea(body.join(",")))
  expect write_up(lines) >= 0
}
