// Draws logs in which the backup's clock is wrong, and compares all that's written with what the
// same log gives once the lines that should fail are blank.
import ./drawn_log { moment_of }
import ./helpers { Said, Sound, gga, line_from, nmea, recording_of, rmc }
import ./report
import ./station { Receiver }
import ./track_table
import ./voyage

table Wait | seconds: Int {
  one      | 1
  five     | 5
  a_gap    | 10
  too_long | 11
  back     | -5
  days     | 2 * 86_400 + 5
}

table Drift  | seconds: Int {
  right      | 0
  minute     | 60
  just_over  | 61
  with_a_gap | 70
  beyond     | 71
  hour       | 3600
  half_a_day | 43_200
}

data Cycle {
  wait: Wait,
  main: Sound,
  backup: Sound,
  drift: Drift,
  is_slow: Bool,
  backup_first: Bool,
}

// `second` is what the line says, which for the main is the truth.
data Line { text: Text, second: Int, fix_from: Receiver? }

// A bare fix is followed by a dated one for the same second, as GGA is by RMC.
fn say(receiver: Receiver, said: Said, second: Int, metres: Int) -> List<Line> {
  if said is :nothing { return [] }
  text = line_from(receiver, said, moment_of(second), metres)
  line = Line { text, second, fix_from: if said is :lost { none } else { receiver } }
  if said is :bare_fix { [line][..] + say(receiver, :dated_fix, second, metres) } else { [line] }
}

// The log starts a minute before midnight, and ends with a fix that nothing can cancel.
fn log_of(cycles: [Cycle]) -> List<Line> {
  var log = List<Line>(), second = 0
  for index, cycle in cycles {
    second += cycle.wait.seconds
    error = if cycle.is_slow { -cycle.drift.seconds } else { cycle.drift.seconds }
    main = say(:main, cycle.main, second, index * 20)
    backup = say(:backup, cycle.backup, second + error, index * 20)
    log += if cycle.backup_first { backup + main } else { main + backup }
  }

  log + say(:main, :dated_fix, second + 7200, 0)
}

// It's none unless this is a backup fix that can be checked.
fn is_too_far_out(log: [Line], index: Size) -> Bool? {
  if log[index].fix_from != :backup { return none }
  before = (try log[..index].last_where(line => line.fix_from == :main)).second
  after = (try log[index..].first_where(line => line.fix_from == :main)).second
  if (after - before).abs() > 10 { return none }
  for allowed in min(before, after) - 60..=max(before, after) + 60 {
    if (log[index].second - allowed) % 86_400 == 0 { return false }
  }

  true
}

fn should_fail(log: [Line]) -> List<Int> {
  verdicts = List.filled_by(log.size, index => is_too_far_out(log, index))
  var failed = List<Int>()
  for index, line in log {
    earlier = verdicts[..index + 1].filter_map(verdict => verdict).last()
    first = verdicts.filter_map(verdict => verdict).first()
    if line.fix_from == :backup and (earlier else first) == true { failed.push(index + 1) }
  }

  failed
}

// The track table, and then the timeline.
fn write_up(log: [Line], blank: [Int] = []) -> Text {
  recording = recording_of(List.filled_by(log.size, index => {
    if blank.has(index + 1) { "" } else { log[index].text }
  }))

  voyage = voyage.assemble(recording)
  var table = List<u8>()
  track_table.write(voyage, recording.station, bytes => table.extend(bytes))
  table.utf8_lossy() + report.write(recording, voyage)
}

fn expect_set_aside(log: [Line], failed: [Int]) {
  var expected = write_up(log, blank: failed)
  expect not expected.contains("clock")
  if not failed.is_empty() {
    if not expected.contains("\nNot used\n") { expected += "\nNot used\n" }
    noun = if failed.size == 1 { "line" } else { "lines" }
    named = failed.first_items(10).map(line => "{line}").join(", ")
    rest = if failed.size > 10 { " and {failed.size - 10} more" } else { "" }
    reason = "the backup's clock disagrees with the main's"
    expected += "  {failed.size} {noun}: {reason} [{noun} {named}{rest}]\n"
  }

  expect write_up(log) == expected
}

test "just the fixes that fail the check are listed, and are as if they were blank" (
  cycles: List<Cycle>,
) {
  log = log_of(cycles)
  expect_set_aside(log, should_fail(log))
}

type Error = Int where 70 < it < 86_400 - 70

test "however wrong the backup's clock is, the callout is the one that the main recorded" (
  error: Error,
  is_slow: Bool,
  later: List<Sound>,
) {
  var log = List<Line>(), backups = List<Int>()
  for index, said in [Said.dated_fix, :dated_fix][..] + later {
    log += say(:main, said, index * 5, index * 50)
    log += say(:backup, :dated_fix, index * 5 + if is_slow { -error } else { error }, index * 50)
    backups.push(log.size)
  }

  expect_set_aside(log, backups)
}

fn failed_in(lines: [Text]) -> List<Int> { failed_lines(recording_of(lines).readings, 10).keys() }

test "two fixes from the main on different days can't check the callout that's between them" {
  between = [rmc("GP", "120000"), rmc("GN", "170000", "080127"), gga("GP", "120005")]
  expect failed_in(between[..] + [rmc("GP", "120005", "090127")]).is_empty()
  expect failed_in(between[..] + [rmc("GP", "120005")]) == [2]
}

test "a fix that fails gives no date, and nor does the ZDA beside it" {
  zda = nmea("GNZDA,130000,07,01,2027,,")
  lines = [gga("GP", "235959"), rmc("GN", "130000"), zda, gga("GP", "000001")]
  expect voyage.assemble(recording_of(lines)) fails :no_date
}

test "the lines that fail are listed last" {
  recording = recording_of([
    rmc("GP", "120000"),
    rmc("GN", "130000"),
    rmc("GN", "120000", "240507"),
    rmc("GP", "120001"),
  ])

  expect report.write(recording, voyage.assemble(recording)).ends_with("""
    Not used
      The backup receiver's dates: they disagree with the main's [line 3]
      1 line: the backup's clock disagrees with the main's [line 2]

    """)
}
