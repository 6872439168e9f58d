// Draws callouts in which the backup's clock is out by seconds, so that it passes its check. What
// the main reported should come through just as it happened.
import ./drawn_log { moment_of }
import ./helpers { Said, line_from, nmea, recording_of }
import ./station { Receiver }
import ./timeline
import ./track
import ./voyage { Voyage }

type Spoken = Said where it is :dated_fix | :bare_fix | :lost

table Period | seconds: Int {
  one        | 1
  five       | 5
  ten        | 10
}

table DateError | days: Int {
  right         | 0
  rollover      | -1024 * 7
  yesterday     | -1
  tomorrow      | 1
}

type Ahead = Int where -60 <= it <= 60
type Cycles = Int where 1 <= it <= 25

// The backup is silent if `backup` is none.
data Spell { cycles: Cycles, main: Spoken, backup: Spoken? }

type Spells = List<Spell> where it.size <= 6

// The backup reports every second, and the main once a period.
data Callout {
  ahead: Ahead,
  date: DateError,
  backup_goes_first: Bool,
  period: Period,
  spells: Spells,
}

// A line of the log, and the second in which its receiver really said it.
data Line { text: Text, receiver: Receiver, said: Said, second: Int }

fn Callout.line(self, receiver: Receiver, said: Said, second: Int, is_blank: Bool) -> Line {
  error = if receiver is :main { 0 } else { @ahead + @date.days * 86_400 }
  written = if is_blank and said is :lost { Said.untimed_loss } else { said }
  text = line_from(receiver, written, moment_of(second + error), second * 5)
  Line { text, receiver, said, second }
}

// It starts a minute before midnight. Both receivers have dated fixes at each end.
// `is_blank` leaves the time off each loss of fix.
fn Callout.log(self, is_blank: Bool = false) -> List<Line> {
  end = Spell { cycles: 2, main: :dated_fix, backup: :dated_fix }
  var log = List<Line>(), second = 0
  for spell in [end][..] + @spells + [end] {
    for tick in 0..spell.cycles * @period.seconds {
      var lines = List<Line>()
      if tick % @period.seconds == 0 { lines.push(@line(:main, spell.main, second, is_blank)) }
      if spell.backup is some(said) { lines.push(@line(:backup, said, second, is_blank)) }
      log += if @backup_goes_first { lines.reversed() } else { lines }
      second += 1
    }
  }

  log
}

fn voyage_of(log: [Line]) -> Voyage { voyage.assemble(recording_of(log.map(line => line.text))) }

test "each of the main's fixes and losses is in its own second, whatever the backup's clock says" (
  callout: Callout,
) {
  log = callout.log()
  found = voyage_of(log).snapshots.filter_map(snapshot => match snapshot.main {
    :fix(fix) => (snapshot.at, fix.line)
    :no_fix(line) => (snapshot.at, line)
    :silent => none
  })

  var expected = List<(Moment, Int)>()
  for index, line in log {
    if line.receiver is :main { expected.push((moment_of(line.second), index + 1)) }
  }

  expect found == expected
}

test "the backup's dates are listed just when they're wrong, and never move a row to another day" (
  callout: Callout,
) {
  log = callout.log()
  found = voyage_of(log)
  (start, end) = (moment_of(0), moment_of(log[log.size - 1].second))
  expect found.snapshots.all(snapshot => start - 60s <= snapshot.at <= end + 61s)
  expect (found.disputed_date is none) == (callout.date is :right)
}

// Checks that wherever the main reported a loss between two fixes, it has one between their two
// seconds, and that it has none anywhere else.
fn expect_each_loss(log: [Line], found: Voyage) {
  var expected = List<Moment?>()
  for line in log.filter(line => line.receiver is :main) {
    expected.push(if line.said is :lost { none } else { moment_of(line.second) })
  }

  var heard = found.snapshots
    .filter(now => now.main is not :silent)
    .map(now => if now.main is :fix(_) { some(now.at) } else { none })
  expected.dedup()
  heard.dedup()
  expect heard == expected
}

type Late = Int where 0 <= it <= 5

// The backup always has a fix here. If neither receiver gives a time for longer than a gap, their
// lines are set aside, and the gap is one of silence.
fn Callout.with_steady_backup(self) -> Callout {
  Callout { ..self, spells: @spells.map(spell => Spell { ..spell, backup: :dated_fix }) }
}

test "a loss with a blank time is between the fixes around it, however late the main's lines" (
  drawn: Callout,
  late: Late,
) {
  callout = Callout { ..drawn.with_steady_backup(), ahead: 0 }
  log = callout.log(is_blank: true)
    .sorted_by(line => line.second + if line.receiver is :main { late } else { 0 })
  expect_each_loss(log, voyage_of(log))
}

test "a loss with a blank time is between the fixes around it, whatever the backup's clock says" (
  drawn: Callout,
) {
  log = drawn.with_steady_backup().log(is_blank: true)
  expect_each_loss(log, voyage_of(log))
}

test "a change to a backup whose clock is out cites the main's loss" (
  drawn: Callout,
  is_blank: Bool,
) {
  callout = drawn.with_steady_backup()

  // With blank times, a smaller error looks just like late lines. With its own times, a main that
  // reports less often is silent for a while first, whatever the clocks say.
  if is_blank and callout.ahead.abs() <= 10 { return }
  if not is_blank and callout.period is not :one { return }
  log = callout.log(is_blank)
  last = log.last_where(line => line.receiver is :main) else panic("it ends with the main's fixes")
  for entry in timeline.draft(voyage_of(log), helpers.test_station()) {
    if moment_of(0) <= entry.point.at <= moment_of(last.second) {
      expect entry.event is not :on_backup(false)
    }
  }
}

test "a short loss by both receivers, with blank times, is a gap or a change to the backup" (
  drawn: Callout,
  before: Cycles,
  seconds: Late,
) {
  steady = Spell { cycles: before, main: :dated_fix, backup: :dated_fix }
  lost = Spell { cycles: seconds + 1, main: :lost, backup: :lost }
  log = Callout { ..drawn, period: :one, spells: [steady, lost] }.log(is_blank: true)
  found = voyage_of(log)
  expect_each_loss(log, found)
  expect found.untimed.is_empty()

  points = track.points(found.rows)
  back = points.find_where(point => point.at == moment_of(before + seconds + 3))
    else panic("the main's fix is missing")
  expect points[back].leg is :gap(:lost_fix) or points[back - 1].receiver is :backup
}

test "a row whose fix has a date that's used takes it from a line" (callout: Callout) {
  log = callout.log()
  for point in track.points(voyage_of(log).rows) {
    if log[point.fix.line - 1].said is :dated_fix
        and (point.receiver is :main or callout.date is :right) {
      expect point.date_source is :line(_)
    }
  }
}

test "a heading or a depth between the main's times is kept, beside a time from just before it" (
  callout: Callout,
  is_depth: Bool,
  follows_main: Bool,
) {
  log = callout.log()
  from = log.find_where(line => line.receiver is :main) else panic("the main has fixes")
  to = log.find_last_where(line => line.receiver is :main) else panic("the main has fixes")

  // `allowed` has the times that each instrument's line may take.
  var lines = List<Text>(), allowed = Map<Int, (Moment, Moment)>(), by_main = 0
  for index, line in log {
    lines.push(line.text)
    if line.receiver is :main { by_main = line.second }
    if not (from <= index < to) or (line.receiver is :main) != follows_main { continue }
    lines.push(nmea(if is_depth { "SDDPT,2.5,0.0" } else { "HEHDT,178.0,T" }))
    allowed[lines.size] = (moment_of(by_main), moment_of(line.second + callout.ahead))
  }

  found = voyage.assemble(recording_of(lines))
  expect not found.untimed.any(line => allowed.has(line))
  for snapshot in found.snapshots {
    (main, backup) = allowed[(snapshot.depth?.0 else snapshot.heading?.0) else continue]
    expect min(main, backup) <= snapshot.at <= max(main, backup)
  }
}
