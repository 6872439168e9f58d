// Draws logs that go on for days, with few dates and long spells of no fix.
import time
import ./drawn_log { moment_of }
import ./helpers { Said, Sound, line_from, recording_for, station_file_with }
import ./moments
import ./calendar

table Hours | count: Int {
  one       | 1
  two       | 2
  half_day  | 12
  nearly    | 23
  whole_day | 24
  over      | 25
}

// `said` has each line's receiver, the moment at which it was written, and whether it's a fix.
data Log { lines: List<Text> = [], said: List<(Receiver, Moment, Bool)> = [] }

fn Log.say(edit self, receiver: Receiver, said: Said, hour: Int) {
  if said is :nothing { return }
  at = moment_of(hour * 3600)
  @lines.push(line_from(receiver, said, at))
  @said.push((receiver, at, said is not :lost))
}

// The receiver has no fix, and gives its last time again. That takes back a fix in that second.
fn Log.repeat(edit self, receiver: Receiver) {
  edit last = @said.last_where(said => said.0 == receiver) else panic("it has given a time")
  last.2 = false
  @lines.push(line_from(receiver, :lost, last.1))
}

// Checks that every line is in the second in which it was written, so that no fix was cancelled.
// Returns whether any date was assumed.
fn Log.expect_true_times(self) -> Bool {
  station = station.read(station_file_with(`"gap_seconds": 3600`))
  readings = recording_for(station, @lines).readings
  (_, first_fix, _) = @said.first_where(said => said.2) else panic("every log has a fix")
  timings = calendar.date_fixes(readings, 3600, time.date(first_fix)).timings
  snapshots = moments.group(readings, timings, 3600).snapshots
  var found = List<(Receiver, Moment, Bool)>()
  for snapshot in snapshots {
    for receiver in Receiver.all {
      word = snapshot.word(receiver)
      if word is not :silent { found.push((receiver, snapshot.at, word is :fix(_))) }
    }
  }

  expect found == @said.sorted_by(said => (said.1, Int(said.0)))
  snapshots.any(snapshot => snapshot.date_source is :assumed)
}

// A loss that's whole days after its receiver's last line is a repeat, and gives the log no time.
// If it's the only line of its hour, the other receiver reports a loss too.
fn Log.keep_unbroken(edit self, hour: Int) {
  [(receiver, at, false)] = @said.filter(said => said.1 == moment_of(hour * 3600)) else return
  (_, before, _) = @said.last_where(said => said.0 == receiver and said.1 < at) else return
  if (at - before).seconds() % 86_400 == 0 { @say(other_than(receiver), :lost, hour) }
}

fn other_than(receiver: Receiver) -> Receiver {
  if receiver is :main { :backup } else { :main }
}

// Each receiver says the same thing every hour.
data Spell { hours: Hours, main: Sound, backup: Sound, backup_goes_first: Bool }

type Spells = List<Spell> where it.size <= 8

test "where the times run on unbroken, every fix and every loss is on its own day" (
  spells: Spells,
) {
  last = Spell { hours: :one, main: :nothing, backup: :bare_fix, backup_goes_first: false }
  var log = Log {}, hour = 0
  for spell in spells[..] + [last] {
    if spell.main is :nothing and spell.backup is :nothing { continue }
    for _ in 0..spell.hours.count {
      if spell.backup_goes_first { log.say(:backup, spell.backup, hour) }
      log.say(:main, spell.main, hour)
      if not spell.backup_goes_first { log.say(:backup, spell.backup, hour) }
      log.keep_unbroken(hour)
      hour += 1
    }
  }

  expect not log.expect_true_times()
}

test "a repeat a day later is on its own day, but doesn't fill a break" {
  var log = Log {}
  log.say(:backup, :lost, 0)
  for hour in 0..24 { log.say(:main, :dated_fix, hour) }
  log.say(:backup, :lost, 24)
  log.say(:backup, :bare_fix, 25)
  is_assumed = log.expect_true_times()
  expect is_assumed
}

type HoursOff = Int where 2 <= it <= 22
type HoursLost = Int where 0 <= it <= 26

// The main has no fix for a while, a receiver gets one, the main has none again, and then the
// recorder is switched off.
data Outing { lost_before: HoursLost, lost_after: HoursLost, off: HoursOff }

type Outings = List<Outing> where 1 <= it.size <= 6

// Only one fix is the backup's, since the main's losses don't count between two that seem close.
test "no date is needed if the recorder is never off for a day, however long there's no fix" (
  outings: Outings,
  on_backup: u8,
) {
  var log = Log {}, hour = 0
  for index, outing in outings {
    for step in 0..=outing.lost_before + outing.lost_after {
      (has_fix, is_backup) = (step == outing.lost_before, index == Int(on_backup) % 6)
      if has_fix and is_backup { log.say(:backup, :bare_fix, hour) }
      log.say(:main, if has_fix and not is_backup { :bare_fix } else { :lost }, hour)
      hour += 1
    }

    hour += outing.off - 1
  }

  _ = log.expect_true_times()
}

type HoursStuck = Int where 1 <= it <= 50

// After any longer, the recorder is back within a gap of the stuck time, which may then be true.
type Overnight = Int where 2 <= it <= 21

// A receiver's time sticks, on a fix or a loss. The other one keeps going, and the recorder
// may be switched off after the first repeat.
data Sticking {
  receiver: Receiver,
  on_fix: Bool,
  goes_first: Bool,
  hours: HoursStuck,
  off: Overnight?,
}

test "however long a time sticks, it stays in its own second and cancels no other fix" (
  sticking: Sticking,
  other_has_fix: Bool,
) {
  Sticking { receiver, on_fix, goes_first, hours, off } = sticking
  other = other_than(receiver)
  var log = Log {}, hour = 11
  for step in -1..hours + 26 {
    for speaker in if goes_first { [receiver, other] } else { [other, receiver] } {
      if speaker == other {
        log.say(other, if other_has_fix or step < 0 { :bare_fix } else { :lost }, hour)
      } else if 0 < step <= hours {
        log.repeat(receiver)
      } else {
        log.say(receiver, if step == 0 and not on_fix { :lost } else { :bare_fix }, hour)
      }
    }

    hour += if step == 1 and other_has_fix { off else 1 } else { 1 }
  }

  _ = log.expect_true_times()
}
