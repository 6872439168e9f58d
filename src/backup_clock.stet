// Checks the backup receiver's clock against the main's. A plotter that's set to local time would
// otherwise give a second copy of the callout, an hour from the first.
import ./brackets
import ./fields { SecondOfDay }
import ./recording { Reading }
import ./sentence { LineNumber }
import ./station { GapSeconds }
import ./stretches
import ./ticks { main_ticks, trusted_ticks }
import ./time_of_day { day, seconds_between }

// A fix can be this many seconds out from the main's, since its line may be written late.
const tolerance = 60

type Verdict = unchecked | passed | failed

pub spec fn is_backup_fix(readings: [Reading], line: LineNumber) -> Bool {
  any reading in readings {
    reading.line == line and reading.receiver == :backup and reading.content is :fix(_, _, _)
  }
}

// The lines of the backup's fixes that fail, in the order of the log. One that can't be checked
// goes as the last that could, or else as the first.
pub fn failed_lines(readings: [Reading], gap: GapSeconds) -> Set<LineNumber> {
  claim every line in result { is_backup_fix(readings, line) }

  verdicts = check(readings, gap)
  var failed = Set<LineNumber>()
  var latest = verdicts.first_where(verdict => verdict is not :unchecked) else return failed
  for index, reading in readings {
    if verdicts[index] is not :unchecked { latest = verdicts[index] }
    if latest is :failed and reading.receiver == :backup and reading.content is :fix(_, _, _) {
      failed.add(reading.line)
    }
  }

  failed
}

// Judges each backup fix that's between two of the main's, if those are at most a gap apart.
fn check(readings: [Reading], gap: GapSeconds) -> List<Verdict> {
  ticks = main_ticks(trusted_ticks(readings, gap))
  var verdicts = List.filled(readings.size, Verdict.unchecked)
  for stretch in stretches.chain(ticks, [], gap).stretches {
    brackets.each_between(stretch.fix_marks(ticks), gap, (index, before, after) => {
      if readings[index].receiver == :backup and readings[index].content is :fix(second, _, _) {
        verdicts[index] = judge(second, before.seconds, after.seconds)
      }
    })
  }

  verdicts
}

// If one of the main's lines was written late, `after` can be the earlier of the two.
fn judge(second: SecondOfDay, before: Int, after: Int) -> Verdict {
  (offset, step) = (seconds_between(before.floor_mod(day), second), after - before)
  if min(step, 0) - tolerance <= offset <= max(step, 0) + tolerance { :passed } else { :failed }
}
