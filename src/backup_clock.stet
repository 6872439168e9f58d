// Checks the backup receiver's clock against the main's. A plotter that's set to local time would
// otherwise give a second copy of the callout, an hour from the first.
import ./calendar
import ./fields { SecondOfDay }
import ./recording { Reading }
import ./sentence { LineNumber }
import ./station { GapSeconds }
import ./time_of_day { are_near, seconds_between }

// A fix can be this many seconds out from the main's, since its line may be written late.
const tolerance = 60

type Verdict = unchecked | passed | failed

pub spec fn is_backup_fix(readings: [Reading], line: LineNumber) -> Bool {
  any reading in readings {
    reading.line == line and reading.receiver == :backup and reading.content is :fix(_, _, _)
  }
}

// The lines of the backup's fixes that fail, in the order of the log. One that can't be checked
// goes as the last that could, or else as the first.
pub fn failed_lines(readings: [Reading], gap: GapSeconds) -> Set<LineNumber> {
  claim every line in result { is_backup_fix(readings, line) }

  verdicts = check(readings, gap)
  var failed = Set<LineNumber>()
  var latest = verdicts.first_where(verdict => verdict is not :unchecked) else return failed
  for index, reading in readings {
    if verdicts[index] is not :unchecked { latest = verdicts[index] }
    if latest is :failed and reading.receiver == :backup and reading.content is :fix(_, _, _) {
      failed.add(reading.line)
    }
  }

  failed
}

// Judges each backup fix that's between two of the main's, if those are at most a gap apart.
fn check(readings: [Reading], gap: GapSeconds) -> List<Verdict> {
  follows_break = calendar.breaks_in_main(readings, gap)
  var verdicts = List.filled(readings.size, Verdict.unchecked), last: (Size, SecondOfDay)? = none
  for index, reading in readings {
    if follows_break[index] { last = none }
    (some(:main), :fix(after, _, _)) = (reading.receiver, reading.content) else continue
    if last is some((from, before)) and are_near(before, after, gap) {
      for between in from + 1..index {
        other = readings[between]
        if other.receiver == :backup and other.content is :fix(second, _, _) {
          verdicts[between] = judge(second, before, after)
        }
      }
    }

    last = (index, after)
  }

  verdicts
}

// If one of the main's lines was written late, `after` can be the earlier of the two.
fn judge(second: SecondOfDay, before: SecondOfDay, after: SecondOfDay) -> Verdict {
  (offset, step) = (seconds_between(before, second), seconds_between(before, after))
  if min(step, 0) - tolerance <= offset <= max(step, 0) + tolerance { :passed } else { :failed }
}
