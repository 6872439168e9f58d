// The full time that's given to a reading, with where its date came from.
import time
import ./recording { Reading }
import ./sentence { LineNumber }
import ./station { GapSeconds }
import ./time_of_day { is_within_gap }

// `given` is from the command line, and `assumed` is a guess from the other side of a break.
pub type DateSource = line(LineNumber) | given | assumed

pub data Timing { at: Moment, date_source: DateSource }

pub type DateError = no_fix | no_date | not_as_given(LineNumber) | out_of_range

// `at` is the time of day that this fix or loss of fix gives. If the main receiver gave a date with
// its fix, `at` is on that date.
pub spec fn gives_time(reading: Reading, at: Moment) -> Bool {
  match reading.content {
    :fix(second, date, _) => at.seconds().floor_mod(86_400) == second
      and if reading.receiver == :main and date is some(stated) {
        at.seconds() == stated.day_number() * 86_400 + second
          and at == Moment.from_seconds(at.seconds())
      }
    :no_fix(second) => second == at.seconds().floor_mod(86_400)
    else => false
  }
}

// This is a fix that the main receiver gave with its date.
pub spec fn is_dated_by_main(reading: Reading) -> Bool {
  reading.receiver == :main and reading.content is :fix(_, some(_), _)
}

// A receiver's fix has its own time, and a loss of fix has its own or none. The main's own date is
// never called a guess.
pub spec fn is_timed(reading: Reading, timing: Timing?) -> Bool {
  if reading.receiver is none or reading.content is not :fix(_, _, _) | :no_fix(_) { return true }
  given = timing else return reading.content is :no_fix(_)
  gives_time(reading, given.at) and (given.date_source is :line(_) or not is_dated_by_main(reading))
}

pub spec fn are_timed(readings: [Reading], timings: [Timing?]) -> Bool {
  timings.size == readings.size
    and every index, reading in readings { is_timed(reading, timings[index]) }
}

// Whether there's another time, and it's at most a gap away, going by the dates too.
pub fn Timing.is_near(self, other: Timing?, gap: GapSeconds) -> Bool {
  other is some(then) and is_within_gap((@at - then.at).seconds(), gap)
}

// `seconds` counts from 1970.
pub fn moment_at(seconds: Int) -> Moment {
  if not (time.min_millis / 1000 <= seconds <= time.max_millis / 1000) {
    fail DateError.out_of_range
  }

  Moment.from_seconds(seconds)
}
