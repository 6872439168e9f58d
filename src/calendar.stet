// Gives each fix a date. Most sentences only have a time of day, so a date anywhere in an unbroken
// stretch dates all of it. The other stretches are dated from their neighbours.
part backup_dates, proofs/calendar

import time { Date }
import ./brackets
import ./lost_fixes { Stamp }
import ./recording { Reading }
import ./sentence { LineNumber }
import ./station { GapSeconds }
import ./stretches { Chain, Dating, Interval, Stated, Stretch, chain }
import ./ticks { Tick, main_ticks, trusted_ticks }
import ./time_of_day { day }
import ./timing { DateError, Timing, are_timed, is_timed, moment_at }

// Undated fixes that lead up to a date by breaks of at most this long are taken to be from the same
// callout, and not from the day after the last one.
const max_lead_up = 3600

// `timings` has a place for each reading. `disputed_date` is a line on which the backup's date
// isn't the main receiver's.
pub data Dated { timings: List<Timing?>, disputed_date: LineNumber? }

// `first_date` is the date of the first fix, for a log that doesn't say.
pub fn date_fixes(readings: [Reading], gap: GapSeconds, first_date: Date?) -> Dated {
  claim if succeeds { are_timed(readings, result.timings) }

  ticks = trusted_ticks(readings, gap)
  losses = lost_fixes.counted(readings, gap)
  Chain { stretches, intervals } = take chain(ticks, losses, gap)
  if stretches.is_empty() { fail DateError.no_fix }

  // A receiver that's wrong once, as after a GPS week rollover, will be wrong when it's alone too.
  disputed_date = dispute(readings, ticks, stretches, losses, gap, first_date)
  var known = stretches.map(stretch => {
    Stated { main, backup } = stretch.stated
    if disputed_date is none { main else backup } else { main }
  })

  carry_dates(intervals, edit known)
  if first_date is some(date) {
    known[0] = confirm(known[0], as_given(date, ticks[stretches[0].from]))
    carry_dates(intervals, edit known)
  }

  var timings = List<Timing?>.filled(readings.size, none)
  for index, dating in assume_the_rest(intervals, known) {
    stretch = stretches[index]
    for count, tick in ticks[stretch.from..stretch.to] {
      invariant is_done(readings, ticks, timings, stretches[..index])
      invariant has_times(readings, ticks, timings, stretch.from, stretch.from + count)

      at = moment_at(dating.since_1970(tick.seconds()))
      timings[tick.reading] = Timing { at, date_source: dating.source }
    }
  }

  Dated { timings, disputed_date }
}

// `date` is that of the stretch's first tick.
fn as_given(date: Date, first: Tick) -> Dating {
  Dating { days: date.day_number() - first.midnights, source: :given }
}

// A given date fills in for a missing one, and can't overrule the log's.
fn confirm(known: Dating?, given: Dating) -> Dating {
  dating = known else return given
  if dating.days != given.days and dating.source is :line(line) {
    fail DateError.not_as_given(line)
  }

  dating
}

// Where losses of fix leave no break, an undated stretch takes its date from the one before, or
// else from the one after.
fn carry_dates(intervals: [Interval], edit datings: List<Dating?>) {
  claim datings.size == (old datings).size
  claim every index, dating in old datings { dating is none or dating == datings[index] }

  for index, interval in intervals {
    (some(earlier), none) = (datings[index], datings[index + 1]) else continue
    if interval.longest_break is none { datings[index + 1] = earlier.after(interval) }
  }

  for index, interval in reverse intervals {
    (none, some(later)) = (datings[index], datings[index + 1]) else continue
    if interval.longest_break is none { datings[index] = later.before(interval) }
  }
}

// Puts each undated stretch as close to a neighbour as its time of day allows. That's the next one
// if it leads up to a date, and otherwise the one before.
fn assume_the_rest(intervals: [Interval], take datings: List<Dating?>) -> List<Dating> {
  claim if succeeds {
    result.size == (old datings).size
      and every index, dating in old datings { dating is none or dating == result[index] }
  }

  first_known = datings.find_where(dating => dating is not none) else fail DateError.no_date

  // The longest break between the last date and each stretch.
  var longest_before = List.filled(datings.size, 0)
  for index in 1..datings.size {
    if datings[index] is none {
      longest = intervals[index - 1].longest_break else 0
      longest_before[index] = max(longest_before[index - 1], longest)
    }
  }

  for index in reverse 0..datings.size - 1 {
    invariant every at in index..first_known + 1 { datings[at] is not none }
    invariant every at, dating in old datings { dating is none or dating == datings[at] }

    (none, some(later)) = (datings[index], datings[index + 1]) else continue
    leads_up = intervals[index].longest_break is not some(longest)
      or (longest <= max_lead_up and longest < longest_before[index])
    if index > first_known and not leads_up { continue }
    datings[index] = Dating { ..later.before(intervals[index]), source: :assumed }
  }

  for index in first_known + 1..datings.size {
    invariant every at in 0..index { datings[at] is not none }
    invariant every at, dating in old datings { dating is none or dating == datings[at] }

    if datings[index] is not none { continue }
    earlier = datings[index - 1] else panic("the earlier stretches are dated first")
    datings[index] = Dating { ..earlier.after(intervals[index - 1]), source: :assumed }
  }

  datings.filter_map(dating => dating)
}
