// Gives each fix a date. Most sentences only have a time of day, so a date anywhere in an unbroken
// stretch dates all of it. The other stretches are dated from their neighbours.
part backup_dates, proofs/calendar

import time { Date }
import ./lost_fixes { Stamp }
import ./recording { Reading }
import ./sentence { LineNumber }
import ./station { GapSeconds }
import ./stretches { Interval, Start, Stretch, clock, cut, intervals_after, with_a_fix }
import ./ticks { Tick, trusted_ticks }
import ./time_of_day { day, is_within_gap, seconds_between }
import ./timing { DateError, Timing, are_timed, is_timed, moment_at }

// Undated fixes that lead up to a date by breaks of at most this long are taken to be from the same
// callout, and not from the day after the last one.
const max_lead_up = 3600

// `timings` has a place for each reading. `disputed_date` is a line on which the backup's date
// isn't the main receiver's.
pub data Dated { timings: List<Timing?>, disputed_date: LineNumber? }

// `first_date` is the date of the first fix, for a log that doesn't say.
pub fn date_fixes(readings: [Reading], gap: GapSeconds, first_date: Date?) -> Dated {
  claim if succeeds { are_timed(readings, result.timings) }

  ticks = trusted_ticks(readings, gap)
  losses = lost_fixes.counted(readings, gap)
  stretches = with_a_fix(readings, ticks, cut(ticks, losses, gap))
  if stretches.is_empty() { fail DateError.no_fix }

  // A receiver that's wrong once, as after a GPS week rollover, will be wrong when it's alone too.
  disputed_date = dispute(readings, ticks, stretches, losses, gap, first_date)
  var known = stretches.map(stretch => {
    [main, backup] = stretch.stated
    if disputed_date is none { main else backup } else { main }
  })

  intervals = intervals_after(ticks, stretches, losses, gap)
  carry_dates(ticks, stretches, intervals, edit known)
  if first_date is some(date) {
    known[0] = as_given(known[0], ticks[stretches[0].from], date)
    carry_dates(ticks, stretches, intervals, edit known)
  }

  prove every index, stretch in stretches {
    stretch.stated[0] is none or known[index] == stretch.stated[0]
  }

  var timings = List<Timing?>.filled(readings.size, none)
  for index, start in assume_the_rest(ticks, stretches, intervals, known) {
    invariant is_done(readings, ticks, timings, stretches[..index])

    stretch = stretches[index]
    prove stretch.is_sound(ticks) and (stretch.stated[0] is none or stretch.stated[0] == start)
    var seconds = start.seconds
    for count, tick in ticks[stretch.from..stretch.to] {
      invariant is_done(readings, ticks, timings, stretches[..index])
      invariant has_times(readings, ticks, timings, stretch.from, stretch.from + count)
      invariant if stretch.from < ticks.size
          and start.seconds.floor_mod(86_400) == ticks[stretch.from].second {
        seconds
          == start.seconds
            + clock(ticks, stretch.from + max(count - 1, 0))
            - clock(ticks, stretch.from)
      }

      // `seconds` is at the last tick's time of day, so this step is the one that `cut` took.
      prove if start.seconds.floor_mod(86_400) == ticks[stretch.from].second {
        seconds.floor_mod(86_400) == ticks[stretch.from + max(count - 1, 0)].second
      }

      seconds += seconds_between(seconds.floor_mod(day), tick.second)
      timings[tick.reading] = Timing { at: moment_at(seconds), date_source: start.source }
    }
  }

  Dated { timings, disputed_date }
}

// Marks the readings at which the main's own time or date jumps, whatever the backup says.
pub fn breaks_in_main(readings: [Reading], gap: GapSeconds) -> List<Bool> {
  ticks = trusted_ticks(readings, gap).into_filtered(tick => tick.receiver is :main)
  var marks = List.filled(readings.size, false)
  for stretch in cut(ticks, [], gap)[1..] { marks[ticks[stretch.from].reading] = true }
  marks
}

fn as_given(stated: Start?, first: Tick, date: Date) -> Start {
  seconds = date.day_number() * day + first.second
  start = stated else return Start { seconds, source: :given }
  if start.seconds != seconds and start.source is :line(line) { fail DateError.not_as_given(line) }
  start
}

// Where losses of fix leave no break, an undated stretch takes its date from the one before, or
// else from the one after.
fn carry_dates(
  ticks: [Tick],
  stretches: [Stretch],
  intervals: [Interval],
  edit starts: List<Start?>,
) {
  claim starts.size == (old starts).size
  claim every index, start in old starts { start is none or start == starts[index] }

  for index, interval in intervals {
    (some(earlier), none, none) = (starts[index], interval.longest, starts[index + 1]) else continue
    seconds = earlier.seconds + stretches[index].seconds(ticks) + interval.seconds
    starts[index + 1] = Start { ..earlier, seconds }
  }

  for index, interval in reverse intervals {
    (none, none, some(later)) = (starts[index], interval.longest, starts[index + 1]) else continue
    seconds = later.seconds - interval.seconds - stretches[index].seconds(ticks)
    starts[index] = Start { ..later, seconds }
  }
}

// Puts each undated stretch as close to a neighbour as its time of day allows. That's the next one
// if it leads up to a date, and otherwise the one before.
fn assume_the_rest(
  ticks: [Tick],
  stretches: [Stretch],
  intervals: [Interval],
  take starts: List<Start?>,
) -> List<Start> {
  claim if succeeds {
    result.size == (old starts).size
      and every index, start in old starts { start is none or start == result[index] }
  }

  first_known = starts.find_where(start => start is not none) else fail DateError.no_date

  // The longest break between the last date and each stretch.
  var longest_before = List.filled(starts.size, 0)
  for index in 1..starts.size {
    if starts[index] is none {
      longest_before[index] = max(longest_before[index - 1], intervals[index - 1].longest else 0)
    }
  }

  for index in reverse 0..starts.size - 1 {
    invariant every at in index..first_known + 1 { starts[at] is not none }
    invariant every at, start in old starts { start is none or start == starts[at] }

    (none, some(later)) = (starts[index], starts[index + 1]) else continue
    leads_up = intervals[index].longest is not some(longest)
      or (longest <= max_lead_up and longest < longest_before[index])
    if index > first_known and not leads_up { continue }
    seconds = later.seconds - intervals[index].seconds - stretches[index].seconds(ticks)
    starts[index] = Start { seconds, source: :assumed }
  }

  for index in first_known + 1..starts.size {
    invariant every at in 0..index { starts[at] is not none }
    invariant every at, start in old starts { start is none or start == starts[at] }

    if starts[index] is not none { continue }
    earlier = starts[index - 1] else panic("the earlier stretches are dated first")
    seconds = earlier.seconds + stretches[index - 1].seconds(ticks) + intervals[index - 1].seconds
    starts[index] = Start { seconds, source: :assumed }
  }

  starts.filter_map(start => start)
}
