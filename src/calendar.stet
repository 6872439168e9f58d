// Gives each fix a date. Most sentences only have a time of day, so the log is cut into stretches
// in which the time runs on without a break, and a date anywhere in a stretch dates all of it.
// Between one stretch and the next, the times on losses of fix show how long has passed.
part backup_dates, proofs/calendar

import time { Date }
import ./fields { SecondOfDay }
import ./lost_fixes { Stamp }
import ./recording { Reading }
import ./sentence { Content, LineNumber }
import ./station { GapSeconds, Receiver }
import ./time_of_day { are_near, day, is_within_gap, length_of_break, seconds_between }
import ./timing { DateError, DateSource, Timing, are_timed, is_timed, moment_at }

// Undated fixes that lead up to a date by breaks of at most this long are taken to be from the same
// callout, and not from the day after the last one.
const max_lead_up = 3600

// `timings` has a place for each reading. `disputed_date` is a line on which the backup's date
// isn't the main receiver's.
pub data Dated { timings: List<Timing?>, disputed_date: LineNumber? }

// A reading whose time can be trusted. `reading` is its index.
data Tick { reading: Size, line: LineNumber, receiver: Receiver, second: SecondOfDay, date: Date? }

// The start of a stretch, in seconds since 1970, and how that's known.
data Start { seconds: Int, source: DateSource }

// A range of ticks. `stated` is what each receiver's dates say that its start was.
data Stretch { from: Size, to: Size, stated: [Start?; 2] = [none; 2] }

// The time between two ticks. Losses of fix may split it into shorter breaks, of which `longest` is
// the longest, or none if they leave no break at all.
data Interval { seconds: Int, longest: Int? }

// `first_date` is the date of the first fix, for a log that doesn't say.
pub fn date_fixes(readings: [Reading], gap: GapSeconds, first_date: Date?) -> Dated {
  claim if succeeds { are_timed(readings, result.timings) }

  ticks = trusted_ticks(readings, gap)
  losses = lost_fixes.counted(readings, gap)
  stretches = with_a_fix(readings, ticks, cut(ticks, losses, gap))
  if stretches.is_empty() { fail DateError.no_fix }

  // A receiver that's wrong once, as after a GPS week rollover, will be wrong when it's alone too.
  disputed_date = dispute(readings, ticks, stretches, losses, gap, first_date)
  var known = stretches.map(stretch => {
    [main, backup] = stretch.stated
    if disputed_date is none { main else backup } else { main }
  })

  intervals = intervals_after(ticks, stretches, losses, gap)
  carry_dates(ticks, stretches, intervals, edit known)
  if first_date is some(date) {
    known[0] = as_given(known[0], ticks[stretches[0].from], date)
    carry_dates(ticks, stretches, intervals, edit known)
  }

  prove every index, stretch in stretches {
    stretch.stated[0] is none or known[index] == stretch.stated[0]
  }

  var timings = List<Timing?>.filled(readings.size, none)
  for index, start in assume_the_rest(ticks, stretches, intervals, known) {
    invariant is_done(readings, ticks, timings, stretches[..index])

    stretch = stretches[index]
    prove stretch.is_sound(ticks) and (stretch.stated[0] is none or stretch.stated[0] == start)
    var seconds = start.seconds
    for count, tick in ticks[stretch.from..stretch.to] {
      invariant is_done(readings, ticks, timings, stretches[..index])
      invariant has_times(readings, ticks, timings, stretch.from, stretch.from + count)
      invariant if stretch.from < ticks.size
          and start.seconds.floor_mod(86_400) == ticks[stretch.from].second {
        seconds
          == start.seconds
            + clock(ticks, stretch.from + max(count - 1, 0))
            - clock(ticks, stretch.from)
      }

      // `seconds` is at the last tick's time of day, so this step is the one that `cut` took.
      prove if start.seconds.floor_mod(86_400) == ticks[stretch.from].second {
        seconds.floor_mod(86_400) == ticks[stretch.from + max(count - 1, 0)].second
      }

      seconds += seconds_between(seconds.floor_mod(day), tick.second)
      timings[tick.reading] = Timing { at: moment_at(seconds), date_source: start.source }
    }
  }

  Dated { timings, disputed_date }
}

// Marks the readings at which the main's own time or date jumps, whatever the backup says.
pub fn breaks_in_main(readings: [Reading], gap: GapSeconds) -> List<Bool> {
  ticks = trusted_ticks(readings, gap).into_filtered(tick => tick.receiver is :main)
  var marks = List.filled(readings.size, false)
  for stretch in cut(ticks, [], gap)[1..] { marks[ticks[stretch.from].reading] = true }
  marks
}

// The fixes, and the ZDA sentences that a fix vouches for.
fn trusted_ticks(readings: [Reading], gap: GapSeconds) -> List<Tick> {
  claim every tick in result {
    tick.reading < readings.size
      and readings[tick.reading].content is not :no_fix(_)
      and if readings[tick.reading].content is :fix(second, date, _) {
        tick.second == second
          and tick.date == date
          and readings[tick.reading].receiver == tick.receiver
      }
  }

  claim every index, reading in readings {
    if reading.content is :fix(_, _, _) and reading.receiver is not none {
      any tick in result { tick.reading == index }
    }
  }

  is_vouched_for = vouched_dates(readings, gap)
  var ticks = List<Tick>()
  for index, reading in readings {
    receiver = reading.receiver else continue
    line = reading.line
    match reading.content {
      :fix(second, date, _) => ticks.push(Tick { reading: index, line, receiver, second, date })
      :date(second, date) => if is_vouched_for[index] {
        ticks.push(Tick { reading: index, line, receiver, second, date })
      }
      :no_fix(_) | :heading(_) | :depth(_) | :unused => {}
    }
  }

  ticks
}

// A receiver with no fix may not know the date either, and may send its ZDA before it says so. A
// ZDA is marked if it follows its receiver's fix for the same second, or else if it leads up to one
// within a gap and doesn't follow a loss of fix.
fn vouched_dates(readings: [Reading], gap: GapSeconds) -> List<Bool> {
  claim result.size == readings.size

  var marks = List.filled(readings.size, false), next: [Content; 2] = [:unused; 2]
  for index, reading in reverse readings {
    who = Int(reading.receiver else continue)
    if reading.content is :date(second, _) {
      marks[index] = next[who] is :fix(then, _, _) and are_near(second, then, gap)
    } else {
      next[who] = reading.content
    }
  }

  var last: [Content; 2] = [:unused; 2]
  for index, reading in readings {
    who = Int(reading.receiver else continue)
    match (last[who], reading.content) {
      (:fix(then, _, _), :date(second, _)) => if then == second { marks[index] = true }
      (:no_fix(_), :date(_, _)) => marks[index] = false
      (_, :date(_, _)) => {}
      else => last[who] = reading.content
    }
  }

  marks
}

// For each tick with a date, the line of the main's that agrees with it: its own, or the next date
// from the main if that comes with no break.
fn confirming_lines(ticks: [Tick], gap: GapSeconds) -> List<LineNumber?> {
  claim result.size == ticks.size

  // `ahead` is the main's next date, and the time that counting back from it has reached.
  var lines = List<LineNumber?>.filled(ticks.size, none), ahead: (LineNumber, Int)? = none
  for index, tick in reverse ticks {
    if ahead is some((line, later)) {
      step = seconds_between(tick.second, later.floor_mod(day))
      ahead = if is_within_gap(step, gap) { (line, later - step) } else { none }
    }

    stated = tick.implied_start(0) else continue
    if tick.receiver is :main { ahead = (tick.line, stated.seconds) }
    if ahead is some((line, seconds)) and seconds == stated.seconds { lines[index] = line }
  }

  lines
}

// Starts a stretch where the time of day jumps, where a receiver's date does, or where losses of
// fix show that a day has passed. A date of the backup's that the main goes on to confirm counts as
// the main's too.
fn cut(ticks: [Tick], losses: [Stamp], gap: GapSeconds) -> List<Stretch> {
  claim every stretch in result { stretch.is_sound(ticks) }
  claim every index in 0..ticks.size {
    any stretch in result { stretch.from <= index < stretch.to }
  }

  confirmed_by = confirming_lines(ticks, gap)
  var stretches = List<Stretch>(), current = Stretch { from: 0, to: 0 }, elapsed = 0
  for index, tick in ticks {
    invariant current.to == index and current.is_sound(ticks)
    invariant elapsed == clock(ticks, max(index - 1, 0)) - clock(ticks, current.from)
    invariant current.stated[0] is not some(start) or start.source is :line(_)
    invariant current.stated.all(start => start is none)
      or any at in current.from..index { ticks[at].date is not none }

    step = if index == 0 { 0 } else { seconds_between(ticks[index - 1].second, tick.second) }
    elapsed += step
    as_main = if confirmed_by[index] is some(line) {
      Tick { ..tick, receiver: :main, line }
    } else {
      tick
    }

    is_days_later = index > 0
      and through(losses, ticks[index - 1], tick, gap) is some(interval)
      and interval.seconds != step

    if not is_within_gap(step, gap)
        or is_days_later
        or current.is_contradicted_by(tick, elapsed)
        or current.is_contradicted_by(as_main, elapsed) {
      // The recorder may have come back at the same time on another day. The undated sentences
      // of this second belong with their date.
      while not is_days_later
          and ticks[current.to - 1].date is none
          and ticks[current.to - 1].second == tick.second {
        // It can't run back out of the stretch, since only a dated tick can be contradicted.
        invariant (current.to == index and (step != 0 or is_days_later))
          or any at in current.from..current.to { ticks[at].date is not none }
        invariant every at in current.to..index {
          ticks[at].date is none and ticks[at].second == tick.second
        }

        current.to -= 1
      }

      stretches.push(current)
      current = Stretch { from: current.to, to: index }
      elapsed = 0
    }

    current.to = index + 1
    current.take_date(tick, elapsed)
    current.take_date(as_main, elapsed)
  }

  stretches + [current]
}

fn with_a_fix(readings: [Reading], ticks: [Tick], stretches: [Stretch]) -> List<Stretch> {
  stretches.filter(stretch => {
    ticks[stretch.from..stretch.to].any(tick => readings[tick.reading].content is :fix(_, _, _))
  })
}

fn Stretch.seconds(self, ticks: [Tick]) -> Int {
  var elapsed = 0
  for index in @from + 1..@to {
    elapsed += seconds_between(ticks[index - 1].second, ticks[index].second)
  }

  elapsed
}

fn Tick.implied_start(self, elapsed: Int) -> Start? {
  Start { seconds: (try @date).day_number() * day + @second - elapsed, source: :line(@line) }
}

fn Stretch.take_date(edit self, tick: Tick, elapsed: Int) {
  edit stated = @stated[Int(tick.receiver)]
  if stated is none { stated = tick.implied_start(elapsed) }
}

fn Stretch.is_contradicted_by(self, tick: Tick, elapsed: Int) -> Bool {
  @stated[Int(tick.receiver)] is some(stated)
    and tick.implied_start(elapsed) is some(implied)
    and implied.seconds != stated.seconds
}

fn as_given(stated: Start?, first: Tick, date: Date) -> Start {
  seconds = date.day_number() * day + first.second
  start = stated else return Start { seconds, source: :given }
  if start.seconds != seconds and start.source is :line(line) { fail DateError.not_as_given(line) }
  start
}

// The time from one tick to another by way of the losses between them, if there are any.
fn through(losses: [Stamp], from: Tick, to: Tick, gap: GapSeconds) -> Interval? {
  first = losses.partition_point(loss => loss.reading < from.reading)
  var interval: Interval? = none, second = from.second
  for loss in losses[first..] {
    if loss.reading > to.reading { break }
    interval = (interval else Interval { seconds: 0, longest: none }).plus(second, loss.second, gap)
    second = loss.second
  }

  (try interval).plus(second, to.second, gap)
}

fn Interval.plus(self, from: SecondOfDay, to: SecondOfDay, gap: GapSeconds) -> Interval {
  step = seconds_between(from, to)
  if is_within_gap(step, gap) { return Interval { ..self, seconds: @seconds + step } }
  length = length_of_break(from, to)
  Interval { seconds: @seconds + length, longest: max(@longest else length, length) }
}

// The time from the end of each stretch to the start of the next.
fn intervals_after(
  ticks: [Tick],
  stretches: [Stretch],
  losses: [Stamp],
  gap: GapSeconds,
) -> List<Interval> {
  List.filled_by(stretches.size - 1, index => {
    (from, to) = (ticks[stretches[index].to - 1], ticks[stretches[index + 1].from])
    length = length_of_break(from.second, to.second)
    through(losses, from, to, gap) else Interval { seconds: length, longest: length }
  })
}

// Where losses of fix leave no break, an undated stretch takes its date from the one before, or
// else from the one after.
fn carry_dates(
  ticks: [Tick],
  stretches: [Stretch],
  intervals: [Interval],
  edit starts: List<Start?>,
) {
  claim starts.size == (old starts).size
  claim every index, start in old starts { start is none or start == starts[index] }

  for index, interval in intervals {
    (some(earlier), none, none) = (starts[index], interval.longest, starts[index + 1]) else continue
    seconds = earlier.seconds + stretches[index].seconds(ticks) + interval.seconds
    starts[index + 1] = Start { ..earlier, seconds }
  }

  for index, interval in reverse intervals {
    (none, none, some(later)) = (starts[index], interval.longest, starts[index + 1]) else continue
    seconds = later.seconds - interval.seconds - stretches[index].seconds(ticks)
    starts[index] = Start { ..later, seconds }
  }
}

// Puts each undated stretch as close to a neighbour as its time of day allows. That's the next one
// if it leads up to a date, and otherwise the one before.
fn assume_the_rest(
  ticks: [Tick],
  stretches: [Stretch],
  intervals: [Interval],
  take starts: List<Start?>,
) -> List<Start> {
  claim if succeeds {
    result.size == (old starts).size
      and every index, start in old starts { start is none or start == result[index] }
  }

  first_known = starts.find_where(start => start is not none) else fail DateError.no_date

  // The longest break between the last date and each stretch.
  var longest_before = List.filled(starts.size, 0)
  for index in 1..starts.size {
    if starts[index] is none {
      longest_before[index] = max(longest_before[index - 1], intervals[index - 1].longest else 0)
    }
  }

  for index in reverse 0..starts.size - 1 {
    invariant every at in index..first_known + 1 { starts[at] is not none }
    invariant every at, start in old starts { start is none or start == starts[at] }

    (none, some(later)) = (starts[index], starts[index + 1]) else continue
    leads_up = intervals[index].longest is not some(longest)
      or (longest <= max_lead_up and longest < longest_before[index])
    if index > first_known and not leads_up { continue }
    seconds = later.seconds - intervals[index].seconds - stretches[index].seconds(ticks)
    starts[index] = Start { seconds, source: :assumed }
  }

  for index in first_known + 1..starts.size {
    invariant every at in 0..index { starts[at] is not none }
    invariant every at, start in old starts { start is none or start == starts[at] }

    if starts[index] is not none { continue }
    earlier = starts[index - 1] else panic("the earlier stretches are dated first")
    seconds = earlier.seconds + stretches[index - 1].seconds(ticks) + intervals[index - 1].seconds
    starts[index] = Start { seconds, source: :assumed }
  }

  starts.filter_map(start => start)
}
