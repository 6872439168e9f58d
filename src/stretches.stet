// Cuts the log into stretches in which the time runs on without a break, and finds what each
// receiver's dates say about each. Between one stretch and the next, the times on losses of fix
// show how long has passed.
part proofs/stretches

import ./fields { SecondOfDay }
import ./lost_fixes { Stamp }
import ./recording { Reading }
import ./sentence { LineNumber }
import ./station { GapSeconds }
import ./ticks { Tick }
import ./time_of_day { day, is_within_gap, length_of_break, seconds_between }
import ./timing { DateSource }

// The start of a stretch, in seconds since 1970, and how that's known.
pub data Start { seconds: Int, source: DateSource }

// A range of ticks. `stated` is what each receiver's dates say that its start was.
pub data Stretch { from: Size, to: Size, stated: [Start?; 2] = [none; 2] }

// The time between two ticks. Losses of fix may split it into shorter breaks, of which `longest` is
// the longest, or none if they leave no break at all.
pub data Interval { seconds: Int, longest: Int? }

// For each tick with a date, the line of the main's that agrees with it: its own, or the next date
// from the main if that comes with no break.
fn confirming_lines(ticks: [Tick], gap: GapSeconds) -> List<LineNumber?> {
  claim result.size == ticks.size

  // `ahead` is the main's next date, and the time that counting back from it has reached.
  var lines = List<LineNumber?>.filled(ticks.size, none), ahead: (LineNumber, Int)? = none
  for index, tick in reverse ticks {
    if ahead is some((line, later)) {
      step = seconds_between(tick.second, later.floor_mod(day))
      ahead = if is_within_gap(step, gap) { (line, later - step) } else { none }
    }

    stated = implied_start(tick, 0) else continue
    if tick.receiver is :main { ahead = (tick.line, stated.seconds) }
    if ahead is some((line, seconds)) and seconds == stated.seconds { lines[index] = line }
  }

  lines
}

// Starts a stretch where the time of day jumps, where a receiver's date does, or where losses of
// fix show that a day has passed. A date of the backup's that the main goes on to confirm counts as
// the main's too.
pub fn cut(ticks: [Tick], losses: [Stamp], gap: GapSeconds) -> List<Stretch> {
  claim every stretch in result { stretch.is_sound(ticks) }
  claim every index in 0..ticks.size {
    any stretch in result { stretch.from <= index < stretch.to }
  }

  confirmed_by = confirming_lines(ticks, gap)
  var stretches = List<Stretch>(), current = Stretch { from: 0, to: 0 }, elapsed = 0
  for index, tick in ticks {
    invariant current.to == index and current.is_sound(ticks)
    invariant elapsed == clock(ticks, max(index - 1, 0)) - clock(ticks, current.from)
    invariant current.stated[0] is not some(start) or start.source is :line(_)
    invariant current.stated.all(start => start is none)
      or any at in current.from..index { ticks[at].date is not none }

    step = if index == 0 { 0 } else { seconds_between(ticks[index - 1].second, tick.second) }
    elapsed += step
    as_main = if confirmed_by[index] is some(line) {
      Tick { ..tick, receiver: :main, line }
    } else {
      tick
    }

    is_days_later = index > 0
      and through(losses, ticks[index - 1], tick, gap) is some(interval)
      and interval.seconds != step

    if not is_within_gap(step, gap)
        or is_days_later
        or current.is_contradicted_by(tick, elapsed)
        or current.is_contradicted_by(as_main, elapsed) {
      // The recorder may have come back at the same time on another day. The undated sentences
      // of this second belong with their date.
      while not is_days_later
          and ticks[current.to - 1].date is none
          and ticks[current.to - 1].second == tick.second {
        // It can't run back out of the stretch, since only a dated tick can be contradicted.
        invariant (current.to == index and (step != 0 or is_days_later))
          or any at in current.from..current.to { ticks[at].date is not none }
        invariant every at in current.to..index {
          ticks[at].date is none and ticks[at].second == tick.second
        }

        current.to -= 1
      }

      stretches.push(current)
      current = Stretch { from: current.to, to: index }
      elapsed = 0
    }

    current.to = index + 1
    current.take_date(tick, elapsed)
    current.take_date(as_main, elapsed)
  }

  stretches + [current]
}

pub fn with_a_fix(readings: [Reading], ticks: [Tick], stretches: [Stretch]) -> List<Stretch> {
  stretches.filter(stretch => {
    ticks[stretch.from..stretch.to].any(tick => readings[tick.reading].content is :fix(_, _, _))
  })
}

pub fn Stretch.seconds(self, ticks: [Tick]) -> Int {
  var elapsed = 0
  for index in @from + 1..@to {
    elapsed += seconds_between(ticks[index - 1].second, ticks[index].second)
  }

  elapsed
}

fn implied_start(tick: Tick, elapsed: Int) -> Start? {
  Start {
    seconds: (try tick.date).day_number() * day + tick.second - elapsed,
    source: :line(tick.line),
  }
}

fn Stretch.take_date(edit self, tick: Tick, elapsed: Int) {
  edit stated = @stated[Int(tick.receiver)]
  if stated is none { stated = implied_start(tick, elapsed) }
}

fn Stretch.is_contradicted_by(self, tick: Tick, elapsed: Int) -> Bool {
  @stated[Int(tick.receiver)] is some(stated)
    and implied_start(tick, elapsed) is some(implied)
    and implied.seconds != stated.seconds
}

// The time from one tick to another by way of the losses between them, if there are any.
fn through(losses: [Stamp], from: Tick, to: Tick, gap: GapSeconds) -> Interval? {
  first = losses.partition_point(loss => loss.reading < from.reading)
  var interval: Interval? = none, second = from.second
  for loss in losses[first..] {
    if loss.reading > to.reading { break }
    interval = (interval else Interval { seconds: 0, longest: none }).plus(second, loss.second, gap)
    second = loss.second
  }

  (try interval).plus(second, to.second, gap)
}

fn Interval.plus(self, from: SecondOfDay, to: SecondOfDay, gap: GapSeconds) -> Interval {
  step = seconds_between(from, to)
  if is_within_gap(step, gap) { return Interval { ..self, seconds: @seconds + step } }
  length = length_of_break(from, to)
  Interval { seconds: @seconds + length, longest: max(@longest else length, length) }
}

// The time from the end of each stretch to the start of the next.
pub fn intervals_after(
  ticks: [Tick],
  stretches: [Stretch],
  losses: [Stamp],
  gap: GapSeconds,
) -> List<Interval> {
  List.filled_by(stretches.size - 1, index => {
    (from, to) = (ticks[stretches[index].to - 1], ticks[stretches[index + 1].from])
    length = length_of_break(from.second, to.second)
    through(losses, from, to, gap) else Interval { seconds: length, longest: length }
  })
}
