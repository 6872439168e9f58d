// Cuts the log into stretches in which the time runs on without a break, and finds what each
// receiver's dates say about each. Between one stretch and the next, the times on losses of fix
// show how long has passed.
part proofs/stretches

import ./brackets { Mark }
import ./fields { SecondOfDay }
import ./lost_fixes { Stamp }
import ./sentence { LineNumber }
import ./station { GapSeconds }
import ./ticks { Tick }
import ./time_of_day { are_near, day, is_within_gap, length_of_break, seconds_between }
import ./timing { DateSource }

// What dates a whole stretch, and how that's known. Adding `days` to any of its ticks' `midnights`
// gives that tick's day, counted from 1970.
pub data Dating { days: Int, source: DateSource }

// What each receiver's dates say about a stretch.
pub data Stated { main: Dating? = none, backup: Dating? = none }

// The ticks from `from` up to `to`, which is left out.
pub data Stretch { from: Size, to: Size, stated: Stated = Stated {} }

// The time between two ticks. `missed_days` is how many days the later one's `midnights` is short
// by. Losses of fix may split the time into shorter breaks, or leave no break at all.
pub data Interval { missed_days: Int, longest_break: Int? }

// `intervals[index]` leads from `stretches[index]` to the next.
pub data Chain { stretches: List<Stretch>, intervals: List<Interval> }

// Turns a tick's `seconds` into seconds since 1970.
pub fn Dating.since_1970(self, seconds: Int) -> Int { @days * day + seconds }

// The same date, for the stretch at the end of this interval.
pub fn Dating.after(self, interval: Interval) -> Dating {
  Dating { ..self, days: @days + interval.missed_days }
}

// The same date, for the stretch at the start of this interval.
pub fn Dating.before(self, interval: Interval) -> Dating {
  Dating { ..self, days: @days - interval.missed_days }
}

// The stretch's fixes, with their times as its ticks count them.
pub fn Stretch.fix_marks(self, ticks: [Tick]) -> List<Mark> {
  ticks[@from..@to].filter_map(tick => {
    if tick.is_fix { Mark { reading: tick.reading, seconds: tick.seconds() } } else { none }
  })
}

// Returns the stretches that have a fix. `losses` has those that count toward the day.
pub fn chain(ticks: [Tick], losses: [Stamp], gap: GapSeconds) -> Chain {
  claim every stretch in result.stretches { stretch.is_sound(ticks) }
  claim every index, tick in ticks {
    if tick.is_fix {
      any stretch in result.stretches { stretch.from <= index < stretch.to }
    }
  }

  stretches = cut(ticks, losses, gap)
    .into_filtered(stretch => { ticks[stretch.from..stretch.to].any(tick => tick.is_fix) })

  var intervals = List<Interval>()
  for index in 1..stretches.size {
    (from, to) = (ticks[stretches[index - 1].to - 1], ticks[stretches[index].from])
    intervals.push(through(losses, from, to, gap) else one_break(from, to))
  }

  Chain { stretches, intervals }
}

// Starts a stretch where the time of day jumps, where losses of fix show that a day has passed, or
// where a receiver's date jumps.
fn cut(ticks: [Tick], losses: [Stamp], gap: GapSeconds) -> List<Stretch> {
  claim every stretch in result { stretch.is_sound(ticks) }
  claim every index in 0..ticks.size {
    any stretch in result { stretch.from <= index < stretch.to }
  }

  confirmed_by = confirming_lines(ticks, gap)
  var stretches = List<Stretch>(), current = Stretch { from: 0, to: 0 }
  for index, tick in ticks {
    invariant current.to == index and current.is_sound(ticks)
    invariant current.stated.main is not some(dating) or dating.source is :line(_)

    stated = stated_by(tick, confirmed_by[index])
    if index > 0 and is_break(ticks[index - 1], tick, losses, gap) {
      stretches.push(current)
      current = Stretch { from: index, to: index }
    } else if current.stated.contradicts(stated) {
      // The recorder came back at the same time on another day. The undated sentences of this
      // second belong with their date.
      while current.to > current.from
          and ticks[current.to - 1].date is none
          and ticks[current.to - 1].second == tick.second {
        current.to -= 1
      }

      stretches.push(current)
      current = Stretch { from: current.to, to: index }
    }

    current.to = index + 1
    current.stated.fill_in(stated)
  }

  stretches + [current]
}

fn is_break(from: Tick, to: Tick, losses: [Stamp], gap: GapSeconds) -> Bool {
  not are_near(from.second, to.second, gap)
    or (through(losses, from, to, gap) is some(interval) and interval.missed_days != 0)
}

// A date of the backup's that the main goes on to confirm counts as the main's too.
fn stated_by(tick: Tick, confirmed_by: LineNumber?) -> Stated {
  own = dating_by(tick) else return Stated {}
  if tick.receiver is :main { return Stated { main: own } }
  Stated { main: confirmed_by.map(line => Dating { ..own, source: :line(line) }), backup: own }
}

fn dating_by(tick: Tick) -> Dating? {
  Dating { days: (try tick.date).day_number() - tick.midnights, source: :line(tick.line) }
}

fn Stated.contradicts(self, other: Stated) -> Bool {
  differ(@main, other.main) or differ(@backup, other.backup)
}

fn differ(one: Dating?, other: Dating?) -> Bool {
  one is some(first) and other is some(second) and first.days != second.days
}

// Each receiver's first date is the one that's cited.
fn Stated.fill_in(edit self, other: Stated) {
  @main = @main else other.main
  @backup = @backup else other.backup
}

// For each of the backup's dated ticks, the line of the main's next date, if that agrees with it
// and comes with no break.
fn confirming_lines(ticks: [Tick], gap: GapSeconds) -> List<LineNumber?> {
  claim result.size == ticks.size

  // `ahead` has the line of the main's next date, and the `days` that it gives.
  var lines = List<LineNumber?>.filled(ticks.size, none), ahead: (LineNumber, Int)? = none
  for index, tick in reverse ticks {
    if ticks.get(index + 1) is some(next) and not are_near(tick.second, next.second, gap) {
      ahead = none
    }

    own = dating_by(tick) else continue
    if tick.receiver is :main {
      ahead = (tick.line, own.days)
    } else if ahead is some((line, days)) and days == own.days {
      lines[index] = line
    }
  }

  lines
}

fn one_break(from: Tick, to: Tick) -> Interval {
  length = length_of_break(from.second, to.second)
  Elapsed { seconds: length, longest_break: length }.between(from, to)
}

// The time from one tick to another by way of the losses between them, if there are any.
fn through(losses: [Stamp], from: Tick, to: Tick, gap: GapSeconds) -> Interval? {
  first = losses.partition_point(loss => loss.reading < from.reading)
  var elapsed: Elapsed? = none, second = from.second
  for loss in losses[first..] {
    if loss.reading > to.reading { break }
    elapsed = (elapsed else Elapsed {}).plus(second, loss.second, gap)
    second = loss.second
  }

  (try elapsed).plus(second, to.second, gap).between(from, to)
}

data Elapsed { seconds: Int = 0, longest_break: Int? = none }

fn Elapsed.plus(self, from: SecondOfDay, to: SecondOfDay, gap: GapSeconds) -> Elapsed {
  step = seconds_between(from, to)
  if is_within_gap(step, gap) { return Elapsed { ..self, seconds: @seconds + step } }
  length = length_of_break(from, to)
  Elapsed { seconds: @seconds + length, longest_break: max(@longest_break else length, length) }
}

// This much time leads from one tick's time of day to the other's, so the division is exact.
fn Elapsed.between(self, from: Tick, to: Tick) -> Interval {
  missed_days = (from.seconds() + @seconds - to.seconds()) / day
  Interval { missed_days, longest_break: @longest_break }
}
