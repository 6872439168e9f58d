// Decides what the time on a "no fix" line is worth. A receiver with no fix may be counting from
// when it was switched on, so its time is believed only where it runs on from a fix, or leads up to
// one. Its time may also stick, so a repeat of its last time says nothing about any other line.
import ./fields { SecondOfDay }
import ./recording { Reading }
import ./station { GapSeconds, Receiver }
import ./time_of_day { are_near, day, seconds_between }
import ./timing { Timing }

// The time on a fix or a loss of fix. `reading` is its index.
pub data Stamp { reading: Size, receiver: Receiver, second: SecondOfDay, is_fix: Bool }

fn stamp_of(readings: [Reading], index: Size) -> Stamp? {
  Reading { receiver, content, .. } = readings[index]
  :fix(second, _, _) | :no_fix(some(second)) = content else return none
  Stamp { reading: index, receiver: try receiver, second, is_fix: content is :fix(_, _, _) }
}

// What a receiver's next time is checked against: its own last one, and the first and the latest of
// the other receiver's since then. `has_moved_on` says that those weren't all within a gap.
// `is_stuck` says that it has repeated a loss while the other's time was more than a gap away.
data Clock {
  own: Stamp? = none,
  others: (Stamp, Stamp)? = none,
  has_moved_on: Bool = false,
  is_stuck: Bool = false,
}

fn Clock.hear_other(edit self, stamp: Stamp, gap: GapSeconds) {
  first = @others?.0 else stamp
  @others = (first, stamp)
  if not are_near(first.second, stamp.second, gap) { @has_moved_on = true }
}

// The line that gives this loss its day, if its time is believed.
fn Clock.anchor(self, loss: Stamp, gap: GapSeconds) -> Stamp? {
  if @own is some(own) and are_near(own.second, loss.second, gap) {
    // The other receiver knows better if it carried on from here, or has been going for a while,
    // since this may be the same time on a later day. Otherwise it's just its clock that's out.
    (first, latest) = @others else return own
    return if @has_moved_on or are_near(first.second, own.second, gap) { latest } else { own }
  }

  (_, latest) = try @others
  if are_near(latest.second, loss.second, gap) { latest } else { none }
}

// Returns the line that gives this repeat its day, if the line that it repeats is believed. A time
// that has stuck stays on its day, even when the other receiver's comes round to it again.
fn Clock.hear_repeat(edit self, repeat: Stamp, gap: GapSeconds) -> Stamp? {
  own = try @own
  is_stuck = @is_stuck
    or (not own.is_fix
      and @others is some((_, latest))
      and not are_near(latest.second, repeat.second, gap))
  anchor = if is_stuck { own } else { @anchor(repeat, gap) }
  self = Clock { own: repeat, is_stuck }
  anchor
}

// Marks each loss that gives the same second as the last time that its own receiver gave.
fn repeats(readings: [Reading]) -> List<Bool> {
  var marks = List.filled(readings.size, false), last: [SecondOfDay?; 2] = [none; 2]
  for index in 0..readings.size {
    stamp = stamp_of(readings, index) else continue
    marks[index] = not stamp.is_fix and last[Int(stamp.receiver)] == stamp.second
    last[Int(stamp.receiver)] = stamp.second
  }

  marks
}

// For each loss whose time is believed, the index of a fix or of another such loss that's within
// half a day of it. Following these always leads to a fix. Repeats are passed over.
pub fn anchors(readings: [Reading], gap: GapSeconds) -> List<Size?> {
  is_repeat = repeats(readings)
  var found = List<Size?>.filled(readings.size, none), clocks = [Clock {}; 2]
  for index in 0..readings.size {
    if is_repeat[index] { continue }
    follow(edit clocks, edit found[index], stamp_of(readings, index) else continue, gap)
  }

  clocks = [Clock {}; 2]
  for index in reverse 0..readings.size {
    if is_repeat[index] { continue }
    follow(edit clocks, edit found[index], stamp_of(readings, index) else continue, gap)
  }

  found
}

fn follow(edit clocks: [Clock; 2], edit anchor: Size?, stamp: Stamp, gap: GapSeconds) {
  if not stamp.is_fix and anchor is none {
    anchor = clocks[Int(stamp.receiver)].anchor(stamp, gap)?.reading
  }

  hear(edit clocks, stamp, is_believed: stamp.is_fix or anchor is not none, gap)
}

// Once a receiver has strayed, it isn't believed again until there's a time to check it against,
// since it may be on another day.
fn hear(edit clocks: [Clock; 2], stamp: Stamp, is_believed: Bool, gap: GapSeconds) {
  who = Int(stamp.receiver)
  clocks[who] = Clock { own: if is_believed { stamp } else { none } }
  if is_believed { clocks[1 - who].hear_other(stamp, gap) }
}

// The index of each repeat whose time is believed, with that of the earlier line that gives it its
// day. `timings` has the times of the fixes, and of the other losses that are believed.
pub fn repeat_anchors(
  readings: [Reading],
  timings: [Timing?],
  gap: GapSeconds,
) -> List<(Size, Size)> {
  var found = List<(Size, Size)>(), clocks = [Clock {}; 2]
  for index, is_repeat in repeats(readings) {
    stamp = stamp_of(readings, index) else continue
    if not is_repeat {
      hear(edit clocks, stamp, is_believed: timings[index] is not none, gap)
    } else if clocks[Int(stamp.receiver)].hear_repeat(stamp, gap) is some(anchor) {
      found.push((index, anchor.reading))
    }
  }

  found
}

// The losses whose times help to work out the day. That's those that are believed, except between
// two of the other receiver's fixes that are at most a gap apart.
pub fn counted(readings: [Reading], gap: GapSeconds) -> List<Stamp> {
  // `now` counts on past midnight. `last_fixes` has it for each receiver's last fix, along with how
  // many losses came before that.
  var losses = List<Stamp?>(), now = 0, last_fixes: [(Int, Size)?; 2] = [none; 2]
  for index, anchor in anchors(readings, gap) {
    stamp = stamp_of(readings, index) else continue
    if not stamp.is_fix and anchor is none { continue }
    now += seconds_between(now.floor_mod(day), stamp.second)
    if not stamp.is_fix {
      losses.push(stamp)
      continue
    }

    // Two fixes aren't close if the times between them went right round the clock.
    if last_fixes[Int(stamp.receiver)] is some((then, from))
        and are_near(then.floor_mod(day), stamp.second, gap)
        and now - then < day / 2 {
      for edit loss in losses[from..] {
        if loss?.receiver != stamp.receiver { loss = none }
      }
    }

    last_fixes[Int(stamp.receiver)] = (now, losses.size)
  }

  losses.filter_map(loss => loss)
}
