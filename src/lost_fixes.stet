// Decides what the time on a "no fix" line is worth. A receiver with no fix may be counting from
// when it was switched on, so its time is believed only where it runs on from a fix, or leads up to
// one. Its time may also stick, so a repeat of its last time says nothing about any other line.
// placing.stet then puts each loss in its second.
import ./fields { SecondOfDay }
import ./recording { Reading }
import ./station { GapSeconds, Receiver }
import ./time_of_day { are_near, day, seconds_between }

// What a line's time is worth. A repeat gives the same second as its receiver's last time.
pub type Trust = doubted | believed | repeat

// The time on a fix or a loss of fix. `reading` is its index.
pub data Stamp {
  reading: Size,
  receiver: Receiver,
  second: SecondOfDay,
  is_fix: Bool,
  trust: Trust,
}

// The index of a loss whose time is believed, and that of the line that gives it its day.
pub data Anchored { loss: Size, anchor: Size }

// Each anchor is a fix, or a loss that's listed before it here.
pub data Believed { losses: List<Anchored>, repeats: List<Anchored> }

pub fn believed(readings: [Reading], gap: GapSeconds) -> Believed {
  var stamps = stamps_of(readings)
  losses = anchor_losses(edit stamps, gap)
  Believed { losses, repeats: anchor_repeats(stamps, gap) }
}

// What a receiver's next time is checked against: its own last one, and the first and the latest of
// the other receiver's since then. `has_moved_on` says that those weren't all within a gap.
// `is_stuck` says that it has repeated a loss while the other's time was more than a gap away.
data Heard {
  own: Stamp? = none,
  others: (Stamp, Stamp)? = none,
  has_moved_on: Bool = false,
  is_stuck: Bool = false,
}

fn Heard.hear_other(edit self, stamp: Stamp, gap: GapSeconds) {
  first = @others?.0 else stamp
  @others = (first, stamp)
  if not are_near(first.second, stamp.second, gap) { @has_moved_on = true }
}

// The line that gives this loss its day, if its time is believed.
fn Heard.anchor(self, loss: Stamp, gap: GapSeconds) -> Stamp? {
  if @own is some(own) and are_near(own.second, loss.second, gap) {
    // The other receiver knows better if it carried on from here, or has been going for a while,
    // since this may be the same time on a later day. Otherwise it's just its clock that's out.
    (first, latest) = @others else return own
    return if @has_moved_on or are_near(first.second, own.second, gap) { latest } else { own }
  }

  (_, latest) = try @others
  if are_near(latest.second, loss.second, gap) { latest } else { none }
}

// Returns the line that gives this repeat its day, if the line that it repeats is believed. A time
// that has stuck stays on its day, even when the other receiver's comes round to it again.
fn Heard.hear_repeat(edit self, repeat: Stamp, gap: GapSeconds) -> Stamp? {
  own = try @own
  is_stuck = @is_stuck
    or (not own.is_fix
      and @others is some((_, latest))
      and not are_near(latest.second, repeat.second, gap))
  anchor = if is_stuck { own } else { @anchor(repeat, gap) }
  self = Heard { own: repeat, is_stuck }
  anchor
}

// Only the fixes are believed at first.
fn stamps_of(readings: [Reading]) -> List<Stamp> {
  var stamps = List<Stamp>(), last: [SecondOfDay?; 2] = [none; 2]
  for index, reading in readings {
    receiver = reading.receiver else continue
    :fix(second, _, _) | :no_fix(some(second)) = reading.content else continue
    is_fix = reading.content is :fix(_, _, _)
    is_same = last[Int(receiver)] == second
    trust: Trust = if is_fix { :believed } else if is_same { :repeat } else { :doubted }
    stamps.push(Stamp { reading: index, receiver, second, is_fix, trust })
    last[Int(receiver)] = second
  }

  stamps
}

// Reading the log forward finds the losses that run on from a fix, and reading it backward then
// finds those that lead up to one. Repeats are passed over.
fn anchor_losses(edit stamps: List<Stamp>, gap: GapSeconds) -> List<Anchored> {
  var found = List<Anchored>()
  for is_forward in [true, false] {
    var heard = [Heard {}; 2]
    for count in 0..stamps.size {
      edit stamp = stamps[if is_forward { count } else { stamps.size - 1 - count }]
      if stamp.trust is :repeat { continue }
      if stamp.trust is :doubted and heard[Int(stamp.receiver)].anchor(stamp, gap) is some(anchor) {
        found.push(Anchored { loss: stamp.reading, anchor: anchor.reading })
        stamp.trust = :believed
      }

      hear(edit heard, stamp, gap)
    }
  }

  found
}

// A repeat is believed just when the line that it repeats is, so this follows `anchor_losses`.
fn anchor_repeats(stamps: [Stamp], gap: GapSeconds) -> List<Anchored> {
  var found = List<Anchored>(), heard = [Heard {}; 2]
  for stamp in stamps {
    if stamp.trust is not :repeat {
      hear(edit heard, stamp, gap)
    } else if heard[Int(stamp.receiver)].hear_repeat(stamp, gap) is some(anchor) {
      found.push(Anchored { loss: stamp.reading, anchor: anchor.reading })
    }
  }

  found
}

// Once a receiver has strayed, it isn't believed again until there's a time to check it against,
// since it may be on another day.
fn hear(edit heard: [Heard; 2], stamp: Stamp, gap: GapSeconds) {
  (who, is_believed) = (Int(stamp.receiver), stamp.trust is :believed)
  heard[who] = Heard { own: if is_believed { stamp } else { none } }
  if is_believed { heard[1 - who].hear_other(stamp, gap) }
}

// The losses whose times help to work out the day. That's those that are believed, except between
// two of the other receiver's fixes that are at most a gap apart.
pub fn counted(readings: [Reading], gap: GapSeconds) -> List<Stamp> {
  var stamps = stamps_of(readings)
  _ = anchor_losses(edit stamps, gap)

  // `now` counts on past midnight. `last_fixes` has it for each receiver's last fix, along with how
  // many losses came before that.
  var losses = List<Stamp?>(), now = 0, last_fixes: [(Int, Size)?; 2] = [none; 2]
  for stamp in stamps {
    if stamp.trust is not :believed { continue }
    now += seconds_between(now.floor_mod(day), stamp.second)
    if not stamp.is_fix {
      losses.push(stamp)
      continue
    }

    // Two fixes aren't close if the times between them went right round the clock.
    if last_fixes[Int(stamp.receiver)] is some((then, from))
        and are_near(then.floor_mod(day), stamp.second, gap)
        and now - then < day / 2 {
      for edit loss in losses[from..] {
        if loss?.receiver != stamp.receiver { loss = none }
      }
    }

    last_fixes[Int(stamp.receiver)] = (now, losses.size)
  }

  losses.filter_map(loss => loss)
}
