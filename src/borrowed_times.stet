// Places the readings that have no time of their own, or none that's believed, by the lines around
// them. That's headings, depths and some losses of fix.
import ./recording { Reading }
import ./station { GapSeconds }
import ./timing { Timing, moment_at }

// `timings` has the times that are known. The result only matters where that has none.
pub fn find(readings: [Reading], timings: [Timing?], gap: GapSeconds) -> List<Timing?> {
  var borrowed = latest_times(timings, gap)
  fall_back_on_main(readings, timings, gap, edit borrowed)
  keep_to_own_clock(readings, timings, gap, edit borrowed)
  keep_before_next_fix(readings, timings, gap, edit borrowed)
  borrowed
}

// A reading with no time takes the latest time before it. If the next time is more than a gap
// away, the reading could be from anywhere in between, and gets none.
fn latest_times(timings: [Timing?], gap: GapSeconds) -> List<Timing?> {
  var borrowed = List<Timing?>(), clock: Timing? = none, first_unconfirmed = 0
  for timing in timings {
    if timing is some(now) {
      if clock is some(before) and now.is_near(before, gap) {
        if now.at > before.at { clock = now }  // Otherwise, one receiver is lagging.
      } else {
        for edit unconfirmed in borrowed[first_unconfirmed..] { unconfirmed = none }
        clock = now
      }

      first_unconfirmed = borrowed.size
    }

    borrowed.push(clock)
  }

  borrowed
}

// Between two of the main's times that are at most a gap apart, a heading or a depth that would get
// no time takes the first of them.
fn fall_back_on_main(
  readings: [Reading],
  timings: [Timing?],
  gap: GapSeconds,
  edit borrowed: List<Timing?>,
) {
  var last: Size? = none
  for index, reading in readings {
    (some(:main), some(now)) = (reading.receiver, timings[index]) else continue
    if last is some(from) and now.is_near(timings[from], gap) {
      for between in from + 1..index {
        if borrowed[between] is none and readings[between].content is :heading(_) | :depth(_) {
          borrowed[between] = timings[from]
        }
      }
    }

    last = index
  }
}

// A receiver's last time, the index of its reading, and those of its losses with no time since.
data Heard { timing: Timing? = none, index: Int = -1, losses: List<Size> = [] }

// While the two receivers' clocks differ, a loss of fix takes its own receiver's last time. They
// differ if one's times run on across a break that the other's line makes.
fn keep_to_own_clock(
  readings: [Reading],
  timings: [Timing?],
  gap: GapSeconds,
  edit borrowed: List<Timing?>,
) {
  var last = [Heard {}, Heard {}], latest: Timing? = none, last_break = 0, clocks_differ = false
  for index, reading in readings {
    who = Int(reading.receiver else continue)
    now = timings[index] else {
      if reading.content is :no_fix(_) { last[who].losses.push(index) }
      continue
    }

    if not now.is_near(latest, gap) {
      last_break = index
    } else if clocks_differ {
      lend_own_times(edit last, edit borrowed)
    }

    if not now.is_near(last[who].timing, gap) {
      clocks_differ = false
    } else if last[1 - who].index > last[who].index {
      clocks_differ = last_break > last[who].index
    }

    if clocks_differ { lend_own_times(edit last, edit borrowed) }
    last[who] = Heard { timing: now, index }
    latest = now
  }

  if clocks_differ { lend_own_times(edit last, edit borrowed) }
}

fn lend_own_times(edit last: [Heard; 2], edit borrowed: List<Timing?>) {
  for edit heard in last {
    for loss in heard.losses { borrowed[loss] = heard.timing }
    heard.losses.clear()
  }
}

// A loss of fix came before its receiver's next fix, even if its line was written late.
fn keep_before_next_fix(
  readings: [Reading],
  timings: [Timing?],
  gap: GapSeconds,
  edit borrowed: List<Timing?>,
) {
  var next_fixes: [Timing?; 2] = [none; 2], later: Timing? = none
  for index, reading in reverse readings {
    who = Int(reading.receiver else continue)
    if timings[index] is some(now) {
      if not now.is_near(later, gap) { next_fixes = [none; 2] }
      if reading.content is :fix(_, _, _) { next_fixes[who] = now }
      later = now
    } else if reading.content is :no_fix(_)
        and (borrowed[index], next_fixes[who]) is (some(lost), some(fix))
        and lost.at >= fix.at {
      borrowed[index] = Timing { ..fix, at: moment_at(fix.at.seconds() - 1) }
    }
  }
}
