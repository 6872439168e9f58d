// Finds the lines that a reading could borrow a time from. placing.stet chooses among them.
import ./brackets { Mark }
import ./recording { Reading }
import ./station { GapSeconds }
import ./timing { Timing }

// Each list has a place for every reading, which may hold the index of another that has a time.
pub data Neighbours {
  latest: List<Size?>,        // The latest time before it, unless a break comes next.
  by_main: List<Size?>,       // The main's time before it, if the main's next is within a gap.
  on_own_clock: List<Size?>,  // For a loss, its receiver's last time, while the two clocks differ.
  next_fix: List<Size?>,      // For a loss, its receiver's next fix, unless a break comes first.
}

pub fn Neighbours.new(readings: [Reading], timings: [Timing?], gap: GapSeconds) -> Neighbours {
  Neighbours {
    latest: latest_times(timings, gap),
    by_main: main_times(readings, timings, gap),
    on_own_clock: own_clock_times(readings, timings, gap),
    next_fix: next_fixes(readings, timings, gap),
  }
}

// If the next time is more than a gap away, a reading could be from anywhere in between.
fn latest_times(timings: [Timing?], gap: GapSeconds) -> List<Size?> {
  var found = List<Size?>.filled(timings.size, none), latest: Size? = none, first_unconfirmed = 0
  for index, timing in timings {
    now = timing else {
      found[index] = latest
      continue
    }

    if latest is some(at) and timings[at] is some(before) and now.is_near(before, gap) {
      if now.at > before.at { latest = index }  // Otherwise, one receiver is lagging.
    } else {
      for edit unconfirmed in found[first_unconfirmed..index] { unconfirmed = none }
      latest = index
    }

    first_unconfirmed = index
  }

  found
}

fn main_times(readings: [Reading], timings: [Timing?], gap: GapSeconds) -> List<Size?> {
  var marks = List<Mark>()
  for index, reading in readings {
    (some(:main), some(now)) = (reading.receiver, timings[index]) else continue
    marks.push(Mark { reading: index, seconds: now.at.seconds() })
  }

  var found = List<Size?>.filled(readings.size, none)
  brackets.each_between(marks, gap, (index, before, _) => { found[index] = before.reading })
  found
}

// A receiver's last time, the index of its reading, and those of its losses with no time since.
data LastTime { timing: Timing? = none, index: Int = -1, losses: List<Size> = [] }

// The clocks differ from when one receiver's times run on across a break that the other's line
// makes, until the two agree or either one's own times break.
fn own_clock_times(readings: [Reading], timings: [Timing?], gap: GapSeconds) -> List<Size?> {
  var found = List<Size?>.filled(readings.size, none)
  var last = [LastTime {}, LastTime {}], latest: Timing? = none
  var last_break = 0, clocks_differ = false
  for index, reading in readings {
    who = Int(reading.receiver else continue)
    now = timings[index] else {
      if reading.content is :no_fix(_) { last[who].losses.push(index) }
      continue
    }

    if not now.is_near(latest, gap) {
      last_break = index
    } else if clocks_differ {
      lend_own_times(edit last, edit found)
    }

    if not now.is_near(last[who].timing, gap) {
      clocks_differ = false
    } else if last[1 - who].index > last[who].index {
      clocks_differ = last_break > last[who].index
    }

    if clocks_differ { lend_own_times(edit last, edit found) }
    last[who] = LastTime { timing: now, index }
    latest = now
  }

  if clocks_differ { lend_own_times(edit last, edit found) }
  found
}

// The clocks can only differ once both receivers have given a time.
fn lend_own_times(edit last: [LastTime; 2], edit found: List<Size?>) {
  for edit own in last {
    for loss in own.losses { found[loss] = own.index }
    own.losses.clear()
  }
}

fn next_fixes(readings: [Reading], timings: [Timing?], gap: GapSeconds) -> List<Size?> {
  var found = List<Size?>.filled(readings.size, none)
  var next: [Size?; 2] = [none; 2], later: Timing? = none
  for index, reading in reverse readings {
    who = Int(reading.receiver else continue)
    now = timings[index] else {
      found[index] = next[who]
      continue
    }

    if not now.is_near(later, gap) { next = [none; 2] }
    if reading.content is :fix(_, _, _) { next[who] = index }
    later = now
  }

  found
}
