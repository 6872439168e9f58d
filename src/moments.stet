// Groups the readings into moments, one for each second of UTC in which something was recorded.
part proofs/moments

import ./placing
import ./recording { Reading }
import ./sentence { Fix, Heading, LineNumber }
import ./station { GapSeconds, Receiver }
import ./time_of_day { day }
import ./timing { DateSource, Timing, are_timed, gives_time, is_dated_by_main }

// What a receiver said in one second.
pub type Word = silent | fix(Fix) | no_fix(LineNumber)

// One moment. (`Moment` is the language's name for a point in time.)
pub data Snapshot {
  at: Moment,
  date_source: DateSource,
  main: Word = :silent,
  backup: Word = :silent,
  heading: (LineNumber, Heading)? = none,
  depth: (LineNumber, F64)? = none,
}

// `snapshots` is in order of time, and `untimed` has the lines that no time could be given to.
pub data Grouped { snapshots: List<Snapshot>, untimed: List<LineNumber> }

pub fn Snapshot.word(self, receiver: Receiver) -> Word {
  match receiver {
    :main => @main
    :backup => @backup
  }
}

pub spec fn in_order(snapshots: [Snapshot]) -> Bool {
  every later in 0..snapshots.size {
    every earlier in 0..later { snapshots[earlier].at < snapshots[later].at }
  }
}

// If this is a fix, that receiver gave it, for that second.
pub spec fn was_heard(word: Word, readings: [Reading], receiver: Receiver, at: Moment) -> Bool {
  :fix(fix) = word else return true
  any reading in readings {
    reading.receiver == receiver
      and reading.content is :fix(_, _, said)
      and identical(fix, said)
      and gives_time(reading, at)
  }
}

pub spec fn Snapshot.is_from(self, readings: [Reading]) -> Bool {
  was_heard(@main, readings, :main, @at) and was_heard(@backup, readings, :backup, @at)
}

// The receiver says that it had no fix at this time of day.
pub spec fn disowns(readings: [Reading], receiver: Receiver, at: Moment) -> Bool {
  any reading in readings {
    reading.receiver == receiver and reading.content is :no_fix(_) and gives_time(reading, at)
  }
}

// The receiver has a fix in this moment, or else it has taken that back.
pub spec fn Snapshot.credits(self, readings: [Reading], receiver: Receiver) -> Bool {
  @word(receiver) is :fix(_) or (@word(receiver) is :no_fix(_) and disowns(readings, receiver, @at))
}

// `timings` has the time of each fix, and none for most other readings.
pub fn group(readings: [Reading], take timings: List<Timing?>, gap: GapSeconds) -> Grouped {
  proved require are_timed(readings, timings)

  // No second has two moments, and a moment only has fixes that were given for it.
  claim if succeeds { in_order(result.snapshots) }
  claim if succeeds {
    every snapshot in result.snapshots { snapshot.is_from(readings) }
  }

  // No fix is lost.
  claim if succeeds {
    every reading in readings {
      if reading.content is :fix(_, _, _) and reading.receiver is some(receiver) {
        any snapshot in result.snapshots {
          gives_time(reading, snapshot.at) and snapshot.credits(readings, receiver)
        }
      }
    }
  }

  // A second that the main dated says so.
  claim if succeeds {
    every reading in readings {
      every snapshot in result.snapshots {
        if is_dated_by_main(reading) and gives_time(reading, snapshot.at) {
          snapshot.date_source is :line(_)
        }
      }
    }
  }

  borrowed_timings = placing.place(readings, edit timings, gap)

  // The lines with their own times go in first, so that no borrowed time can displace one.
  var moments = Map<Moment, Snapshot>(), untimed = List<LineNumber>()
  for index, reading in readings {
    invariant every at, snapshot in moments { snapshot.at == at and snapshot.is_from(readings) }
    invariant every at, snapshot in moments {
      (snapshot.main is not :no_fix(_) or disowns(readings, :main, at))
        and (snapshot.backup is not :no_fix(_) or disowns(readings, :backup, at))
    }

    invariant have_all(moments, readings, timings, index)

    if timings[index] is some(timing) and reading.content is not :date(_, _) {
      add(edit moments, timing, reading, has_own_time: true)
    }
  }

  for index, timing in borrowed_timings {
    invariant every at, snapshot in moments { snapshot.at == at and snapshot.is_from(readings) }
    invariant have_all(moments, readings, timings, readings.size)

    reading = readings[index]
    if timings[index] is not none or reading.content is :date(_, _) { continue }
    match timing {
      some(borrowed) => {
        placed = placing.after_own_fix(borrowed, reading, (who, at) => has_fix(moments, who, at))
        add(edit moments, placed, reading, has_own_time: false)
      }
      none => untimed.push(reading.line)
    }
  }

  for index, reading in readings {
    invariant every at, snapshot in moments { snapshot.at == at and snapshot.is_from(readings) }
    invariant have_all(moments, readings, timings, readings.size)
    invariant cite_dates(moments, readings, timings, index)

    cite_date(edit moments, reading, timings[index])
  }

  var snapshots = moments.values()
  snapshots.sort_by(snapshot => snapshot.at)
  Grouped { snapshots, untimed }
}

// A moment has its date from the first line to reach it, which may be a guess from a clock that's
// out. If a line dates the fix that will be used, that's cited instead.
fn cite_date(edit moments: Map<Moment, Snapshot>, reading: Reading, timing: Timing?) {
  (at, source) = match (reading.content, timing) {
    (:fix(_, _, _), some(own)) => (own.at, own.date_source)
    (:date(second, date), _) if reading.receiver == :main =>
      (Moment.from_seconds(date.day_number() * day + second), DateSource.line(reading.line))
    else => return
  }

  edit snapshot = moments.get(at) else return
  if reading.receiver == :backup and snapshot.main is :fix(_) { return }
  if reading.content is :date(_, _) and snapshot.main is not :fix(_) { return }
  if source is :line(_) and snapshot.date_source is not :line(_) { snapshot.date_source = source }
}

fn has_fix(moments: Map<Moment, Snapshot>, receiver: Receiver, at: Moment) -> Bool {
  moments.get(at)?.word(receiver) is some(:fix(_))
}

// Of several readings in one second, the first is kept, unless a later one says more.
fn add(edit moments: Map<Moment, Snapshot>, timing: Timing, reading: Reading, has_own_time: Bool) {
  Timing { at, date_source } = timing
  edit snapshot = moments.get_or_insert(at, Snapshot { at, date_source })
  match reading.content {
    :fix(_, _, fix) => snapshot.hear(reading.receiver, :fix(fix))
    :no_fix(_) => snapshot.hear(reading.receiver, :no_fix(reading.line), has_own_time)
    :heading(heading) => {
      if snapshot.heading is not some((_, kept)) or (heading.is_true and not kept.is_true) {
        snapshot.heading = (reading.line, heading)
      }
    }
    :depth(metres) => if snapshot.depth is none { snapshot.depth = (reading.line, metres) }
    :date(_, _) | :unused => {}
  }
}

fn Snapshot.hear(edit self, receiver: Receiver?, said: Word, has_own_time: Bool = true) {
  from = receiver else panic("every fix comes from a receiver")
  edit word = if from is :main { @main } else { @backup }
  if word is :silent or (has_own_time and said.overrules(word)) { word = said }
}

// A receiver that calls a second both valid and invalid isn't trusted for it.
table Word.overrules(self, earlier: Word) -> Bool {
  :no_fix(_) | :fix(_)    => true
  :fix(new)  | :fix(kept) => new.knots is not none and kept.knots is none
  _          | _          => false
}
