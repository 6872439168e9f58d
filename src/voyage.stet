// Everything that's worked out from a log, ready to be written up. `assemble` takes these steps:
//
// 1. backup_clock.stet sets aside the backup's fixes if its clock is wrong.
// 2. calendar.stet dates the fixes, by way of ticks.stet and stretches.stet.
// 3. moments.stet groups the readings by second. placing.stet times those that aren't fixes.
// 4. receivers.stet chooses each second's position, and track.stet joins those up.
import time { Date }
import ./backup_clock
import ./calendar { Dated }
import ./moments { Grouped, Snapshot }
import ./receivers
import ./recording { Reading, Recording, attests }
import ./sentence { LineNumber }
import ./timing { DateError, gives_time, is_dated_by_main }
import ./track { Point, Row }

// `wrong_clock` has the lines of the backup's fixes that were set aside for their times.
pub type Voyage {
  pub readonly snapshots: List<Snapshot>,
  pub readonly rows: List<Row>,
  pub readonly untimed: List<LineNumber>,
  pub readonly disputed_date: LineNumber?,
  pub readonly wrong_clock: Set<LineNumber>,
}
  claim @rows.size == @snapshots.size and moments.in_order(@snapshots)
  claim every index, row in @rows {
    if row is :located(point) {
      point.at == @snapshots[index].at and point.date_source == @snapshots[index].date_source
    }
  }
  claim track.in_order(track.located(@rows)) and track.adds_up(track.located(@rows))

// The point's line is a valid fix from its receiver, for its second, and was read from this log.
pub spec fn is_borne_out(point: Point, recording: Recording) -> Bool {
  second = point.at.seconds().floor_mod(86_400)
  attests(recording.log, recording.station, point.receiver, second, point.fix)
    and any reading in recording.readings {
      reading.receiver == point.receiver
        and reading.content is :fix(_, _, fix)
        and identical(fix, point.fix)
        and gives_time(reading, point.at)
    }
}

// If this is a fix, the track has a position in its second, and the main's if it's from the main.
// But a receiver may disown the second, and the backup isn't used while the main is pausing, or if
// it's listed for its clock.
pub spec fn Voyage.heeds(self, reading: Reading, recording: Recording) -> Bool {
  :fix(_, _, _) = reading.content else return true
  receiver = reading.receiver else return false
  if receiver is :backup and @wrong_clock.has(reading.line) { return true }
  any index, snapshot in @snapshots {
    gives_time(reading, snapshot.at)
      and index < @rows.size
      and ((@rows[index] is :located(point)
          and point.at == snapshot.at
          and (receiver is :backup or point.receiver is :main))
        or moments.disowns(recording.readings, receiver, snapshot.at)
        or (receiver is :backup
          and receivers.is_pausing(@snapshots, :main, recording.station.gap_seconds, index)))
  }
}

// Fails with a DateError if the log has no fix, or its fixes can't be dated.
pub fn assemble(recording: Recording, first_date: Date? = none) -> Voyage {
  // Every position comes from the log, and no fix in the log is ignored.
  claim if succeeds {
    every row in result.rows {
      if row is :located(point) { is_borne_out(point, recording) }
    }
  }

  claim if succeeds {
    every reading in recording.readings { result.heeds(reading, recording) }
  }

  // In a second that the main dated, the date is from a line of the log, and is never a guess.
  claim if succeeds {
    every reading in recording.readings {
      every snapshot in result.snapshots {
        if is_dated_by_main(reading) and gives_time(reading, snapshot.at) {
          snapshot.date_source is :line(_)
        }
      }
    }
  }

  // A line that's listed for the backup's clock gives no position, and is never the main's.
  claim if succeeds {
    every row in result.rows {
      if row is :located(point) { not result.wrong_clock.has(point.fix.line) }
    }
  }

  claim if succeeds {
    every reading in recording.readings {
      if result.wrong_clock.has(reading.line) {
        reading.receiver == :backup and reading.content is :fix(_, _, _)
      }
    }
  }

  // The station's own setting says what a gap is.
  claim if succeeds {
    every index, row in result.rows {
      track.is_honest(row, track.last_seen(result.rows[..index]), recording.station.gap_seconds)
        and track.has_true_length(row, track.last_seen(result.rows[..index]).0)
    }
  }

  // If the main has lost its fix and the backup can't vouch for the boat, the row says so.
  claim if succeeds {
    every index, snapshot in result.snapshots {
      if snapshot.main is :no_fix(_) and snapshot.backup is not :fix(_) {
        result.rows[index] is :no_fix
          or receivers.is_pausing(result.snapshots, :backup, recording.station.gap_seconds, index)
      }
    }
  }

  gap = recording.station.gap_seconds
  wrong_clock = backup_clock.failed_lines(recording.readings, gap)

  // The readings are half of all the memory that's used, so they're only copied if some must go.
  readings: [Reading] = if wrong_clock.is_empty() {
    recording.readings
  } else {
    recording.readings.filter(reading => not wrong_clock.has(reading.line))
  }

  prove every reading in readings {
    not wrong_clock.has(reading.line)
      and any kept in recording.readings { identical(kept, reading) }
  }

  prove every reading in recording.readings {
    if wrong_clock.has(reading.line) {
      reading.receiver == :backup
    } else {
      any kept in readings { identical(kept, reading) }
    }
  }

  Dated { timings, disputed_date } = take calendar.date_fixes(readings, gap, first_date)
  Grouped { snapshots, untimed } = take moments.group(readings, timings, gap)
  rows = track.plot(snapshots, receivers.choose(snapshots, gap), gap)
  if not rows.any(row => row is :located(_)) { fail DateError.no_fix }
  Voyage { snapshots, rows, untimed, disputed_date, wrong_clock }
}
