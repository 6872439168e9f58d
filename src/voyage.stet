// Everything that's worked out from a log, ready to be written up.
import time { Date }
import ./calendar { Dated, is_at }
import ./moments { Grouped, Snapshot }
import ./receivers
import ./recording { Reading, Recording, attests }
import ./sentence { LineNumber }
import ./track { Point, Row }

pub type Voyage {
  pub readonly snapshots: List<Snapshot>,
  pub readonly rows: List<Row>,
  pub readonly untimed: List<LineNumber>,
  pub readonly disputed_date: LineNumber?,
}
  claim @rows.size == @snapshots.size
  claim track.in_order(track.located(@rows)) and track.adds_up(track.located(@rows))

// The point's line is a valid fix from its receiver, for its second, and was read from this log.
pub spec fn is_borne_out(point: Point, recording: Recording) -> Bool {
  second = point.at.seconds().floor_mod(86_400)
  attests(recording.log, recording.station, point.receiver, second, point.fix)
    and any reading in recording.readings {
      reading.receiver == point.receiver
        and reading.content is :fix(_, _, fix)
        and identical(fix, point.fix)
        and is_at(reading, point.at)
    }
}

// If this is a fix, the track has a position in its second, and the main's if it's from the main.
// But a receiver may disown the second, and the backup isn't used while the main is pausing.
pub spec fn Voyage.heeds(self, reading: Reading, recording: Recording) -> Bool {
  :fix(_, _, _) = reading.content else return true
  receiver = reading.receiver else return false
  any index, snapshot in @snapshots {
    is_at(reading, snapshot.at)
      and index < @rows.size
      and ((@rows[index] is :located(point)
          and point.at == snapshot.at
          and (receiver is :backup or point.receiver is :main))
        or moments.disowns(recording.readings, receiver, snapshot.at)
        or (receiver is :backup
          and receivers.is_pausing(@snapshots, :main, recording.station.gap_seconds, index)))
  }
}

// Fails with a DateError if the log has no fix, or its fixes can't be dated.
pub fn assemble(recording: Recording, first_date: Date? = none) -> Voyage {
  // Every position comes from the log, and no fix in the log is ignored.
  claim if succeeds {
    every row in result.rows {
      if row is :located(point) { is_borne_out(point, recording) }
    }
  }

  claim if succeeds {
    every reading in recording.readings { result.heeds(reading, recording) }
  }

  // The station's own setting says what a gap is.
  claim if succeeds {
    every index, row in result.rows {
      track.is_honest(row, track.last_seen(result.rows[..index]), recording.station.gap_seconds)
        and track.is_measured(row, track.last_seen(result.rows[..index]).0)
    }
  }

  // If the main has lost its fix and the backup can't vouch for the boat, the row says so.
  claim if succeeds {
    every index, snapshot in result.snapshots {
      if snapshot.main is :no_fix(_) and snapshot.backup is not :fix(_) {
        result.rows[index] is :no_fix
          or receivers.is_pausing(result.snapshots, :backup, recording.station.gap_seconds, index)
      }
    }
  }

  gap = recording.station.gap_seconds
  Dated { timings, disputed_date } = take calendar.date_fixes(recording.readings, gap, first_date)
  Grouped { snapshots, untimed } = take moments.group(recording.readings, timings, gap)
  rows = track.plot(snapshots, receivers.choose(snapshots, gap), gap)
  if not rows.any(row => row is :located(_)) { fail calendar.DateError.no_fix }
  Voyage { snapshots, rows, untimed, disputed_date }
}
