// Everything that's worked out from a log, ready to be written up.
import time { Date }
import ./calendar { Dated }
import ./moments { Grouped, Snapshot }
import ./receivers
import ./recording { Recording }
import ./sentence { LineNumber }
import ./track { Row }

// There's a row for each snapshot.
pub data Voyage {
  snapshots: List<Snapshot>,
  rows: List<Row>,
  untimed: List<LineNumber>,
  disputed_date: LineNumber?,
}

// Fails with a DateError if the log has no fix, or its fixes can't be dated.
pub fn assemble(recording: Recording, first_date: Date? = none) -> Voyage {
  gap = recording.station.gap_seconds
  Dated { timings, disputed_date } = take calendar.date_fixes(recording.readings, gap, first_date)
  Grouped { snapshots, untimed } = take moments.group(recording.readings, timings, gap)
  rows = track.plot(snapshots, receivers.choose(snapshots, gap), gap)
  if not rows.any(row => row is :located(_)) { fail calendar.DateError.no_fix }
  Voyage { snapshots, rows, untimed, disputed_date }
}
