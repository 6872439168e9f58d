// Terms that only the proofs in calendar.stet use.
part of calendar

// The ticks in this range have their times.
spec fn has_times(
  readings: [Reading],
  ticks: [Tick],
  timings: [Timing?],
  from: Int,
  to: Int,
) -> Bool {
  every at, tick in ticks {
    if from <= at < to and tick.reading < min(readings.size, timings.size) {
      is_timed(readings[tick.reading], timings[tick.reading])
    }
  }
}

// These stretches have their times, and no loss of fix has been given one.
spec fn is_done(
  readings: [Reading],
  ticks: [Tick],
  timings: [Timing?],
  stretches: [Stretch],
) -> Bool {
  timings.size == readings.size
    and (every at, reading in readings {
      if reading.content is :no_fix(_) { timings[at] is none }
    })
    and every stretch in stretches {
      has_times(readings, ticks, timings, stretch.from, stretch.to)
    }
}
