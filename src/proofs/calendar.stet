// Terms that only the proofs in calendar.stet use.
part of calendar

// The time of day of `ticks[index]`, counted on past each midnight since the first tick.
spec fn clock(ticks: [Tick], index: Int) -> Int {
  claim if 0 <= index < ticks.size { result.floor_mod(86_400) == ticks[index].second }

  if not (0 <= index < ticks.size) { return 0 }
  if index == 0 { return ticks[0].second }
  clock(ticks, index - 1) + seconds_between(ticks[index - 1].second, ticks[index].second)
}

// If the main receiver dates `ticks[index]`, that's just where counting from `start` would put it,
// and `start` is from a line.
spec fn fits(ticks: [Tick], from: Int, start: Start?, index: Int) -> Bool {
  if 0 <= index < ticks.size
      and ticks[index].receiver is :main
      and ticks[index].date is some(date) {
    start is some(known)
      and known.source is :line(_)
      and known.seconds + clock(ticks, index) - clock(ticks, from)
        == date.day_number() * 86_400 + ticks[index].second
  }
}

spec fn Stretch.is_sound(self, ticks: [Tick]) -> Bool {
  @from <= @to <= ticks.size and every index in @from..@to { fits(ticks, @from, @stated[0], index) }
}

// The ticks in this range have their times.
spec fn has_times(
  readings: [Reading],
  ticks: [Tick],
  timings: [Timing?],
  from: Int,
  to: Int,
) -> Bool {
  every at, tick in ticks {
    if from <= at < to and tick.reading < min(readings.size, timings.size) {
      is_timed(readings[tick.reading], timings[tick.reading])
    }
  }
}

// These stretches have their times, and no loss of fix has been given one.
spec fn is_done(
  readings: [Reading],
  ticks: [Tick],
  timings: [Timing?],
  stretches: [Stretch],
) -> Bool {
  timings.size == readings.size
    and (every at, reading in readings {
      if reading.content is :no_fix(_) { timings[at] is none }
    })
    and every stretch in stretches {
      has_times(readings, ticks, timings, stretch.from, stretch.to)
    }
}
