// Terms that only the proofs about stretches use.
part of stretches

// If the main receiver dates this tick, `dating` gives it that date, and is from a line.
pub spec fn fits(dating: Dating?, tick: Tick) -> Bool {
  if tick.receiver is :main and tick.date is some(date) {
    dating is some(known)
      and known.source is :line(_)
      and known.days + tick.midnights == date.day_number()
  }
}

pub spec fn Stretch.is_sound(self, ticks: [Tick]) -> Bool {
  @from <= @to <= ticks.size and every index in @from..@to { fits(@stated.main, ticks[index]) }
}
