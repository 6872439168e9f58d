// Terms that only the proofs about stretches use.
part of stretches

// The time of day of `ticks[index]`, counted on past each midnight since the first tick.
pub spec fn clock(ticks: [Tick], index: Int) -> Int {
  claim if 0 <= index < ticks.size { result.floor_mod(86_400) == ticks[index].second }

  if not (0 <= index < ticks.size) { return 0 }
  if index == 0 { return ticks[0].second }
  clock(ticks, index - 1) + seconds_between(ticks[index - 1].second, ticks[index].second)
}

// If the main receiver dates `ticks[index]`, that's just where counting from `start` would put it,
// and `start` is from a line.
spec fn fits(ticks: [Tick], from: Int, start: Start?, index: Int) -> Bool {
  if 0 <= index < ticks.size
      and ticks[index].receiver is :main
      and ticks[index].date is some(date) {
    start is some(known)
      and known.source is :line(_)
      and known.seconds + clock(ticks, index) - clock(ticks, from)
        == date.day_number() * 86_400 + ticks[index].second
  }
}

pub spec fn Stretch.is_sound(self, ticks: [Tick]) -> Bool {
  @from <= @to <= ticks.size and every index in @from..@to { fits(ticks, @from, @stated[0], index) }
}
