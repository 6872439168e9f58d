// Checks the backup's dates against the main's.
part of calendar

// The first line that's found to give the backup a date that isn't the main's.
fn dispute(
  readings: [Reading],
  ticks: [Tick],
  stretches: [Stretch],
  losses: [Stamp],
  gap: GapSeconds,
  first_date: Date?,
) -> LineNumber? {
  var lines = stretches.filter_map(dispute_within)

  // A backup whose clock is more than a gap out is never in one stretch with the main.
  apart = stretches.filter(stretch => stretch.stated is [none, some(_)])
  if apart.is_empty() { return lines.first() }

  // --date stands for the main's own date, if the first fix is the main's and nothing dates it.
  is_given = stretches[0].stated is [none, none] and ticks[stretches[0].from].receiver is :main
  by_main = times_by_main(readings, ticks, losses, gap, if is_given { first_date } else { none })
  for stretch in apart {
    some(Start { seconds, source: :line(line) }) = stretch.stated[1] else continue
    for (reading, by_backup) in fix_times(stretch, readings, ticks, seconds) {
      if by_main[reading] is some(near) and (by_backup - near).abs() > day / 2 { lines.push(line) }
    }
  }

  lines.min()
}

fn dispute_within(stretch: Stretch) -> LineNumber? {
  [some(main), some(backup)] = stretch.stated else return none
  if main.seconds != backup.seconds and backup.source is :line(line) { line } else { none }
}

// For each reading that's between two of the main's fixes, at most a gap apart, the time of the
// first of those. That goes by the main's dates alone, and is none if it would be a guess.
fn times_by_main(
  readings: [Reading],
  all_ticks: [Tick],
  losses: [Stamp],
  gap: GapSeconds,
  first_date: Date?,
) -> List<Int?> {
  var times = List<Int?>.filled(readings.size, none)
  ticks = all_ticks.filter(tick => tick.receiver is :main)
  stretches = with_a_fix(readings, ticks, cut(ticks, losses, gap))
  first = stretches.first() else return times
  var starts = stretches.map(stretch => stretch.stated[0])
  if starts[0] is none and first_date is some(date) {
    starts[0] = as_given(none, ticks[first.from], date)
  }

  carry_dates(ticks, stretches, intervals_after(ticks, stretches, losses, gap), edit starts)
  for index, stretch in stretches {
    fixes = fix_times(stretch, readings, ticks, starts[index]?.seconds else continue)
    for later in 1..fixes.size {
      ((from, before), (to, after)) = (fixes[later - 1], fixes[later])
      if not is_within_gap(after - before, gap) { continue }
      for between in from + 1..to { times[between] = before }
    }
  }

  times
}

// The index and the time of each fix, if the stretch begins at `start`.
fn fix_times(
  stretch: Stretch,
  readings: [Reading],
  ticks: [Tick],
  start: Int,
) -> List<(Size, Int)> {
  var fixes = List<(Size, Int)>(), seconds = start
  for tick in ticks[stretch.from..stretch.to] {
    seconds += seconds_between(seconds.floor_mod(day), tick.second)
    if readings[tick.reading].content is :fix(_, _, _) { fixes.push((tick.reading, seconds)) }
  }

  fixes
}
