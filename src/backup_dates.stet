// Checks the backup's dates against the main's.
part of calendar

// The first line that's found to give the backup a date that isn't the main's.
fn dispute(
  readings: [Reading],
  ticks: [Tick],
  stretches: [Stretch],
  losses: [Stamp],
  gap: GapSeconds,
  first_date: Date?,
) -> LineNumber? {
  var lines = stretches.filter_map(dispute_within)

  // A backup whose clock is more than a gap out is never in one stretch with the main.
  apart = stretches.filter(stretch => stretch.stated is Stated { main: none, backup: some(_) })
  if apart.is_empty() { return lines.first() }

  // --date stands for the main's own date, if the first fix is the main's and nothing dates it.
  is_given = stretches[0].stated == Stated {} and ticks[stretches[0].from].receiver is :main
  by_main = times_by_main(readings, ticks, losses, gap, if is_given { first_date } else { none })
  for stretch in apart {
    backup = stretch.stated.backup else continue
    :line(line) = backup.source else continue
    for tick in ticks[stretch.from..stretch.to] {
      near = by_main[tick.reading] else continue
      by_backup = backup.since_1970(tick.seconds())
      if tick.is_fix and (by_backup - near).abs() > day / 2 { lines.push(line) }
    }
  }

  lines.min()
}

fn dispute_within(stretch: Stretch) -> LineNumber? {
  Stated { main: some(main), backup: some(backup) } = stretch.stated else return none
  if main.days != backup.days and backup.source is :line(line) { line } else { none }
}

// For each reading that's between two of the main's fixes, at most a gap apart, the time of the
// first of those. That goes by the main's dates alone, and is none if it would be a guess.
fn times_by_main(
  readings: [Reading],
  all_ticks: [Tick],
  losses: [Stamp],
  gap: GapSeconds,
  first_date: Date?,
) -> List<Int?> {
  ticks = main_ticks(all_ticks)
  Chain { stretches, intervals } = take chain(ticks, losses, gap)
  var datings = stretches.map(stretch => stretch.stated.main)

  // `date_fixes` will refuse a --date that's wrong, so here it only fills in.
  if datings is [none, ..] and first_date is some(date) {
    datings[0] = as_given(date, ticks[stretches[0].from])
  }

  carry_dates(intervals, edit datings)
  var times = List<Int?>.filled(readings.size, none)
  for index, stretch in stretches {
    dating = datings[index] else continue
    brackets.each_between(stretch.fix_marks(ticks), gap, (between, before, _) => {
      times[between] = dating.since_1970(before.seconds)
    })
  }

  times
}
