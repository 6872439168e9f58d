// Walks the lines that are bracketed by two of the main's times, at most a gap apart. The main's
// clock then says when they were written. The callers differ only in which times they pass:
//
// - backup_clock.stet passes the fixes of each of the main's own stretches. It needs no date, and
//   leaves the losses of fix out, since they're only judged after it.
// - backup_dates.stet passes those fixes too, but only from stretches that the main dates. The
//   losses are known by then, and end a stretch where they show that a day has passed.
// - neighbours.stet passes every time of the main's, on a fix, a ZDA or a believed loss. Those have
//   their dates by then, so it needs no stretches.
import ./station { GapSeconds }
import ./time_of_day { is_within_gap }

// The index of one of the main's readings, and its time, which counts on past midnight.
pub data Mark { reading: Size, seconds: Int }

// Calls `visit` with the index of each bracketed reading, and the marks before and after it.
pub fn each_between(marks: [Mark], gap: GapSeconds, visit: fn(Size, Mark, Mark)) {
  for later in 1..marks.size {
    (before, after) = (marks[later - 1], marks[later])
    if not is_within_gap(after.seconds - before.seconds, gap) { continue }
    for index in before.reading + 1..after.reading { visit(index, before, after) }
  }
}
