// Adds up a trip's steps. A step goes from one position to the next, and has the later one's index.
part proofs/totals

import ./entry { Span }
import ./halts { Halt }
import ./track { Millimetres, Point }
import ./trips { Extent }

// `lines` is none if it has no steps.
pub data Total { duration: Duration = 0s, distance: Millimetres = 0, lines: Span? = none }

pub data Totals { under_way: Total, halted: Total, not_on_record: Total, on_backup: Total }

// In microseconds.
pub spec fn time_of(points: [Point], step: Int) -> Int {
  if 1 <= step < points.size { (points[step].at - points[step - 1].at).micros() } else { 0 }
}

pub spec fn distance_of(points: [Point], step: Int) -> Int {
  if 1 <= step < points.size { points[step].sailed() } else { 0 }
}

pub spec fn is_gap(points: [Point], step: Int) -> Bool {
  1 <= step < points.size and points[step].leg is :gap(_)
}

pub spec fn is_under_way(points: [Point], trip_halts: [Halt], step: Int) -> Bool {
  not is_gap(points, step) and not halts.covers(trip_halts, step)
}

pub spec fn is_halted(points: [Point], trip_halts: [Halt], step: Int) -> Bool {
  not is_gap(points, step) and halts.covers(trip_halts, step)
}

pub spec fn is_on_backup(points: [Point], step: Int) -> Bool {
  not is_gap(points, step) and points.get(step)?.receiver == :backup
}

pub spec fn steps_of(trip: Extent) -> [Int] { range_list(trip.first + 1, trip.last + 1) }

// It has the time, the distance and the lines of just these steps.
pub spec fn Total.sums_up(self, points: [Point], steps: [Int]) -> Bool {
  @duration.micros() == steps.sum(step => time_of(points, step))
    and @distance == steps.sum(step => distance_of(points, step))
    and @cites(points, steps)
}

// It cites the shortest span of lines that has both ends of each step.
spec fn Total.cites(self, points: [Point], steps: [Int]) -> Bool {
  opaque
  span = @lines else return steps.size == 0
  (every step in steps {
    1 <= step < points.size
      and span.first <= points[step - 1].fix.line <= span.last
      and span.first <= points[step].fix.line <= span.last
  })
    and (any step in steps { has_end_on(points, step, span.first) })
    and any step in steps { has_end_on(points, step, span.last) }
}

spec fn has_end_on(points: [Point], step: Int, line: Int) -> Bool {
  1 <= step < points.size and (points[step - 1].fix.line == line or points[step].fix.line == line)
}

// No gap is under way, halted or on the backup.
pub spec fn Totals.sorts_steps(self, points: [Point], trip: Extent, trip_halts: [Halt]) -> Bool {
  opaque
  steps = steps_of(trip)
  @under_way.sums_up(points, steps.filter(step => is_under_way(points, trip_halts, step)))
    and @halted.sums_up(points, steps.filter(step => is_halted(points, trip_halts, step)))
    and @not_on_record.sums_up(points, steps.filter(step => is_gap(points, step)))
    and @on_backup.sums_up(points, steps.filter(step => is_on_backup(points, step)))
}

pub spec fn Totals.add_up_to(self, duration: Duration, distance: Int) -> Bool {
  @under_way.duration.micros() + @halted.duration.micros() + @not_on_record.duration.micros()
      == duration.micros()
    and @under_way.distance + @halted.distance == distance
}

pub fn of_trip(points: [Point], trip: Extent, trip_halts: [Halt]) -> Totals {
  proved require track.in_order(points) and track.adds_up(points) and halts.in_order(trip_halts)
  proved require trip.first <= trip.last < points.size
  claim result.sorts_steps(points, trip, trip_halts)
  claim result.add_up_to(
    points[trip.last].at - points[trip.first].at,
    points[trip.last].total - points[trip.first].total,
  )

  var under_way = List<Int>(), halted = List<Int>(), gaps = List<Int>(), on_backup = List<Int>()
  steps = list_steps(trip)
  for done, step in steps {
    invariant under_way == steps[..done].filter(other => is_under_way(points, trip_halts, other))
    invariant halted == steps[..done].filter(other => is_halted(points, trip_halts, other))
    invariant gaps == steps[..done].filter(other => is_gap(points, other))
    invariant on_backup == steps[..done].filter(other => is_on_backup(points, other))

    if points[step].leg is :gap(_) {
      gaps.push(step)
      continue
    }

    if halts.has_step(trip_halts, step) { halted.push(step) } else { under_way.push(step) }
    if points[step].receiver is :backup { on_backup.push(step) }
  }

  proof steps_add_up(points, trip.first, trip.last, trip_halts)
  Totals {
    under_way: add_up(points, under_way),
    halted: add_up(points, halted),
    not_on_record: add_up(points, gaps),
    on_backup: add_up(points, on_backup),
  }
}

pub fn list_steps(trip: Extent) -> List<Int> {
  claim result == steps_of(trip)

  List.filled_by(trip.last - trip.first, count => trip.first + count + 1)
}

pub fn add_up(points: [Point], steps: [Int]) -> Total {
  proved require track.in_order(points)
  proved require every index in 1..steps.size { steps[index - 1] < steps[index] }
  claim result.sums_up(points, steps)

  var total = Total {}
  for done, step in steps {
    invariant total.sums_up(points, steps[..done])

    // The sum is no longer than the record, so it fits in a Duration.
    invariant if done > 0 {
      1 <= steps[done - 1] < points.size
        and 0s <= total.duration <= points[steps[done - 1]].at - points[0].at
    }

    total.add(points[step - 1], points[step])
  }

  total
}

fn Total.add(edit self, from: Point, to: Point) {
  @duration += to.at - from.at
  if to.leg is :sailed(distance) { @distance += distance }

  // The log's lines needn't be in order of time.
  (first, last) = (min(from.fix.line, to.fix.line), max(from.fix.line, to.fix.line))
  span = @lines else Span { first, last }
  @lines = Span { first: min(span.first, first), last: max(span.last, last) }
}
