// Adds up a trip's steps. A step goes from one position to the next, and has the later one's index.
import ./entry { Span }
import ./halts { Halt }
import ./track { Millimetres, Point }
import ./trips { Extent }

// `lines` is none if it has no steps.
pub data Total { duration: Duration = 0s, distance: Millimetres = 0, lines: Span? = none }

pub data Totals { under_way: Total, halted: Total, not_on_record: Total, on_backup: Total }

pub fn of_trip(points: [Point], trip: Extent, trip_halts: [Halt]) -> Totals {
  Totals {
    under_way: add_up(points, trip, step => {
      points[step].leg is :sailed(_) and not halts.has_step(trip_halts, step)
    }),
    halted: add_up(points, trip, step => {
      points[step].leg is :sailed(_) and halts.has_step(trip_halts, step)
    }),
    not_on_record: add_up(points, trip, step => points[step].leg is :gap(_)),
    on_backup: add_up(points, trip, step => {
      points[step].leg is :sailed(_) and points[step].receiver is :backup
    }),
  }
}

pub fn add_up(points: [Point], trip: Extent, counts: fn(Size) -> Bool) -> Total {
  var total = Total {}
  for step in trip.first + 1..trip.last + 1 {
    if counts(step) { total.add(points[step - 1], points[step]) }
  }

  total
}

fn Total.add(edit self, from: Point, to: Point) {
  @duration += to.at - from.at
  if to.leg is :sailed(distance) { @distance += distance }

  // The log's lines needn't be in order of time.
  (first, last) = (min(from.fix.line, to.fix.line), max(from.fix.line, to.fix.line))
  span = @lines else Span { first, last }
  @lines = Span { first: min(span.first, first), last: max(span.last, last) }
}
