// Joins the chosen positions into a track, and breaks it wherever the evidence runs out.
import ./geo
import ./moments { Snapshot }
import ./receivers { Choice }
import ./sentence { Fix }
import ./station { GapSeconds, Receiver }
import ./timing { DateSource }

// Distances are whole numbers so that the legs add up to the totals exactly.
pub type Millimetres = Int

// No lifeboat makes 100 knots, and two aerials on one boat agree to within 100 m.
const impossible_knots = 100.0
const scatter_metres = 100.0

// In `silence`, too long passed between two positions.
pub type Gap = lost_fix | silence | jump

// How the boat got to a position from the one before.
pub type Leg = start | sailed(Millimetres) | gap(Gap)

// `total` is all the distance that's on record so far.
pub data Point {
  at: Moment,
  date_source: DateSource,
  receiver: Receiver,
  fix: Fix,
  leg: Leg,
  total: Millimetres,
}

pub type Row = located(Point) | between_fixes | no_fix

// The row has the position that was chosen for its moment, and no other.
pub spec fn shows(row: Row, snapshot: Snapshot, choice: Choice) -> Bool {
  match row {
    :located(point) => point.at == snapshot.at
      and point.date_source == snapshot.date_source
      and choice is :fix(receiver, fix)
      and point.receiver == receiver
      and identical(point.fix, fix)
    :between_fixes => choice is :between_fixes
    :no_fix => choice is :no_fix
  }
}

// The last position in `rows`, and whether the fix has been lost since.
pub spec fn last_seen(rows: [Row]) -> (Point?, Bool) {
  last = rows.last() else return (none, false)
  match last {
    :located(point) => (point, false)
    :between_fixes => last_seen(rows[..rows.size - 1])
    :no_fix => (last_seen(rows[..rows.size - 1]).0, true)
  }
}

// A leg has a distance only if the fix was held and the last position is recent. Any other leg is
// marked as a gap, and adds nothing to the total.
pub spec fn is_honest(row: Row, seen: (Point?, Bool), gap: GapSeconds) -> Bool {
  :located(point) = row else return true
  before = seen.0 else return point.leg is :start and point.total == 0
  is_broken = seen.1 or point.at - before.at > gap * 1s
  match point.leg {
    :start => false
    :sailed(distance) => not is_broken and distance >= 0 and point.total == before.total + distance
    :gap(why) => point.total == before.total and (is_broken or why is :jump)
  }
}

// The positions among the rows.
pub spec fn located(rows: [Row]) -> [Point] {
  last = rows.last() else return []
  earlier = located(rows[..rows.size - 1])
  if last is :located(point) { earlier + [point] } else { earlier }
}

// Later rows only add positions at the end.
pub proof fn prefix_is_kept(rows: [Row], count: Int) {
  require 0 <= count <= rows.size
  claim located(rows[..count]).size <= located(rows).size
  claim every index, point in located(rows[..count]) { identical(point, located(rows)[index]) }

  if count < rows.size { prefix_is_kept(rows[..rows.size - 1], count) }
}

// What a position adds to the distance on record, which is nothing after a gap.
pub spec fn Point.sailed(self) -> Int {
  if @leg is :sailed(distance) { distance } else { 0 }
}

pub spec fn in_order(points: [Point]) -> Bool {
  every later in 0..points.size {
    every earlier in 0..later { points[earlier].at < points[later].at }
  }
}

// Only the first position is a start, and each total is the one before plus the leg.
pub spec fn adds_up(points: [Point]) -> Bool {
  every index, point in points {
    (point.leg is :start) == (index == 0)
      and point.sailed() >= 0
      and point.total == point.sailed() + if index == 0 { 0 } else { points[index - 1].total }
  }
}

// A leg is as long as the line between its two positions, to the nearest millimetre. It's a jump
// instead just when that line is longer than 100 m plus what 100 knots would cover.
pub spec fn has_true_length(row: Row, last: Point?) -> Bool {
  opaque
  :located(point) = row else return true
  before = last else return true
  metres = before.fix.position.metres_to(point.fix.position)
  is_too_far = metres > 100.0 + 100.0 * 1852.0 * (point.at - before.at).float_seconds() / 3600.0
  match point.leg {
    :sailed(distance) => not is_too_far and (metres * 1000.0).round().to_int(low: 0) == distance
    :gap(:jump) => is_too_far
    else => true
  }
}

// Returns a row for each moment.
pub fn plot(snapshots: [Snapshot], choices: [Choice], gap: GapSeconds) -> List<Row> {
  require choices.size == snapshots.size
  claim result.size == snapshots.size
  claim every index, row in result { shows(row, snapshots[index], choices[index]) }
  claim every index, row in result { is_honest(row, last_seen(result[..index]), gap) }
  claim every index, row in result { has_true_length(row, last_seen(result[..index]).0) }
  claim adds_up(located(result))
  claim if moments.in_order(snapshots) { in_order(located(result)) }

  var rows = List<Row>(), last: Point? = none, has_lost_fix = false
  for index, snapshot in snapshots {
    invariant identical(last_seen(rows), (last, has_lost_fix))
    invariant identical(located(rows).last(), last)
    invariant if moments.in_order(snapshots) {
      in_order(located(rows))
        and every point in located(rows) { index > 0 and point.at <= snapshots[index - 1].at }
    }

    match choices[index] {
      :fix(receiver, fix) => {
        point = next_point(last, has_lost_fix, snapshot, receiver, fix, gap)
        rows.push(:located(point))
        last = point
        has_lost_fix = false
      }
      :between_fixes => rows.push(:between_fixes)
      :no_fix => {
        rows.push(:no_fix)
        has_lost_fix = true
      }
    }
  }

  rows
}

fn next_point(
  last: Point?,
  has_lost_fix: Bool,
  snapshot: Snapshot,
  receiver: Receiver,
  fix: Fix,
  gap: GapSeconds,
) -> Point {
  claim has_true_length(:located(result), last)

  Snapshot { at, date_source, .. } = snapshot
  before = last else return Point { at, date_source, receiver, fix, leg: :start, total: 0 }
  leg = if has_lost_fix { Leg.gap(:lost_fix) } else { leg_to(before, at, fix, gap) }
  total = before.total + if leg is :sailed(distance) { distance } else { 0 }
  Point { at, date_source, receiver, fix, leg, total }
}

fn leg_to(before: Point, at: Moment, fix: Fix, gap: GapSeconds) -> Leg {
  elapsed = at - before.at
  if elapsed > gap * 1s { return :gap(:silence) }
  metres = before.fix.position.metres_to(fix.position)
  if metres > reach(impossible_knots, elapsed) { return :gap(:jump) }
  :sailed((metres * 1000.0).round().to_int(low: 0) else panic("a distance is a number"))
}

// How many metres apart two positions can be, if the boat kept to this speed between them.
pub fn reach(knots: F64, elapsed: Duration) -> F64 {
  scatter_metres + knots * geo.metres_per_mile * elapsed.float_seconds() / 3600.0
}

// Whether there's a position at this index, and the boat was seen to sail to it.
pub fn has_leg(points: [Point], index: Int) -> Bool { points.get(index)?.leg is some(:sailed(_)) }

pub fn points(rows: [Row]) -> List<Point> {
  claim identical(result[..], located(rows))

  rows.filter_map(row => if row is :located(point) { point } else { none })
}
