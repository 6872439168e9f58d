// Writes the track as CSV, with a row for each moment. A cell is empty if nothing was recorded.
import csv
import time
import ./geo
import ./moments { Snapshot }
import ./station { Station }
import ./thinning { SlotSeconds, differs_only_in_leg }
import ./timing { DateSource }
import ./track { Leg, Millimetres, Point, Row }
import ./trips { TripEnds }
import ./voyage { Voyage }

table Column {
  time_utc
  status
  receiver
  latitude
  longitude
  area
  speed_knots
  course_deg
  heading_deg
  heading_ref
  depth_m
  leg_m
  total_nm
  gap_before
  fix_line
  heading_line
  depth_line
  date_from
}

// If there's a `trip`, the table has only the rows from one of its ends to the other.
// If there's a `slot`, those rows are then thinned.
pub fn write<E>(
  voyage: Voyage,
  station: Station,
  add: fn([u8]) fails E,
  trip: TripEnds? = none,
  slot: SlotSeconds? = none,
) {
  // No text from the log reaches a cell, so it can't plant a formula in a spreadsheet.
  var writer = csv.Writer.for_programs(',', line_ending: :lf)
  for column in Column.all { writer.write_cell(column.name) }
  add(writer.take_text())
  kept = slot.map(seconds => thinned(voyage, trip, seconds))
  (from, to) = range_within(trip, voyage.snapshots, snapshot => snapshot.at)
  for index in from..to {
    snapshot = voyage.snapshots[index]
    var shown = voyage.rows[index]
    if kept is some(points) {
      shown = :located(point_at(points, snapshot.at) else continue)
    }

    if trip is some(ends) { shown = measured_from(ends.first, shown) }
    for column in Column.all {
      writer.write_cell(cell(column, snapshot, shown, station) else "")
    }

    add(writer.take_text())
  }
}

// The range of the items that are in the trip, or of all of them if there's none. They're in order
// of time.
inline fn range_within<T>(trip: TripEnds?, items: [T], time_of: fn(T) -> Moment) -> (Size, Size) {
  ends = trip else return (0, items.size)
  from = items.partition_point(item => time_of(item) < ends.first.at)
  (from, items.partition_point(item => time_of(item) <= ends.last.at))
}

spec fn is_within(trip: TripEnds?, at: Moment) -> Bool {
  ends = trip else return true
  ends.first.at <= at <= ends.last.at
}

fn thinned(voyage: Voyage, trip: TripEnds?, slot: SlotSeconds) -> List<Point> {
  spec fixes = track.located(voyage.rows)

  // Every position is one of the full table's, and the last of those is kept, with its total.
  claim every kept in result {
    any point in fixes {
      is_within(trip, point.at) and differs_only_in_leg(kept, point)
    }
  }

  claim every index, point in fixes {
    if is_within(trip, point.at)
        and (index == fixes.size - 1 or not is_within(trip, fixes[index + 1].at)) {
      result.last() is some(kept) and differs_only_in_leg(kept, point)
    }
  }

  claim track.in_order(result) and thinning.legs_add_up(result)

  // Each of the full table's gaps is still marked, between the same two positions.
  claim every index in 1..fixes.size {
    if fixes[index].leg is :gap(_)
        and is_within(trip, fixes[index - 1].at)
        and is_within(trip, fixes[index].at) {
      thinning.shows_gap(result, fixes[index - 1], fixes[index])
    }
  }

  points = track.points(voyage.rows)
  (from, to) = range_within(trip, points, point => point.at)
  thinning.thin(points[from..to], slot)
}

fn point_at(points: [Point], at: Moment) -> Point? {
  proved require track.in_order(points)
  claim if result is some(found) {
    found.at == at and any point in points { identical(point, found) }
  }

  claim every point in points {
    if point.at == at { identical(result, some(point)) }
  }

  found = try points.get(points.partition_point(point => point.at < at))
  if found.at == at { found } else { none }
}

// The leg to a trip's first position isn't the trip's, but a gap there is still marked.
fn measured_from(first: Point, row: Row) -> Row {
  :located(point) = row else return row
  leg = if point.at == first.at and point.leg is :sailed(_) { Leg.start } else { point.leg }
  :located(Point { ..point, leg, total: point.total - first.total })
}

pub fn nautical_miles(distance: Millimetres) -> F64 { F64(distance) / 1000.0 / geo.metres_per_mile }

fn cell(column: Column, snapshot: Snapshot, row: Row, station: Station) -> Text? {
  // A row shows either a leg or the reason for a gap, and its total is the track's.
  claim if column is :leg_m {
    if row is :located(point) and point.leg is :sailed(leg) {
      result == (F64(leg) / 1000.0).to_fixed(1)
    } else {
      result is none
    }
  }

  claim if column is :gap_before {
    (result is not none) == (row is :located(point) and point.leg is :gap(_))
  }

  claim if column is :total_nm and row is :located(point) {
    result == (F64(point.total) / 1000.0 / 1852.0).to_fixed(3)
  }

  point = if row is :located(located) { some(located) } else { none }
  match column {
    :time_utc => "{time.format(snapshot.at)[..19]}Z"
    :status => status(row)
    :receiver => (try point).receiver.name
    :latitude => (try point).fix.position.latitude.to_fixed(6)
    :longitude => (try point).fix.position.longitude.to_fixed(6)
    :area => try station.place((try point).fix.position)
    :speed_knots => (try (try point).fix.knots).to_fixed(1)
    :course_deg => (try (try point).fix.course).to_fixed(1)
    :heading_deg => (try snapshot.heading).1.degrees.to_fixed(1)
    :heading_ref => if (try snapshot.heading).1.is_true { "true north" } else { "magnetic" }
    :depth_m => (try snapshot.depth).1.to_fixed(1)
    :leg_m => if (try point).leg is :sailed(leg) { (F64(leg) / 1000.0).to_fixed(1) } else { none }
    :total_nm => nautical_miles((try point).total).to_fixed(3)
    :gap_before => if (try point).leg is :gap(why) { why.name } else { none }
    :fix_line => "{try (point?.fix.line else no_fix_line(snapshot))}"
    :heading_line => "{(try snapshot.heading).0}"
    :depth_line => "{(try snapshot.depth).0}"
    :date_from => date_from(snapshot.date_source)
  }
}

table status(row: Row) -> Str {
  :located(_)    => "fix"
  :between_fixes => "between_fixes"
  :no_fix        => "no_fix"
}

fn no_fix_line(snapshot: Snapshot) -> Int? {
  match (snapshot.main, snapshot.backup) {
    (:no_fix(line), _) | (_, :no_fix(line)) => line
    else => none
  }
}

fn date_from(source: DateSource) -> Text {
  match source {
    :line(line) => "line {line}"
    :given => "given"
    :assumed => "assumed"
  }
}
