// Finds where the boat lay still. A stop never reaches across a gap, where it may have moved.
import ./changes
import ./geo
import ./station { Station }
import ./track { Point }

// With no speed from the receiver, it's measured over this long each way, to even out the scatter.
const speed_window = 3s

// The indexes of its first and last points.
pub data Stop { first: Size, last: Size }

pub spec fn Stop.is_unbroken(self, points: [Point]) -> Bool {
  @last < points.size and every index in @first + 1..@last + 1 { points[index].leg is :sailed(_) }
}

// It lasts as long as the station's file asks. If the receiver gave a speed at its start, that's
// below the station's limit.
pub spec fn Stop.meets(self, points: [Point], station: Station) -> Bool {
  @first < @last < points.size
    and points[@last].at - points[@first].at >= Duration.from_seconds(station.stop_seconds)
    and if points[@first].fix.knots is some(knots) { knots < station.stop_knots }
}

// The leg to this point is longer than 100 m plus what the station's limit would cover.
pub spec fn is_passage(points: [Point], index: Int, station: Station) -> Bool {
  1 <= index < points.size
    and points[index].leg is :sailed(distance)
    and F64(distance) / 1000.0
      > 100.0
        + station.stop_knots * 1852.0 * (points[index].at - points[index - 1].at).float_seconds()
          / 3600.0
}

// The boat didn't go anywhere, whatever speeds the receiver gave.
pub spec fn Stop.stays_put(self, points: [Point], station: Station) -> Bool {
  every index in @first + 1..@last + 1 { not is_passage(points, index, station) }
}

// The boat is seen to be moving at this point: by a passage, by the receiver's speed, or if there's
// none, by the leg that led to it.
pub spec fn shows_way(points: [Point], index: Int, station: Station) -> Bool {
  if not (1 <= index < points.size) { return false }
  :sailed(distance) = points[index].leg else return false
  hours = (points[index].at - points[index - 1].at).float_seconds() / 3600.0
  knots = points[index].fix.knots else (F64(distance) / 1000.0 / 1852.0 / hours)
  is_passage(points, index, station) or not (knots < station.stop_knots)
}

// It goes on until the record breaks off, or shows the boat moving.
pub spec fn Stop.is_complete(self, points: [Point], station: Station) -> Bool {
  if @last + 1 < points.size and points[@last + 1].leg is :sailed(_) {
    shows_way(points, @last + 1, station)
  }
}

pub fn find(points: [Point], station: Station) -> List<Stop> {
  proved require track.in_order(points)

  claim every stop in result { stop.is_unbroken(points) and stop.meets(points, station) }
  claim every stop in result { stop.stays_put(points, station) }
  claim every stop in result { stop.is_complete(points, station) }

  var stops = List<Stop>(), from = 0
  for to in 1..=points.size {
    invariant from < to and every index in from + 1..to { points[index].leg is :sailed(_) }

    if to < points.size and points[to].leg is :sailed(_) { continue }
    for stop in find_in_unbroken(points[from..to], station) {
      stops.push(Stop { first: from + stop.first, last: from + stop.last })
    }

    from = to
  }

  stops
}

fn find_in_unbroken(points: [Point], station: Station) -> List<Stop> {
  proved require track.in_order(points)
  claim every stop in result {
    stop.meets(points, station) and stop.stays_put(points, station)
  }

  if points.size < 2 { return [] }
  is_slow = List.filled_by(points.size, index => knots_at(points, index) < station.stop_knots)
  is_lying = changes.settle(points, is_slow)
  var stops = List<Stop>(), next = 0
  while next < points.size {
    first = next
    next += 1
    if not (is_lying[first] and is_slow[first]) { continue }
    while next < points.size and is_lying[next] and not has_sailed(points, next, station) {
      next += 1
    }

    if points[next - 1].at - points[first].at >= Duration.from_seconds(station.stop_seconds) {
      stops.push(Stop { first, last: next - 1 })
    }
  }

  stops
}

// If positions are far apart in time, the boat can be still at each and have sailed in between.
fn has_sailed(points: [Point], index: Size, station: Station) -> Bool {
  :sailed(distance) = points[index].leg else return false
  F64(distance) / 1000.0 > track.reach(station.stop_knots, points[index].at - points[index - 1].at)
}

fn knots_at(points: [Point], index: Size) -> F64 {
  require points.size >= 2

  now = points[index]
  if now.fix.knots is some(knots) { return knots }
  var from = index, to = index
  while from > 0 and now.at - points[from - 1].at <= speed_window { from -= 1 }
  while to + 1 < points.size and points[to + 1].at - now.at <= speed_window { to += 1 }
  if from == to {
    if to + 1 < points.size { to += 1 } else { from -= 1 }
  }

  miles = points[from].fix.position.metres_to(points[to].fix.position) / geo.metres_per_mile
  miles / ((points[to].at - points[from].at).float_seconds() / 3600.0)
}
