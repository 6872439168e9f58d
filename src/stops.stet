// Finds where the boat lay still away from home. A stop never reaches across a gap, where it may
// have moved.
import ./changes
import ./evidence
import ./geo
import ./places
import ./station { Station }
import ./track { Point, has_leg }

// With no speed from the receiver, it's measured over this long each way, to even out the scatter.
const speed_window = 3s

// The indexes of its first and last points. Unless it `moves_off`, it ends at a gap, at the end of
// the record, or by creeping home.
pub data Stop { first: Size, last: Size, moves_off: Bool }

pub spec fn Stop.is_unbroken(self, points: [Point]) -> Bool {
  @last < points.size and every index in @first + 1..@last + 1 { points[index].leg is :sailed(_) }
}

// It lasts as long as the station's file asks. If the receiver gave a speed at its start, that's
// below the station's limit.
pub spec fn Stop.meets(self, points: [Point], station: Station) -> Bool {
  @first < @last < points.size
    and points[@last].at - points[@first].at >= Duration.from_seconds(station.stop_seconds)
    and if points[@first].fix.knots is some(knots) { knots < station.stop_knots }
}

// The leg to this point is longer than 100 m plus what the station's limit would cover.
pub spec fn is_passage(points: [Point], index: Int, station: Station) -> Bool {
  1 <= index < points.size
    and points[index].leg is :sailed(distance)
    and F64(distance) / 1000.0
      > 100.0
        + station.stop_knots * 1852.0 * (points[index].at - points[index - 1].at).float_seconds()
          / 3600.0
}

// The boat didn't go anywhere, whatever speeds the receiver gave.
pub spec fn Stop.stays_put(self, points: [Point], station: Station) -> Bool {
  every index in @first + 1..@last + 1 { not is_passage(points, index, station) }
}

// The boat is seen to be moving at this point: by a passage, by the receiver's speed, or if there's
// none, by the leg that led to it.
pub spec fn shows_way(points: [Point], index: Int, station: Station) -> Bool {
  if not (1 <= index < points.size) { return false }
  :sailed(distance) = points[index].leg else return false
  hours = (points[index].at - points[index - 1].at).float_seconds() / 3600.0
  knots = points[index].fix.knots else (F64(distance) / 1000.0 / 1852.0 / hours)
  is_passage(points, index, station) or not (knots < station.stop_knots)
}

// It goes on until the record breaks off, or shows the boat moving or at home.
pub spec fn Stop.is_complete(self, points: [Point], station: Station) -> Bool {
  if @moves_off { return shows_way(points, @last + 1, station) }
  if @last + 1 < points.size and points[@last + 1].leg is :sailed(_) {
    station.is_home(points[@last + 1].fix.position)
  }
}

// None of it is before a launch or after a return. It may only stray over the edge of home.
pub spec fn Stop.is_away(self, points: [Point], station: Station) -> Bool {
  is_home = evidence.at_home(points, station)
  every index in @first..@last + 1 {
    not (changes.lasts(points, is_home, index) and is_home[index])
  }
}

pub spec fn in_order(stops: [Stop]) -> Bool {
  every later, stop in stops {
    stop.first < stop.last and every earlier in 0..later { stops[earlier].last < stop.first }
  }
}

pub fn find(points: [Point], station: Station) -> List<Stop> {
  proved require track.in_order(points)

  claim every stop in result { stop.is_unbroken(points) and stop.meets(points, station) }
  claim every stop in result {
    stop.stays_put(points, station) and stop.is_away(points, station)
  }

  claim every stop in result { stop.is_complete(points, station) }
  claim in_order(result)
  claim every stop in result {
    not changes.settled(points, evidence.at_home(points, station), stop.first)
  }

  is_slow = List.filled_by(points.size, index => {
    knots_at(points, index) is some(knots) and knots < station.stop_knots
  })

  is_lying = settle_between_gaps(points, is_slow)
  is_home = changes.settle(points, places.list_at_home(points, station))
  var stops = List<Stop>(), next = 0
  while next < points.size {
    // The prover takes a minute to find these by itself.
    invariant in_order(stops)
    invariant every stop in stops { stop.last < next and not is_home[stop.first] }
    invariant every stop in stops { stop.is_unbroken(points) and stop.meets(points, station) }

    // The prover can do without this, but takes several times as long.
    invariant every stop in stops {
      stop.stays_put(points, station)
        and stop.is_away(points, station)
        and stop.is_complete(points, station)
    }

    first = next
    next += 1
    if is_home[first] or not (is_lying[first] and is_slow[first]) { continue }
    var moves_off = false
    while has_leg(points, next) {
      invariant first < next <= points.size and not moves_off
      invariant every index in first + 1..next {
        points[index].leg is :sailed(_)
          and not is_passage(points, index, station)
          and not is_home[index]
      }

      moves_off = is_moving(points, next, is_lying[next], station)
      if moves_off or is_home[next] { break }
      next += 1
    }

    if points[next - 1].at - points[first].at >= Duration.from_seconds(station.stop_seconds) {
      stops.push(Stop { first, last: next - 1, moves_off })
    }
  }

  stops
}

// What the boat did on one side of a gap says nothing about the other.
fn settle_between_gaps(points: [Point], is_slow: [Bool]) -> List<Bool> {
  proved require track.in_order(points)

  var settled = List<Bool>(), from = 0
  for to in 1..=points.size {
    if has_leg(points, to) { continue }
    settled.append(changes.prevail(points[from..to], is_slow[from..to]))
    from = to
  }

  settled
}

// Whether a boat that was stopped at the point before is under way at this one.
fn is_moving(points: [Point], index: Size, is_lying: Bool, station: Station) -> Bool {
  :sailed(distance) = points[index].leg else panic("a stop ends at a gap")
  (metres, elapsed) = (F64(distance) / 1000.0, points[index].at - points[index - 1].at)

  // If positions are far apart in time, the boat can be still at each and have sailed in between.
  if metres > track.reach(station.stop_knots, elapsed) { return true }

  // `knots_at` looks ahead, so it can rise before the boat has moved.
  knots = points[index].fix.knots else speed(metres, elapsed)
  not (is_lying or knots < station.stop_knots)
}

// It's none if the receiver gave no speed, and there's a gap on each side.
fn knots_at(points: [Point], index: Size) -> F64? {
  now = points[index]
  if now.fix.knots is some(knots) { return knots }
  var from = index, to = index
  while has_leg(points, from) and now.at - points[from - 1].at <= speed_window { from -= 1 }
  while has_leg(points, to + 1) and points[to + 1].at - now.at <= speed_window { to += 1 }
  if from == to {
    if has_leg(points, to + 1) {
      to += 1
    } else if has_leg(points, from) {
      from -= 1
    } else {
      return none
    }
  }

  metres = points[from].fix.position.metres_to(points[to].fix.position)
  speed(metres, points[to].at - points[from].at)
}

// In knots.
fn speed(metres: F64, elapsed: Duration) -> F64 {
  metres / geo.metres_per_mile / (elapsed.float_seconds() / 3600.0)
}
