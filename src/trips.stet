// Finds where each trip begins and ends in the track.
import ./changes { settled }
import ./evidence { at_home, follows_long_gap, is_trip, leg_end }
import ./places
import ./station { Station }
import ./track { Point }

// A gap that's longer than this comes between two callouts, and is part of neither.
pub const between_callouts = 6h

// The indexes of the first position away from home and the first one back, as far as one callout's
// record has them.
pub data Extent { first: Size, last: Size, has_launch: Bool, has_return: Bool }

// A trip's first and last positions.
pub data TripEnds { first: Point, last: Point }

pub fn find(points: [Point], station: Station) -> List<Extent> {
  proved require track.in_order(points)
  claim every trip in result { is_trip(trip, points, at_home(points, station)) }
  claim every later, trip in result {
    every earlier in result[..later] { earlier.last < trip.first }
  }

  claim every index in 0..points.size {
    settled(points, at_home(points, station), index)
      or any trip in result { trip.first <= index and leg_end(points, index) <= trip.last }
  }

  is_home = places.list_at_home(points, station)
  is_back = changes.settle(points, is_home)
  var trips = List<Extent>(), next = 0
  while next < points.size {
    invariant every trip in trips { is_trip(trip, points, is_home) }

    invariant next == 0
      or next == points.size
      or is_back[next - 1]
      or follows_long_gap(points, next)

    first = next
    next += 1
    if is_back[first] { continue }
    while next < points.size and not is_back[next - 1] and not is_after_long_gap(points, next) {
      next += 1
    }

    has_launch = first > 0 and is_back[first - 1]
    trips.push(Extent { first, last: next - 1, has_launch, has_return: is_back[next - 1] })
  }

  trips
}

pub fn is_after_long_gap(points: [Point], index: Size) -> Bool {
  index > 0 and points[index].at - points[index - 1].at > between_callouts
}
