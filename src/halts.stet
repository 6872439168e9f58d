// Joins a trip's stops into halts, so that dropped seconds or a short move don't cut one into many.
import ./stops { Stop }
import ./track { Point }
import ./trips { Extent }

const max_pause = 5m
const max_millimetres = 200_000.0

// The indexes of its first stop's first point and its last stop's last.
pub data Halt { first: Size, last: Size }

pub spec fn Halt.has(self, stop: Stop) -> Bool { @first <= stop.first and stop.last <= @last }

pub spec fn in_order(halts: [Halt]) -> Bool {
  every later, halt in halts {
    halt.first < halt.last and every earlier in 0..later { halts[earlier].last < halt.first }
  }
}

pub spec fn covers(halts: [Halt], step: Int) -> Bool {
  any halt in halts { halt.first < step <= halt.last }
}

// `to` is at most five minutes after `from`, and the boat stays within 200 m until then.
pub spec fn is_short_break(points: [Point], from: Int, to: Int) -> Bool {
  0 <= from < to < points.size
    and points[to].at - points[from].at <= 300s
    and every index in from + 1..to + 1 {
      (points[from].fix.position.metres_to(points[index].fix.position) * 1000.0).round()
        <= 200_000.0
    }
}

// The halts don't overlap, and each runs from the start of a stop to the end of one. Every stop is
// in one, and shares it with the stop before just when the break between them is short.
pub spec fn are_joined(halts: [Halt], points: [Point], stops: [Stop]) -> Bool {
  in_order(halts)
    and (every halt in halts {
      (any stop in stops { stop.first == halt.first })
        and any stop in stops { stop.last == halt.last }
    })
    and (every stop in stops {
      any halt in halts { halt.has(stop) }
    })
    and every index in 1..stops.size {
      covers(halts, stops[index].first)
        == is_short_break(points, stops[index - 1].last, stops[index].first)
    }
}

// They're made of just the stops that begin in this trip.
pub spec fn are_of(halts: [Halt], points: [Point], trip: Extent, all_stops: [Stop]) -> Bool {
  opaque
  any to in 0..all_stops.size + 1 {
    any from in 0..to + 1 {
      are_joined(halts, points, all_stops[from..to]) and every index, stop in all_stops {
        (from <= index < to) == (trip.first <= stop.first <= trip.last)
      }
    }
  }
}

pub fn of_trip(points: [Point], trip: Extent, all_stops: [Stop]) -> List<Halt> {
  proved require stops.in_order(all_stops)
  claim in_order(result) and are_of(result, points, trip, all_stops)

  // Each of the trip's stops is in exactly one halt, and no other stop is in any.
  claim every stop in all_stops {
    result.count(halt => halt.has(stop)) == Int(trip.first <= stop.first <= trip.last)
  }

  // A long log has many trips and many stops, so they're found by halving.
  from = all_stops.partition_point(stop => stop.first < trip.first)
  to = all_stops.partition_point(stop => stop.first <= trip.last)
  join(points, all_stops[from..to])
}

fn join(points: [Point], trip_stops: [Stop]) -> List<Halt> {
  proved require stops.in_order(trip_stops)
  claim are_joined(result, points, trip_stops)

  var halts = List<Halt>()
  for stop in trip_stops {
    if edit halts.last() is some(halt) and stays_near(points, halt.last, stop.first) {
      halt.last = stop.last
    } else {
      halts.push(Halt { first: stop.first, last: stop.last })
    }
  }

  halts
}

// Like a leg, the distance is taken to the millimetre.
fn stays_near(points: [Point], from: Size, to: Size) -> Bool {
  claim if from < to { result == is_short_break(points, from, to) }

  origin = points[from]
  points[to].at - origin.at <= max_pause and points[from + 1..to + 1].all(point => {
    (origin.fix.position.metres_to(point.fix.position) * 1000.0).round() <= max_millimetres
  })
}

// Whether the step that ends at this index is in one of the halts, which are in order.
pub fn has_step(halts: [Halt], step: Int) -> Bool {
  proved require in_order(halts)
  claim result == covers(halts, step)

  halts.get(halts.partition_point(halt => halt.last < step)) is some(halt) and halt.first < step
}
