// Joins a trip's stops into halts, so that dropped seconds or a short move don't cut one into many.
import ./stops { Stop }
import ./track { Point }

const max_pause = 5m
const max_millimetres = 200_000.0

// The indexes of its first stop's first point and its last stop's last.
pub data Halt { first: Size, last: Size }

// `stops` are those of one trip, in order.
pub fn join(points: [Point], stops: [Stop]) -> List<Halt> {
  var halts = List<Halt>()
  for stop in stops {
    if edit halts.last() is some(halt) and stays_near(points, halt.last, stop.first) {
      halt.last = stop.last
    } else {
      halts.push(Halt { first: stop.first, last: stop.last })
    }
  }

  halts
}

// Like a leg, the distance is taken to the millimetre.
fn stays_near(points: [Point], from: Size, to: Size) -> Bool {
  origin = points[from]
  points[to].at - origin.at <= max_pause and points[from + 1..to + 1].all(point => {
    (origin.fix.position.metres_to(point.fix.position) * 1000.0).round() <= max_millimetres
  })
}

// Whether the step that ends at this index is in one of the halts, which are in order.
pub fn has_step(halts: [Halt], step: Size) -> Bool {
  halts.get(halts.partition_point(halt => halt.last < step)) is some(halt) and halt.first < step
}
