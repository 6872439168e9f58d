// Thins a track to about one position in each slot of time.
import ./track { Point }

pub type SlotSeconds = Int where 1 <= it <= 3600

// Like `track.adds_up`, for a piece of the track that may begin anywhere.
pub spec fn legs_add_up(points: [Point]) -> Bool {
  every index in 1..points.size {
    points[index].leg is not :start
      and points[index].total == points[index - 1].total + points[index].sailed()
  }
}

// They have the same time, fix, line and total.
pub spec fn differs_only_in_leg(kept: Point, point: Point) -> Bool {
  identical(Point { ..kept, leg: point.leg }, point)
}

// The positions on both sides of a gap are kept, and the later one still marks it.
pub spec fn shows_gap(kept: [Point], before: Point, after: Point) -> Bool {
  any index in 1..kept.size {
    kept[index - 1].at == before.at and identical(kept[index], after)
  }
}

pub spec fn shows_every_gap(kept: [Point], points: [Point]) -> Bool {
  every index in 1..points.size {
    if points[index].leg is :gap(_) { shows_gap(kept, points[index - 1], points[index]) }
  }
}

// Returns the positions that are kept. Each leg but the first is all that was sailed since the kept
// position before.
pub fn thin(points: [Point], slot: SlotSeconds) -> List<Point> {
  proved require track.in_order(points) and legs_add_up(points)

  // Nothing is averaged or filled in, and nothing is kept twice.
  claim every kept in result {
    any point in points { differs_only_in_leg(kept, point) }
  }

  claim track.in_order(result)

  // It starts and ends where the track does, and its legs make up the same total.
  claim identical(result.first(), points.first())
  claim if points.last() is some(last) {
    result.last() is some(kept) and differs_only_in_leg(kept, last)
  }

  claim legs_add_up(result)

  claim shows_every_gap(result, points)

  var kept = List<Point>()
  for index, point in points {
    invariant every earlier in kept {
      any other in points[..index] { differs_only_in_leg(earlier, other) }
    }

    invariant if index > 0 and (index == points.size or points[index].leg is :gap(_)) {
      kept.last() is some(last) and differs_only_in_leg(last, points[index - 1])
    }

    if not is_kept(points, index, slot) { continue }
    var leg = point.leg
    if leg is :sailed(_) and kept.last() is some(before) {
      leg = :sailed(point.total - before.total)
    }

    kept.push(Point { ..point, leg })
  }

  kept
}

// Both sides of a gap are kept, so that it's still marked and no leg spans it.
fn is_kept(points: [Point], index: Size, slot: SlotSeconds) -> Bool {
  index == 0
    or index == points.size - 1
    or slot_of(points[index].at, slot) != slot_of(points[index - 1].at, slot)
    or points[index].leg is :gap(_)
    or points[index + 1].leg is :gap(_)
}

// The day, and the slot's number in that day.
fn slot_of(at: Moment, slot: SlotSeconds) -> (Int, Int) {
  (at.seconds().floor_div(86_400), at.seconds().floor_mod(86_400) / slot)
}
