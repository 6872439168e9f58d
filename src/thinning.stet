// Thins a track to about one position in each slot of time.
import ./track { Point }

pub type SlotSeconds = Int where 1 <= it <= 3600

// Returns the positions that are kept. Each leg but the first is all that was sailed since the kept
// position before.
pub fn thin(points: [Point], slot: SlotSeconds) -> List<Point> {
  var kept = List<Point>()
  for index, point in points {
    if not is_kept(points, index, slot) { continue }
    var leg = point.leg
    if leg is :sailed(_) and kept.last() is some(before) {
      leg = :sailed(point.total - before.total)
    }

    kept.push(Point { ..point, leg })
  }

  kept
}

// Both sides of a gap are kept, so that it's still marked and no leg spans it.
fn is_kept(points: [Point], index: Size, slot: SlotSeconds) -> Bool {
  index == 0
    or index == points.size - 1
    or slot_of(points[index].at, slot) != slot_of(points[index - 1].at, slot)
    or points[index].leg is :gap(_)
    or points[index + 1].leg is :gap(_)
}

// The day, and the slot's number in that day.
fn slot_of(at: Moment, slot: SlotSeconds) -> (Int, Int) {
  (at.seconds().floor_div(86_400), at.seconds().floor_mod(86_400) / slot)
}
