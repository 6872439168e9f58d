part of totals

// Each step is just one of under way, halted and a gap, so those three make up the whole.
proof fn steps_add_up(points: [Point], from: Int, to: Int, trip_halts: [Halt]) {
  require 0 <= from <= to < points.size and track.adds_up(points)
  decreases to - from

  spec steps = range_list(from + 1, to + 1)
  spec under_way = steps.filter(step => is_under_way(points, trip_halts, step))
  spec halted = steps.filter(step => is_halted(points, trip_halts, step))
  spec gaps = steps.filter(step => is_gap(points, step))
  claim under_way.sum(step => time_of(points, step))
      + halted.sum(step => time_of(points, step))
      + gaps.sum(step => time_of(points, step))
    == (points[to].at - points[from].at).micros()

  claim under_way.sum(step => distance_of(points, step))
      + halted.sum(step => distance_of(points, step))
    == points[to].total - points[from].total

  if from < to { steps_add_up(points, from, to - 1, trip_halts) }
}
