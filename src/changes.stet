// Finds where something about the boat really changed, such as whether it's in an area.
import ./track { Point }

// A change that's undone this soon is the receiver's scatter, and not something that the boat did.
const flicker = 10s

// This long each way takes in several waves.
const surroundings = 30s

// The state at this point isn't undone in the next 10 seconds.
pub spec fn lasts(points: [Point], states: [Bool], index: Int) -> Bool {
  0 <= index < states.size
    and states.size == points.size
    and every later in index + 1..states.size {
      states[later] == states[index] or points[later].at - points[index].at >= 10s
    }
}

// This is the first point on the far side of a change, and the change lasts.
pub spec fn is_edge(points: [Point], states: [Bool], index: Int) -> Bool {
  index >= 1 and lasts(points, states, index) and states[index] != states[index - 1]
}

// The state at this point is the one that the record starts with, or one that lasts.
pub spec fn is_settled(points: [Point], states: [Bool], index: Int) -> Bool {
  (index == 0 and states.size > 0) or lasts(points, states, index)
}

// The latest state that lasts, up to this point, or else the one that the record starts with.
pub spec fn settled(points: [Point], states: [Bool], index: Int) -> Bool {
  if not (0 <= index < states.size) { return false }
  if is_settled(points, states, index) { states[index] } else { settled(points, states, index - 1) }
}

// Nothing but the state at `from` lasts, until `to`.
pub spec fn holds(points: [Point], states: [Bool], from: Int, to: Int) -> Bool {
  0 <= from and every index in from..to {
    not lasts(points, states, index) or states[index] == states[from]
  }
}

// `states` has an answer for each point. Returns the first point of each lasting change.
pub fn find(points: [Point], states: [Bool]) -> List<Size> {
  require states.size == points.size
  proved require track.in_order(points)

  // The two points that an entry cites for a change really are on either side of it.
  claim every index in result { is_edge(points, states, index) }

  // Each change comes after the one before it, and reverses it.
  claim every count, index in result {
    previous = if count == 0 { 0 } else { result[count - 1] }
    previous < index
      and states[index] != states[previous]
      and holds(points, states, previous, index)
  }

  // None is missed.
  claim holds(points, states, result.last() else 0, states.size)
  claim every to in 0..states.size {
    every from in 0..to {
      if is_settled(points, states, from)
          and lasts(points, states, to)
          and states[from] != states[to] {
        any index in result { from < index <= to and states[index] == states[to] }
      }
    }
  }

  var found = List<Size>(), index = 1
  while index < states.size {
    invariant every edge in found { edge < index and is_edge(points, states, edge) }
    invariant states.is_empty() or states[index - 1] == states[found.last() else 0]

    if states[index] != states[index - 1] {
      match undone_at(points, states, index) {
        some(later) => index = later
        none => found.push(index)
      }
    }

    index += 1
  }

  found
}

// Each point's state, once the changes that don't last are left out.
pub fn settle(points: [Point], states: [Bool]) -> List<Bool> {
  require states.size == points.size
  proved require track.in_order(points)
  claim result.size == states.size
  claim every index in 0..states.size { result[index] == settled(points, states, index) }
  claim every index, state in states {
    result[index]
      == if index == 0 or lasts(points, states, index) { state } else { result[index - 1] }
  }

  claim every index in 1..states.size {
    if result[index] != result[index - 1] { is_edge(points, states, index) }
  }

  follow(states, change => undone_at(points, states, change) is none)
}

// The same, for a state that can flicker for a long time, as a speed does in a swell. No change
// lasts then, so the state goes with what most of the points around it say.
pub fn prevail(points: [Point], states: [Bool]) -> List<Bool> {
  require states.size == points.size
  proved require track.in_order(points)

  settle(points, follow(states, change => {
    undone_at(points, states, change) is none or is_usual(points, states, change)
  }))
}

// Each state, or the one before it if that would be a change that doesn't count.
fn follow(states: [Bool], counts: fn(Size) -> Bool) -> List<Bool> {
  claim result.size == states.size

  var followed = List<Bool>()
  for index, state in states {
    before = followed.last() else state
    followed.push(if state != before and counts(index) { state } else { before })
  }

  followed
}

fn is_usual(points: [Point], states: [Bool], index: Size) -> Bool {
  now = points[index].at
  from = points.partition_point(point => point.at < now - surroundings)
  to = points.partition_point(point => point.at <= now + surroundings)
  2 * states[from..to].count(state => state == states[index]) > to - from
}

fn undone_at(points: [Point], states: [Bool], change: Size) -> Size? {
  require change < states.size and states.size == points.size
  proved require track.in_order(points)
  claim (result is none) == lasts(points, states, change)
  claim if result is some(later) {
    change < later < states.size
      and states[later] != states[change]
      and every between in change..later { not lasts(points, states, between) }
  }

  for index in change + 1..points.size {
    if points[index].at - points[change].at >= flicker { break }
    if states[index] != states[change] { return index }
  }

  none
}
