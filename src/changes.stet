// Finds where something about the boat really changed, such as whether it's in an area.
import ./track { Point }

// A change that's undone this soon is the receiver's scatter, and not something that the boat did.
const flicker = 10s

// `states` has an answer for each point. Returns the first point of each lasting change.
pub fn find(points: [Point], states: [Bool]) -> List<Size> {
  require states.size == points.size

  // The two points that an entry cites for a change really are on either side of it.
  claim every index in result {
    1 <= index < states.size and states[index] != states[index - 1]
  }

  var found = List<Size>(), index = 1
  while index < states.size {
    if states[index] != states[index - 1] {
      match undone_at(points, states, index) {
        some(later) => index = later
        none => found.push(index)
      }
    }

    index += 1
  }

  found
}

fn undone_at(points: [Point], states: [Bool], change: Size) -> Size? {
  for index in change + 1..points.size {
    if points[index].at - points[change].at >= flicker { break }
    if states[index] != states[change] { return index }
  }

  none
}
