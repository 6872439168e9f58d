// Lists which of the track's positions are at home, or in an area.
import ./evidence
import ./station { Area, Station }
import ./track { Point }

// The home areas count as one.
pub fn list_at_home(points: [Point], station: Station) -> List<Bool> {
  claim result == evidence.at_home(points, station)

  points.map(point => station.is_home(point.fix.position))
}

pub fn list_inside(points: [Point], area: Area) -> List<Bool> {
  claim result == evidence.inside(points, area)

  points.map(point => area.contains(point.fix.position))
}
