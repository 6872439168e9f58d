// Sums up a trip's time in each of the station's areas, other than home.
import ./changes
import ./entry { Entry, Visits }
import ./station { Station }
import ./totals
import ./track { Point }
import ./trips { Extent }

// Whether each position of the whole track is in the area, going by the timeline's crossings.
pub data Presence { area: Text, is_inside: List<Bool> }

pub fn presences(points: [Point], station: Station) -> List<Presence> {
  proved require track.in_order(points)

  station.areas.filter(area => not area.home).map(area => Presence {
    area: area.name,
    is_inside: changes.settle(points, points.map(point => area.contains(point.fix.position))),
  })
}

// It's none if the trip was never in the area.
pub fn Presence.during(self, points: [Point], trip: Extent) -> Entry? {
  var inside = List<Point>(), count = 0
  for index in trip.first..trip.last + 1 {
    if not @is_inside[index] { continue }
    inside.push(points[index])
    if index == trip.first or not @is_inside[index - 1] { count += 1 }
  }

  first = try inside.first()
  legs = totals.add_up(points, trip, step => {
    points[step].leg is :sailed(_) and @is_inside[step - 1] and @is_inside[step]
  })

  last_at = inside[inside.size - 1].at
  visits = Visits { area: @area, count, duration: legs.duration, last_at }
  Entry.spanning(first, :in_area(visits), inside)
}
