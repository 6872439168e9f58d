// Sums up a trip's time in each of the station's areas, other than home.
import ./changes
import ./entry { Entry, Visits }
import ./evidence
import ./places
import ./station { Area, Station }
import ./totals { is_gap, steps_of, time_of }
import ./track { Point }
import ./trips { Extent }

// Whether each position of the whole track is in the area, going by the timeline's crossings.
pub data Presence { area: Area, is_inside: List<Bool> }

pub spec fn is_in(area: Area, points: [Point], index: Int) -> Bool {
  changes.settled(points, evidence.inside(points, area), index)
}

pub spec fn Presence.is_of(self, points: [Point]) -> Bool {
  @is_inside.size == points.size
    and every index, is_inside in @is_inside { is_inside == is_in(@area, points, index) }
}

pub spec fn are_of(presences: [Presence], points: [Point], station: Station) -> Bool {
  every presence in presences {
    presence.is_of(points) and any area in station.areas { identical(area, presence.area) }
  }
}

pub spec fn is_leg_in(area: Area, points: [Point], step: Int) -> Bool {
  not is_gap(points, step) and is_in(area, points, step - 1) and is_in(area, points, step)
}

// The entry gives the time of the trip's legs that have both ends in the area, and none for a gap.
pub spec fn times_area(entry: Entry, area: Area, points: [Point], trip: Extent) -> Bool {
  opaque
  legs = steps_of(trip).filter(step => is_leg_in(area, points, step))
  entry.event is :in_area(visits)
    and visits.area == area.name
    and visits.duration.micros() == legs.sum(step => time_of(points, step))
}

pub fn presences(points: [Point], station: Station) -> List<Presence> {
  proved require track.in_order(points)
  claim are_of(result, points, station)

  station.areas.filter(area => not area.home).map(area => Presence {
    area,
    is_inside: changes.settle(points, places.list_inside(points, area)),
  })
}

// An entry for each area that the trip was in.
pub fn during(presences: [Presence], points: [Point], trip: Extent) -> List<Entry> {
  proved require track.in_order(points) and track.adds_up(points)
  proved require trip.first <= trip.last < points.size
  proved require every presence in presences { presence.is_of(points) }
  claim every entry in result {
    entry.event is :in_area(_)
      and any presence in presences { times_area(entry, presence.area, points, trip) }
  }

  presences.filter_map(presence => presence.entry_for(points, trip))
}

fn Presence.entry_for(self, points: [Point], trip: Extent) -> Entry? {
  proved require track.in_order(points) and track.adds_up(points) and @is_of(points)
  proved require trip.first <= trip.last < points.size
  claim if result is some(entry) {
    entry.event is :in_area(_) and times_area(entry, @area, points, trip)
  }

  var inside = List<Point>(), count = 0
  for index in trip.first..trip.last + 1 {
    if not @is_inside[index] { continue }
    inside.push(points[index])
    if index == trip.first or not @is_inside[index - 1] { count += 1 }
  }

  first = try inside.first()
  legs = totals.list_steps(trip).filter(step => {
    points[step].leg is :sailed(_) and @is_inside[step - 1] and @is_inside[step]
  })

  (duration, last_at) = (totals.add_up(points, legs).duration, inside[inside.size - 1].at)
  visits = Visits { area: @area.name, count, duration, last_at }
  Entry.spanning(first, :in_area(visits), inside)
}
