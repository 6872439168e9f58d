// What the track has to show for a block of the summary. These are only terms for the claims in
// summary.stet, and none of them runs.
part of summary

// The entry is for a halt that lasts all through this stop.
pub spec fn takes_in(entry: Entry, points: [Point], stop: Stop) -> Bool {
  stop.first < stop.last < points.size
    and entry.event is :halted(until, _, _)
    and entry.point.at <= points[stop.first].at
    and points[stop.last].at <= until
}

pub spec fn Block.halts_with(self, points: [Point], stop: Stop) -> Int {
  @entries.count(entry => takes_in(entry, points, stop))
}

// Under way, halted and not on record make up the time and the distance in its "Trip" entry.
pub spec fn Block.adds_up(self) -> Bool {
  (any entry in @entries { entry.event is :trip(_) }) and every entry in @entries {
    if entry.event is :trip(trip) { @totals.add_up_to(trip.duration, trip.distance) }
  }
}

// Its entries are this trip's, and each step is in the right totals.
pub spec fn Block.is_of(
  self,
  points: [Point],
  trip: Extent,
  trip_halts: [Halt],
  station: Station,
) -> Bool {
  opaque
  @totals.sorts_steps(points, trip, trip_halts)
    and every entry in @entries { belongs(entry, points, trip, trip_halts, station) }
}

pub spec fn Block.sums_up(
  self,
  points: [Point],
  trip: Extent,
  all_stops: [Stop],
  station: Station,
) -> Bool {
  any trip_halts: List<Halt> {
    halts.are_of(trip_halts, points, trip, all_stops) and @is_of(points, trip, trip_halts, station)
  }
}

pub spec fn belongs(
  entry: Entry,
  points: [Point],
  trip: Extent,
  trip_halts: [Halt],
  station: Station,
) -> Bool {
  match entry.event {
    :in_area(_) => any area in station.areas { visits.times_area(entry, area, points, trip) }
    :halted(_, _, _) => any halt in trip_halts { marks_halt(entry, points, halt) }
    else => is_end(entry, points, trip)
  }
}

pub spec fn is_end(entry: Entry, points: [Point], trip: Extent) -> Bool {
  match entry.event {
    :launched(_) => trip.has_launch and stands_on(entry, points, trip.first)
    :no_launch => not trip.has_launch and stands_on(entry, points, trip.first)
    :returned(_) => trip.has_return and stands_on(entry, points, trip.last)
    :no_return => not trip.has_return and stands_on(entry, points, trip.last)
    :trip(_) => marks_trip(entry, points, trip)
    else => false
  }
}

pub spec fn marks_halt(entry: Entry, points: [Point], halt: Halt) -> Bool {
  halt.first <= halt.last < points.size
    and stands_on(entry, points, halt.first)
    and entry.event is :halted(until, _, _)
    and until == points[halt.last].at
    and entry.cites_run(points[halt.first..halt.last + 1])
}

spec fn measures(trip: Trip, first: Point, last: Point) -> Bool {
  trip.duration == last.at - first.at and trip.distance == last.total - first.total
}
