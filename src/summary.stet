// Sums up each trip in a block of its own.
import ./entry { Entry, Event }
import ./halts { Halt }
import ./station { Station }
import ./stops { Stop }
import ./timeline
import ./totals { Totals }
import ./track { Point }
import ./trips { Extent }
import ./visits
import ./voyage { Voyage }

pub data Block { first: Point, last: Point, entries: List<Entry>, totals: Totals }

// It's kept as text, so that a number too large for an Int is just one more that's too high.
pub type TripName = Text
  where it == "last" or is_trip_number(it), "must be a number from 1, or last"

fn is_trip_number(text: Str) -> Bool {
  text.bytes.all(byte => byte.is_digit()) and text.bytes.any(byte => byte != '0')
}

// The index of the trip with this name, if there's one among `count` trips.
pub fn pick(name: TripName, count: Size) -> Size? {
  number = if name == "last" { count } else { try name.parse_digits(10) }
  if 1 <= number <= count { number - 1 } else { none }
}

// Returns a block for each trip, in order.
pub fn draft(voyage: Voyage, station: Station) -> List<Block> {
  points = track.points(voyage.rows)
  all_stops = stops.find(points, station)
  presences = visits.presences(points, station)
  var blocks = List<Block>()
  for trip in trips.find(points, station) {
    trip_halts = halts.join(points, stops_in(trip, all_stops))
    var entries = ends(points, trip, station)
    entries.append(presences.filter_map(presence => presence.during(points, trip)))
    entries.append(trip_halts.map(halt => halt_entry(points, halt)))
    entries.sort_by(entry => (entry.point.at, timeline.rank(entry.event)))
    (first, last) = (points[trip.first], points[trip.last])
    blocks.push(Block { first, last, entries, totals: totals.of_trip(points, trip, trip_halts) })
  }

  blocks
}

// How the trip began and ended, and the timeline's entry for it.
fn ends(points: [Point], trip: Extent, station: Station) -> List<Entry> {
  proved require track.adds_up(points)

  opening = if trip.has_launch {
    timeline.home_crossing(points, trip.first, station, is_return: false)
  } else {
    Entry(points[trip.first], :no_launch)
  }

  closing = if trip.has_return {
    timeline.home_crossing(points, trip.last, station, is_return: true)
  } else {
    Entry(points[trip.last], :no_return)
  }

  [opening, closing, timeline.trip_entry(points, trip)]
}

// A long log has many trips and many stops, so they're found by halving.
fn stops_in(trip: Extent, all_stops: [Stop]) -> [Stop] {
  from = all_stops.partition_point(stop => stop.first < trip.first)
  to = all_stops.partition_point(stop => stop.first <= trip.last)
  all_stops[from..to]
}

fn halt_entry(points: [Point], halt: Halt) -> Entry {
  run = points[halt.first..halt.last + 1]
  event = Event.halted(
    until: points[halt.last].at,
    gaps: run[1..].count(point => point.leg is :gap(_)),
    from_gap: run[0].leg is not :sailed(_),
    into_gap: points.get(halt.last + 1)?.leg is not some(:sailed(_)),
  )

  Entry.spanning(run[0], event, run)
}
