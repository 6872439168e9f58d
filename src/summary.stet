// Sums up each trip in a block of its own.
part summary_evidence

import ./entry { Entry, Event, OpenEnds, Trip }
import ./evidence { stands_on, marks_trip }
import ./halts { Halt }
import ./station { Station }
import ./stops { Stop }
import ./timeline
import ./totals { Totals }
import ./track { Point, located }
import ./trips { Extent, TripEnds }
import ./visits { Presence }
import ./voyage { Voyage }

pub data Block { ends: TripEnds, entries: List<Entry>, totals: Totals }

// It's kept as text, so that a number too large for an Int is just one more that's too high.
pub type TripName = Text
  where it == "last" or is_trip_number(it), "must be a number from 1, or last"

fn is_trip_number(text: Str) -> Bool {
  text.bytes.all(byte => byte.is_digit()) and text.bytes.any(byte => byte != '0')
}

// The index of the trip with this name, if there's one among `count` trips.
pub fn pick(name: TripName, count: Size) -> Size? {
  number = if name == "last" { count } else { try name.parse_digits(10) }
  if 1 <= number <= count { number - 1 } else { none }
}

// Returns a block for each trip, in order.
pub fn draft(voyage: Voyage, station: Station) -> List<Block> {
  spec fixes = located(voyage.rows)

  // Under way, halted and not on record add up to the trip.
  claim every block in result { block.adds_up() }

  // Every stop is in exactly one halt.
  claim every stop in stops.find(fixes, station) {
    result.sum(block => block.halts_with(fixes, stop)) == 1
  }

  // Each trip has its block, and no gap counts as under way, halted, in an area or on the backup.
  claim result.size == trips.find(fixes, station).size
  claim every index, trip in trips.find(fixes, station) {
    result[index].sums_up(fixes, trip, stops.find(fixes, station), station)
  }

  points = track.points(voyage.rows)
  (all_trips, all_stops) = (trips.find(points, station), stops.find(points, station))
  presences = visits.presences(points, station)
  var blocks = List<Block>()
  for done, trip in all_trips {
    invariant blocks.size == done
    invariant every stop in all_stops {
      blocks.sum(block => block.halts_with(points, stop))
        == Int(any earlier in all_trips[..done] { earlier.first <= stop.first <= earlier.last })
    }

    trip_halts = halts.of_trip(points, trip, all_stops)
    blocks.push(block_for(points, trip, trip_halts, presences, station))
  }

  blocks
}

fn block_for(
  points: [Point],
  trip: Extent,
  trip_halts: [Halt],
  presences: [Presence],
  station: Station,
) -> Block {
  proved require track.in_order(points) and track.adds_up(points) and halts.in_order(trip_halts)
  proved require trip.first <= trip.last < points.size
  proved require visits.are_of(presences, points, station)
  claim result.adds_up() and result.is_of(points, trip, trip_halts, station)
  claim every stop: Stop {
    if stop.first < stop.last < points.size {
      result.halts_with(points, stop) == trip_halts.count(halt => halt.has(stop))
    }
  }

  var entries = end_entries(points, trip, station)
  entries.append(visits.during(presences, points, trip))
  prove every stop: Stop { entries.count(entry => takes_in(entry, points, stop)) == 0 }
  entries.append(halt_entries(points, trip_halts))
  prove every entry in entries { belongs(entry, points, trip, trip_halts, station) }
  prove every entry in entries {
    if entry.event is :trip(whole) { measures(whole, points[trip.first], points[trip.last]) }
  }

  entries.sort_by(entry => (entry.point.at, timeline.rank(entry.event)))
  ends = TripEnds { first: points[trip.first], last: points[trip.last] }
  Block { ends, entries, totals: totals.of_trip(points, trip, trip_halts) }
}

// How the trip began and ended, and the timeline's entry for it.
fn end_entries(points: [Point], trip: Extent, station: Station) -> List<Entry> {
  proved require track.adds_up(points)
  claim every entry in result { is_end(entry, points, trip) }
  claim any entry in result { entry.event is :trip(_) }
  claim every entry in result {
    if entry.event is :trip(whole) { measures(whole, points[trip.first], points[trip.last]) }
  }

  opening = if trip.has_launch {
    timeline.home_crossing(points, trip.first, station, is_return: false)
  } else {
    Entry(points[trip.first], :no_launch)
  }

  closing = if trip.has_return {
    timeline.home_crossing(points, trip.last, station, is_return: true)
  } else {
    Entry(points[trip.last], :no_return)
  }

  [opening, closing, timeline.trip_entry(points, trip)]
}

fn halt_entries(points: [Point], trip_halts: [Halt]) -> List<Entry> {
  proved require track.in_order(points)
  claim every entry in result {
    any halt in trip_halts { marks_halt(entry, points, halt) }
  }

  claim every stop: Stop {
    if stop.first < stop.last < points.size {
      result.count(entry => takes_in(entry, points, stop))
        == trip_halts.count(halt => halt.has(stop))
    }
  }

  trip_halts.map(halt => halt_entry(points, halt))
}

fn halt_entry(points: [Point], halt: Halt) -> Entry {
  claim marks_halt(result, points, halt)

  run = points[halt.first..halt.last + 1]
  gaps = run[1..].count(point => point.leg is :gap(_))
  event = Event.halted(points[halt.last].at, gaps, OpenEnds(points, halt.first, halt.last))
  Entry.spanning(run[0], event, run)
}
