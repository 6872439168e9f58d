// Sums up each trip in a block of its own.
import ./entry { Entry }
import ./station { Station }
import ./timeline
import ./track { Point }
import ./trips { Extent }
import ./voyage { Voyage }

pub data Block { entries: List<Entry> }

// Returns a block for each trip, in order.
pub fn draft(voyage: Voyage, station: Station) -> List<Block> {
  points = track.points(voyage.rows)
  var blocks = List<Block>()
  for trip in trips.find(points, station) {
    var entries = ends(points, trip, station)
    entries.sort_by(entry => (entry.point.at, timeline.rank(entry.event)))
    blocks.push(Block { entries })
  }

  blocks
}

// How the trip began and ended, and the timeline's entry for it.
fn ends(points: [Point], trip: Extent, station: Station) -> List<Entry> {
  proved require track.adds_up(points)

  opening = if trip.has_launch {
    timeline.home_crossing(points, trip.first, station, is_return: false)
  } else {
    Entry(points[trip.first], :no_launch)
  }

  closing = if trip.has_return {
    timeline.home_crossing(points, trip.last, station, is_return: true)
  } else {
    Entry(points[trip.last], :no_return)
  }

  [opening, closing, timeline.trip_entry(points, trip)]
}
