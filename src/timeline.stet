// Drafts the timeline from the track.
import ./changes
import ./entry { Crossing, Entry, Event, OpenEnds, Trip }
import ./evidence {
  at_home, crosses, has_crossings, has_gaps, has_launches, has_trips, inside, is_of_stop,
  is_of_trip, is_supported, is_switch, is_trip, marks_edge, marks_gap, marks_trip, names,
}
import ./moments { Snapshot }
import ./places
import ./sentence { LineNumber }
import ./station { Station }
import ./stops { Stop }
import ./track { Point, located }
import ./trips { Extent, between_callouts }
import ./voyage { Voyage }

// Returns the entries in order of time.
pub fn draft(voyage: Voyage, station: Station) -> List<Entry> {
  // Every entry is at the fix where it happened, and cites just the lines that show it.
  claim every entry in result {
    is_supported(entry, located(voyage.rows), voyage.snapshots, station)
  }

  // No gap, launch, return or crossing is left out, and no distance away from home.
  claim has_gaps(result, located(voyage.rows))
  claim has_launches(result, located(voyage.rows), at_home(located(voyage.rows), station))
  claim has_trips(result, located(voyage.rows), at_home(located(voyage.rows), station))
  claim every area in station.areas {
    area.home or has_crossings(result, located(voyage.rows), area)
  }

  points = track.points(voyage.rows)
  [first, ..] = points else return []
  var entries: List<Entry> = [
    Entry(first, :record_starts),
    Entry(points[points.size - 1], :record_ends),
  ]
  entries.append(switches(voyage))
  entries.append(launches(points, station))
  entries.append(trip_entries(points, station))
  entries.append(area_crossings(points, station))
  entries.append(stops_away(points, station))
  entries.append(gaps(points))
  entries.sort_by(entry => (entry.point.at, rank(entry.event)))

  // Without this, the claim about crossings takes a long search.
  prove every area in station.areas { area.home or has_crossings(entries, points, area) }

  entries
}

// The order in which things that share a second are best read.
pub table rank(event: Event) -> Int {
  :record_starts or :no_launch       => 0
  :on_backup(_) or :on_main          => 1
  :under_way                         => 2
  :launched(_)                       => 3
  :left(_)                           => 4
  :entered(_) or :in_area(_)         => 5
  :returned(_) or :no_return         => 6
  :stopped(_, _) or :halted(_, _, _) => 7
  :trip(_)                           => 8
  :gap(_, _)                         => 9
  :record_ends                       => 10
}

// A gap is entered at the last position before it.
fn gaps(points: [Point]) -> List<Entry> {
  claim has_gaps(result, points)
  claim every entry in result {
    any index in 1..points.size { marks_gap(entry, points, index) }
  }

  var entries = List<Entry>()
  for index in 1..points.size {
    after = points[index]
    if after.leg is :gap(why) {
      entries.push(
        Entry.spanning(points[index - 1], :gap(why, after), points[index - 1..index + 1])
      )
    }
  }

  entries
}

fn switches(voyage: Voyage) -> List<Entry> {
  claim every entry in result { is_switch(entry, located(voyage.rows), voyage.snapshots) }

  // `since` is the row after the last position.
  var entries = List<Entry>(), last: Point? = none, since = 0
  for index, row in voyage.rows {
    invariant identical(last, located(voyage.rows[..index]).last())
    invariant 0 <= since <= index
    invariant if last is some(before) {
      since > 0 and before.at == voyage.snapshots[since - 1].at
    } else {
      since == 0
    }

    invariant every entry in entries { is_switch(entry, located(voyage.rows), voyage.snapshots) }

    proof track.prefix_is_kept(voyage.rows, index)
    :located(point) = row else continue
    match (last?.receiver else :main, point.receiver) {
      (:main, :backup) => {
        lost = recent_loss(voyage.snapshots[since..index + 1], point.at)
        entries.push(Entry(point, :on_backup(lost is not none), lost else last?.fix.line))
      }
      (:backup, :main) => entries.push(Entry(point, :on_main))
      else => {}
    }

    last = point
    since = index + 1
  }

  entries
}

// The first line on which the main has no fix, passing over any from an earlier callout.
fn recent_loss(snapshots: [Snapshot], now: Moment) -> LineNumber? {
  for snapshot in snapshots {
    if snapshot.main is :no_fix(line) and now - snapshot.at <= between_callouts { return line }
  }

  none
}

// The boat is seen on the other side of the area's edge at `points[index]`.
fn crossing(points: [Point], index: Size, area: Str, event: fn(Crossing) -> Event) -> Entry {
  (before, after) = (points[index - 1], points[index])
  unseen_since = if after.leg is :gap(_) { some(before.at) } else { none }
  Entry(after, event(Crossing { area, unseen_since }), before.fix.line)
}

fn area_crossings(points: [Point], station: Station) -> List<Entry> {
  proved require track.in_order(points)
  claim every area in station.areas { area.home or has_crossings(result, points, area) }
  claim every entry in result {
    any area in station.areas { crosses(entry, points, area) }
  }

  var entries = List<Entry>()
  for done, area in station.areas {
    invariant every other in station.areas[..done] {
      other.home or has_crossings(entries, points, other)
    }

    if area.home { continue }
    is_inside = places.list_inside(points, area)
    edges = changes.find(points, is_inside)
    for count, index in edges {
      invariant every other in station.areas[..done] {
        other.home or has_crossings(entries, points, other)
      }

      invariant every edge in edges[..count] {
        any entry in entries {
          names(entry, area) and marks_edge(entry, points, is_inside, edge)
        }
      }

      entries.push(crossing(points, index, area.name, edge => {
        if is_inside[index] { :entered(edge) } else { :left(edge) }
      }))
    }
  }

  entries
}

// The home areas count as one, so moving from the boathouse to the slip isn't a launch.
fn launches(points: [Point], station: Station) -> List<Entry> {
  proved require track.in_order(points)
  claim has_launches(result, points, at_home(points, station))
  claim every entry in result { is_of_trip(entry, points, at_home(points, station)) }

  is_home = places.list_at_home(points, station)
  var entries = List<Entry>()
  edges = changes.find(points, is_home)
  for count, index in edges {
    invariant every edge in edges[..count] {
      any entry in entries {
        entry.event is :launched(_) | :returned(_) and marks_edge(entry, points, is_home, edge)
      }
    }

    entries.push(home_crossing(points, index, station, is_return: is_home[index]))
  }

  proof evidence.edges_cover_launches(entries, points, is_home, edges)
  entries
}

// The entry for a launch or a return at `points[index]`.
pub fn home_crossing(points: [Point], index: Size, station: Station, is_return: Bool) -> Entry {
  home_side = points[if is_return { index } else { index - 1 }]
  home = station.place(home_side.fix.position) else panic("home is an area")
  crossing(points, index, home, edge => if is_return { :returned(edge) } else { :launched(edge) })
}

fn trip_entries(points: [Point], station: Station) -> List<Entry> {
  proved require track.in_order(points) and track.adds_up(points)
  claim has_trips(result, points, at_home(points, station))
  claim every entry in result { is_of_trip(entry, points, at_home(points, station)) }

  extents = trips.find(points, station)
  entries = extents.map(extent => trip_entry(points, extent))

  // This names the trip that each entry is for, which the prover doesn't always find by itself.
  prove every index, entry in entries {
    is_trip(extents[index], points, at_home(points, station))
      and marks_trip(entry, points, extents[index])
  }

  entries
}

pub fn trip_entry(points: [Point], extent: Extent) -> Entry {
  proved require track.adds_up(points)
  claim marks_trip(result, points, extent)

  run = points[extent.first..extent.last + 1]
  (first, last) = (run[0], run[run.size - 1])
  after_long_gap = trips.is_after_long_gap(points, extent.first)
  summary = Trip {
    duration: last.at - first.at,
    distance: last.total - first.total,
    gaps: run[if after_long_gap { 1 } else { 0 }..].count(point => point.leg is :gap(_)),
    is_whole: first.leg is :sailed(_) and extent.has_return and last.leg is :sailed(_),
  }

  Entry.spanning(last, :trip(summary), run)
}

fn stops_away(points: [Point], station: Station) -> List<Entry> {
  proved require track.in_order(points)
  claim every entry in result {
    any stop: Stop { is_of_stop(entry, points, station, stop) }
  }

  var entries = List<Entry>()
  for stop in stops.find(points, station) {
    (first, last) = (points[stop.first], points[stop.last])
    event = Event.stopped(last.at - first.at, OpenEnds(points, stop.first, stop.last))
    entries.push(Entry.spanning(first, event, points[stop.first..stop.last + 1]))
    if stop.moves_off {
      entries.push(Entry(points[stop.last + 1], :under_way, last.fix.line))
    }
  }

  entries
}
