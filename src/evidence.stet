// What the track has to show for each kind of timeline entry, and just which lines the entry cites.
// These are terms for claims, and none of them runs. timeline.stet uses most of them, and the
// claims about places, stops, trips, visits and the summary share those that they need.
import ./changes { is_edge, is_settled, lasts, settled }
import ./entry { Crossing, Entry, Trip }
import ./moments { Snapshot }
import ./station { Area, Station }
import ./stops { Stop }
import ./track { Point }
import ./trips { Extent }

pub spec fn is_supported(
  entry: Entry,
  points: [Point],
  snapshots: [Snapshot],
  station: Station,
) -> Bool {
  match entry.event {
    :record_starts => stands_on(entry, points, 0) and entry.cites_itself()
    :record_ends => stands_on(entry, points, points.size - 1) and entry.cites_itself()
    :on_main | :on_backup(_) => is_switch(entry, points, snapshots)
    :launched(_) | :returned(_) | :trip(_) => is_of_trip(entry, points, at_home(points, station))
    :entered(_) | :left(_) => any area in station.areas { crosses(entry, points, area) }
    :stopped(_, _) | :under_way => any stop: Stop { is_of_stop(entry, points, station, stop) }
    :gap(_, _) => any index in 1..points.size { marks_gap(entry, points, index) }
    :no_launch | :in_area(_) | :halted(_, _, _) | :no_return => false
  }
}

pub spec fn stands_on(entry: Entry, points: [Point], index: Int) -> Bool {
  0 <= index < points.size and identical(entry.point, points[index])
}

pub spec fn at_home(points: [Point], station: Station) -> [Bool] {
  points.map(point => station.is_home(point.fix.position))
}

pub spec fn inside(points: [Point], area: Area) -> [Bool] {
  points.map(point => area.contains(point.fix.position))
}

// The entry is for the gap before `points[index]`, and cites from one side of it to the other.
pub spec fn marks_gap(entry: Entry, points: [Point], index: Int) -> Bool {
  stands_on(entry, points, index - 1)
    and index < points.size
    and entry.event is :gap(why, until)
    and identical(until, points[index])
    and until.leg == :gap(why)
    and entry.cites_run(points[index - 1..index + 1])
}

// The entry is at a lasting change, and cites the fix on each side. If there's a gap between the
// two, it says when that began.
pub spec fn marks_edge(entry: Entry, points: [Point], states: [Bool], index: Int) -> Bool {
  is_edge(points, states, index)
    and stands_on(entry, points, index)
    and entry.cites_with(points[index - 1].fix.line)
    and match entry.event {
      :returned(crossing) | :entered(crossing) =>
        states[index] and is_dated(crossing, points[index - 1], points[index])
      :launched(crossing) | :left(crossing) =>
        not states[index] and is_dated(crossing, points[index - 1], points[index])
      else => false
    }
}

spec fn is_dated(crossing: Crossing, before: Point, after: Point) -> Bool {
  if after.leg is :gap(_) {
    crossing.unseen_since == before.at
  } else {
    crossing.unseen_since is none
  }
}

pub spec fn crosses(entry: Entry, points: [Point], area: Area) -> Bool {
  names(entry, area)
    and any index in 1..points.size { marks_edge(entry, points, inside(points, area), index) }
}

pub spec fn is_of_trip(entry: Entry, points: [Point], is_home: [Bool]) -> Bool {
  match entry.event {
    :launched(_) | :returned(_) => any index in 1..points.size {
      marks_edge(entry, points, is_home, index)
    }
    :trip(_) => any extent: Extent {
      is_trip(extent, points, is_home) and marks_trip(entry, points, extent)
    }
    else => false
  }
}

// There's a gap of more than six hours before `points[index]`.
pub spec fn follows_long_gap(points: [Point], index: Int) -> Bool {
  1 <= index < points.size and points[index].at - points[index - 1].at > 6h
}

// A trip runs from a launch, the start of the record or the end of a long gap, to the next return,
// the next long gap or the end of the record. So there's no long gap in it.
pub spec fn is_trip(extent: Extent, points: [Point], is_home: [Bool]) -> Bool {
  opaque
  (from, to) = (extent.first, extent.last)
  if not (from <= to < points.size and is_home.size == points.size) { return false }
  extent.has_launch == (from > 0 and settled(points, is_home, from - 1))
    and (if extent.has_launch {
      is_edge(points, is_home, from)
    } else {
      from == 0 or follows_long_gap(points, from)
    })
    and not settled(points, is_home, from)
    and extent.has_return == (is_edge(points, is_home, to) and is_home[to])
    and (extent.has_return or to == points.size - 1 or follows_long_gap(points, to + 1))
    and every index in from..to {
      not settled(points, is_home, index) and not follows_long_gap(points, index + 1)
    }
}

pub spec fn marks_trip(entry: Entry, points: [Point], extent: Extent) -> Bool {
  (from, to) = (extent.first, extent.last)
  from <= to
    and stands_on(entry, points, to)
    and entry.event is :trip(trip)
    and sums_up(trip, points[from..to + 1], follows_long_gap(points, from))
    and (extent.has_return or not trip.is_whole)
    and entry.cites_run(points[from..to + 1])
}

// The distance is that of the legs between these positions, and nothing for a gap. A gap just
// before the first is counted too, since the launch may have been in it, unless it's a long one.
pub spec fn sums_up(trip: Trip, run: [Point], after_long_gap: Bool) -> Bool {
  run.size > 0
    and trip.duration == run[run.size - 1].at - run[0].at
    and trip.distance == run[1..].sum(point => point.sailed())
    and trip.gaps == run[if after_long_gap { 1 } else { 0 }..].count(point => point.leg is :gap(_))
    and if trip.is_whole {
      run[0].leg is :sailed(_) and run[run.size - 1].leg is :sailed(_)
    }
}

// The entry is for a trip that takes in all the time between these two positions.
pub spec fn takes_in(entry: Entry, from: Point, to: Point) -> Bool {
  entry.event is :trip(trip)
    and entry.point.at - from.at <= trip.duration
    and to.at <= entry.point.at
}

// Every position away from home is in a trip, and so is the leg from it, unless that's a long gap.
pub spec fn has_trips(entries: [Entry], points: [Point], is_home: [Bool]) -> Bool {
  every index in 0..points.size {
    if not settled(points, is_home, index) {
      any entry in entries {
        takes_in(entry, points[index], points[leg_end(points, index)])
      }
    }
  }
}

pub spec fn leg_end(points: [Point], index: Int) -> Int {
  goes_on = index + 1 < points.size and not follows_long_gap(points, index + 1)
  if goes_on { index + 1 } else { index }
}

pub spec fn is_of_stop(entry: Entry, points: [Point], station: Station, stop: Stop) -> Bool {
  if not (stop.is_unbroken(points) and stop.meets(points, station)) { return false }
  if not (stop.stays_put(points, station) and stop.is_away(points, station)) { return false }
  (first, last) = (points[stop.first], points[stop.last])
  is_seen_after = stop.last + 1 < points.size and points[stop.last + 1].leg is :sailed(_)
  match entry.event {
    :stopped(duration, ends) => stands_on(entry, points, stop.first)
      and duration == last.at - first.at
      and ends.from_gap == (first.leg is not :sailed(_))
      and ends.into_gap == not is_seen_after
      and entry.cites_run(points[stop.first..stop.last + 1])
    :under_way => stops.shows_way(points, stop.last + 1, station)
      and stands_on(entry, points, stop.last + 1)
      and entry.cites_with(last.fix.line)
    else => false
  }
}

// A change to the backup also cites a line on which the main has no fix, from since the last
// position and at most six hours ago. Only if there's none does it cite the main's last fix.
pub spec fn is_switch(entry: Entry, points: [Point], snapshots: [Snapshot]) -> Bool {
  any index in 0..points.size { marks_switch(entry, points, snapshots, index) }
}

pub spec fn marks_switch(entry: Entry, points: [Point], snapshots: [Snapshot], index: Int) -> Bool {
  stands_on(entry, points, index) and has_switched(points, index) and match entry.event {
    :on_main => entry.point.receiver is :main and entry.cites_itself()
    :on_backup(true) => entry.point.receiver is :backup and any snapshot in snapshots {
      is_recent(snapshot, points, index)
        and snapshot.main is :no_fix(line)
        and entry.cites_with(line)
    }
    :on_backup(false) => entry.point.receiver is :backup
      and (every snapshot in snapshots {
        not (is_recent(snapshot, points, index) and snapshot.main is :no_fix(_))
      })
      and if index == 0 {
        entry.cites_itself()
      } else {
        entry.cites_with(points[index - 1].fix.line)
      }
    else => false
  }
}

// The moment is after the position before `points[index]`, and in the six hours up to that one.
pub spec fn is_recent(snapshot: Snapshot, points: [Point], index: Int) -> Bool {
  0 <= index < points.size
    and 0s <= points[index].at - snapshot.at <= 6h
    and (index == 0 or points[index - 1].at < snapshot.at)
}

pub spec fn has_switched(points: [Point], index: Int) -> Bool {
  0 <= index < points.size
    and points[index].receiver != if index == 0 { :main } else { points[index - 1].receiver }
}

// Every gap in the track has its entry.
pub spec fn has_gaps(entries: [Entry], points: [Point]) -> Bool {
  every index in 1..points.size {
    if points[index].leg is :gap(_) {
      any entry in entries { marks_gap(entry, points, index) }
    }
  }
}

// The boat was settled on one side of an edge at `from`, and is on the other side at `to`, to stay.
pub spec fn has_crossed(points: [Point], states: [Bool], from: Int, to: Int) -> Bool {
  0 <= from < to
    and is_settled(points, states, from)
    and lasts(points, states, to)
    and states[from] != states[to]
}

// The entry is for a crossing in that direction, at some time between the two.
pub spec fn accounts_for(
  entry: Entry,
  points: [Point],
  states: [Bool],
  from: Int,
  to: Int,
) -> Bool {
  to < states.size and any index in from + 1..to + 1 {
    marks_edge(entry, points, states, index) and states[index] == states[to]
  }
}

// Every launch and every return has its entry.
pub spec fn has_launches(entries: [Entry], points: [Point], is_home: [Bool]) -> Bool {
  every to in 0..points.size {
    every from in 0..to {
      if has_crossed(points, is_home, from, to) {
        any entry in entries {
          entry.event is :launched(_) | :returned(_)
            and accounts_for(entry, points, is_home, from, to)
        }
      }
    }
  }
}

// Every crossing of this area's edge has its entry.
pub spec fn has_crossings(entries: [Entry], points: [Point], area: Area) -> Bool {
  every to in 0..points.size {
    every from in 0..to {
      if has_crossed(points, inside(points, area), from, to) {
        any entry in entries {
          names(entry, area) and accounts_for(entry, points, inside(points, area), from, to)
        }
      }
    }
  }
}

pub spec fn names(entry: Entry, area: Area) -> Bool {
  entry.event is :entered(crossing) | :left(crossing) and crossing.area == area.name
}

// It's enough to have an entry for each change that `changes.find` gives.
pub proof fn edges_cover_launches(
  entries: [Entry],
  points: [Point],
  is_home: [Bool],
  edges: [Size],
) {
  require is_home.size == points.size
  require every to in 0..points.size {
    every from in 0..to {
      if has_crossed(points, is_home, from, to) {
        any edge in edges { from < edge <= to and is_home[edge] == is_home[to] }
      }
    }
  }

  require every edge in edges {
    any entry in entries {
      entry.event is :launched(_) | :returned(_) and marks_edge(entry, points, is_home, edge)
    }
  }

  claim has_launches(entries, points, is_home)
}
