// Compares every cell of the table with the model's, for drawn logs and settings.
import ./drawn_log { Plan, moment_of }
import ./helpers { minutes_north, recording_for }
import ./summary
import ./timeline_model
import ./track_model { Position, Second, areas_at }

fn expected_cell(column: Column, now: Second) -> Text? {
  match column {
    :time_utc => "{time.format(moment_of(now.second))[..19]}Z"
    :status => if now.position is not none {
      "fix"
    } else if now.is_lost {
      "no_fix"
    } else {
      "between_fixes"
    }
    :receiver => (try now.position).receiver.name
    :latitude => (50.0 + minutes_north((try now.position).metres) / 60.0).to_fixed(6)
    :longitude => now.position.map(_ => "-5.000000")
    :area => areas_at((try now.position).metres).first()
    :speed_knots => "{try (try now.position).knots}.0"
    :course_deg => (try now.position).knots.map(_ => "0.0")
    :heading_deg => if now.heading?.meaning is some(:heading(degrees, _)) {
      "{degrees}.0"
    } else {
      none
    }
    :heading_ref => if (try now.heading).meaning is :heading(_, true) {
      "true north"
    } else {
      "magnetic"
    }
    :depth_m => if now.depth?.meaning is some(:depth(metres)) { "{metres}.0" } else { none }
    :leg_m => "{try (try now.position).leg}.0"
    :total_nm => (F64((try now.position).total) / 1852.0).to_fixed(3)
    :gap_before => (try now.position).gap
    :fix_line => {
      losses = now.said.filter(said => track_model.is_loss(said)).filter_map(said => said?.line)
      "{try (now.position?.line else losses.first())}"
    }
    :heading_line => "{(try now.heading).line}"
    :depth_line => "{(try now.depth).line}"
    :date_from => if now.dated_by is some(line) { "line {line}" } else { "assumed" }
  }
}

test "the table agrees with the model" (plan: Plan) {
  (log, station, gap) = (plan.log(), plan.settings.station(), plan.settings.gap.seconds)
  (seconds, untimed) = track_model.group(log.truths, gap)
  voyage = voyage.assemble(recording_for(station, log.lines))
  expect voyage.untimed == untimed

  var written = List<u8>()
  write(voyage, station, bytes => written.extend(bytes))
  rows = written.utf8_lossy().lines().map(row => "{row}")
  expect rows.size == seconds.size + 1
  for index, now in track_model.plot(seconds, gap) {
    expect rows[index + 1] == Column.all.map(column => expected_cell(column, now) else "").join(",")
  }
}

fn expected_rows(seconds: [Second]) -> List<Text> {
  seconds.map(now => Column.all.map(column => expected_cell(column, now) else "").join(","))
}

fn written_rows(
  voyage: Voyage,
  station: Station,
  trip: TripEnds? = none,
  slot: SlotSeconds? = none,
) -> List<Text> {
  var written = List<u8>()
  write(voyage, station, bytes => written.extend(bytes), trip, slot)
  written.utf8_lossy().lines()[1..].map(row => "{row}")
}

fn of_trip(seconds: [Second], first: Position, last: Position) -> List<Second> {
  var within = seconds.filter(now => first.second <= now.second <= last.second)
  for edit now in within {
    if edit now.position is some(position) {
      position.total -= first.total
      if position.second == first.second { position.leg = none }
    }
  }

  within
}

test "each trip's table agrees with the model" (plan: Plan) {
  (log, station, gap) = (plan.log(), plan.settings.station(), plan.settings.gap.seconds)
  seconds = track_model.plot(track_model.group(log.truths, gap).0, gap)
  trips = timeline_model.entries(seconds, plan.settings).filter(line => line.kind is :trip)
  voyage = voyage.assemble(recording_for(station, log.lines))
  blocks = summary.draft(voyage, station)
  expect blocks.size == trips.size

  for index, block in blocks {
    expected = of_trip(seconds, trips[index].run[0], trips[index].at)
    expect written_rows(voyage, station, trip: block.ends) == expected_rows(expected)
  }
}

table Slot       | seconds: SlotSeconds {
  minute         | 60
  second         | 1
  uneven         | 7
  short          | 20
  longest_uneven | 3599
  longest        | 3600
}

test "each thinned table agrees with the model" (plan: Plan, slot: Slot) {
  (log, station, gap) = (plan.log(), plan.settings.station(), plan.settings.gap.seconds)
  seconds = track_model.plot(track_model.group(log.truths, gap).0, gap)
  voyage = voyage.assemble(recording_for(station, log.lines))
  expect written_rows(voyage, station, slot: slot.seconds)
    == expected_rows(track_model.thin(seconds, slot.seconds))

  trips = timeline_model.entries(seconds, plan.settings).filter(line => line.kind is :trip)
  for index, block in summary.draft(voyage, station) {
    expected = of_trip(seconds, trips[index].run[0], trips[index].at)
    expect written_rows(voyage, station, block.ends, slot.seconds)
      == expected_rows(track_model.thin(expected, slot.seconds))
  }
}

fn cell_in(row: Str, column: Column) -> Text { row.split(',').list()[Int(column)] }

fn without_leg(row: Str) -> List<Text> {
  Column.all.filter(column => column is not :leg_m).map(column => cell_in(row, column))
}

// This looks for harm, and knows nothing of which rows should be kept.
test "thinning invents no position, hides no gap and loses no mileage" (
  plan: Plan,
  slot: SlotSeconds,
) {
  station = plan.settings.station()
  voyage = voyage.assemble(recording_for(station, plan.log().lines))
  full = written_rows(voyage, station).filter(row => cell_in(row, :status) == "fix")
  thin = written_rows(voyage, station, slot: slot)

  recorded = Set.of(full.map(row => without_leg(row)))
  expect thin.all(row => recorded.has(without_leg(row)))
  expect thin.filter(row => cell_in(row, :gap_before) != "")
    == full.filter(row => cell_in(row, :gap_before) != "")
  expect cell_in(thin[thin.size - 1], :total_nm) == cell_in(full[full.size - 1], :total_nm)
  expect metres_in(thin) == metres_in(full)
}

// A drawn log's legs are whole metres, so rounding loses nothing.
fn metres_in(rows: [Text]) -> Int {
  legs = rows.map(row => cell_in(row, :leg_m)).filter(leg => leg != "")
  legs.sum(leg => leg.trim_suffix(".0").to_int() else panic("a leg is whole metres"))
}
