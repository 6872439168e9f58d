import ./helpers {
  Step, gga, log_of, noon_plus, recording_for, rmc, rows_of, station_file_with, test_station,
}
import ./voyage

fn stops_in(lines: [Text]) -> List<(Int, Int)> {
  find(track.points(rows_of(lines)), test_station()).map(stop => (Int(stop.first), Int(stop.last)))
}

fn at_sea(steps: [Step], has_speed: Bool = true) -> List<Text> { log_of(steps, 2000, has_speed) }

test "a stop lasts a minute or more" {
  expect stops_in(at_sea([:sail(20, 5), :sail(61, 0), :sail(20, 5)])) == [(20, 80)]
  expect stops_in(at_sea([:sail(20, 5), :sail(60, 0), :sail(20, 5)])) == []
  expect stops_in(at_sea([:sail(100, 1)])) == []
}

test "a short burst of speed doesn't end a stop" {
  expect stops_in(at_sea([:sail(40, 0), :sail(9, 2), :sail(40, 0)])) == [(0, 88)]
  expect stops_in(at_sea([:sail(70, 0), :sail(10, 2), :sail(70, 0)])) == [(0, 69), (80, 149)]
}

test "a stop doesn't reach across a gap" {
  expect stops_in(at_sea([:sail(40, 0), :unseen(20, 0), :sail(40, 0)])) == []
  expect stops_in(at_sea([:sail(70, 0), :unseen(20, 0), :sail(70, 0)])) == [(0, 69), (70, 139)]
}

test "with no speed from the receiver, the positions give it" {
  expect stops_in(at_sea([:sail(20, 5), :sail(90, 0), :sail(20, 5)], has_speed: false))
    == [(23, 110)]

  // This one reports every ten seconds.
  sparse = List.filled_by(10, n => gga("GP", noon_plus(10 + n * 10), 2000 + min(n, 2) * 50))
  expect stops_in([rmc("GP", "120000", metres: 2000)][..] + sparse) == [(3, 10)]
}

// The stops in a log from a station whose recorder only writes every five minutes.
fn sparse_stops(lines: [Text]) -> List<(Int, Int)> {
  sparse = station.read(station_file_with(`"gap_seconds": 300`))
  points = track.points(voyage.assemble(recording_for(sparse, lines)).rows)
  find(points, sparse).map(stop => (Int(stop.first), Int(stop.last)))
}

test "two stops aren't joined when the boat sailed between two positions" {
  places = [2000, 2000, 4500, 4500]
  lines = List.filled_by(4, n => rmc("GP", noon_plus(n * 300), metres: places[n], knots: 0))
  expect sparse_stops(lines) == [(0, 1), (2, 3)]
}

test "with no speed from the receiver, a stop lasts until the last position before it moved" {
  places = [2000, 2000, 4500]
  lines = List.filled_by(3, n => gga("GP", noon_plus(300 + n * 300), places[n]))
  expect sparse_stops([rmc("GP", "120000")][..] + lines) == [(1, 2)]
}

// A log with a fix each second, from a boat that keeps to these speeds.
fn log_at(knots: [Int]) -> List<Text> {
  var lines = List<Text>(), half_metres = 4000
  for second, now in knots {
    half_metres += now
    lines.push(rmc("GP", noon_plus(second), metres: half_metres / 2, knots: now))
  }

  lines
}

test "a slow tow through a swell isn't a stop" {
  tow = List.filled_by(600, second => if second % 8 == 7 { 1 } else { 3 })
  expect stops_in(log_at(List.filled(100, 0) + tow)) is [(0, last)] and 99 <= last < 110
}

test "a boat that lies in a swell has stopped" {
  rolling = List.filled_by(600, second => if second % 8 == 7 { 2 } else { 0 })
  expect stops_in(log_at(List.filled(100, 10) + rolling)) is [(first, last)]
    and 100 <= first < 110
    and last >= 598
}

type WaveSeconds = Int where 3 <= it <= 9
type SpellSeconds = Int where 150 <= it <= 300

// For less than half of each wave, the speed is on the other side of the limit.
data Swell { is_lying: Bool, seconds: SpellSeconds, wave: WaveSeconds, surge: u8, phase: u8 }
type Swells = List<Swell> where 1 <= it.size <= 4

test "in any swell, the boat is stopped just where it's mostly still" (swells: Swells) {
  var knots = List<Int>()
  for swell in swells {
    surge = Int(swell.surge) % ((swell.wave + 1) / 2)
    knots.append(List.filled_by(swell.seconds, second => {
      is_surging = (second + Int(swell.phase)) % swell.wave < surge
      if swell.is_lying == is_surging { 3 } else { 1 }
    }))
  }

  stops = stops_in(log_at(knots))
  var from = 0
  for swell in swells {
    // It takes half a minute and a wave to tell that the boat has done more than surge.
    (first, last) = (from + 40, from + swell.seconds - 40)
    if swell.is_lying {
      expect stops.any(stop => stop.0 <= first and last <= stop.1)
    } else {
      expect stops.all(stop => stop.1 < first or last < stop.0)
    }

    from += swell.seconds
  }
}
