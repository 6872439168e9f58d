import ./helpers { Step, gga, log_of, noon_plus, rmc, rows_of, test_station }

fn stops_in(lines: [Text]) -> List<(Int, Int)> {
  find(track.points(rows_of(lines)), test_station()).map(stop => (Int(stop.first), Int(stop.last)))
}

test "a stop lasts a minute or more" {
  expect stops_in(log_of([:sail(20, 5), :sail(61, 0), :sail(20, 5)])) == [(20, 80)]
  expect stops_in(log_of([:sail(20, 5), :sail(60, 0), :sail(20, 5)])) == []
  expect stops_in(log_of([:sail(100, 1)])) == []
}

test "a short burst of speed doesn't end a stop" {
  expect stops_in(log_of([:sail(40, 0), :sail(9, 2), :sail(40, 0)])) == [(0, 88)]
  expect stops_in(log_of([:sail(70, 0), :sail(10, 2), :sail(70, 0)])) == [(0, 69), (80, 149)]
}

test "a stop doesn't reach across a gap" {
  expect stops_in(log_of([:sail(40, 0), :unseen(20, 0), :sail(40, 0)])) == []
  expect stops_in(log_of([:sail(70, 0), :unseen(20, 0), :sail(70, 0)])) == [(0, 69), (70, 139)]
}

test "with no speed from the receiver, the positions give it" {
  expect stops_in(log_of([:sail(20, 5), :sail(90, 0), :sail(20, 5)], has_speed: false))
    == [(23, 107)]

  // This one reports every ten seconds.
  sparse = List.filled_by(10, n => gga("GP", noon_plus(10 + n * 10), min(n, 2) * 50))
  expect stops_in([rmc("GP", "120000")][..] + sparse) == [(3, 10)]
}
