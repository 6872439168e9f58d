import ./helpers { Step, log_of, rows_of, test_station }

// Each halt's first and last second, for a boat that stops, does this, and stops again.
fn halts_around(between: [Step]) -> List<(Int, Int)> {
  lying: List<Step> = [:sail(61, 0)]
  points = track.points(rows_of(log_of(lying + between + lying, from: 2000)))
  join(points, stops.find(points, test_station())).map(halt => {
    (
      (points[halt.first].at - points[0].at).seconds(),
      (points[halt.last].at - points[0].at).seconds(),
    )
  })
}

test "a stop joins one that ended at most five minutes before" {
  expect halts_around([:unseen(299, 0)]) == [(0, 420)]
  expect halts_around([:unseen(300, 0)]) == [(0, 60), (361, 421)]
}

test "a stop joins one that ended at most 200 m away" {
  expect halts_around([:unseen(200, 1)]) == [(0, 321)]
  expect halts_around([:unseen(201, 1)]) == [(0, 60), (262, 322)]
}

test "the boat has to stay within 200 m all the way between them" {
  expect halts_around([:sail(20, 10), :sail(20, -10)]) == [(0, 161)]
  expect halts_around([:sail(67, 3), :sail(67, -3)]) == [(0, 60), (195, 255)]
}

test "each stop is measured from the one before it, and not from the halt's first" {
  expect halts_around([:unseen(199, 1), :sail(61, 0), :unseen(199, 1)]) == [(0, 580)]
}
