import ./helpers { gga, log_of, noon_plus, rmc, rows_of, two_receivers }

// Each kept position's time of day, and its leg in metres or the reason that it has none.
fn thinned(lines: [Text], slot: SlotSeconds) -> List<Text> {
  thin(track.points(rows_of(lines)), slot).map(point => {
    leg = match point.leg {
      :start => "start"
      :sailed(distance) => "{distance / 1000}"
      :gap(why) => why.name
    }

    "{"{point.at}"[11..19]} {leg}"
  })
}

expect thin([], 60).is_empty()

test "a leg is the distance run, and not a straight line" {
  expect thinned(log_of([:sail(30, 5), :sail(40, -5)], from: 200), 60)
    == ["12:00:00 start", "12:01:00 300", "12:01:09 45"]
}

test "slots start again at midnight, though the day's last one is short" {
  lines: List<Text> = [
    rmc("GP", "235953"),
    gga("GP", "235954", 10),
    gga("GP", "235959", 20),
    gga("GP", "000000", 30),
    gga("GP", "000001", 40),
    gga("GP", "000007", 50),
  ]

  expect thinned(lines, 7) == ["23:59:53 start", "23:59:54 10", "00:00:00 20", "00:00:07 20"]
}

test "a gap inside a slot keeps the positions on both its sides" {
  expect thinned(log_of([:sail(10, 5), :unseen(20, 5), :sail(40, 5)]), 60)
    == ["12:00:00 start", "12:00:09 45", "12:00:30 silence", "12:01:00 150", "12:01:09 45"]
}

test "a gap that ends at a slot's first position has no leg across it" {
  expect thinned(log_of([:sail(40, 5), :unseen(20, 5), :sail(10, 5)]), 60)
    == ["12:00:00 start", "12:00:39 195", "12:01:00 silence", "12:01:09 45"]
}

test "each of several gaps in one slot is marked" {
  expect thinned(two_receivers("xFFFxFxFFFx", ""), 3600)
    == ["12:00:01 start", "12:00:03 10", "12:00:05 lost_fix", "12:00:07 lost_fix", "12:00:09 10"]
}

test "a wild position is kept, between its two jumps" {
  var lines = log_of([:sail(9, 5)])
  lines[4] = gga("GP", noon_plus(4), 9000)
  expect thinned(lines, 60)
    == ["12:00:00 start", "12:00:03 15", "12:00:04 jump", "12:00:05 jump", "12:00:08 15"]
}
