import ./helpers { nmea, noon_plus, rmc, rows_of, two_receivers }

// Each position's leg, in whole metres, and then the total.
fn legs(lines: [Text]) -> Text {
  all = points(rows_of(lines))
  words = all.map(point => match point.leg {
    :start => "start"
    :sailed(distance) => "{(distance + 500) / 1000}"
    :gap(why) => "{why.name}"
  })

  "{words.join(" ")} = {(all[all.size - 1].total + 500) / 1000}"
}

test "the distance runs on through a change of receiver" {
  expect legs(two_receivers("FxxxF", "F F F")) == "start 10 10 = 20"
}

test "ten seconds between positions isn't a gap, and eleven is" {
  expect legs(two_receivers("F         FF", "")) == "start 50 5 = 55"
  expect legs(two_receivers("F          FF", "")) == "start silence 5 = 5"
}

test "one moment with no fix is a gap" {
  expect legs(two_receivers("xFFxFF", "xFFxFF")) == "start 5 lost_fix 5 = 10"
}

test "an old-style GLL, which has no status, doesn't break the track" {
  ending = each("", ",120000")
  old_gll = nmea("GPGLL,5000.00,N,00500.00,W{ending}")
  expect legs([rmc("GP", "120000"), old_gll, rmc("GP", "120002", metres: 10)]) == "start 10 = 10"
}

test "the same time on another day is a gap" {
  expect legs([rmc("GP", "120000"), rmc("GP", "120001", "080127", 5)]) == "start silence = 0"
}

test "a wild position adds no distance" {
  places = [0, 10, 5000, 30, 180, 333]
  expect legs(List.filled_by(6, at => rmc("GP", noon_plus(at), metres: places[at])))
    == "start 10 jump jump 150 jump = 160"
}
