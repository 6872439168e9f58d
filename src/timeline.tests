import ./helpers { log_of, noon_plus, recording_of, rmc, test_station, two_receivers }

fn Crossing.summary(self) -> Text {
  if @unseen_since is none { @area } else { "{@area} unseen" }
}

// Each entry's seconds after noon, what happened and its lines.
fn outline(lines: [Text]) -> List<Text> {
  station = test_station()
  draft(voyage.assemble(recording_of(lines)), station).map(entry => {
    what = match entry.event {
      :record_starts => "starts"
      :on_backup(has_no_fix) => if has_no_fix { "backup, main lost" } else { "backup, main quiet" }
      :on_main => "main"
      :under_way => "under way"
      :launched(edge) => "launched {edge.summary()}"
      :left(edge) => "left {edge.summary()}"
      :entered(edge) => "entered {edge.summary()}"
      :returned(edge) => "returned {edge.summary()}"
      :trip(trip) => "trip {trip.duration} {(trip.distance + 500) / 1000}m gaps={trip.gaps} whole={trip.is_whole}"
      :stopped(duration, ends) => "stopped {duration} {ends.from_gap} {ends.into_gap}"
      :gap(why, _) => "gap {why.name}"
      :record_ends => "ends"
      else => panic("a summary's entry is in the timeline")
    }

    cited = entry.lines.map(span => {
      if span.first == span.last { "{span.first}" } else { "{span.first}-{span.last}" }
    })

    "{entry.point.at.seconds() % 86_400 - 43_200} {what} [{cited.join(" ")}]"
  })
}

test "out to the reef, a stop, and home" {
  expect outline(log_of([:sail(100, 0), :sail(100, 10), :sail(90, 0), :sail(100, -10)], from: 5))
    == [
      "0 starts [1]",
      "110 launched Slip [110 111]",
      "150 left Harbour [150 151]",
      "190 entered Reef [190 191]",
      "200 stopped 89s false false [201-290]",
      "290 under way [290 291]",
      "301 left Reef [301 302]",
      "341 entered Harbour [341 342]",
      "381 returned Slip [381 382]",
      "381 trip 271s 1810m gaps=0 whole=true [111-382]",
      "389 ends [390]",
    ]
}

test "a launch and a return that fall in gaps aren't given a time" {
  expect outline(log_of([
    :sail(5, 0),
    :unseen(20, 10),
    :sail(70, 0),
    :unseen(20, -10),
    :sail(1, 0),
  ]))
    == [
      "0 starts [1]",
      "4 gap silence [5-6]",
      "25 launched Slip unseen [5 6]",
      "25 stopped 69s true true [6-75]",
      "94 gap silence [75-76]",
      "115 returned Slip unseen [75 76]",
      "115 trip 90s 0m gaps=2 whole=false [6-76]",
      "115 ends [76]",
    ]
}

test "a log that starts and ends at sea has part of a trip at each end" {
  expect outline(log_of([:sail(20, -10), :sail(20, 10)], from: 205)) == [
    "0 starts [1]",
    "11 returned Slip [11 12]",
    "11 trip 11s 110m gaps=0 whole=false [1-12]",
    "30 launched Slip [30 31]",
    "39 trip 9s 90m gaps=0 whole=false [31-40]",
    "39 ends [40]",
  ]
}

test "a position that strays over the edge of home isn't a launch" {
  expect outline(log_of([:sail(3, 4), :sail(3, -4), :sail(5, 0)], from: 95))
    == ["0 starts [1]", "10 ends [11]"]
}

// Two callouts, seven hours apart. The first ends at `left_at`, and the second is at these places.
fn trips_after(left_at: Int, places: [Int]) -> List<Text> {
  lines = [rmc("GP", noon_plus(0), metres: left_at)][..] + List.filled_by(places.size, step => {
    rmc("GP", noon_plus(7 * 3600 + step * 5), metres: places[step])
  })

  outline(lines).filter(entry => entry.contains("trip"))
}

test "a stray position after a long gap makes no trip, and costs none its first leg" {
  expect trips_after(95, [105, 95, 95, 95]).is_empty()
  expect trips_after(105, [95, 105, 115, 125])
    == ["0 trip 0s 0m gaps=0 whole=false [1]", "25215 trip 15s 30m gaps=0 whole=false [2-5]"]
}

test "a change of receiver cites the main's lost fix, or its last one" {
  expect outline(two_receivers("FxxF", "F FF"))
    == ["0 starts [1]", "2 backup, main lost [3 5]", "3 main [6]", "3 ends [6]"]
  expect outline(two_receivers("F", "FF"))
    == ["0 starts [1]", "1 backup, main quiet [1 3]", "1 ends [3]"]
  expect outline(two_receivers("x", "F"))
    == ["0 starts [2]", "0 backup, main lost [1 2]", "0 ends [2]"]
}

test "a loss of fix is cited for six hours, and then the next one is" {
  (wait, expected) = each(
    (1, "21601 backup, main lost [2 4]"),
    (2, "21602 backup, main lost [3 4]"),
    (3, "21603 backup, main quiet [1 4]"),
  )

  lines = two_receivers("Fxx", "") + [rmc("GN", noon_plus(6 * 3600 + wait))]
  expect outline(lines).has(expected)
}

// The boat creeps between these places at under a knot, and lies for five minutes at each end.
fn creeping(from: Int, to: Int) -> List<Text> {
  List.filled_by(700, second => {
    metres = from + (to - from) / 20 * ((second - 300).clamp(0, 100) / 5)
    rmc("GP", noon_plus(second), metres: metres, knots: 0)
  })
}

test "time at home isn't part of a stop, however slowly the boat comes in or goes out" {
  expect outline(creeping(121, 81))
      .filter(entry => entry.contains("stopped") or entry.contains("way"))
    == ["0 stopped 354s true false [1-355]"]
  expect outline(creeping(81, 121)).filter(entry => entry.contains("stopped"))
    == ["350 stopped 349s false true [351-700]"]
}
