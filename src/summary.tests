import ./helpers { Step, log_of, noon_plus, recording_for, rmc, station_file, test_station }
import ./report

// All that's printed below the heading.
fn summary_of(lines: [Text], station: Station = test_station()) -> Text {
  recording = recording_for(station, lines)
  voyage = voyage.assemble(recording)
  printed = report.write_summary(recording, voyage, draft(voyage, station))
  printed.lines()[3..].join("\n")
}

// Each fix is given by its seconds after noon and its metres north.
fn log_at(fixes: [(Int, Int)]) -> List<Text> {
  fixes.map(((second, metres)) => rmc("GP", noon_plus(second), metres: metres))
}

test "each trip has a block, with its launch and return or a word that they're missing" {
  printed = summary_of(log_of([:sail(20, -10), :sail(20, 10)], from: 205))
  expect printed.starts_with("""
    Trip 1 of 2
    2027-01-07
      12:00:00  First position, in Harbour at 50°00.111'N 005°00.000'W. The launch is not on record. [line 1]
    """)

  expect printed.contains("""
      12:00:11  Returned to Slip. [lines 11, 12]
      12:00:11  Trip, as far as it was recorded: 11 s, 0.06 nm. [lines 1-12]
    """)

  expect printed.contains("""


    Trip 2 of 2
    2027-01-07
      12:00:30  Launched from Slip. [lines 30, 31]
    """)

  expect printed.contains("""
      12:00:39  Last position, in Harbour at 50°00.105'N 005°00.000'W. The return is not on record. [line 40]
      12:00:39  Trip, as far as it was recorded: 9 s, 0.05 nm. [lines 31-40]
    """)
}

test "a launch in a long gap is the trip's, but a return in one isn't" {
  printed = summary_of(log_at([(0, 5), (7 * 3600, 600)]) + [rmc("GP", "120000", "080127", 5)])
  expect printed.contains("19:00:00  Launched from Slip at some time in the gap since 12:00:00.")
  expect printed.contains("The return is not on record. [line 2]")
  expect not printed.contains("Returned")
}

test "a trip that starts with a stray position at home still has no launch" {
  printed = summary_of(log_at([(0, 105), (7 * 3600, 95), (7 * 3600 + 1, 105)]))
  expect printed.contains(
    "19:00:00  First position, in Slip at 50°00.051'N 005°00.000'W. The launch is not on record."
  )
}

test "dropped seconds cut a stop into nine, but leave one halt" {
  var steps: List<Step> = [:sail(20, 5), :sail(260, 0)]
  for _ in 0..8 { steps.extend([:unseen(11, 0), :sail(260, 0)]) }
  printed = summary_of(log_of(steps + [:sail(20, 5)], from: 2000))
  expect printed.count("alted until") == 1
  expect printed.contains(
    "12:00:20  Halted until 12:40:47, with 8 gaps, at 50°01.133'N 005°00.000'W. [lines 21-2360]"
  )
}

test "a gap at either end of a halt isn't one of its own" {
  steps: List<Step> = [:sail(20, 5), :unseen(20, 0), :sail(70, 0), :unseen(20, 0), :sail(70, 0)]
  expect summary_of(log_of(steps + [:unseen(20, 0), :sail(each(0, 20), 5)], from: 2000))
    .contains("12:00:40  Already halted until at least 12:03:19, with 1 gap, at ")
}

test "stops in two trips aren't joined, however close they are" {
  lines = log_of([:sail(70, 0), :sail(20, -5), :sail(20, 5), :sail(70, 0)], from: 152)
  printed = summary_of(lines)
  expect printed.contains("12:00:00  Already halted until 12:01:09, in")
  expect printed.contains("12:01:50  Halted until at least 12:02:59, in")
}

test "a trip of one position has no totals" {
  expect summary_of(log_at([(0, 2000)])) == """
    Trip 1 of 1
    2027-01-07
      12:00:00  First position, at 50°01.079'N 005°00.000'W. The launch is not on record. [line 1]
      12:00:00  Last position, at 50°01.079'N 005°00.000'W. The return is not on record. [line 1]
      12:00:00  Trip, as far as it was recorded: 0 s, 0.00 nm. [line 1]
    """
}

test "a gap that ends at a backup position isn't time on the backup" {
  backup = [30, 35].map(second => rmc("GN", noon_plus(second), metres: 2000))
  expect summary_of(log_at([(0, 2000)]) + backup).ends_with("""
    Totals
      Under way: 5 s, 0.00 nm. [lines 2-3]
      Not on record: 30 s. [lines 1-2]
      On the backup: 5 s. [lines 2-3]
    """)
}

test "a total cites just its own steps' lines, even if they're out of order" {
  expect summary_of(log_at([(65, 2000), (60, 2000), (5, 2000), (0, 2000)])).ends_with("""
    Totals
      Under way: 10 s, 0.00 nm. [lines 1-4]
      Not on record: 55 s. [lines 2-3]
    """)
}

test "leaving an area for under 10 seconds doesn't end a visit" {
  expect summary_of(log_at([(0, 495), (5, 505), (14, 495), (20, 495)]))
    .contains("12:00:00  In Harbour for 20 s, in 1 visit, last at 12:00:20. [lines 1-4]")
  expect summary_of(log_at([(0, 495), (5, 505), (15, 495), (20, 495)]))
    .contains("12:00:00  In Harbour for 5 s, in 2 visits, last at 12:00:20. [lines 1-4]")
}

test "areas that are entered together are in the station's order, even if they share a name" {
  areas = ["Zone", "Bay", "Zone"].map(name => {
    `{"name": "NAME", "circle": {"centre": [50, -5], "radius_metres": 9000}},`.replace("NAME", name)
  })

  file = station_file.replace(`"areas": [`, `"areas": [` + areas.join(""))
  lines = summary_of(log_at([(0, 300)]), station.read(file)).lines().map(line => "{line}")
  expect lines[3..7].map(line => "{line.words().list()[2]}") == ["Zone", "Bay", "Zone", "Harbour"]
}
