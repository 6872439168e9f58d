import ./helpers { log_of, noon_plus, recording_of, rmc }
import ./report

// All that's printed below the heading.
fn summary_of(lines: [Text]) -> Text {
  recording = recording_of(lines)
  voyage = voyage.assemble(recording)
  printed = report.write_summary(recording, voyage, draft(voyage, recording.station))
  printed.lines()[3..].join("\n")
}

// Each fix is given by its seconds after noon and its metres north.
fn log_at(fixes: [(Int, Int)]) -> List<Text> {
  fixes.map(((second, metres)) => rmc("GP", noon_plus(second), metres: metres))
}

test "each trip has a block, with its launch and return or a word that they're missing" {
  printed = summary_of(log_of([:sail(20, -10), :sail(20, 10)], from: 205))
  expect printed.starts_with("""
    Trip 1 of 2
    2027-01-07
      12:00:00  First position, in Harbour at 50°00.111'N 005°00.000'W. The launch is not on record. [line 1]
    """)

  expect printed.contains("""
      12:00:11  Returned to Slip. [lines 11, 12]
      12:00:11  Trip, as far as it was recorded: 11 s, 0.06 nm. [lines 1-12]
    """)

  expect printed.contains("""


    Trip 2 of 2
    2027-01-07
      12:00:30  Launched from Slip. [lines 30, 31]
    """)

  expect printed.contains("""
      12:00:39  Last position, in Harbour at 50°00.105'N 005°00.000'W. The return is not on record. [line 40]
      12:00:39  Trip, as far as it was recorded: 9 s, 0.05 nm. [lines 31-40]
    """)
}

test "a launch in a long gap is the trip's, but a return in one isn't" {
  printed = summary_of(log_at([(0, 5), (7 * 3600, 600)]) + [rmc("GP", "120000", "080127", 5)])
  expect printed.contains("19:00:00  Launched from Slip at some time in the gap since 12:00:00.")
  expect printed.contains("The return is not on record. [line 2]")
  expect not printed.contains("Returned")
}

test "a trip that starts with a stray position at home still has no launch" {
  printed = summary_of(log_at([(0, 105), (7 * 3600, 95), (7 * 3600 + 1, 105)]))
  expect printed.contains(
    "19:00:00  First position, in Slip at 50°00.051'N 005°00.000'W. The launch is not on record."
  )
}
