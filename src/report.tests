import ./drawn_log { Plan }
import ./helpers { gga, log_of, nmea, no_fix, recording_for, recording_of, rmc, test_station }
import ./summary_model
import ./timeline_model
import ./track_model

fn report_of(lines: [Text]) -> Text {
  recording = recording_of(lines)
  write(recording, voyage.assemble(recording))
}

test length {
  0s    => "0 s"
  60s   => "1 min"
  3725s => "1 h 2 min 5 s"
  49h   => "49 h"
}

test on_chart {
  Position { latitude: -33.5, longitude: 151.2625 }     => "33°30.000'S 151°15.750'E"
  Position { latitude: 49.9999999, longitude: -0.0001 } => "50°00.000'N 000°00.006'W"
}

test "a whole trip" {
  expect report_of(log_of([:sail(30, 10), :sail(90, 0), :sail(30, -10)], from: 5)) == """
    Draft timeline for Test
    Times are UTC. The numbers in brackets are lines of the log.

    2027-01-07
      12:00:00  First position, in Slip at 50°00.003'N 005°00.000'W. [line 1]
      12:00:10  Launched from Slip. [lines 10, 11]
      12:00:30  Stopped for 1 min 29 s, in Harbour at 50°00.165'N 005°00.000'W. [lines 31-120]
      12:02:00  Under way again. [lines 120, 121]
      12:02:21  Returned to Slip. [lines 141, 142]
      12:02:21  Trip: 2 min 11 s, 0.22 nm. [lines 11-142]
      12:02:29  Last position, in Slip at 50°00.008'N 005°00.000'W. [line 150]

    """
}

test "where the evidence runs out" {
  lines = [
    nmea("SDDPT,2.0,0.0"),
    rmc("GP", "235940"),
    rmc("GN", "235940", "240507"),
    "$GPGGA,2359",
    gga("II", "235950"),
    gga("GP", "000010", 200),
    no_fix("GP", "000011"),
    gga("GN", "000012", 220),
    gga("GN", "000013", 9000),
  ]

  expect report_of(lines) == """
    Draft timeline for Test
    Times are UTC. The numbers in brackets are lines of the log.

    2027-01-07
      23:59:40  First position, in Slip at 50°00.000'N 005°00.000'W. [line 2]
      23:59:40  GAP of 30 s, until 00:00:10 on 2027-01-08: no usable position was recorded. [lines 2-6]

    2027-01-08 (date assumed: this part of the log has none)
      00:00:10  Launched from Slip at some time in the gap since 23:59:40 on 2027-01-07. [lines 2, 6]
      00:00:10  GAP of 2 s, until 00:00:12: no receiver had a fix. [lines 6-8]
      00:00:12  Using the backup receiver: the main has no fix. [lines 7, 8]
      00:00:12  GAP of 1 s, until 00:00:13: the position jumps further than a boat could go. [lines 8-9]
      00:00:13  Left Harbour at some time in the gap since 00:00:12. [lines 8, 9]
      00:00:13  Trip, as far as it was recorded: 3 s, 0.00 nm, plus an unknown distance in 3 gaps. [lines 6-9]
      00:00:13  Last position, at 50°04.856'N 005°00.000'W. The return is not on record. [line 9]

    Not used
      1 line: no checksum [line 4]
      1 line: from "II", which isn't in the station's file [line 5]
      1 line: the time isn't known [line 1]
      The backup receiver's dates: they disagree with the main's [line 3]

    """
}

test "a stop that the record cuts short is only a lower bound" {
  expect report_of(log_of([:sail(70, 0)], from: 300))
    .contains("Already stopped for at least 1 min 9 s")
  expect report_of(log_of([:sail(20, 5), :sail(70, 0)], from: 200)).contains("Stopped for at least")
}

test "many bad lines are counted, and the first ten named" {
  expect set_aside(recording_of(List.filled(12, "noise")))
    == ["12 lines: not an NMEA sentence [lines 1, 2, 3, 4, 5, 6, 7, 8, 9, 10 and 2 more]"]
}

test "the timeline agrees with the model, entry for entry" (plan: Plan) {
  (log, station, gap) = (plan.log(), plan.settings.station(), plan.settings.gap.seconds)
  recording = recording_for(station, log.lines)
  report = write(recording, voyage.assemble(recording))
  seconds = track_model.plot(track_model.group(log.truths, gap).0, gap)
  expect report.cut_text("\nNot used\n").0.lines()[2..].map(line => "{line}")
    == timeline_model.printed(seconds, plan.settings)
}

test "the summary agrees with the model, line for line" (plan: Plan) {
  (log, station, gap) = (plan.log(), plan.settings.station(), plan.settings.gap.seconds)
  recording = recording_for(station, log.lines)
  voyage = voyage.assemble(recording)
  report = write_summary(recording, voyage, summary.draft(voyage, station))
  (blocks, not_used) = report.cut_text("\nNot used\n")
  seconds = track_model.plot(track_model.group(log.truths, gap).0, gap)
  expect blocks.lines()[2..].map(line => "{line}") == summary_model.printed(seconds, plan.settings)
  expect not_used == write(recording, voyage).cut_text("\nNot used\n").1
}
