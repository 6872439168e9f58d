// These tests run the real main on a simulated machine.
import server/scenarios { CommandResult, check_all_or_nothing, read_file, run_command, write_file }
import ./command_helpers { arguments, saved_cells, with_files }
import ./helpers { gga, log_of, nmea, no_fix, noon_plus, rmc, station_file, station_file_with }

fn log_file(lines: [Text]) -> Text { lines.join("\r\n") }

fn refused(exit_code: u8, message: Str) -> CommandResult {
  CommandResult { exit_code, stderr: "lifeboat-log: {message}\n" }
}

fn short_log() -> Text {
  log_file([
    rmc("GP", "235958", metres: 90),
    nmea("HEHDT,1.5,T"),
    nmea("SDDPT,4.2,0.5"),
    no_fix("GP", "235959"),
    gga("GN", "235959", 110),
    rmc("GP", "000000", "080127", 130).replace("5000.", "5100."),
    no_fix("GN", "000000"),
    nmea("HCHDM,3,M"),
    gga("GP", "000001", 600),
  ])
}

test "the track table" with scenarios {
  with_files(short_log(), station_file, () => {
    expect run_command(arguments).exit_code == 0
    expect read_file("track.csv") == """
      time_utc,status,receiver,latitude,longitude,area,speed_knots,course_deg,heading_deg,heading_ref,depth_m,leg_m,total_nm,gap_before,fix_line,heading_line,depth_line,date_from
      2027-01-07T23:59:58Z,fix,main,50.000809,-5.000000,Slip,10.0,0.0,1.5,true north,4.2,,0.000,,1,2,3,line 1
      2027-01-07T23:59:59Z,fix,backup,50.000989,-5.000000,Harbour,,,,,,20.0,0.011,,5,,,line 1
      2027-01-08T00:00:00Z,no_fix,,,,,,,3.0,magnetic,,,,,7,8,,line 1
      2027-01-08T00:00:01Z,fix,main,50.005396,-5.000000,,,,,,,,0.011,lost_fix,9,,,line 1

      """
  })
}

test "a log with no date needs --date" with scenarios {
  with_files(log_file([gga("GP", "120000")]), station_file, () => {
    expect run_command(arguments)
      == refused(1, "the log has no date, so give the UTC date of its first fix with --date")
    expect read_file("track.csv") is none
    expect run_command("{arguments} --date 2027-02-30").exit_code == 2
    expect run_command("{arguments} --date 2027-02-03").exit_code == 0
    expect read_file("track.csv") is some(table) and table.contains("2027-02-03T12:00:00Z")
  })
}

test "--date can't overrule the log" with scenarios {
  with_files(short_log(), station_file, () => {
    expect run_command("{arguments} --date 2027-01-08")
      == refused(1, "--date disagrees with the date on line 1 of the log")
  })
}

test "--date is refused if a ZDA is just before midnight and the first fix is after"
    with scenarios {
  log = log_file([nmea("GPZDA,235959,07,01,2027,00,00"), gga("GP", "000000")])
  with_files(log, station_file, () => {
    expect run_command("{arguments} --date 2027-01-08")
      == refused(1, "--date disagrees with the date on line 1 of the log")
    expect run_command(arguments).exit_code == 0
    expect saved_cells(["time_utc"]) == ["2027-01-08T00:00:00Z"]
  })
}

test "a log with no position gives no record" with scenarios {
  with_files(
    log_file([each("", rmc("GP", "120000")), no_fix("GP", "120000")]),
    station_file,
    () => {
      expect run_command(arguments)
        == refused(1, "the log has no valid fix from the station's receivers")
    },
  )
}

test "files that can't be used" with scenarios {
  with_files(short_log(), station_file, () => {
    expect run_command("x --station station.json --track t")
      == refused(2, `"x": no such file or folder`)
    expect run_command("log.nmea --station log.nmea --track t").stderr
      .contains("the station's file: ")
    expect run_command("log.nmea --station station.json --track no/t").exit_code == 3
    expect run_command(
      "log.nmea --station station.json --track {each("./log.nmea", "station.json")}"
    ) == refused(2, "--track names one of the inputs, which it would overwrite")
    expect read_file("log.nmea") == short_log()
  })
}

test "whatever fails, the table is the old one or the new one" with scenarios {
  with_files(short_log(), station_file, () => {
    write_file("track.csv", "old")
    check_all_or_nothing(arguments)
  })
}

test "the timeline is printed" with scenarios {
  with_files(short_log(), station_file, () => {
    expect run_command(arguments) == CommandResult {
      stdout: """
        Draft timeline for Test
        Times are UTC. The numbers in brackets are lines of the log.

        2027-01-07
          23:59:58  First position, in Slip at 50°00.049'N 005°00.000'W. [line 1]
          23:59:59  Using the backup receiver: the main has no fix. [lines 4, 5]
          23:59:59  Launched from Slip. [lines 1, 5]
          23:59:59  GAP of 2 s, until 00:00:01 on 2027-01-08: no receiver had a fix. [lines 5-9]

        2027-01-08
          00:00:01  Using the main receiver. [line 9]
          00:00:01  Left Harbour at some time in the gap since 23:59:59 on 2027-01-07. [lines 5, 9]
          00:00:01  Trip, as far as it was recorded: 2 s, 0.00 nm, plus an unknown distance in 1 gap. [lines 5-9]
          00:00:01  Last position, at 50°00.324'N 005°00.000'W. The return is not on record. [line 9]

        Not used
          1 line: bad checksum [line 6]

        """,
    }
  })
}

test "a receiver under the wrong name is pointed out" with scenarios {
  with_files(log_file([rmc("II", "120000")]), station_file, () => {
    expect run_command(arguments).stderr.contains(`; 1 line: from "II", which isn't in the`)
  })
}

fn timeline_with(setting: Str, value: Str) -> Text {
  write_file("station.json", station_file_with("\"{setting}\": {value}"))
  run_command(arguments).stdout
}

test "gap_seconds reaches the dates, the moments, the receivers and the track" with scenarios {
  gap = each(2, 30, 3600)
  lines = [
    rmc("GP", noon_plus(0)),
    nmea("SDDPT,4.2,0.5"),          // The next time is just near enough to keep it.
    gga("GN", noon_plus(gap), 10),  // Line 1 dates it.
    gga("GP", noon_plus(gap + 1), 20),
    gga("GN", noon_plus(gap + 2), 30),  // The main is only pausing.
    gga("GP", noon_plus(2 * gap + 1), 40),
    nmea("SDDPT,5.2,0.5"),  // The next time is just too far away.
    gga("GP", noon_plus(3 * gap + 2), 50),
    no_fix("GP", noon_plus(4 * gap + 2)),
  ]

  with_files(log_file(lines), station_file, () => {
    expect timeline_with("gap_seconds", "{gap}").contains("1 line: the time isn't known [line 7]")
    expect saved_cells(["status", "depth_m", "leg_m", "gap_before", "fix_line", "date_from"]) == [
      "fix,4.2,,,1,line 1",
      "fix,,10.0,,3,line 1",
      "fix,,10.0,,4,line 1",
      "between_fixes,,,,,line 1",
      "fix,,20.0,,6,line 1",
      "fix,,,silence,8,assumed",
      "no_fix,,,,9,assumed",
    ]
  })
}

test "stop_seconds decides how long a stop has to last" with scenarios {
  lasted = each(20, 120)
  with_files(
    log_file(log_of([:sail(20, 5), :sail(lasted + 1, 0), :sail(20, 5)], from: 200)),
    station_file,
    () => {
      expect timeline_with("stop_seconds", "{lasted}").contains("12:00:20  Stopped for ")
      expect not timeline_with("stop_seconds", "{lasted + 1}").contains("Stopped")
    },
  )
}

test "stop_knots decides how slow a stop has to be" with scenarios {
  // The receiver gives 2 knots for the slow part.
  with_files(
    log_file(log_of([:sail(20, 5), :sail(61, 1), :sail(20, 5)], from: 200)),
    station_file,
    () => {
      expect timeline_with("stop_knots", "2.1").contains("12:00:20  Stopped for 1 min,")
      expect not timeline_with("stop_knots", "2").contains("Stopped")
    },
  )
}
