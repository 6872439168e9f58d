// Short logs that the owner wrote out, each with the whole summary that the command should print.
import server/scenarios { read_file, run_command, write_file }
import /src/command_helpers { arguments, saved_cells, with_files }
import ./owner_logs { bay, boathouse, harbour, station_with, summary_of }

test "a boat that stays at home makes no trip" with scenarios {
  log = """
    $GPRMC,120000.00,A,5006.0000,N,00530.0000,W,0.0,180.0,100727,,,A*40
    $GPRMC,120010.00,A,5005.9973,N,00530.0000,W,0.0,180.0,100727,,,A*46
    $GPRMC,120020.00,A,5006.0000,N,00530.0000,W,0.0,180.0,100727,,,A*42
    $GPRMC,120030.00,A,5005.9973,N,00530.0000,W,0.0,180.0,100727,,,A*44
    """

  expect summary_of(log, station_with([boathouse, harbour, bay], 20)) == """
    No trip is on record.

    """
}

test "a whole trip, with two areas, a halt and a spell on the backup" with scenarios {
  log = """
    $GPRMC,120000.00,A,5006.0000,N,00530.0000,W,0.0,180.0,100727,,,A*40
    $GPRMC,120010.00,A,5005.9191,N,00530.0000,W,25.0,180.0,100727,,,A*75
    $GPRMC,120020.00,A,5005.8381,N,00530.0000,W,25.0,180.0,100727,,,A*74
    $GPRMC,120030.00,A,5005.7572,N,00530.0000,W,25.0,180.0,100727,,,A*70
    $GPRMC,120040.00,A,5005.6762,N,00530.0000,W,25.0,180.0,100727,,,A*75
    $GPRMC,120050.00,A,5005.5953,N,00530.0000,W,0.0,180.0,100727,,,A*4C
    $GPRMC,120100.00,A,5005.5845,N,00530.0000,W,0.0,180.0,100727,,,A*4E
    $GPRMC,120110.00,A,5005.5953,N,00530.0000,W,0.0,180.0,100727,,,A*49
    $GPRMC,120120.00,A,5005.5845,N,00530.0000,W,0.0,180.0,100727,,,A*4C
    $GPRMC,120130.00,A,5005.6762,N,00530.0000,W,25.0,180.0,100727,,,A*73
    $GPRMC,120140.00,V,,,,,,,100727,,,N*78
    $GNRMC,120140.00,A,5005.7572,N,00530.0000,W,25.0,180.0,100727,,,A*68
    $GPRMC,120150.00,A,5005.8381,N,00530.0000,W,25.0,180.0,100727,,,A*72
    $GPRMC,120200.00,A,5005.9191,N,00530.0000,W,25.0,180.0,100727,,,A*76
    $GPRMC,120210.00,A,5006.0000,N,00530.0000,W,0.0,180.0,100727,,,A*43
    """

  expect summary_of(log, station_with([boathouse, harbour, bay], 20)) == """
    Trip 1 of 1
    2027-07-10
      12:00:10  Launched from the Boathouse. [lines 1, 2]
      12:00:10  In the Harbour for 30 s, in 2 visits, last at 12:02:10. [lines 2-15]
      12:00:40  In the Bay for 50 s, in 1 visit, last at 12:01:30. [lines 5-10]
      12:00:50  Halted until 12:01:20, in the Bay at 50°05.595'N 005°30.000'W. [lines 6-9]
      12:02:10  Returned to the Boathouse. [lines 14, 15]
      12:02:10  Trip: 2 min, 0.77 nm. [lines 2-15]
    Totals
      Under way: 1 min 30 s, 0.74 nm. [lines 2-15]
      Halted: 30 s, 0.03 nm. [lines 6-9]
      On the backup: 10 s. [lines 10-12]

    """
}

test "gaps and a wild position within one halt" with scenarios {
  log = """
    $GPRMC,120000.00,A,5006.0000,N,00530.0000,W,0.0,180.0,100727,,,A*40
    $GPRMC,120010.00,A,5005.7842,N,00530.0000,W,25.0,180.0,100727,,,A*7C
    $GPRMC,120020.00,A,5005.5953,N,00530.0000,W,0.0,180.0,100727,,,A*4B
    $GPRMC,120030.00,A,5005.5953,N,00530.0000,W,0.0,180.0,100727,,,A*4A
    $GPRMC,120040.00,A,5005.5953,N,00530.0000,W,0.0,180.0,100727,,,A*4D
    $GPRMC,120045.00,V,,,,,,,100727,,,N*7C
    $GPRMC,120050.00,A,5005.5899,N,00530.0000,W,0.0,180.0,100727,,,A*4B
    $GPRMC,120100.00,A,5005.5899,N,00530.0000,W,0.0,180.0,100727,,,A*4F
    $GPRMC,120130.00,A,5005.5845,N,00530.0000,W,0.0,180.0,100727,,,A*4D
    $GPRMC,120140.00,A,5005.5845,N,00530.0000,W,0.0,180.0,100727,,,A*4A
    $GPRMC,120150.00,A,5005.5845,N,00530.0000,W,0.0,180.0,100727,,,A*4B
    $GPRMC,120151.00,A,5005.5198,N,00530.0000,W,0.0,180.0,100727,,,A*43
    $GPRMC,120152.00,A,5005.5845,N,00530.0000,W,0.0,180.0,100727,,,A*49
    $GPRMC,120202.00,A,5005.5845,N,00530.0000,W,0.0,180.0,100727,,,A*4F
    $GPRMC,120212.00,A,5005.5845,N,00530.0000,W,0.0,180.0,100727,,,A*4E
    $GPRMC,120222.00,A,5005.7842,N,00530.0000,W,25.0,180.0,100727,,,A*7F
    $GPRMC,120232.00,A,5005.9892,N,00530.0000,W,0.0,180.0,100727,,,A*4A
    """

  expect summary_of(log, station_with([boathouse, harbour, bay], 20)) == """
    Trip 1 of 1
    2027-07-10
      12:00:10  Launched from the Boathouse. [lines 1, 2]
      12:00:20  In the Bay for 1 min 12 s, in 1 visit, last at 12:02:12. [lines 3-15]
      12:00:20  Halted until 12:02:12, with 2 gaps, in the Bay at 50°05.595'N 005°30.000'W. [lines 3-15]
      12:02:32  In the Harbour for 0 s, in 1 visit, last at 12:02:32. [line 17]
      12:02:32  Returned to the Boathouse. [lines 16, 17]
      12:02:32  Trip: 2 min 22 s, 0.72 nm, plus an unknown distance in 2 gaps. [lines 2-17]
    Totals
      Under way: 30 s, 0.59 nm. [lines 2-17]
      Halted: 1 min 12 s, 0.13 nm. [lines 3-15]
      Not on record: 40 s. [lines 5-9]

    """
}

test "a launch in a gap, a stray position in an area, and midnight" with scenarios {
  log = """
    $GPGGA,235900.00,5006.0000,N,00530.0000,W,1,09,1.0,3.1,M,51.0,M,,*78
    $GPGGA,235930.00,5005.8381,N,00530.0000,W,1,09,1.0,3.1,M,51.0,M,,*7A
    $GPGGA,235940.00,5005.7302,N,00530.0000,W,1,09,1.0,3.1,M,51.0,M,,*79
    $GPGGA,235942.00,5005.7086,N,00530.0000,W,1,09,1.0,3.1,M,51.0,M,,*74
    $GPGGA,235944.00,5005.7302,N,00530.0000,W,1,09,1.0,3.1,M,51.0,M,,*7D
    $GPGGA,235954.00,5005.6762,N,00530.0000,W,1,09,1.0,3.1,M,51.0,M,,*7F
    $GPGGA,000004.00,5005.6223,N,00530.0000,W,1,09,1.0,3.1,M,51.0,M,,*77
    $GPGGA,000014.00,5005.6762,N,00530.0000,W,1,09,1.0,3.1,M,51.0,M,,*76
    $GPGGA,000024.00,5005.8381,N,00530.0000,W,1,09,1.0,3.1,M,51.0,M,,*72
    $GPGGA,000034.00,5006.0000,N,00530.0000,W,1,09,1.0,3.1,M,51.0,M,,*72
    """

  expect summary_of(log, station_with([boathouse, bay]), "--date 2027-07-10") == """
    Trip 1 of 1
    2027-07-10 (date assumed: this part of the log has none)
      23:59:30  Launched from the Boathouse at some time in the gap since 23:59:00. [lines 1, 2]
      23:59:54  In the Bay for 20 s, in 1 visit, last at 00:00:14 on 2027-07-11. [lines 6-8]
    2027-07-11 (date assumed: this part of the log has none)
      00:00:34  Returned to the Boathouse. [lines 9, 10]
      00:00:34  Trip, as far as it was recorded: 1 min 4 s, 0.64 nm, plus an unknown distance in 1 gap. [lines 2-10]
    Totals
      Under way: 1 min 4 s, 0.64 nm. [lines 2-10]

    """
}

test "stops over five minutes or 200 m apart are separate halts" with scenarios {
  log = """
    $GPRMC,120000.00,A,5006.0000,N,00530.0000,W,0.0,180.0,100727,,,A*40
    $GPRMC,120100.00,A,5005.1906,N,00530.0000,W,0.0,180.0,100727,,,A*4C
    $GPRMC,120200.00,A,5005.1906,N,00530.0000,W,0.0,180.0,100727,,,A*4F
    $GPRMC,120430.00,A,5005.0854,N,00530.0000,W,3.0,180.0,100727,,,A*4E
    $GPRMC,120700.00,A,5005.1906,N,00530.0000,W,0.0,180.0,100727,,,A*4A
    $GPRMC,120800.00,A,5005.1906,N,00530.0000,W,0.0,180.0,100727,,,A*45
    $GPRMC,121030.00,A,5005.0854,N,00530.0000,W,3.0,180.0,100727,,,A*4B
    $GPRMC,121301.00,A,5005.1906,N,00530.0000,W,0.0,180.0,100727,,,A*4E
    $GPRMC,121401.00,A,5005.1906,N,00530.0000,W,0.0,180.0,100727,,,A*49
    $GPRMC,121500.00,A,5005.0800,N,00530.0000,W,7.0,180.0,100727,,,A*48
    $GPRMC,121600.00,A,5005.1906,N,00530.0000,W,0.0,180.0,100727,,,A*4A
    $GPRMC,121700.00,A,5005.1906,N,00530.0000,W,0.0,180.0,100727,,,A*4B
    $GPRMC,122000.00,A,5006.0000,N,00530.0000,W,0.0,180.0,100727,,,A*42
    """

  expect summary_of(log, station_with([boathouse], 10, gap_seconds: 600)) == """
    Trip 1 of 1
    2027-07-10
      12:01:00  Launched from the Boathouse. [lines 1, 2]
      12:01:00  Halted until 12:08:00, at 50°05.191'N 005°30.000'W. [lines 2-6]
      12:13:01  Halted until 12:14:01, at 50°05.191'N 005°30.000'W. [lines 8-9]
      12:16:00  Halted until 12:17:00, at 50°05.191'N 005°30.000'W. [lines 11-12]
      12:20:00  Returned to the Boathouse. [lines 12, 13]
      12:20:00  Trip: 19 min, 1.45 nm. [lines 2-13]
    Totals
      Under way: 10 min, 1.24 nm. [lines 6-13]
      Halted: 9 min, 0.21 nm. [lines 2-12]

    """
}

const three_trips = """
  $GPRMC,120000.00,A,5006.0000,N,00530.0000,W,25.0,180.0,100727,,,A*77
  $GPRMC,120010.00,A,5005.9460,N,00530.0000,W,25.0,180.0,100727,,,A*7E
  $GPRMC,120020.00,A,5005.8381,N,00530.0000,W,0.0,180.0,100727,,,A*43
  $GPRMC,120030.00,A,5005.8381,N,00530.0000,W,0.0,180.0,100727,,,A*42
  $GPRMC,135950.00,A,5005.8921,N,00530.0000,W,0.0,180.0,130727,,,A*4A
  $GPRMC,140000.00,A,5005.8921,N,00530.0000,W,0.0,180.0,130727,,,A*44
  $GPRMC,140010.00,A,5005.9460,N,00530.0000,W,25.0,180.0,130727,,,A*7B
  $GPRMC,140020.00,A,5006.0000,N,00530.0000,W,25.0,180.0,130727,,,A*70
  $GPRMC,140025.00,A,5005.9730,S,00530.0000,W,25.0,180.0,130727,,,A*7B
  $GPRMC,140030.00,A,5005.9460,N,00530.0000,W,25.0,180.0,130727,,,A*79
  $GPRMC,140040.00,A,5005.8381,N,00530.0000,W,25.0,180.0,130727,,,A*77
  $GPRMC,140110.00,A,5005.8921,N,00530.0000,W,25.0,180.0,130727,,,A*73
  $GPRMC,140120.00,A,5006.0000,N,00530.0000,W,25.0,180.0,130727,,,A*71
  """

test "a log with three trips, and a long gap between the first two" with scenarios {
  expect summary_of(three_trips, station_with([boathouse], 10)) == """
    Trip 1 of 3
    2027-07-10
      12:00:10  Launched from the Boathouse. [lines 1, 2]
      12:00:20  Halted until at least 12:00:30, at 50°05.838'N 005°30.000'W. [lines 3-4]
      12:00:30  Last position, at 50°05.838'N 005°30.000'W. The return is not on record. [line 4]
      12:00:30  Trip, as far as it was recorded: 20 s, 0.11 nm. [lines 2-4]
    Totals
      Under way: 10 s, 0.11 nm. [lines 2-3]
      Halted: 10 s, 0.00 nm. [lines 3-4]

    Trip 2 of 3
    2027-07-13
      13:59:50  First position, at 50°05.892'N 005°30.000'W. The launch is not on record. [line 5]
      13:59:50  Already halted until 14:00:00, at 50°05.892'N 005°30.000'W. [lines 5-6]
      14:00:20  Returned to the Boathouse. [lines 7, 8]
      14:00:20  Trip, as far as it was recorded: 30 s, 0.11 nm. [lines 5-8]
    Totals
      Under way: 20 s, 0.11 nm. [lines 6-8]
      Halted: 10 s, 0.00 nm. [lines 5-6]

    Trip 3 of 3
    2027-07-13
      14:00:30  Launched from the Boathouse. [lines 8, 10]
      14:01:20  Returned to the Boathouse. [lines 12, 13]
      14:01:20  Trip: 50 s, 0.22 nm, plus an unknown distance in 1 gap. [lines 10-13]
    Totals
      Under way: 20 s, 0.22 nm. [lines 10-13]
      Not on record: 30 s. [lines 11-12]

    Not used
      1 line: bad checksum [line 9]

    """
}

test "--trip prints one block, with its usual number" with scenarios {
  option = "--trip {each("last", "3")}"
  expect summary_of(three_trips, station_with([boathouse], 10), option) == """
    Trip 3 of 3
    2027-07-13
      14:00:30  Launched from the Boathouse. [lines 8, 10]
      14:01:20  Returned to the Boathouse. [lines 12, 13]
      14:01:20  Trip: 50 s, 0.22 nm, plus an unknown distance in 1 gap. [lines 10-13]
    Totals
      Under way: 20 s, 0.22 nm. [lines 10-13]
      Not on record: 30 s. [lines 11-12]

    Not used
      1 line: bad checksum [line 9]

    """
}

test "--trip keeps the table to that trip, and counts its distance from 0" with scenarios {
  legs = ["leg_m", "total_nm", "gap_before", "fix_line"]
  with_files(three_trips, station_with([boathouse], 10), () => {
    expect run_command("{arguments} --summary --trip last").exit_code == 0
    expect saved_cells(legs)
      == [",0.000,,10", "200.0,0.108,,11", ",0.108,silence,12", "200.0,0.216,,13"]

    expect run_command("{arguments} --summary --trip 2").exit_code == 0
    expect saved_cells(legs)
      == [",0.000,silence,5", "0.0,0.000,,6", "99.9,0.054,,7", "100.1,0.108,,8"]

    expect run_command("{arguments} --summary").exit_code == 0
    expect saved_cells(legs).size == 12
  })
}

fn expect_refusal(log: Str, command: Str, message: Str) {
  with_files(log, station_with([boathouse], 10), () => {
    write_file("track.csv", "old")
    ran = run_command(command)
    expect ran.exit_code == 2 and ran.stdout == "" and ran.stderr.contains(message)
    expect read_file("track.csv") == "old"
  })
}

test "a trip that isn't in the log is refused, with the number that are" with scenarios {
  too_high = each("4", "99999999999999999999999")
  expect_refusal(three_trips, "{arguments} --summary --trip {too_high}", "the log has 3 trips\n")

  lines = three_trips.lines()
  expect_refusal(lines[..2].join("\n"), "{arguments} --summary --trip 2", "the log has 1 trip\n")
  expect_refusal(lines[0], "{arguments} --summary --trip last", "the log has 0 trips\n")
}

test "--trip needs --summary, and a number from 1 or last" with scenarios {
  expect_refusal(three_trips, "{arguments} --trip 1", "--trip needs --summary")
  for name in ["0", "-1", "1.5", "first", ""] {
    expect_refusal(
      three_trips,
      "{arguments} --summary --trip={name}",
      "must be a number from 1, or last",
    )
  }
}
