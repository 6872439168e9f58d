// Short logs that the owner wrote out, each with its thinned table and all that's printed.
import server/scenarios { CommandResult, read_file, run_command, write_file }
import /src/command_helpers { arguments, saved_cells, with_files }
import ./owner_logs { plain_station }

const legs = ["time", "leg_m", "total_nm", "gap_before", "fix_line"]

const out_and_back = """
  $GPRMC,120040.00,A,5006.0000,N,00530.0000,W,18.0,180.0,100727,,,A*7D
  $GPRMC,120050.00,A,5005.9500,N,00530.0000,W,18.0,180.0,100727,,,A*73
  $GPRMC,120100.00,A,5005.9000,N,00530.0000,W,18.0,180.0,100727,,,A*72
  $GPRMC,120110.00,A,5005.8500,N,00530.0000,W,18.0,180.0,100727,,,A*77
  $GPRMC,120120.00,A,5005.8000,N,00530.0000,W,18.0,180.0,100727,,,A*71
  $GPRMC,120130.00,A,5005.7500,N,00530.0000,W,18.0,180.0,100727,,,A*7A
  $GPRMC,120140.00,A,5005.8000,N,00530.0000,W,18.0,180.0,100727,,,A*77
  $GPRMC,120150.00,A,5005.8500,N,00530.0000,W,18.0,180.0,100727,,,A*73
  $GPRMC,120200.00,A,5005.9000,N,00530.0000,W,18.0,180.0,100727,,,A*71
  $GPRMC,120210.00,A,5005.9500,N,00530.0000,W,18.0,180.0,100727,,,A*75
  """

test "a row a minute, each with the distance run since the one before" with scenarios {
  with_files(out_and_back, plain_station, () => {
    expect run_command("{arguments} --every 60") == CommandResult {
      stdout: """
        Draft timeline for Test Station
        Times are UTC. The numbers in brackets are lines of the log.

        2027-07-10
          12:00:40  First position, in the Boathouse at 50°06.000'N 005°30.000'W. [line 1]
          12:00:50  Launched from the Boathouse. [lines 1, 2]
          12:02:10  Trip, as far as it was recorded: 1 min 20 s, 0.40 nm. [lines 2-10]
          12:02:10  Last position, at 50°05.950'N 005°30.000'W. The return is not on record. [line 10]

        """,
    }

    expect saved_cells(legs) == [
      "12:00:40,,0.000,,1", "12:01:00,185.3,0.100,,3", "12:02:00,556.0,0.400,,9",
      "12:02:10,92.7,0.450,,10",
    ]
  })
}

test "slots of 7 seconds start again at midnight" with scenarios {
  log = """
    $GPRMC,235950.00,A,5005.9500,N,00530.0000,W,18.0,180.0,100727,,,A*7D
    $GPRMC,235953.00,A,5005.9000,N,00530.0000,W,18.0,180.0,100727,,,A*7B
    $GPRMC,235954.00,A,5005.8500,N,00530.0000,W,18.0,180.0,100727,,,A*78
    $GPRMC,235959.00,A,5005.8000,N,00530.0000,W,18.0,180.0,100727,,,A*70
    $GPRMC,000000.00,A,5005.7500,N,00530.0000,W,18.0,180.0,110727,,,A*7A
    $GPRMC,000006.00,A,5005.7000,N,00530.0000,W,18.0,180.0,110727,,,A*79
    $GPRMC,000007.00,A,5005.6500,N,00530.0000,W,18.0,180.0,110727,,,A*7C
    """

  with_files(log, plain_station, () => {
    expect run_command("{arguments} --every 7") == CommandResult {
      stdout: """
        Draft timeline for Test Station
        Times are UTC. The numbers in brackets are lines of the log.

        2027-07-10
          23:59:50  First position, at 50°05.950'N 005°30.000'W. The launch is not on record. [line 1]

        2027-07-11
          00:00:07  Trip, as far as it was recorded: 17 s, 0.30 nm. [lines 1-7]
          00:00:07  Last position, at 50°05.650'N 005°30.000'W. The return is not on record. [line 7]

        """,
    }

    expect saved_cells(legs) == [
      "23:59:50,,0.000,,1", "23:59:54,185.3,0.100,,3", "00:00:00,185.3,0.200,,5",
      "00:00:07,185.3,0.300,,7",
    ]
  })
}

test "a row with no position doesn't take its slot" with scenarios {
  log = """
    $GPRMC,120055.00,A,5005.9500,N,00530.0000,W,18.0,180.0,100727,,,A*76
    $GNGGA,120100.00,5005.9000,N,00530.0000,W,1,09,1.0,3.1,M,51.0,M,,*63
    $GPRMC,120105.00,A,5005.9000,N,00530.0000,W,18.0,180.0,100727,,,A*77
    $GPRMC,120115.00,A,5005.8500,N,00530.0000,W,18.0,180.0,100727,,,A*72
    """

  with_files(log, plain_station, () => {
    expect run_command("{arguments} --every 60") == CommandResult {
      stdout: """
        Draft timeline for Test Station
        Times are UTC. The numbers in brackets are lines of the log.

        2027-07-10
          12:00:55  First position, at 50°05.950'N 005°30.000'W. The launch is not on record. [line 1]
          12:01:15  Trip, as far as it was recorded: 20 s, 0.10 nm. [lines 1-4]
          12:01:15  Last position, at 50°05.850'N 005°30.000'W. The return is not on record. [line 4]

        """,
    }

    expect saved_cells(legs)
      == ["12:00:55,,0.000,,1", "12:01:05,92.7,0.050,,3", "12:01:15,92.7,0.100,,4"]
  })
}

test "--trip picks the rows before they're thinned" with scenarios {
  log = """
    $GPRMC,120000.00,A,5006.0000,N,00530.0000,W,18.0,180.0,100727,,,A*79
    $GPRMC,120010.00,A,5005.9500,N,00530.0000,W,18.0,180.0,100727,,,A*77
    $GPRMC,120020.00,A,5006.0000,N,00530.0000,W,18.0,180.0,100727,,,A*7B
    $GPRMC,120030.00,A,5006.0000,N,00530.0000,W,18.0,180.0,100727,,,A*7A
    $GPRMC,120040.00,A,5005.9500,N,00530.0000,W,18.0,180.0,100727,,,A*72
    $GPRMC,120050.00,A,5005.9000,N,00530.0000,W,18.0,180.0,100727,,,A*76
    $GPRMC,120100.00,A,5005.8500,N,00530.0000,W,18.0,180.0,100727,,,A*76
    $GPRMC,120110.00,A,5005.9000,N,00530.0000,W,18.0,180.0,100727,,,A*73
    $GPRMC,120120.00,A,5005.9500,N,00530.0000,W,18.0,180.0,100727,,,A*75
    $GPRMC,120130.00,A,5006.0000,N,00530.0000,W,18.0,180.0,100727,,,A*7B
    $GPRMC,120140.00,A,5006.0000,N,00530.0000,W,18.0,180.0,100727,,,A*7C
    """

  with_files(log, plain_station, () => {
    expect run_command("{arguments} --summary --trip 2 --every 60") == CommandResult {
      stdout: """
        Trip summary for Test Station
        Times are UTC. The numbers in brackets are lines of the log.

        Trip 2 of 2
        2027-07-10
          12:00:40  Launched from the Boathouse. [lines 4, 5]
          12:01:30  Returned to the Boathouse. [lines 9, 10]
          12:01:30  Trip: 50 s, 0.25 nm. [lines 5-10]
        Totals
          Under way: 50 s, 0.25 nm. [lines 5-10]

        """,
    }

    expect saved_cells(legs)
      == ["12:00:40,,0.000,,5", "12:01:00,185.3,0.100,,7", "12:01:30,278.0,0.250,,10"]
  })
}

test "a lone position is kept once" with scenarios {
  log = """
    $GPRMC,120005.00,A,5006.0000,N,00530.0000,W,18.0,180.0,100727,,,A*7C
    """

  with_files(log, plain_station, () => {
    expect run_command("{arguments} --every 3600") == CommandResult {
      stdout: """
        Draft timeline for Test Station
        Times are UTC. The numbers in brackets are lines of the log.

        2027-07-10
          12:00:05  First position, in the Boathouse at 50°06.000'N 005°30.000'W. [line 1]
          12:00:05  Last position, in the Boathouse at 50°06.000'N 005°30.000'W. [line 1]

        """,
    }

    expect saved_cells(legs) == ["12:00:05,,0.000,,1"]
  })
}

test "any other --every is refused with the range, and saves nothing" with scenarios {
  with_files(out_and_back, plain_station, () => {
    write_file("track.csv", "old")
    for rest in [
      " 0",
      " 3601",
      " 1.5",
      " +60",
      " -1",
      " 60s",
      " 1_0",
      " 99999999999999999999",
      "=",
      "",
      " --summary",
    ] {
      expect run_command("{arguments} --every{rest}") == CommandResult {
        exit_code: 2,
        stderr: "lifeboat-log: --every must be a number of seconds from 1 to 3600 (see --help)\n",
      }

      expect read_file("track.csv") == "old"
    }
  })
}

test "--every may be 1, and may begin with zeros" with scenarios {
  with_files(out_and_back, plain_station, () => {
    expect run_command("{arguments} --every 1").exit_code == 0 and saved_cells(legs).size == 10
    expect run_command("{arguments} --every 060").exit_code == 0 and saved_cells(legs).size == 4
  })
}

test "a gap is still marked, and no leg_m spans it" with scenarios {
  lines = out_and_back.lines()
  with_files((lines[..4] + lines[5..]).join("\n"), plain_station, () => {
    unthinned = run_command(arguments)
    expect run_command("{arguments} --every 60") == unthinned
    expect saved_cells(legs) == [
      "12:00:40,,0.000,,1", "12:01:00,185.3,0.100,,3", "12:01:10,92.7,0.150,,4",
      "12:01:30,,0.150,silence,5", "12:02:00,278.0,0.300,,8", "12:02:10,92.7,0.350,,9",
    ]
  })
}
