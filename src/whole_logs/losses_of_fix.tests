// The owner's logs in which a loss of fix has to be put on the right day, or in the right second.
import server/scenarios
import ./owner_logs { boathouse, cells_of, station_with, timeline_of }

test "the next day's losses of fix don't wipe out a callout" with scenarios {
  log = """
    $GPRMC,120000.00,A,5006.0000,N,00530.0000,W,19.4,180.0,070127,,,A*7C
    $GPRMC,120010.00,A,5005.9460,N,00530.0000,W,19.4,180.0,070127,,,A*75
    $GPRMC,120020.00,A,5005.8921,N,00530.0000,W,19.4,180.0,070127,,,A*7F
    $GPRMC,120030.00,A,5005.8381,N,00530.0000,W,19.4,180.0,070127,,,A*7E
    $GPRMC,120040.00,A,5005.7842,N,00530.0000,W,19.4,180.0,070127,,,A*72
    $GPRMC,120050.00,A,5005.8381,N,00530.0000,W,19.4,180.0,070127,,,A*78
    $GPRMC,120100.00,A,5005.8921,N,00530.0000,W,19.4,180.0,070127,,,A*7C
    $GPRMC,120110.00,A,5005.9460,N,00530.0000,W,19.4,180.0,070127,,,A*74
    $GPRMC,120120.00,A,5006.0000,N,00530.0000,W,19.4,180.0,070127,,,A*7F
    $GPRMC,120000.00,V,,,,,,,,,,N*7E
    $GPRMC,120010.00,V,,,,,,,,,,N*7F
    $GPRMC,120020.00,V,,,,,,,,,,N*7C
    $GPRMC,120030.00,V,,,,,,,,,,N*7D
    $GPRMC,120040.00,V,,,,,,,,,,N*7A
    $GPRMC,120050.00,V,,,,,,,,,,N*7B
    $GPRMC,120100.00,V,,,,,,,,,,N*7F
    $GPRMC,120110.00,V,,,,,,,,,,N*7E
    $GPRMC,120120.00,V,,,,,,,,,,N*7D
    $GPRMC,120130.00,V,,,,,,,,,,N*7C
    $GNGGA,120140.00,5006.0000,N,00530.0000,W,1,09,1.0,3.1,M,51.0,M,,*6D
    $GNGGA,120150.00,5005.9460,N,00530.0000,W,1,09,1.0,3.1,M,51.0,M,,*64
    $GNGGA,120200.00,5005.8921,N,00530.0000,W,1,09,1.0,3.1,M,51.0,M,,*6B
    $GNGGA,120210.00,5005.9460,N,00530.0000,W,1,09,1.0,3.1,M,51.0,M,,*63
    $GNGGA,120220.00,5006.0000,N,00530.0000,W,1,09,1.0,3.1,M,51.0,M,,*68
    """

  expect timeline_of(log) == """
    2027-01-07
      12:00:00  First position, in the Boathouse at 50°06.000'N 005°30.000'W. [line 1]
      12:00:10  Launched from the Boathouse. [lines 1, 2]
      12:01:20  Returned to the Boathouse. [lines 8, 9]
      12:01:20  Trip: 1 min 10 s, 0.38 nm. [lines 2-9]
      12:01:20  GAP of 24 h 20 s, until 12:01:40 on 2027-01-08: no receiver had a fix. [lines 9-20]

    2027-01-08 (date assumed: this part of the log has none)
      12:01:40  Using the backup receiver: the main has no fix. [lines 10, 20]
      12:01:50  Launched from the Boathouse. [lines 20, 21]
      12:02:20  Returned to the Boathouse. [lines 23, 24]
      12:02:20  Trip: 30 s, 0.16 nm. [lines 21-24]
      12:02:20  Last position, in the Boathouse at 50°06.000'N 005°30.000'W. [line 24]

    """
}

test "a callout that follows a whole day with no fix is on the next day" with scenarios {
  log = """
    $GPGGA,120000.00,5006.0000,N,00530.0000,W,1,09,1.0,3.1,M,51.0,M,,*76
    $GPGGA,123000.00,5003.5017,N,00530.0000,W,1,09,1.0,3.1,M,51.0,M,,*73
    $GPGGA,130000.00,5006.0000,N,00530.0000,W,1,09,1.0,3.1,M,51.0,M,,*77
    $GPGGA,140000.00,,,,,0,00,,,M,,M,,*4D
    $GPGGA,150000.00,,,,,0,00,,,M,,M,,*4C
    $GPGGA,160000.00,,,,,0,00,,,M,,M,,*4F
    $GPGGA,170000.00,,,,,0,00,,,M,,M,,*4E
    $GPGGA,180000.00,,,,,0,00,,,M,,M,,*41
    $GPGGA,190000.00,,,,,0,00,,,M,,M,,*40
    $GPGGA,200000.00,,,,,0,00,,,M,,M,,*4A
    $GPGGA,210000.00,,,,,0,00,,,M,,M,,*4B
    $GPGGA,220000.00,,,,,0,00,,,M,,M,,*48
    $GPGGA,230000.00,,,,,0,00,,,M,,M,,*49
    $GPGGA,000000.00,,,,,0,00,,,M,,M,,*48
    $GPGGA,010000.00,,,,,0,00,,,M,,M,,*49
    $GPGGA,020000.00,,,,,0,00,,,M,,M,,*4A
    $GPGGA,030000.00,,,,,0,00,,,M,,M,,*4B
    $GPGGA,040000.00,,,,,0,00,,,M,,M,,*4C
    $GPGGA,050000.00,,,,,0,00,,,M,,M,,*4D
    $GPGGA,060000.00,,,,,0,00,,,M,,M,,*4E
    $GPGGA,070000.00,,,,,0,00,,,M,,M,,*4F
    $GPGGA,080000.00,,,,,0,00,,,M,,M,,*40
    $GPGGA,090000.00,,,,,0,00,,,M,,M,,*41
    $GPGGA,100000.00,,,,,0,00,,,M,,M,,*49
    $GPGGA,110000.00,,,,,0,00,,,M,,M,,*48
    $GPGGA,120000.00,,,,,0,00,,,M,,M,,*4B
    $GPGGA,130000.00,,,,,0,00,,,M,,M,,*4A
    $GPGGA,140000.00,5006.0000,N,00530.0000,W,1,09,1.0,3.1,M,51.0,M,,*70
    $GPGGA,150000.00,5001.0034,N,00530.0000,W,1,09,1.0,3.1,M,51.0,M,,*71
    $GPGGA,160000.00,5006.0000,N,00530.0000,W,1,09,1.0,3.1,M,51.0,M,,*72
    """

  station = station_with([boathouse], gap_seconds: 3600)
  expect timeline_of(log, station, "--date 2027-01-07") == """
    2027-01-07 (dated by --date)
      12:00:00  First position, in the Boathouse at 50°06.000'N 005°30.000'W. [line 1]
      12:30:00  Launched from the Boathouse. [lines 1, 2]
      13:00:00  Returned to the Boathouse. [lines 2, 3]
      13:00:00  Trip: 30 min, 2.50 nm. [lines 2-3]
      13:00:00  GAP of 25 h, until 14:00:00 on 2027-01-08: no receiver had a fix. [lines 3-28]

    2027-01-08 (dated by --date)
      15:00:00  Launched from the Boathouse. [lines 28, 29]
      16:00:00  Returned to the Boathouse. [lines 29, 30]
      16:00:00  Trip: 1 h, 5.00 nm. [lines 29-30]
      16:00:00  Last position, in the Boathouse at 50°06.000'N 005°30.000'W. [line 30]

    """
}

test "a loss with a blank time is a gap, though the main's lines are late" with scenarios {
  log = """
    $GPRMC,120000.00,A,5005.4604,N,00530.0000,W,19.4,180.0,070127,,,A*79
    $GNRMC,,V,,,,,,,,,,N*4D
    $GNRMC,120002.00,A,5005.4496,N,00530.0000,W,19.4,180.0,070127,,,A*6C
    $GPRMC,,V,,,,,,,,,,N*53
    $GPRMC,120002.00,A,5005.4496,N,00530.0000,W,19.4,180.0,070127,,,A*72
    """

  expect timeline_of(log) == """
    2027-01-07
      12:00:00  First position, at 50°05.460'N 005°30.000'W. The launch is not on record. [line 1]
      12:00:00  GAP of 2 s, until 12:00:02: no receiver had a fix. [lines 1-5]
      12:00:02  Trip, as far as it was recorded: 2 s, 0.00 nm, plus an unknown distance in 1 gap. [lines 1-5]
      12:00:02  Last position, at 50°05.450'N 005°30.000'W. The return is not on record. [line 5]

    """

  expect cells_of(log, ["time", "status", "leg_m", "gap_before"])
    == ["12:00:00,fix,,", "12:00:01,no_fix,,", "12:00:02,fix,,lost_fix"]
}

test "the backup covers a loss with a blank time, though the main's lines are late" with scenarios {
  log = """
    $GPRMC,120000.00,A,5005.4604,N,00530.0000,W,19.4,180.0,070127,,,A*79
    $GNRMC,120000.00,A,5005.4604,N,00530.0000,W,19.4,180.0,070127,,,A*67
    $GNRMC,120001.00,A,5005.4550,N,00530.0000,W,19.4,180.0,070127,,,A*64
    $GNRMC,120002.00,A,5005.4496,N,00530.0000,W,19.4,180.0,070127,,,A*6C
    $GPRMC,,V,,,,,,,,,,N*53
    $GPRMC,120002.00,A,5005.4496,N,00530.0000,W,19.4,180.0,070127,,,A*72
    """

  expect timeline_of(log) == """
    2027-01-07
      12:00:00  First position, at 50°05.460'N 005°30.000'W. The launch is not on record. [line 1]
      12:00:01  Using the backup receiver: the main has no fix. [lines 3, 5]
      12:00:02  Using the main receiver. [line 6]
      12:00:02  Trip, as far as it was recorded: 2 s, 0.01 nm. [lines 1-6]
      12:00:02  Last position, at 50°05.450'N 005°30.000'W. The return is not on record. [line 6]

    """
}
