// The owner's logs in which a receiver that has lost its fix keeps giving the same time.
import server/scenarios
import ./owner_logs { boathouse, cells_of, station_with, timeline_of }

test "a stuck main doesn't send the rest of a callout to February" with scenarios {
  log = """
    $GPRMC,120000.00,A,5006.0000,N,00530.0000,W,19.4,180.0,070127,,,A*7C
    $GNGGA,120000.00,5006.0000,N,00530.0000,W,1,09,1.0,3.1,M,51.0,M,,*68
    $GPRMC,120010.00,A,5005.9460,N,00530.0000,W,19.4,180.0,070127,,,A*75
    $GNGGA,120010.00,5005.9460,N,00530.0000,W,1,09,1.0,3.1,M,51.0,M,,*61
    $GPRMC,120020.00,V,,,,,,,,,,N*7C
    $GNGGA,120020.00,5005.8921,N,00530.0000,W,1,09,1.0,3.1,M,51.0,M,,*6B
    $GPRMC,120020.00,V,,,,,,,,,,N*7C
    $GNGGA,120030.00,5005.8381,N,00530.0000,W,1,09,1.0,3.1,M,51.0,M,,*6A
    $GPRMC,120020.00,V,,,,,,,,,,N*7C
    $GNGGA,120040.00,5005.7842,N,00530.0000,W,1,09,1.0,3.1,M,51.0,M,,*66
    $GPRMC,120020.00,V,,,,,,,,,,N*7C
    $GNGGA,120050.00,5005.7302,N,00530.0000,W,1,09,1.0,3.1,M,51.0,M,,*68
    $GPRMC,120020.00,V,,,,,,,,,,N*7C
    $GNGGA,120100.00,5005.6762,N,00530.0000,W,1,09,1.0,3.1,M,51.0,M,,*6F
    $GPRMC,120020.00,V,,,,,,,,,,N*7C
    $GNGGA,120110.00,5005.6223,N,00530.0000,W,1,09,1.0,3.1,M,51.0,M,,*6E
    $GPRMC,120020.00,V,,,,,,,,,,N*7C
    $GNGGA,120120.00,5005.5683,N,00530.0000,W,1,09,1.0,3.1,M,51.0,M,,*60
    $GPRMC,120020.00,V,,,,,,,,,,N*7C
    $GNGGA,120130.00,5005.5144,N,00530.0000,W,1,09,1.0,3.1,M,51.0,M,,*6D
    $GPRMC,120020.00,V,,,,,,,,,,N*7C
    $GNGGA,120140.00,,,,,0,00,,,M,,M,,*50
    $GPRMC,120020.00,V,,,,,,,,,,N*7C
    $GNGGA,120150.00,,,,,0,00,,,M,,M,,*51
    $GPRMC,120020.00,V,,,,,,,,,,N*7C
    $GNGGA,120200.00,5005.6762,N,00530.0000,W,1,09,1.0,3.1,M,51.0,M,,*6C
    $GPRMC,120020.00,V,,,,,,,,,,N*7C
    $GNGGA,120210.00,5005.8381,N,00530.0000,W,1,09,1.0,3.1,M,51.0,M,,*6A
    $GPRMC,120020.00,V,,,,,,,,,,N*7C
    $GNGGA,120220.00,5006.0000,N,00530.0000,W,1,09,1.0,3.1,M,51.0,M,,*68
    $GPRMC,120020.00,V,,,,,,,,,,N*7C
    $GNGGA,120230.00,5006.0000,N,00530.0000,W,1,09,1.0,3.1,M,51.0,M,,*69
    """

  expect timeline_of(log) == """
    2027-01-07
      12:00:00  First position, in the Boathouse at 50°06.000'N 005°30.000'W. [line 1]
      12:00:10  Launched from the Boathouse. [lines 1, 3]
      12:00:20  Using the backup receiver: the main has no fix. [lines 5, 6]
      12:01:30  GAP of 30 s, until 12:02:00: no receiver had a fix. [lines 20-26]
      12:02:20  Returned to the Boathouse. [lines 28, 30]
      12:02:20  Trip: 2 min 10 s, 0.76 nm, plus an unknown distance in 1 gap. [lines 3-30]
      12:02:30  Last position, in the Boathouse at 50°06.000'N 005°30.000'W. [line 32]

    """
}

test "a stuck backup doesn't change a callout's day when the main sends no date" with scenarios {
  log = """
    $GPGGA,120000.00,5006.0000,N,00530.0000,W,1,09,1.0,3.1,M,51.0,M,,*76
    $GNGGA,120000.00,5006.0000,N,00530.0000,W,1,09,1.0,3.1,M,51.0,M,,*68
    $GPGGA,120010.00,5005.9460,N,00530.0000,W,1,09,1.0,3.1,M,51.0,M,,*7F
    $GNGGA,120010.00,5005.9460,N,00530.0000,W,1,09,1.0,3.1,M,51.0,M,,*61
    $GPGGA,120020.00,5005.8921,N,00530.0000,W,1,09,1.0,3.1,M,51.0,M,,*75
    $GNGGA,120020.00,,,,,0,00,,,M,,M,,*57
    $GPGGA,120030.00,5005.8381,N,00530.0000,W,1,09,1.0,3.1,M,51.0,M,,*74
    $GNGGA,120020.00,,,,,0,00,,,M,,M,,*57
    $GPGGA,120040.00,5005.7842,N,00530.0000,W,1,09,1.0,3.1,M,51.0,M,,*78
    $GNGGA,120020.00,,,,,0,00,,,M,,M,,*57
    $GPGGA,120050.00,5005.7302,N,00530.0000,W,1,09,1.0,3.1,M,51.0,M,,*76
    $GNGGA,120020.00,,,,,0,00,,,M,,M,,*57
    $GPGGA,120100.00,5005.6762,N,00530.0000,W,1,09,1.0,3.1,M,51.0,M,,*71
    $GNGGA,120020.00,,,,,0,00,,,M,,M,,*57
    $GPGGA,120110.00,5005.6223,N,00530.0000,W,1,09,1.0,3.1,M,51.0,M,,*70
    $GNGGA,120020.00,,,,,0,00,,,M,,M,,*57
    $GPGGA,120120.00,5005.5683,N,00530.0000,W,1,09,1.0,3.1,M,51.0,M,,*7E
    $GNGGA,120020.00,,,,,0,00,,,M,,M,,*57
    $GPGGA,120130.00,5005.5144,N,00530.0000,W,1,09,1.0,3.1,M,51.0,M,,*73
    $GNGGA,120020.00,,,,,0,00,,,M,,M,,*57
    $GPGGA,120140.00,,,,,0,00,,,M,,M,,*4E
    $GNGGA,120020.00,,,,,0,00,,,M,,M,,*57
    $GPGGA,120150.00,,,,,0,00,,,M,,M,,*4F
    $GNGGA,120020.00,,,,,0,00,,,M,,M,,*57
    $GPGGA,120200.00,5005.6762,N,00530.0000,W,1,09,1.0,3.1,M,51.0,M,,*72
    $GNGGA,120020.00,,,,,0,00,,,M,,M,,*57
    $GPGGA,120210.00,5005.8381,N,00530.0000,W,1,09,1.0,3.1,M,51.0,M,,*74
    $GNGGA,120020.00,,,,,0,00,,,M,,M,,*57
    $GPGGA,120220.00,5006.0000,N,00530.0000,W,1,09,1.0,3.1,M,51.0,M,,*76
    $GNGGA,120020.00,,,,,0,00,,,M,,M,,*57
    $GPGGA,120230.00,5006.0000,N,00530.0000,W,1,09,1.0,3.1,M,51.0,M,,*77
    $GNGGA,120020.00,,,,,0,00,,,M,,M,,*57
    """

  expect timeline_of(log, options: "--date 2027-01-07") == """
    2027-01-07 (dated by --date)
      12:00:00  First position, in the Boathouse at 50°06.000'N 005°30.000'W. [line 1]
      12:00:10  Launched from the Boathouse. [lines 1, 3]
      12:01:30  GAP of 30 s, until 12:02:00: no receiver had a fix. [lines 19-25]
      12:02:20  Returned to the Boathouse. [lines 27, 29]
      12:02:20  Trip: 2 min 10 s, 0.76 nm, plus an unknown distance in 1 gap. [lines 3-29]
      12:02:30  Last position, in the Boathouse at 50°06.000'N 005°30.000'W. [line 31]

    """
}

test "a stuck main doesn't change a callout's day when the backup goes silent" with scenarios {
  log = """
    $GPRMC,120000.00,A,5006.0000,N,00530.0000,W,19.4,180.0,070127,,,A*7C
    $GNGGA,120000.00,5006.0000,N,00530.0000,W,1,09,1.0,3.1,M,51.0,M,,*68
    $GPRMC,120010.00,A,5005.9460,N,00530.0000,W,19.4,180.0,070127,,,A*75
    $GNGGA,120010.00,5005.9460,N,00530.0000,W,1,09,1.0,3.1,M,51.0,M,,*61
    $GPRMC,120020.00,V,,,,,,,,,,N*7C
    $GNGGA,120020.00,5005.8921,N,00530.0000,W,1,09,1.0,3.1,M,51.0,M,,*6B
    $GPRMC,120020.00,V,,,,,,,,,,N*7C
    $GNGGA,120030.00,5005.8381,N,00530.0000,W,1,09,1.0,3.1,M,51.0,M,,*6A
    $GPRMC,120020.00,V,,,,,,,,,,N*7C
    $GNGGA,120040.00,5005.7842,N,00530.0000,W,1,09,1.0,3.1,M,51.0,M,,*66
    $GPRMC,120020.00,V,,,,,,,,,,N*7C
    $GNGGA,120050.00,5005.7302,N,00530.0000,W,1,09,1.0,3.1,M,51.0,M,,*68
    $GPRMC,120020.00,V,,,,,,,,,,N*7C
    $GNGGA,120100.00,5005.6762,N,00530.0000,W,1,09,1.0,3.1,M,51.0,M,,*6F
    $GPRMC,120020.00,V,,,,,,,,,,N*7C
    $GNGGA,120110.00,5005.6223,N,00530.0000,W,1,09,1.0,3.1,M,51.0,M,,*6E
    $GPRMC,120020.00,V,,,,,,,,,,N*7C
    $GNGGA,120120.00,5005.5683,N,00530.0000,W,1,09,1.0,3.1,M,51.0,M,,*60
    $GPRMC,120020.00,V,,,,,,,,,,N*7C
    $GNGGA,120130.00,5005.5144,N,00530.0000,W,1,09,1.0,3.1,M,51.0,M,,*6D
    $GPRMC,120020.00,V,,,,,,,,,,N*7C
    $GPRMC,120020.00,V,,,,,,,,,,N*7C
    $GPRMC,120020.00,V,,,,,,,,,,N*7C
    $GNGGA,120200.00,5005.6762,N,00530.0000,W,1,09,1.0,3.1,M,51.0,M,,*6C
    $GPRMC,120020.00,V,,,,,,,,,,N*7C
    $GNGGA,120210.00,5005.8381,N,00530.0000,W,1,09,1.0,3.1,M,51.0,M,,*6A
    $GPRMC,120020.00,V,,,,,,,,,,N*7C
    $GNGGA,120220.00,5006.0000,N,00530.0000,W,1,09,1.0,3.1,M,51.0,M,,*68
    $GPRMC,120020.00,V,,,,,,,,,,N*7C
    $GNGGA,120230.00,5006.0000,N,00530.0000,W,1,09,1.0,3.1,M,51.0,M,,*69
    """

  expect timeline_of(log) == """
    2027-01-07
      12:00:00  First position, in the Boathouse at 50°06.000'N 005°30.000'W. [line 1]
      12:00:10  Launched from the Boathouse. [lines 1, 3]
      12:00:20  Using the backup receiver: the main has no fix. [lines 5, 6]
      12:01:30  GAP of 30 s, until 12:02:00: no usable position was recorded. [lines 20-24]

    2027-01-07 (date assumed: this part of the log has none)
      12:02:20  Returned to the Boathouse. [lines 26, 28]
      12:02:20  Trip: 2 min 10 s, 0.76 nm, plus an unknown distance in 1 gap. [lines 3-28]
      12:02:30  Last position, in the Boathouse at 50°06.000'N 005°30.000'W. [line 30]

    """
}

test "a callout keeps its day when both receivers' times stick" with scenarios {
  log = """
    $GPRMC,120000.00,A,5006.0000,N,00530.0000,W,19.4,180.0,070127,,,A*7C
    $GNGGA,120000.00,5006.0000,N,00530.0000,W,1,09,1.0,3.1,M,51.0,M,,*68
    $GPRMC,120010.00,A,5005.9460,N,00530.0000,W,19.4,180.0,070127,,,A*75
    $GNGGA,120010.00,5005.9460,N,00530.0000,W,1,09,1.0,3.1,M,51.0,M,,*61
    $GPRMC,120020.00,V,,,,,,,,,,N*7C
    $GNGGA,120020.00,5005.8921,N,00530.0000,W,1,09,1.0,3.1,M,51.0,M,,*6B
    $GPRMC,120020.00,V,,,,,,,,,,N*7C
    $GNGGA,120030.00,5005.8381,N,00530.0000,W,1,09,1.0,3.1,M,51.0,M,,*6A
    $GPRMC,120020.00,V,,,,,,,,,,N*7C
    $GNGGA,120040.00,5005.7842,N,00530.0000,W,1,09,1.0,3.1,M,51.0,M,,*66
    $GPRMC,120020.00,V,,,,,,,,,,N*7C
    $GNGGA,120050.00,5005.7302,N,00530.0000,W,1,09,1.0,3.1,M,51.0,M,,*68
    $GPRMC,120020.00,V,,,,,,,,,,N*7C
    $GNGGA,120100.00,5005.6762,N,00530.0000,W,1,09,1.0,3.1,M,51.0,M,,*6F
    $GPRMC,120020.00,V,,,,,,,,,,N*7C
    $GNGGA,120110.00,5005.6223,N,00530.0000,W,1,09,1.0,3.1,M,51.0,M,,*6E
    $GPRMC,120020.00,V,,,,,,,,,,N*7C
    $GNGGA,120120.00,5005.5683,N,00530.0000,W,1,09,1.0,3.1,M,51.0,M,,*60
    $GPRMC,120020.00,V,,,,,,,,,,N*7C
    $GNGGA,120130.00,5005.5144,N,00530.0000,W,1,09,1.0,3.1,M,51.0,M,,*6D
    $GPRMC,120020.00,V,,,,,,,,,,N*7C
    $GNGGA,120140.00,,,,,0,00,,,M,,M,,*50
    $GPRMC,120020.00,V,,,,,,,,,,N*7C
    $GNGGA,120140.00,,,,,0,00,,,M,,M,,*50
    $GPRMC,120020.00,V,,,,,,,,,,N*7C
    $GNGGA,120200.00,5005.6762,N,00530.0000,W,1,09,1.0,3.1,M,51.0,M,,*6C
    $GPRMC,120020.00,V,,,,,,,,,,N*7C
    $GNGGA,120210.00,5005.8381,N,00530.0000,W,1,09,1.0,3.1,M,51.0,M,,*6A
    $GPRMC,120020.00,V,,,,,,,,,,N*7C
    $GNGGA,120220.00,5006.0000,N,00530.0000,W,1,09,1.0,3.1,M,51.0,M,,*68
    $GPRMC,120020.00,V,,,,,,,,,,N*7C
    $GNGGA,120230.00,5006.0000,N,00530.0000,W,1,09,1.0,3.1,M,51.0,M,,*69
    """

  expect timeline_of(log) == """
    2027-01-07
      12:00:00  First position, in the Boathouse at 50°06.000'N 005°30.000'W. [line 1]
      12:00:10  Launched from the Boathouse. [lines 1, 3]
      12:00:20  Using the backup receiver: the main has no fix. [lines 5, 6]
      12:01:30  GAP of 30 s, until 12:02:00: no receiver had a fix. [lines 20-26]

    2027-01-07 (date assumed: this part of the log has none)
      12:02:20  Returned to the Boathouse. [lines 28, 30]
      12:02:20  Trip: 2 min 10 s, 0.76 nm, plus an unknown distance in 1 gap. [lines 3-30]
      12:02:30  Last position, in the Boathouse at 50°06.000'N 005°30.000'W. [line 32]

    """
}

test "a dead backup that says midnight doesn't move a callout that crosses it" with scenarios {
  log = """
    $GPGGA,235930.00,5006.0000,N,00530.0000,W,1,09,1.0,3.1,M,51.0,M,,*7B
    $GNGGA,000000.00,,,,,0,00,,,M,,M,,*56
    $GPGGA,235940.00,5005.9460,N,00530.0000,W,1,09,1.0,3.1,M,51.0,M,,*74
    $GNGGA,000000.00,,,,,0,00,,,M,,M,,*56
    $GPGGA,235950.00,5005.8921,N,00530.0000,W,1,09,1.0,3.1,M,51.0,M,,*7C
    $GNGGA,000000.00,,,,,0,00,,,M,,M,,*56
    $GPGGA,000000.00,5005.8381,N,00530.0000,W,1,09,1.0,3.1,M,51.0,M,,*74
    $GNGGA,000000.00,,,,,0,00,,,M,,M,,*56
    $GPGGA,000010.00,5005.7842,N,00530.0000,W,1,09,1.0,3.1,M,51.0,M,,*7E
    $GNGGA,000000.00,,,,,0,00,,,M,,M,,*56
    $GPGGA,000020.00,5005.7302,N,00530.0000,W,1,09,1.0,3.1,M,51.0,M,,*72
    $GNGGA,000000.00,,,,,0,00,,,M,,M,,*56
    $GPGGA,000030.00,5005.6762,N,00530.0000,W,1,09,1.0,3.1,M,51.0,M,,*70
    $GNGGA,000000.00,,,,,0,00,,,M,,M,,*56
    $GPGGA,000040.00,5005.6223,N,00530.0000,W,1,09,1.0,3.1,M,51.0,M,,*77
    $GNGGA,000000.00,,,,,0,00,,,M,,M,,*56
    $GPGGA,000050.00,5005.5683,N,00530.0000,W,1,09,1.0,3.1,M,51.0,M,,*7B
    $GNGGA,000000.00,,,,,0,00,,,M,,M,,*56
    $GPGGA,000100.00,5005.5144,N,00530.0000,W,1,09,1.0,3.1,M,51.0,M,,*73
    $GNGGA,000000.00,,,,,0,00,,,M,,M,,*56
    $GPGGA,000110.00,,,,,0,00,,,M,,M,,*48
    $GNGGA,000000.00,,,,,0,00,,,M,,M,,*56
    $GPGGA,000120.00,,,,,0,00,,,M,,M,,*4B
    $GNGGA,000000.00,,,,,0,00,,,M,,M,,*56
    $GPGGA,000130.00,5005.6762,N,00530.0000,W,1,09,1.0,3.1,M,51.0,M,,*71
    $GNGGA,000000.00,,,,,0,00,,,M,,M,,*56
    $GPGGA,000140.00,5005.8381,N,00530.0000,W,1,09,1.0,3.1,M,51.0,M,,*71
    $GNGGA,000000.00,,,,,0,00,,,M,,M,,*56
    $GPGGA,000150.00,5006.0000,N,00530.0000,W,1,09,1.0,3.1,M,51.0,M,,*71
    $GNGGA,000000.00,,,,,0,00,,,M,,M,,*56
    $GPGGA,000200.00,5006.0000,N,00530.0000,W,1,09,1.0,3.1,M,51.0,M,,*77
    $GNGGA,000000.00,,,,,0,00,,,M,,M,,*56
    """

  expect timeline_of(log, options: "--date 2027-01-07") == """
    2027-01-07 (dated by --date)
      23:59:30  First position, in the Boathouse at 50°06.000'N 005°30.000'W. [line 1]
      23:59:40  Launched from the Boathouse. [lines 1, 3]

    2027-01-08 (dated by --date)
      00:01:00  GAP of 30 s, until 00:01:30: no receiver had a fix. [lines 19-25]
      00:01:50  Returned to the Boathouse. [lines 27, 29]
      00:01:50  Trip: 2 min 10 s, 0.76 nm, plus an unknown distance in 1 gap. [lines 3-29]
      00:02:00  Last position, in the Boathouse at 50°06.000'N 005°30.000'W. [line 31]

    """
}

test "a stuck backup doesn't hide a day in which the main has no fix" with scenarios {
  log = """
    $GPGGA,120000.00,5006.0000,N,00530.0000,W,1,09,1.0,3.1,M,51.0,M,,*76
    $GNGGA,120000.00,5006.0000,N,00530.0000,W,1,09,1.0,3.1,M,51.0,M,,*68
    $GPGGA,123000.00,5003.5017,N,00530.0000,W,1,09,1.0,3.1,M,51.0,M,,*73
    $GNGGA,123000.00,,,,,0,00,,,M,,M,,*56
    $GPGGA,130000.00,5006.0000,N,00530.0000,W,1,09,1.0,3.1,M,51.0,M,,*77
    $GPRMC,140000.00,V,,,,,,,,,,N*78
    $GNGGA,123000.00,,,,,0,00,,,M,,M,,*56
    $GPGGA,140000.00,,,,,0,00,,,M,,M,,*4D
    $GPRMC,150000.00,V,,,,,,,,,,N*79
    $GNGGA,123000.00,,,,,0,00,,,M,,M,,*56
    $GPGGA,150000.00,,,,,0,00,,,M,,M,,*4C
    $GPRMC,160000.00,V,,,,,,,,,,N*7A
    $GNGGA,123000.00,,,,,0,00,,,M,,M,,*56
    $GPGGA,160000.00,,,,,0,00,,,M,,M,,*4F
    $GPRMC,170000.00,V,,,,,,,,,,N*7B
    $GNGGA,123000.00,,,,,0,00,,,M,,M,,*56
    $GPGGA,170000.00,,,,,0,00,,,M,,M,,*4E
    $GPRMC,180000.00,V,,,,,,,,,,N*74
    $GNGGA,123000.00,,,,,0,00,,,M,,M,,*56
    $GPGGA,180000.00,,,,,0,00,,,M,,M,,*41
    $GPRMC,190000.00,V,,,,,,,,,,N*75
    $GNGGA,123000.00,,,,,0,00,,,M,,M,,*56
    $GPGGA,190000.00,,,,,0,00,,,M,,M,,*40
    $GPRMC,200000.00,V,,,,,,,,,,N*7F
    $GNGGA,123000.00,,,,,0,00,,,M,,M,,*56
    $GPGGA,200000.00,,,,,0,00,,,M,,M,,*4A
    $GPRMC,210000.00,V,,,,,,,,,,N*7E
    $GNGGA,123000.00,,,,,0,00,,,M,,M,,*56
    $GPGGA,210000.00,,,,,0,00,,,M,,M,,*4B
    $GPRMC,220000.00,V,,,,,,,,,,N*7D
    $GNGGA,123000.00,,,,,0,00,,,M,,M,,*56
    $GPGGA,220000.00,,,,,0,00,,,M,,M,,*48
    $GPRMC,230000.00,V,,,,,,,,,,N*7C
    $GNGGA,123000.00,,,,,0,00,,,M,,M,,*56
    $GPGGA,230000.00,,,,,0,00,,,M,,M,,*49
    $GPRMC,000000.00,V,,,,,,,,,,N*7D
    $GNGGA,123000.00,,,,,0,00,,,M,,M,,*56
    $GPGGA,000000.00,,,,,0,00,,,M,,M,,*48
    $GPRMC,010000.00,V,,,,,,,,,,N*7C
    $GNGGA,123000.00,,,,,0,00,,,M,,M,,*56
    $GPGGA,010000.00,,,,,0,00,,,M,,M,,*49
    $GPRMC,020000.00,V,,,,,,,,,,N*7F
    $GNGGA,123000.00,,,,,0,00,,,M,,M,,*56
    $GPGGA,020000.00,,,,,0,00,,,M,,M,,*4A
    $GPRMC,030000.00,V,,,,,,,,,,N*7E
    $GNGGA,123000.00,,,,,0,00,,,M,,M,,*56
    $GPGGA,030000.00,,,,,0,00,,,M,,M,,*4B
    $GPRMC,040000.00,V,,,,,,,,,,N*79
    $GNGGA,123000.00,,,,,0,00,,,M,,M,,*56
    $GPGGA,040000.00,,,,,0,00,,,M,,M,,*4C
    $GPRMC,050000.00,V,,,,,,,,,,N*78
    $GNGGA,123000.00,,,,,0,00,,,M,,M,,*56
    $GPGGA,050000.00,,,,,0,00,,,M,,M,,*4D
    $GPRMC,060000.00,V,,,,,,,,,,N*7B
    $GNGGA,123000.00,,,,,0,00,,,M,,M,,*56
    $GPGGA,060000.00,,,,,0,00,,,M,,M,,*4E
    $GPRMC,070000.00,V,,,,,,,,,,N*7A
    $GNGGA,123000.00,,,,,0,00,,,M,,M,,*56
    $GPGGA,070000.00,,,,,0,00,,,M,,M,,*4F
    $GPRMC,080000.00,V,,,,,,,,,,N*75
    $GNGGA,123000.00,,,,,0,00,,,M,,M,,*56
    $GPGGA,080000.00,,,,,0,00,,,M,,M,,*40
    $GPRMC,090000.00,V,,,,,,,,,,N*74
    $GNGGA,123000.00,,,,,0,00,,,M,,M,,*56
    $GPGGA,090000.00,,,,,0,00,,,M,,M,,*41
    $GPRMC,100000.00,V,,,,,,,,,,N*7C
    $GNGGA,123000.00,,,,,0,00,,,M,,M,,*56
    $GPGGA,100000.00,,,,,0,00,,,M,,M,,*49
    $GPRMC,110000.00,V,,,,,,,,,,N*7D
    $GNGGA,123000.00,,,,,0,00,,,M,,M,,*56
    $GPGGA,110000.00,,,,,0,00,,,M,,M,,*48
    $GPRMC,120000.00,V,,,,,,,,,,N*7E
    $GNGGA,123000.00,,,,,0,00,,,M,,M,,*56
    $GPGGA,120000.00,,,,,0,00,,,M,,M,,*4B
    $GPRMC,130000.00,V,,,,,,,,,,N*7F
    $GNGGA,123000.00,,,,,0,00,,,M,,M,,*56
    $GPGGA,130000.00,,,,,0,00,,,M,,M,,*4A
    $GPGGA,140000.00,5006.0000,N,00530.0000,W,1,09,1.0,3.1,M,51.0,M,,*70
    $GPGGA,150000.00,5001.0034,N,00530.0000,W,1,09,1.0,3.1,M,51.0,M,,*71
    $GPGGA,160000.00,5006.0000,N,00530.0000,W,1,09,1.0,3.1,M,51.0,M,,*72
    """

  station = station_with([boathouse], gap_seconds: 3600)
  expect timeline_of(log, station, "--date 2027-01-07") == """
    2027-01-07 (dated by --date)
      12:00:00  First position, in the Boathouse at 50°06.000'N 005°30.000'W. [line 1]
      12:30:00  Launched from the Boathouse. [lines 1, 3]
      13:00:00  Returned to the Boathouse. [lines 3, 5]
      13:00:00  Trip: 30 min, 2.50 nm. [lines 3-5]
      13:00:00  GAP of 25 h, until 14:00:00 on 2027-01-08: no receiver had a fix. [lines 5-78]

    2027-01-08 (dated by --date)
      15:00:00  Launched from the Boathouse. [lines 78, 79]
      16:00:00  Returned to the Boathouse. [lines 79, 80]
      16:00:00  Trip: 1 h, 5.00 nm. [lines 79-80]
      16:00:00  Last position, in the Boathouse at 50°06.000'N 005°30.000'W. [line 80]

    """
}

test "a stuck main doesn't cost the backup's rows their headings and depths" with scenarios {
  log = """
    $GPRMC,120000.00,A,5006.0000,N,00530.0000,W,19.4,180.0,070127,,,A*7C
    $GNGGA,120000.00,5006.0000,N,00530.0000,W,1,09,1.0,3.1,M,51.0,M,,*68
    $HEHDT,180.0,T*26
    $SDDPT,2.0,0.9*5C
    $GPRMC,120010.00,A,5005.9460,N,00530.0000,W,19.4,180.0,070127,,,A*75
    $GNGGA,120010.00,5005.9460,N,00530.0000,W,1,09,1.0,3.1,M,51.0,M,,*61
    $HEHDT,190.0,T*27
    $SDDPT,12.0,0.9*6D
    $GPRMC,120020.00,V,,,,,,,,,,N*7C
    $GNGGA,120020.00,5005.8921,N,00530.0000,W,1,09,1.0,3.1,M,51.0,M,,*6B
    $HEHDT,200.0,T*2D
    $SDDPT,22.0,0.9*6E
    $GPRMC,120020.00,V,,,,,,,,,,N*7C
    $GNGGA,120030.00,5005.8381,N,00530.0000,W,1,09,1.0,3.1,M,51.0,M,,*6A
    $HEHDT,210.0,T*2C
    $SDDPT,32.0,0.9*6F
    $GPRMC,120020.00,V,,,,,,,,,,N*7C
    $GNGGA,120040.00,5005.7842,N,00530.0000,W,1,09,1.0,3.1,M,51.0,M,,*66
    $HEHDT,220.0,T*2F
    $SDDPT,42.0,0.9*68
    $GPRMC,120020.00,V,,,,,,,,,,N*7C
    $GNGGA,120050.00,5005.7302,N,00530.0000,W,1,09,1.0,3.1,M,51.0,M,,*68
    $HEHDT,230.0,T*2E
    $SDDPT,52.0,0.9*69
    """

  expect timeline_of(log) == """
    2027-01-07
      12:00:00  First position, in the Boathouse at 50°06.000'N 005°30.000'W. [line 1]
      12:00:10  Launched from the Boathouse. [lines 1, 5]
      12:00:20  Using the backup receiver: the main has no fix. [lines 9, 10]
      12:00:50  Trip, as far as it was recorded: 40 s, 0.22 nm. [lines 5-22]
      12:00:50  Last position, at 50°05.730'N 005°30.000'W. The return is not on record. [line 22]

    """

  expect cells_of(log, ["time", "heading_deg", "depth_m", "heading_line", "depth_line"]) == [
    "12:00:00,180.0,2.0,3,4",
    "12:00:10,190.0,12.0,7,8",
    "12:00:20,200.0,22.0,11,12",
    "12:00:30,210.0,32.0,15,16",
    "12:00:40,220.0,42.0,19,20",
    "12:00:50,230.0,52.0,23,24",
  ]
}
