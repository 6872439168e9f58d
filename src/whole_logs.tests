// Short logs that the owner wrote out, each with the whole timeline that it should give.
import server/scenarios
import ./owner_logs { boathouse, cells_of, station_with, timeline_of }

test "two callouts with no position at home between them are two trips" with scenarios {
  log = """
    $GPRMC,120000.00,A,5006.0000,N,00530.0000,W,19.4,180.0,100727,,,A*7C
    $GPRMC,120010.00,A,5005.9460,N,00530.0000,W,19.4,180.0,100727,,,A*75
    $GPRMC,120020.00,A,5005.8921,N,00530.0000,W,19.4,180.0,100727,,,A*7F
    $GPRMC,120030.00,A,5005.8381,N,00530.0000,W,19.4,180.0,100727,,,A*7E
    $GPRMC,140000.00,A,5005.8381,N,00530.0000,W,19.4,180.0,130727,,,A*78
    $GPRMC,140010.00,A,5005.8921,N,00530.0000,W,19.4,180.0,130727,,,A*79
    $GPRMC,140020.00,A,5005.9460,N,00530.0000,W,19.4,180.0,130727,,,A*73
    $GPRMC,140030.00,A,5006.0000,N,00530.0000,W,19.4,180.0,130727,,,A*7A
    """

  expect timeline_of(log) == """
    2027-07-10
      12:00:00  First position, in the Boathouse at 50°06.000'N 005°30.000'W. [line 1]
      12:00:10  Launched from the Boathouse. [lines 1, 2]
      12:00:30  Trip, as far as it was recorded: 20 s, 0.11 nm. [lines 2-4]
      12:00:30  GAP of 73 h 59 min 30 s, until 14:00:00 on 2027-07-13: no usable position was recorded. [lines 4-5]

    2027-07-13
      14:00:30  Returned to the Boathouse. [lines 7, 8]
      14:00:30  Trip, as far as it was recorded: 30 s, 0.16 nm. [lines 5-8]
      14:00:30  Last position, in the Boathouse at 50°06.000'N 005°30.000'W. [line 8]

    """
}

test "a long gap isn't part of a trip, even if the launch or the return fell in it" with scenarios {
  log = """
    $GPRMC,120000.00,A,5006.0000,N,00530.0000,W,19.4,180.0,100727,,,A*7C
    $GPRMC,120010.00,A,5005.9460,N,00530.0000,W,19.4,180.0,100727,,,A*75
    $GPRMC,120020.00,A,5005.8921,N,00530.0000,W,19.4,180.0,100727,,,A*7F
    $GPRMC,140000.00,A,5006.0000,N,00530.0000,W,0.0,180.0,130727,,,A*45
    $GPRMC,140010.00,A,5006.0000,N,00530.0000,W,0.0,180.0,130727,,,A*44
    $GPRMC,220000.00,A,5005.8921,N,00530.0000,W,19.4,180.0,130727,,,A*7D
    $GPRMC,220010.00,A,5005.9460,N,00530.0000,W,19.4,180.0,130727,,,A*75
    $GPRMC,220020.00,A,5006.0000,N,00530.0000,W,19.4,180.0,130727,,,A*7E
    """

  expect timeline_of(log) == """
    2027-07-10
      12:00:00  First position, in the Boathouse at 50°06.000'N 005°30.000'W. [line 1]
      12:00:10  Launched from the Boathouse. [lines 1, 2]
      12:00:20  Trip, as far as it was recorded: 10 s, 0.05 nm. [lines 2-3]
      12:00:20  GAP of 73 h 59 min 40 s, until 14:00:00 on 2027-07-13: no usable position was recorded. [lines 3-4]

    2027-07-13
      14:00:00  Returned to the Boathouse at some time in the gap since 12:00:20 on 2027-07-10. [lines 3, 4]
      14:00:10  GAP of 7 h 59 min 50 s, until 22:00:00: no usable position was recorded. [lines 5-6]
      22:00:00  Launched from the Boathouse at some time in the gap since 14:00:10. [lines 5, 6]
      22:00:20  Returned to the Boathouse. [lines 7, 8]
      22:00:20  Trip, as far as it was recorded: 20 s, 0.11 nm. [lines 6-8]
      22:00:20  Last position, in the Boathouse at 50°06.000'N 005°30.000'W. [line 8]

    """
}

test "a gap of six hours doesn't end a trip, and one of a second more does" with scenarios {
  log = """
    $GPRMC,120000.00,A,5006.0000,N,00530.0000,W,19.4,180.0,100727,,,A*7C
    $GPRMC,120010.00,A,5005.9460,N,00530.0000,W,19.4,180.0,100727,,,A*75
    $GPRMC,120020.00,A,5005.8921,N,00530.0000,W,19.4,180.0,100727,,,A*7F
    $GPRMC,180020.00,A,5005.8921,N,00530.0000,W,19.4,180.0,100727,,,A*75
    $GPRMC,180030.00,A,5005.8381,N,00530.0000,W,19.4,180.0,100727,,,A*74
    $GPRMC,000031.00,A,5005.9460,N,00530.0000,W,19.4,180.0,110727,,,A*74
    $GPRMC,000041.00,A,5006.0000,N,00530.0000,W,19.4,180.0,110727,,,A*7B
    """

  expect timeline_of(log) == """
    2027-07-10
      12:00:00  First position, in the Boathouse at 50°06.000'N 005°30.000'W. [line 1]
      12:00:10  Launched from the Boathouse. [lines 1, 2]
      12:00:20  GAP of 6 h, until 18:00:20: no usable position was recorded. [lines 3-4]
      18:00:30  Trip, as far as it was recorded: 6 h 20 s, 0.11 nm, plus an unknown distance in 1 gap. [lines 2-5]
      18:00:30  GAP of 6 h 1 s, until 00:00:31 on 2027-07-11: no usable position was recorded. [lines 5-6]

    2027-07-11
      00:00:41  Returned to the Boathouse. [lines 6, 7]
      00:00:41  Trip, as far as it was recorded: 10 s, 0.05 nm. [lines 6-7]
      00:00:41  Last position, in the Boathouse at 50°06.000'N 005°30.000'W. [line 7]

    """
}

test "a backup that's two minutes slow doesn't invent a trip" with scenarios {
  log = """
    $GNGGA,115800.00,5006.0000,N,00530.0000,W,1,09,1.0,3.1,M,51.0,M,,*66
    $GPRMC,120000.00,A,5006.0000,N,00530.0000,W,19.4,180.0,100727,,,A*7C
    $GNGGA,115810.00,5005.9460,N,00530.0000,W,1,09,1.0,3.1,M,51.0,M,,*6F
    $GPRMC,120010.00,A,5005.9460,N,00530.0000,W,19.4,180.0,100727,,,A*75
    $GNGGA,115820.00,5005.8921,N,00530.0000,W,1,09,1.0,3.1,M,51.0,M,,*65
    $GPRMC,120020.00,A,5005.8921,N,00530.0000,W,19.4,180.0,100727,,,A*7F
    $GNGGA,115830.00,5005.9460,N,00530.0000,W,1,09,1.0,3.1,M,51.0,M,,*6D
    $GPRMC,120030.00,A,5005.9460,N,00530.0000,W,19.4,180.0,100727,,,A*77
    $GNGGA,115840.00,5006.0000,N,00530.0000,W,1,09,1.0,3.1,M,51.0,M,,*62
    $GPRMC,120040.00,A,5006.0000,N,00530.0000,W,19.4,180.0,100727,,,A*78
    $GNGGA,115850.00,5006.0000,N,00530.0000,W,1,09,1.0,3.1,M,51.0,M,,*63
    """

  expect timeline_of(log) == """
    2027-07-10
      12:00:00  First position, in the Boathouse at 50°06.000'N 005°30.000'W. [line 2]
      12:00:10  Launched from the Boathouse. [lines 2, 4]
      12:00:40  Returned to the Boathouse. [lines 8, 10]
      12:00:40  Trip: 30 s, 0.16 nm. [lines 4-10]
      12:00:40  Last position, in the Boathouse at 50°06.000'N 005°30.000'W. [line 10]

    Not used
      6 lines: the backup's clock disagrees with the main's [lines 1, 3, 5, 7, 9, 11]

    """
}

test "a backup on local time doesn't take over until its clock is put right" with scenarios {
  log = """
    $GPRMC,120000.00,A,5006.0000,N,00530.0000,W,19.4,180.0,100727,,,A*7C
    $GNRMC,130000.00,A,5006.0000,N,00530.0000,W,19.4,180.0,100727,,,A*63
    $GPRMC,120010.00,A,5005.9460,N,00530.0000,W,19.4,180.0,100727,,,A*75
    $GNRMC,130010.00,A,5005.9460,N,00530.0000,W,19.4,180.0,100727,,,A*6A
    $GPRMC,120020.00,A,5005.8921,N,00530.0000,W,19.4,180.0,100727,,,A*7F
    $GNRMC,130020.00,A,5005.8921,N,00530.0000,W,19.4,180.0,100727,,,A*60
    $GPRMC,120030.00,V,,,,,,,100727,,,N*7E
    $GNRMC,130030.00,A,5005.8381,N,00530.0000,W,19.4,180.0,100727,,,A*61
    $GPRMC,120040.00,V,,,,,,,100727,,,N*79
    $GNRMC,130040.00,A,5005.7842,N,00530.0000,W,19.4,180.0,100727,,,A*6D
    $GPRMC,120050.00,A,5005.7842,N,00530.0000,W,19.4,180.0,100727,,,A*73
    $GNRMC,120050.00,A,5005.7842,N,00530.0000,W,19.4,180.0,100727,,,A*6D
    $GPRMC,120100.00,A,5005.8381,N,00530.0000,W,19.4,180.0,100727,,,A*7C
    $GNRMC,120100.00,A,5005.8381,N,00530.0000,W,19.4,180.0,100727,,,A*62
    $GPRMC,120110.00,A,5005.8921,N,00530.0000,W,19.4,180.0,100727,,,A*7D
    $GNRMC,120110.00,A,5005.8921,N,00530.0000,W,19.4,180.0,100727,,,A*63
    $GPRMC,120120.00,V,,,,,,,100727,,,N*7E
    $GNRMC,120120.00,A,5005.9460,N,00530.0000,W,19.4,180.0,100727,,,A*69
    $GPRMC,120130.00,A,5006.0000,N,00530.0000,W,19.4,180.0,100727,,,A*7E
    $GNRMC,120130.00,A,5006.0000,N,00530.0000,W,19.4,180.0,100727,,,A*60
    """

  expect timeline_of(log) == """
    2027-07-10
      12:00:00  First position, in the Boathouse at 50°06.000'N 005°30.000'W. [line 1]
      12:00:10  Launched from the Boathouse. [lines 1, 3]
      12:00:20  GAP of 30 s, until 12:00:50: no receiver had a fix. [lines 5-11]
      12:01:20  Using the backup receiver: the main has no fix. [lines 17, 18]
      12:01:30  Using the main receiver. [line 19]
      12:01:30  Returned to the Boathouse. [lines 18, 19]
      12:01:30  Trip: 1 min 20 s, 0.27 nm, plus an unknown distance in 1 gap. [lines 3-19]
      12:01:30  Last position, in the Boathouse at 50°06.000'N 005°30.000'W. [line 19]

    Not used
      5 lines: the backup's clock disagrees with the main's [lines 2, 4, 6, 8, 10]

    """
}

test "the backup's clock may be 60 seconds out either way, and no more" with scenarios {
  log = """
    $GPRMC,120000.00,A,5006.0000,N,00530.0000,W,0.0,180.0,100727,,,A*40
    $GNRMC,120110.00,A,5006.0000,N,00530.0000,W,0.0,180.0,100727,,,A*5E
    $GPRMC,120010.00,A,5006.0000,N,00530.0000,W,0.0,180.0,100727,,,A*41
    $GNRMC,120121.00,A,5006.0000,N,00530.0000,W,0.0,180.0,100727,,,A*5C
    $GPRMC,120020.00,A,5006.0000,N,00530.0000,W,0.0,180.0,100727,,,A*42
    $GPRMC,120030.00,A,5006.0000,N,00530.0000,W,0.0,180.0,100727,,,A*43
    $GPRMC,120040.00,A,5006.0000,N,00530.0000,W,0.0,180.0,100727,,,A*44
    $GPRMC,120050.00,A,5006.0000,N,00530.0000,W,0.0,180.0,100727,,,A*45
    $GPRMC,120100.00,A,5006.0000,N,00530.0000,W,0.0,180.0,100727,,,A*41
    $GPRMC,120110.00,A,5006.0000,N,00530.0000,W,0.0,180.0,100727,,,A*40
    $GNRMC,120010.00,A,5006.0000,N,00530.0000,W,0.0,180.0,100727,,,A*5F
    $GPRMC,120120.00,A,5006.0000,N,00530.0000,W,0.0,180.0,100727,,,A*43
    $GNRMC,120019.00,A,5006.0000,N,00530.0000,W,0.0,180.0,100727,,,A*56
    $GPRMC,120130.00,A,5006.0000,N,00530.0000,W,0.0,180.0,100727,,,A*42
    """

  expect timeline_of(log) == """
    2027-07-10
      12:00:00  First position, in the Boathouse at 50°06.000'N 005°30.000'W. [line 1]
      12:01:30  Last position, in the Boathouse at 50°06.000'N 005°30.000'W. [line 14]

    Not used
      2 lines: the backup's clock disagrees with the main's [lines 4, 13]

    """
}

test "a restart two days later, at the same time of day, is a break" with scenarios {
  log = """
    $GPRMC,120000.00,A,5005.4604,N,00530.0000,W,10.0,180.0,100727,,,A*74
    $GPRMC,120005.00,A,5005.4469,N,00530.0000,W,10.0,180.0,100727,,,A*78
    $GNRMC,120010.00,A,5005.3525,N,00530.0000,W,10.0,180.0,120727,,,A*6E
    $GPRMC,120015.00,A,5005.3390,N,00530.0000,W,10.0,180.0,120727,,,A*7D
    $GPRMC,120020.00,A,5005.3255,N,00530.0000,W,10.0,180.0,120727,,,A*73
    """

  expect timeline_of(log) == """
    2027-07-10
      12:00:00  First position, at 50°05.460'N 005°30.000'W. The launch is not on record. [line 1]
      12:00:05  Trip, as far as it was recorded: 5 s, 0.01 nm. [lines 1-2]
      12:00:05  GAP of 48 h 5 s, until 12:00:10 on 2027-07-12: no usable position was recorded. [lines 2-3]

    2027-07-12
      12:00:10  Using the backup receiver: nothing usable from the main. [lines 2, 3]
      12:00:15  Using the main receiver. [line 4]
      12:00:20  Trip, as far as it was recorded: 10 s, 0.03 nm. [lines 3-5]
      12:00:20  Last position, at 50°05.326'N 005°30.000'W. The return is not on record. [line 5]

    """
}

test "a change to the backup doesn't cite a loss of fix from the last callout" with scenarios {
  log = """
    $GPRMC,120000.00,A,5006.0000,N,00530.0000,W,0.0,180.0,100727,,,A*40
    $GPRMC,120001.00,V,,,,,,,100727,,,N*7C
    $GNRMC,140000.00,A,5006.0000,N,00530.0000,W,0.0,180.0,130727,,,A*5B
    $GPRMC,140010.00,A,5006.0000,N,00530.0000,W,0.0,180.0,130727,,,A*44
    $GPRMC,140011.00,V,,,,,,,130727,,,N*78
    $GPRMC,160000.00,V,,,,,,,160727,,,N*7F
    $GNRMC,160000.00,A,5006.0000,N,00530.0000,W,0.0,180.0,160727,,,A*5C
    """

  expect timeline_of(log) == """
    2027-07-10
      12:00:00  First position, in the Boathouse at 50°06.000'N 005°30.000'W. [line 1]
      12:00:00  GAP of 74 h, until 14:00:00 on 2027-07-13: no receiver had a fix. [lines 1-3]

    2027-07-13
      14:00:00  Using the backup receiver: nothing usable from the main. [lines 1, 3]
      14:00:10  Using the main receiver. [line 4]
      14:00:10  GAP of 73 h 59 min 50 s, until 16:00:00 on 2027-07-16: no receiver had a fix. [lines 4-7]

    2027-07-16
      16:00:00  Using the backup receiver: the main has no fix. [lines 6, 7]
      16:00:00  Last position, in the Boathouse at 50°06.000'N 005°30.000'W. [line 7]

    """
}

test "the next day's losses of fix don't wipe out a callout" with scenarios {
  log = """
    $GPRMC,120000.00,A,5006.0000,N,00530.0000,W,19.4,180.0,070127,,,A*7C
    $GPRMC,120010.00,A,5005.9460,N,00530.0000,W,19.4,180.0,070127,,,A*75
    $GPRMC,120020.00,A,5005.8921,N,00530.0000,W,19.4,180.0,070127,,,A*7F
    $GPRMC,120030.00,A,5005.8381,N,00530.0000,W,19.4,180.0,070127,,,A*7E
    $GPRMC,120040.00,A,5005.7842,N,00530.0000,W,19.4,180.0,070127,,,A*72
    $GPRMC,120050.00,A,5005.8381,N,00530.0000,W,19.4,180.0,070127,,,A*78
    $GPRMC,120100.00,A,5005.8921,N,00530.0000,W,19.4,180.0,070127,,,A*7C
    $GPRMC,120110.00,A,5005.9460,N,00530.0000,W,19.4,180.0,070127,,,A*74
    $GPRMC,120120.00,A,5006.0000,N,00530.0000,W,19.4,180.0,070127,,,A*7F
    $GPRMC,120000.00,V,,,,,,,,,,N*7E
    $GPRMC,120010.00,V,,,,,,,,,,N*7F
    $GPRMC,120020.00,V,,,,,,,,,,N*7C
    $GPRMC,120030.00,V,,,,,,,,,,N*7D
    $GPRMC,120040.00,V,,,,,,,,,,N*7A
    $GPRMC,120050.00,V,,,,,,,,,,N*7B
    $GPRMC,120100.00,V,,,,,,,,,,N*7F
    $GPRMC,120110.00,V,,,,,,,,,,N*7E
    $GPRMC,120120.00,V,,,,,,,,,,N*7D
    $GPRMC,120130.00,V,,,,,,,,,,N*7C
    $GNGGA,120140.00,5006.0000,N,00530.0000,W,1,09,1.0,3.1,M,51.0,M,,*6D
    $GNGGA,120150.00,5005.9460,N,00530.0000,W,1,09,1.0,3.1,M,51.0,M,,*64
    $GNGGA,120200.00,5005.8921,N,00530.0000,W,1,09,1.0,3.1,M,51.0,M,,*6B
    $GNGGA,120210.00,5005.9460,N,00530.0000,W,1,09,1.0,3.1,M,51.0,M,,*63
    $GNGGA,120220.00,5006.0000,N,00530.0000,W,1,09,1.0,3.1,M,51.0,M,,*68
    """

  expect timeline_of(log) == """
    2027-01-07
      12:00:00  First position, in the Boathouse at 50°06.000'N 005°30.000'W. [line 1]
      12:00:10  Launched from the Boathouse. [lines 1, 2]
      12:01:20  Returned to the Boathouse. [lines 8, 9]
      12:01:20  Trip: 1 min 10 s, 0.38 nm. [lines 2-9]
      12:01:20  GAP of 24 h 20 s, until 12:01:40 on 2027-01-08: no receiver had a fix. [lines 9-20]

    2027-01-08 (date assumed: this part of the log has none)
      12:01:40  Using the backup receiver: the main has no fix. [lines 10, 20]
      12:01:50  Launched from the Boathouse. [lines 20, 21]
      12:02:20  Returned to the Boathouse. [lines 23, 24]
      12:02:20  Trip: 30 s, 0.16 nm. [lines 21-24]
      12:02:20  Last position, in the Boathouse at 50°06.000'N 005°30.000'W. [line 24]

    """
}

test "a callout that follows a whole day with no fix is on the next day" with scenarios {
  log = """
    $GPGGA,120000.00,5006.0000,N,00530.0000,W,1,09,1.0,3.1,M,51.0,M,,*76
    $GPGGA,123000.00,5003.5017,N,00530.0000,W,1,09,1.0,3.1,M,51.0,M,,*73
    $GPGGA,130000.00,5006.0000,N,00530.0000,W,1,09,1.0,3.1,M,51.0,M,,*77
    $GPGGA,140000.00,,,,,0,00,,,M,,M,,*4D
    $GPGGA,150000.00,,,,,0,00,,,M,,M,,*4C
    $GPGGA,160000.00,,,,,0,00,,,M,,M,,*4F
    $GPGGA,170000.00,,,,,0,00,,,M,,M,,*4E
    $GPGGA,180000.00,,,,,0,00,,,M,,M,,*41
    $GPGGA,190000.00,,,,,0,00,,,M,,M,,*40
    $GPGGA,200000.00,,,,,0,00,,,M,,M,,*4A
    $GPGGA,210000.00,,,,,0,00,,,M,,M,,*4B
    $GPGGA,220000.00,,,,,0,00,,,M,,M,,*48
    $GPGGA,230000.00,,,,,0,00,,,M,,M,,*49
    $GPGGA,000000.00,,,,,0,00,,,M,,M,,*48
    $GPGGA,010000.00,,,,,0,00,,,M,,M,,*49
    $GPGGA,020000.00,,,,,0,00,,,M,,M,,*4A
    $GPGGA,030000.00,,,,,0,00,,,M,,M,,*4B
    $GPGGA,040000.00,,,,,0,00,,,M,,M,,*4C
    $GPGGA,050000.00,,,,,0,00,,,M,,M,,*4D
    $GPGGA,060000.00,,,,,0,00,,,M,,M,,*4E
    $GPGGA,070000.00,,,,,0,00,,,M,,M,,*4F
    $GPGGA,080000.00,,,,,0,00,,,M,,M,,*40
    $GPGGA,090000.00,,,,,0,00,,,M,,M,,*41
    $GPGGA,100000.00,,,,,0,00,,,M,,M,,*49
    $GPGGA,110000.00,,,,,0,00,,,M,,M,,*48
    $GPGGA,120000.00,,,,,0,00,,,M,,M,,*4B
    $GPGGA,130000.00,,,,,0,00,,,M,,M,,*4A
    $GPGGA,140000.00,5006.0000,N,00530.0000,W,1,09,1.0,3.1,M,51.0,M,,*70
    $GPGGA,150000.00,5001.0034,N,00530.0000,W,1,09,1.0,3.1,M,51.0,M,,*71
    $GPGGA,160000.00,5006.0000,N,00530.0000,W,1,09,1.0,3.1,M,51.0,M,,*72
    """

  station = station_with([boathouse], gap_seconds: 3600)
  expect timeline_of(log, station, "--date 2027-01-07") == """
    2027-01-07 (dated by --date)
      12:00:00  First position, in the Boathouse at 50°06.000'N 005°30.000'W. [line 1]
      12:30:00  Launched from the Boathouse. [lines 1, 2]
      13:00:00  Returned to the Boathouse. [lines 2, 3]
      13:00:00  Trip: 30 min, 2.50 nm. [lines 2-3]
      13:00:00  GAP of 25 h, until 14:00:00 on 2027-01-08: no receiver had a fix. [lines 3-28]

    2027-01-08 (dated by --date)
      15:00:00  Launched from the Boathouse. [lines 28, 29]
      16:00:00  Returned to the Boathouse. [lines 29, 30]
      16:00:00  Trip: 1 h, 5.00 nm. [lines 29-30]
      16:00:00  Last position, in the Boathouse at 50°06.000'N 005°30.000'W. [line 30]

    """
}

test "a backup that's 18 seconds ahead doesn't hide a gap" with scenarios {
  log = """
    $GPRMC,120000.00,A,5005.4604,N,00530.0000,W,19.4,180.0,070127,,,A*79
    $GNRMC,120018.00,A,5005.4604,N,00530.0000,W,19.4,180.0,070127,,,A*6E
    $GPRMC,120001.00,V,,,,,,,,,,N*7F
    $GNRMC,120019.00,V,,,,,,,,,,N*68
    $GPRMC,120002.00,A,5005.4496,N,00530.0000,W,19.4,180.0,070127,,,A*72
    $GNRMC,120020.00,A,5005.4496,N,00530.0000,W,19.4,180.0,070127,,,A*6C
    $GPRMC,120010.00,A,5005.4064,N,00530.0000,W,19.4,180.0,070127,,,A*78
    $GPRMC,120020.00,A,5005.3471,N,00530.0000,W,19.4,180.0,070127,,,A*7C
    """

  expect timeline_of(log) == """
    2027-01-07
      12:00:00  First position, at 50°05.460'N 005°30.000'W. The launch is not on record. [line 1]
      12:00:00  GAP of 2 s, until 12:00:02: no receiver had a fix. [lines 1-5]
      12:00:20  Trip, as far as it was recorded: 20 s, 0.10 nm, plus an unknown distance in 1 gap. [lines 1-8]
      12:00:20  Last position, at 50°05.347'N 005°30.000'W. The return is not on record. [line 8]

    """

  expect cells_of(log, ["time", "status", "leg_m", "gap_before"])[..3]
    == ["12:00:00,fix,,", "12:00:01,no_fix,,", "12:00:02,fix,,lost_fix"]
}

test "a change to a backup that's 30 seconds ahead cites the main's loss" with scenarios {
  log = """
    $GPRMC,120000.00,A,5006.0000,N,00530.0000,W,0.0,180.0,070127,,,A*40
    $GNRMC,120030.00,A,5006.0000,N,00530.0000,W,0.0,180.0,070127,,,A*5D
    $GPRMC,120010.00,A,5006.0000,N,00530.0000,W,0.0,180.0,070127,,,A*41
    $GNRMC,120040.00,A,5006.0000,N,00530.0000,W,0.0,180.0,070127,,,A*5A
    $GPRMC,120020.00,A,5006.0000,N,00530.0000,W,0.0,180.0,070127,,,A*42
    $GNRMC,120050.00,A,5006.0000,N,00530.0000,W,0.0,180.0,070127,,,A*5B
    $GPRMC,120030.00,V,,,,,,,,,,N*7D
    $GNRMC,120100.00,A,5006.0000,N,00530.0000,W,0.0,180.0,070127,,,A*5F
    $GPRMC,120040.00,A,5006.0000,N,00530.0000,W,0.0,180.0,070127,,,A*44
    $GPRMC,120050.00,A,5006.0000,N,00530.0000,W,0.0,180.0,070127,,,A*45
    $GPRMC,120100.00,A,5006.0000,N,00530.0000,W,0.0,180.0,070127,,,A*41
    """

  expect timeline_of(log) == """
    2027-01-07
      12:00:00  First position, in the Boathouse at 50°06.000'N 005°30.000'W. [line 1]
      12:00:30  Using the backup receiver: the main has no fix. [lines 2, 7]
      12:00:40  Using the main receiver. [line 9]
      12:01:00  Last position, in the Boathouse at 50°06.000'N 005°30.000'W. [line 11]

    """
}

test "a backup that's 18 seconds ahead and a week rollover behind doesn't invent a trip"
    with scenarios {
  log = """
    $GPRMC,120000.00,A,5006.0000,N,00530.0000,W,19.4,180.0,070127,,,A*7C
    $GNRMC,120018.00,A,5006.0000,N,00530.0000,W,19.4,180.0,240507,,,A*6C
    $GPRMC,120005.00,A,5006.0000,N,00530.0000,W,19.4,180.0,070127,,,A*79
    $GNRMC,120023.00,A,5006.0000,N,00530.0000,W,19.4,180.0,240507,,,A*64
    $GPRMC,120010.00,A,5005.9460,N,00530.0000,W,19.4,180.0,070127,,,A*75
    $GPRMC,120020.00,A,5005.8921,N,00530.0000,W,19.4,180.0,070127,,,A*7F
    $GPRMC,120030.00,A,5005.9460,N,00530.0000,W,19.4,180.0,070127,,,A*77
    $GPRMC,120040.00,A,5006.0000,N,00530.0000,W,19.4,180.0,070127,,,A*78
    """

  expect timeline_of(log) == """
    2027-01-07
      12:00:00  First position, in the Boathouse at 50°06.000'N 005°30.000'W. [line 1]
      12:00:10  Launched from the Boathouse. [lines 3, 5]
      12:00:40  Returned to the Boathouse. [lines 7, 8]
      12:00:40  Trip: 30 s, 0.16 nm. [lines 5-8]
      12:00:40  Last position, in the Boathouse at 50°06.000'N 005°30.000'W. [line 8]

    Not used
      The backup receiver's dates: they disagree with the main's [line 2]

    """
}

test "a loss with a blank time is a gap, though the main's lines are late" with scenarios {
  log = """
    $GPRMC,120000.00,A,5005.4604,N,00530.0000,W,19.4,180.0,070127,,,A*79
    $GNRMC,,V,,,,,,,,,,N*4D
    $GNRMC,120002.00,A,5005.4496,N,00530.0000,W,19.4,180.0,070127,,,A*6C
    $GPRMC,,V,,,,,,,,,,N*53
    $GPRMC,120002.00,A,5005.4496,N,00530.0000,W,19.4,180.0,070127,,,A*72
    """

  expect timeline_of(log) == """
    2027-01-07
      12:00:00  First position, at 50°05.460'N 005°30.000'W. The launch is not on record. [line 1]
      12:00:00  GAP of 2 s, until 12:00:02: no receiver had a fix. [lines 1-5]
      12:00:02  Trip, as far as it was recorded: 2 s, 0.00 nm, plus an unknown distance in 1 gap. [lines 1-5]
      12:00:02  Last position, at 50°05.450'N 005°30.000'W. The return is not on record. [line 5]

    """

  expect cells_of(log, ["time", "status", "leg_m", "gap_before"])
    == ["12:00:00,fix,,", "12:00:01,no_fix,,", "12:00:02,fix,,lost_fix"]
}

test "the backup covers a loss with a blank time, though the main's lines are late" with scenarios {
  log = """
    $GPRMC,120000.00,A,5005.4604,N,00530.0000,W,19.4,180.0,070127,,,A*79
    $GNRMC,120000.00,A,5005.4604,N,00530.0000,W,19.4,180.0,070127,,,A*67
    $GNRMC,120001.00,A,5005.4550,N,00530.0000,W,19.4,180.0,070127,,,A*64
    $GNRMC,120002.00,A,5005.4496,N,00530.0000,W,19.4,180.0,070127,,,A*6C
    $GPRMC,,V,,,,,,,,,,N*53
    $GPRMC,120002.00,A,5005.4496,N,00530.0000,W,19.4,180.0,070127,,,A*72
    """

  expect timeline_of(log) == """
    2027-01-07
      12:00:00  First position, at 50°05.460'N 005°30.000'W. The launch is not on record. [line 1]
      12:00:01  Using the backup receiver: the main has no fix. [lines 3, 5]
      12:00:02  Using the main receiver. [line 6]
      12:00:02  Trip, as far as it was recorded: 2 s, 0.01 nm. [lines 1-6]
      12:00:02  Last position, at 50°05.450'N 005°30.000'W. The return is not on record. [line 6]

    """
}

test "a backup that's 18 seconds ahead doesn't cost the main's rows their dates or headings"
    with scenarios {
  log = """
    $GPRMC,120000.00,A,5006.0000,N,00530.0000,W,0.0,180.0,070127,,,A*40
    $GNGGA,120018.00,5006.0000,N,00530.0000,W,1,09,1.0,3.1,M,51.0,M,,*61
    $HEHDT,178.0,T*21
    $SDDPT,2.5,0.9*59
    $GPRMC,120001.00,A,5006.0000,N,00530.0000,W,0.0,180.0,070127,,,A*41
    $GNGGA,120019.00,5006.0000,N,00530.0000,W,1,09,1.0,3.1,M,51.0,M,,*60
    $HEHDT,179.0,T*20
    $SDDPT,2.6,0.9*5A
    $GPRMC,120002.00,A,5006.0000,N,00530.0000,W,0.0,180.0,070127,,,A*42
    $GPRMC,120010.00,A,5006.0000,N,00530.0000,W,0.0,180.0,070127,,,A*41
    $GPRMC,120018.00,A,5005.9568,N,00530.0000,W,19.4,180.0,070127,,,A*74
    $GPRMC,120019.00,A,5005.9514,N,00530.0000,W,19.4,180.0,070127,,,A*7E
    $GPRMC,120029.00,A,5005.8921,N,00530.0000,W,19.4,180.0,070127,,,A*76
    """

  expect timeline_of(log) == """
    2027-01-07
      12:00:00  First position, in the Boathouse at 50°06.000'N 005°30.000'W. [line 1]
      12:00:18  Launched from the Boathouse. [lines 10, 11]
      12:00:29  Trip, as far as it was recorded: 11 s, 0.06 nm. [lines 11-13]
      12:00:29  Last position, at 50°05.892'N 005°30.000'W. The return is not on record. [line 13]

    """

  expect cells_of(log, ["time", "heading_line", "depth_line"])[..2]
    == ["12:00:00,3,4", "12:00:01,7,8"]
  expect cells_of(log, ["time", "date_from"]).all(row => row.contains("line "))
}

test "a stuck main doesn't send the rest of a callout to February" with scenarios {
  log = """
    $GPRMC,120000.00,A,5006.0000,N,00530.0000,W,19.4,180.0,070127,,,A*7C
    $GNGGA,120000.00,5006.0000,N,00530.0000,W,1,09,1.0,3.1,M,51.0,M,,*68
    $GPRMC,120010.00,A,5005.9460,N,00530.0000,W,19.4,180.0,070127,,,A*75
    $GNGGA,120010.00,5005.9460,N,00530.0000,W,1,09,1.0,3.1,M,51.0,M,,*61
    $GPRMC,120020.00,V,,,,,,,,,,N*7C
    $GNGGA,120020.00,5005.8921,N,00530.0000,W,1,09,1.0,3.1,M,51.0,M,,*6B
    $GPRMC,120020.00,V,,,,,,,,,,N*7C
    $GNGGA,120030.00,5005.8381,N,00530.0000,W,1,09,1.0,3.1,M,51.0,M,,*6A
    $GPRMC,120020.00,V,,,,,,,,,,N*7C
    $GNGGA,120040.00,5005.7842,N,00530.0000,W,1,09,1.0,3.1,M,51.0,M,,*66
    $GPRMC,120020.00,V,,,,,,,,,,N*7C
    $GNGGA,120050.00,5005.7302,N,00530.0000,W,1,09,1.0,3.1,M,51.0,M,,*68
    $GPRMC,120020.00,V,,,,,,,,,,N*7C
    $GNGGA,120100.00,5005.6762,N,00530.0000,W,1,09,1.0,3.1,M,51.0,M,,*6F
    $GPRMC,120020.00,V,,,,,,,,,,N*7C
    $GNGGA,120110.00,5005.6223,N,00530.0000,W,1,09,1.0,3.1,M,51.0,M,,*6E
    $GPRMC,120020.00,V,,,,,,,,,,N*7C
    $GNGGA,120120.00,5005.5683,N,00530.0000,W,1,09,1.0,3.1,M,51.0,M,,*60
    $GPRMC,120020.00,V,,,,,,,,,,N*7C
    $GNGGA,120130.00,5005.5144,N,00530.0000,W,1,09,1.0,3.1,M,51.0,M,,*6D
    $GPRMC,120020.00,V,,,,,,,,,,N*7C
    $GNGGA,120140.00,,,,,0,00,,,M,,M,,*50
    $GPRMC,120020.00,V,,,,,,,,,,N*7C
    $GNGGA,120150.00,,,,,0,00,,,M,,M,,*51
    $GPRMC,120020.00,V,,,,,,,,,,N*7C
    $GNGGA,120200.00,5005.6762,N,00530.0000,W,1,09,1.0,3.1,M,51.0,M,,*6C
    $GPRMC,120020.00,V,,,,,,,,,,N*7C
    $GNGGA,120210.00,5005.8381,N,00530.0000,W,1,09,1.0,3.1,M,51.0,M,,*6A
    $GPRMC,120020.00,V,,,,,,,,,,N*7C
    $GNGGA,120220.00,5006.0000,N,00530.0000,W,1,09,1.0,3.1,M,51.0,M,,*68
    $GPRMC,120020.00,V,,,,,,,,,,N*7C
    $GNGGA,120230.00,5006.0000,N,00530.0000,W,1,09,1.0,3.1,M,51.0,M,,*69
    """

  expect timeline_of(log) == """
    2027-01-07
      12:00:00  First position, in the Boathouse at 50°06.000'N 005°30.000'W. [line 1]
      12:00:10  Launched from the Boathouse. [lines 1, 3]
      12:00:20  Using the backup receiver: the main has no fix. [lines 5, 6]
      12:01:30  GAP of 30 s, until 12:02:00: no receiver had a fix. [lines 20-26]
      12:02:20  Returned to the Boathouse. [lines 28, 30]
      12:02:20  Trip: 2 min 10 s, 0.76 nm, plus an unknown distance in 1 gap. [lines 3-30]
      12:02:30  Last position, in the Boathouse at 50°06.000'N 005°30.000'W. [line 32]

    """
}

test "nor does a stuck backup, if the main sends no date" with scenarios {
  log = """
    $GPGGA,120000.00,5006.0000,N,00530.0000,W,1,09,1.0,3.1,M,51.0,M,,*76
    $GNGGA,120000.00,5006.0000,N,00530.0000,W,1,09,1.0,3.1,M,51.0,M,,*68
    $GPGGA,120010.00,5005.9460,N,00530.0000,W,1,09,1.0,3.1,M,51.0,M,,*7F
    $GNGGA,120010.00,5005.9460,N,00530.0000,W,1,09,1.0,3.1,M,51.0,M,,*61
    $GPGGA,120020.00,5005.8921,N,00530.0000,W,1,09,1.0,3.1,M,51.0,M,,*75
    $GNGGA,120020.00,,,,,0,00,,,M,,M,,*57
    $GPGGA,120030.00,5005.8381,N,00530.0000,W,1,09,1.0,3.1,M,51.0,M,,*74
    $GNGGA,120020.00,,,,,0,00,,,M,,M,,*57
    $GPGGA,120040.00,5005.7842,N,00530.0000,W,1,09,1.0,3.1,M,51.0,M,,*78
    $GNGGA,120020.00,,,,,0,00,,,M,,M,,*57
    $GPGGA,120050.00,5005.7302,N,00530.0000,W,1,09,1.0,3.1,M,51.0,M,,*76
    $GNGGA,120020.00,,,,,0,00,,,M,,M,,*57
    $GPGGA,120100.00,5005.6762,N,00530.0000,W,1,09,1.0,3.1,M,51.0,M,,*71
    $GNGGA,120020.00,,,,,0,00,,,M,,M,,*57
    $GPGGA,120110.00,5005.6223,N,00530.0000,W,1,09,1.0,3.1,M,51.0,M,,*70
    $GNGGA,120020.00,,,,,0,00,,,M,,M,,*57
    $GPGGA,120120.00,5005.5683,N,00530.0000,W,1,09,1.0,3.1,M,51.0,M,,*7E
    $GNGGA,120020.00,,,,,0,00,,,M,,M,,*57
    $GPGGA,120130.00,5005.5144,N,00530.0000,W,1,09,1.0,3.1,M,51.0,M,,*73
    $GNGGA,120020.00,,,,,0,00,,,M,,M,,*57
    $GPGGA,120140.00,,,,,0,00,,,M,,M,,*4E
    $GNGGA,120020.00,,,,,0,00,,,M,,M,,*57
    $GPGGA,120150.00,,,,,0,00,,,M,,M,,*4F
    $GNGGA,120020.00,,,,,0,00,,,M,,M,,*57
    $GPGGA,120200.00,5005.6762,N,00530.0000,W,1,09,1.0,3.1,M,51.0,M,,*72
    $GNGGA,120020.00,,,,,0,00,,,M,,M,,*57
    $GPGGA,120210.00,5005.8381,N,00530.0000,W,1,09,1.0,3.1,M,51.0,M,,*74
    $GNGGA,120020.00,,,,,0,00,,,M,,M,,*57
    $GPGGA,120220.00,5006.0000,N,00530.0000,W,1,09,1.0,3.1,M,51.0,M,,*76
    $GNGGA,120020.00,,,,,0,00,,,M,,M,,*57
    $GPGGA,120230.00,5006.0000,N,00530.0000,W,1,09,1.0,3.1,M,51.0,M,,*77
    $GNGGA,120020.00,,,,,0,00,,,M,,M,,*57
    """

  expect timeline_of(log, options: "--date 2027-01-07") == """
    2027-01-07 (dated by --date)
      12:00:00  First position, in the Boathouse at 50°06.000'N 005°30.000'W. [line 1]
      12:00:10  Launched from the Boathouse. [lines 1, 3]
      12:01:30  GAP of 30 s, until 12:02:00: no receiver had a fix. [lines 19-25]
      12:02:20  Returned to the Boathouse. [lines 27, 29]
      12:02:20  Trip: 2 min 10 s, 0.76 nm, plus an unknown distance in 1 gap. [lines 3-29]
      12:02:30  Last position, in the Boathouse at 50°06.000'N 005°30.000'W. [line 31]

    """
}

test "nor does a stuck main, if the backup goes silent" with scenarios {
  log = """
    $GPRMC,120000.00,A,5006.0000,N,00530.0000,W,19.4,180.0,070127,,,A*7C
    $GNGGA,120000.00,5006.0000,N,00530.0000,W,1,09,1.0,3.1,M,51.0,M,,*68
    $GPRMC,120010.00,A,5005.9460,N,00530.0000,W,19.4,180.0,070127,,,A*75
    $GNGGA,120010.00,5005.9460,N,00530.0000,W,1,09,1.0,3.1,M,51.0,M,,*61
    $GPRMC,120020.00,V,,,,,,,,,,N*7C
    $GNGGA,120020.00,5005.8921,N,00530.0000,W,1,09,1.0,3.1,M,51.0,M,,*6B
    $GPRMC,120020.00,V,,,,,,,,,,N*7C
    $GNGGA,120030.00,5005.8381,N,00530.0000,W,1,09,1.0,3.1,M,51.0,M,,*6A
    $GPRMC,120020.00,V,,,,,,,,,,N*7C
    $GNGGA,120040.00,5005.7842,N,00530.0000,W,1,09,1.0,3.1,M,51.0,M,,*66
    $GPRMC,120020.00,V,,,,,,,,,,N*7C
    $GNGGA,120050.00,5005.7302,N,00530.0000,W,1,09,1.0,3.1,M,51.0,M,,*68
    $GPRMC,120020.00,V,,,,,,,,,,N*7C
    $GNGGA,120100.00,5005.6762,N,00530.0000,W,1,09,1.0,3.1,M,51.0,M,,*6F
    $GPRMC,120020.00,V,,,,,,,,,,N*7C
    $GNGGA,120110.00,5005.6223,N,00530.0000,W,1,09,1.0,3.1,M,51.0,M,,*6E
    $GPRMC,120020.00,V,,,,,,,,,,N*7C
    $GNGGA,120120.00,5005.5683,N,00530.0000,W,1,09,1.0,3.1,M,51.0,M,,*60
    $GPRMC,120020.00,V,,,,,,,,,,N*7C
    $GNGGA,120130.00,5005.5144,N,00530.0000,W,1,09,1.0,3.1,M,51.0,M,,*6D
    $GPRMC,120020.00,V,,,,,,,,,,N*7C
    $GPRMC,120020.00,V,,,,,,,,,,N*7C
    $GPRMC,120020.00,V,,,,,,,,,,N*7C
    $GNGGA,120200.00,5005.6762,N,00530.0000,W,1,09,1.0,3.1,M,51.0,M,,*6C
    $GPRMC,120020.00,V,,,,,,,,,,N*7C
    $GNGGA,120210.00,5005.8381,N,00530.0000,W,1,09,1.0,3.1,M,51.0,M,,*6A
    $GPRMC,120020.00,V,,,,,,,,,,N*7C
    $GNGGA,120220.00,5006.0000,N,00530.0000,W,1,09,1.0,3.1,M,51.0,M,,*68
    $GPRMC,120020.00,V,,,,,,,,,,N*7C
    $GNGGA,120230.00,5006.0000,N,00530.0000,W,1,09,1.0,3.1,M,51.0,M,,*69
    """

  expect timeline_of(log) == """
    2027-01-07
      12:00:00  First position, in the Boathouse at 50°06.000'N 005°30.000'W. [line 1]
      12:00:10  Launched from the Boathouse. [lines 1, 3]
      12:00:20  Using the backup receiver: the main has no fix. [lines 5, 6]
      12:01:30  GAP of 30 s, until 12:02:00: no usable position was recorded. [lines 20-24]

    2027-01-07 (date assumed: this part of the log has none)
      12:02:20  Returned to the Boathouse. [lines 26, 28]
      12:02:20  Trip: 2 min 10 s, 0.76 nm, plus an unknown distance in 1 gap. [lines 3-28]
      12:02:30  Last position, in the Boathouse at 50°06.000'N 005°30.000'W. [line 30]

    """
}

test "nor does a stuck main, if the backup sticks too" with scenarios {
  log = """
    $GPRMC,120000.00,A,5006.0000,N,00530.0000,W,19.4,180.0,070127,,,A*7C
    $GNGGA,120000.00,5006.0000,N,00530.0000,W,1,09,1.0,3.1,M,51.0,M,,*68
    $GPRMC,120010.00,A,5005.9460,N,00530.0000,W,19.4,180.0,070127,,,A*75
    $GNGGA,120010.00,5005.9460,N,00530.0000,W,1,09,1.0,3.1,M,51.0,M,,*61
    $GPRMC,120020.00,V,,,,,,,,,,N*7C
    $GNGGA,120020.00,5005.8921,N,00530.0000,W,1,09,1.0,3.1,M,51.0,M,,*6B
    $GPRMC,120020.00,V,,,,,,,,,,N*7C
    $GNGGA,120030.00,5005.8381,N,00530.0000,W,1,09,1.0,3.1,M,51.0,M,,*6A
    $GPRMC,120020.00,V,,,,,,,,,,N*7C
    $GNGGA,120040.00,5005.7842,N,00530.0000,W,1,09,1.0,3.1,M,51.0,M,,*66
    $GPRMC,120020.00,V,,,,,,,,,,N*7C
    $GNGGA,120050.00,5005.7302,N,00530.0000,W,1,09,1.0,3.1,M,51.0,M,,*68
    $GPRMC,120020.00,V,,,,,,,,,,N*7C
    $GNGGA,120100.00,5005.6762,N,00530.0000,W,1,09,1.0,3.1,M,51.0,M,,*6F
    $GPRMC,120020.00,V,,,,,,,,,,N*7C
    $GNGGA,120110.00,5005.6223,N,00530.0000,W,1,09,1.0,3.1,M,51.0,M,,*6E
    $GPRMC,120020.00,V,,,,,,,,,,N*7C
    $GNGGA,120120.00,5005.5683,N,00530.0000,W,1,09,1.0,3.1,M,51.0,M,,*60
    $GPRMC,120020.00,V,,,,,,,,,,N*7C
    $GNGGA,120130.00,5005.5144,N,00530.0000,W,1,09,1.0,3.1,M,51.0,M,,*6D
    $GPRMC,120020.00,V,,,,,,,,,,N*7C
    $GNGGA,120140.00,,,,,0,00,,,M,,M,,*50
    $GPRMC,120020.00,V,,,,,,,,,,N*7C
    $GNGGA,120140.00,,,,,0,00,,,M,,M,,*50
    $GPRMC,120020.00,V,,,,,,,,,,N*7C
    $GNGGA,120200.00,5005.6762,N,00530.0000,W,1,09,1.0,3.1,M,51.0,M,,*6C
    $GPRMC,120020.00,V,,,,,,,,,,N*7C
    $GNGGA,120210.00,5005.8381,N,00530.0000,W,1,09,1.0,3.1,M,51.0,M,,*6A
    $GPRMC,120020.00,V,,,,,,,,,,N*7C
    $GNGGA,120220.00,5006.0000,N,00530.0000,W,1,09,1.0,3.1,M,51.0,M,,*68
    $GPRMC,120020.00,V,,,,,,,,,,N*7C
    $GNGGA,120230.00,5006.0000,N,00530.0000,W,1,09,1.0,3.1,M,51.0,M,,*69
    """

  expect timeline_of(log) == """
    2027-01-07
      12:00:00  First position, in the Boathouse at 50°06.000'N 005°30.000'W. [line 1]
      12:00:10  Launched from the Boathouse. [lines 1, 3]
      12:00:20  Using the backup receiver: the main has no fix. [lines 5, 6]
      12:01:30  GAP of 30 s, until 12:02:00: no receiver had a fix. [lines 20-26]

    2027-01-07 (date assumed: this part of the log has none)
      12:02:20  Returned to the Boathouse. [lines 28, 30]
      12:02:20  Trip: 2 min 10 s, 0.76 nm, plus an unknown distance in 1 gap. [lines 3-30]
      12:02:30  Last position, in the Boathouse at 50°06.000'N 005°30.000'W. [line 32]

    """
}

test "a dead backup that says midnight doesn't move a callout that crosses it" with scenarios {
  log = """
    $GPGGA,235930.00,5006.0000,N,00530.0000,W,1,09,1.0,3.1,M,51.0,M,,*7B
    $GNGGA,000000.00,,,,,0,00,,,M,,M,,*56
    $GPGGA,235940.00,5005.9460,N,00530.0000,W,1,09,1.0,3.1,M,51.0,M,,*74
    $GNGGA,000000.00,,,,,0,00,,,M,,M,,*56
    $GPGGA,235950.00,5005.8921,N,00530.0000,W,1,09,1.0,3.1,M,51.0,M,,*7C
    $GNGGA,000000.00,,,,,0,00,,,M,,M,,*56
    $GPGGA,000000.00,5005.8381,N,00530.0000,W,1,09,1.0,3.1,M,51.0,M,,*74
    $GNGGA,000000.00,,,,,0,00,,,M,,M,,*56
    $GPGGA,000010.00,5005.7842,N,00530.0000,W,1,09,1.0,3.1,M,51.0,M,,*7E
    $GNGGA,000000.00,,,,,0,00,,,M,,M,,*56
    $GPGGA,000020.00,5005.7302,N,00530.0000,W,1,09,1.0,3.1,M,51.0,M,,*72
    $GNGGA,000000.00,,,,,0,00,,,M,,M,,*56
    $GPGGA,000030.00,5005.6762,N,00530.0000,W,1,09,1.0,3.1,M,51.0,M,,*70
    $GNGGA,000000.00,,,,,0,00,,,M,,M,,*56
    $GPGGA,000040.00,5005.6223,N,00530.0000,W,1,09,1.0,3.1,M,51.0,M,,*77
    $GNGGA,000000.00,,,,,0,00,,,M,,M,,*56
    $GPGGA,000050.00,5005.5683,N,00530.0000,W,1,09,1.0,3.1,M,51.0,M,,*7B
    $GNGGA,000000.00,,,,,0,00,,,M,,M,,*56
    $GPGGA,000100.00,5005.5144,N,00530.0000,W,1,09,1.0,3.1,M,51.0,M,,*73
    $GNGGA,000000.00,,,,,0,00,,,M,,M,,*56
    $GPGGA,000110.00,,,,,0,00,,,M,,M,,*48
    $GNGGA,000000.00,,,,,0,00,,,M,,M,,*56
    $GPGGA,000120.00,,,,,0,00,,,M,,M,,*4B
    $GNGGA,000000.00,,,,,0,00,,,M,,M,,*56
    $GPGGA,000130.00,5005.6762,N,00530.0000,W,1,09,1.0,3.1,M,51.0,M,,*71
    $GNGGA,000000.00,,,,,0,00,,,M,,M,,*56
    $GPGGA,000140.00,5005.8381,N,00530.0000,W,1,09,1.0,3.1,M,51.0,M,,*71
    $GNGGA,000000.00,,,,,0,00,,,M,,M,,*56
    $GPGGA,000150.00,5006.0000,N,00530.0000,W,1,09,1.0,3.1,M,51.0,M,,*71
    $GNGGA,000000.00,,,,,0,00,,,M,,M,,*56
    $GPGGA,000200.00,5006.0000,N,00530.0000,W,1,09,1.0,3.1,M,51.0,M,,*77
    $GNGGA,000000.00,,,,,0,00,,,M,,M,,*56
    """

  expect timeline_of(log, options: "--date 2027-01-07") == """
    2027-01-07 (dated by --date)
      23:59:30  First position, in the Boathouse at 50°06.000'N 005°30.000'W. [line 1]
      23:59:40  Launched from the Boathouse. [lines 1, 3]

    2027-01-08 (dated by --date)
      00:01:00  GAP of 30 s, until 00:01:30: no receiver had a fix. [lines 19-25]
      00:01:50  Returned to the Boathouse. [lines 27, 29]
      00:01:50  Trip: 2 min 10 s, 0.76 nm, plus an unknown distance in 1 gap. [lines 3-29]
      00:02:00  Last position, in the Boathouse at 50°06.000'N 005°30.000'W. [line 31]

    """
}

test "a stuck backup doesn't hide a day in which the main has no fix" with scenarios {
  log = """
    $GPGGA,120000.00,5006.0000,N,00530.0000,W,1,09,1.0,3.1,M,51.0,M,,*76
    $GNGGA,120000.00,5006.0000,N,00530.0000,W,1,09,1.0,3.1,M,51.0,M,,*68
    $GPGGA,123000.00,5003.5017,N,00530.0000,W,1,09,1.0,3.1,M,51.0,M,,*73
    $GNGGA,123000.00,,,,,0,00,,,M,,M,,*56
    $GPGGA,130000.00,5006.0000,N,00530.0000,W,1,09,1.0,3.1,M,51.0,M,,*77
    $GPRMC,140000.00,V,,,,,,,,,,N*78
    $GNGGA,123000.00,,,,,0,00,,,M,,M,,*56
    $GPGGA,140000.00,,,,,0,00,,,M,,M,,*4D
    $GPRMC,150000.00,V,,,,,,,,,,N*79
    $GNGGA,123000.00,,,,,0,00,,,M,,M,,*56
    $GPGGA,150000.00,,,,,0,00,,,M,,M,,*4C
    $GPRMC,160000.00,V,,,,,,,,,,N*7A
    $GNGGA,123000.00,,,,,0,00,,,M,,M,,*56
    $GPGGA,160000.00,,,,,0,00,,,M,,M,,*4F
    $GPRMC,170000.00,V,,,,,,,,,,N*7B
    $GNGGA,123000.00,,,,,0,00,,,M,,M,,*56
    $GPGGA,170000.00,,,,,0,00,,,M,,M,,*4E
    $GPRMC,180000.00,V,,,,,,,,,,N*74
    $GNGGA,123000.00,,,,,0,00,,,M,,M,,*56
    $GPGGA,180000.00,,,,,0,00,,,M,,M,,*41
    $GPRMC,190000.00,V,,,,,,,,,,N*75
    $GNGGA,123000.00,,,,,0,00,,,M,,M,,*56
    $GPGGA,190000.00,,,,,0,00,,,M,,M,,*40
    $GPRMC,200000.00,V,,,,,,,,,,N*7F
    $GNGGA,123000.00,,,,,0,00,,,M,,M,,*56
    $GPGGA,200000.00,,,,,0,00,,,M,,M,,*4A
    $GPRMC,210000.00,V,,,,,,,,,,N*7E
    $GNGGA,123000.00,,,,,0,00,,,M,,M,,*56
    $GPGGA,210000.00,,,,,0,00,,,M,,M,,*4B
    $GPRMC,220000.00,V,,,,,,,,,,N*7D
    $GNGGA,123000.00,,,,,0,00,,,M,,M,,*56
    $GPGGA,220000.00,,,,,0,00,,,M,,M,,*48
    $GPRMC,230000.00,V,,,,,,,,,,N*7C
    $GNGGA,123000.00,,,,,0,00,,,M,,M,,*56
    $GPGGA,230000.00,,,,,0,00,,,M,,M,,*49
    $GPRMC,000000.00,V,,,,,,,,,,N*7D
    $GNGGA,123000.00,,,,,0,00,,,M,,M,,*56
    $GPGGA,000000.00,,,,,0,00,,,M,,M,,*48
    $GPRMC,010000.00,V,,,,,,,,,,N*7C
    $GNGGA,123000.00,,,,,0,00,,,M,,M,,*56
    $GPGGA,010000.00,,,,,0,00,,,M,,M,,*49
    $GPRMC,020000.00,V,,,,,,,,,,N*7F
    $GNGGA,123000.00,,,,,0,00,,,M,,M,,*56
    $GPGGA,020000.00,,,,,0,00,,,M,,M,,*4A
    $GPRMC,030000.00,V,,,,,,,,,,N*7E
    $GNGGA,123000.00,,,,,0,00,,,M,,M,,*56
    $GPGGA,030000.00,,,,,0,00,,,M,,M,,*4B
    $GPRMC,040000.00,V,,,,,,,,,,N*79
    $GNGGA,123000.00,,,,,0,00,,,M,,M,,*56
    $GPGGA,040000.00,,,,,0,00,,,M,,M,,*4C
    $GPRMC,050000.00,V,,,,,,,,,,N*78
    $GNGGA,123000.00,,,,,0,00,,,M,,M,,*56
    $GPGGA,050000.00,,,,,0,00,,,M,,M,,*4D
    $GPRMC,060000.00,V,,,,,,,,,,N*7B
    $GNGGA,123000.00,,,,,0,00,,,M,,M,,*56
    $GPGGA,060000.00,,,,,0,00,,,M,,M,,*4E
    $GPRMC,070000.00,V,,,,,,,,,,N*7A
    $GNGGA,123000.00,,,,,0,00,,,M,,M,,*56
    $GPGGA,070000.00,,,,,0,00,,,M,,M,,*4F
    $GPRMC,080000.00,V,,,,,,,,,,N*75
    $GNGGA,123000.00,,,,,0,00,,,M,,M,,*56
    $GPGGA,080000.00,,,,,0,00,,,M,,M,,*40
    $GPRMC,090000.00,V,,,,,,,,,,N*74
    $GNGGA,123000.00,,,,,0,00,,,M,,M,,*56
    $GPGGA,090000.00,,,,,0,00,,,M,,M,,*41
    $GPRMC,100000.00,V,,,,,,,,,,N*7C
    $GNGGA,123000.00,,,,,0,00,,,M,,M,,*56
    $GPGGA,100000.00,,,,,0,00,,,M,,M,,*49
    $GPRMC,110000.00,V,,,,,,,,,,N*7D
    $GNGGA,123000.00,,,,,0,00,,,M,,M,,*56
    $GPGGA,110000.00,,,,,0,00,,,M,,M,,*48
    $GPRMC,120000.00,V,,,,,,,,,,N*7E
    $GNGGA,123000.00,,,,,0,00,,,M,,M,,*56
    $GPGGA,120000.00,,,,,0,00,,,M,,M,,*4B
    $GPRMC,130000.00,V,,,,,,,,,,N*7F
    $GNGGA,123000.00,,,,,0,00,,,M,,M,,*56
    $GPGGA,130000.00,,,,,0,00,,,M,,M,,*4A
    $GPGGA,140000.00,5006.0000,N,00530.0000,W,1,09,1.0,3.1,M,51.0,M,,*70
    $GPGGA,150000.00,5001.0034,N,00530.0000,W,1,09,1.0,3.1,M,51.0,M,,*71
    $GPGGA,160000.00,5006.0000,N,00530.0000,W,1,09,1.0,3.1,M,51.0,M,,*72
    """

  station = station_with([boathouse], gap_seconds: 3600)
  expect timeline_of(log, station, "--date 2027-01-07") == """
    2027-01-07 (dated by --date)
      12:00:00  First position, in the Boathouse at 50°06.000'N 005°30.000'W. [line 1]
      12:30:00  Launched from the Boathouse. [lines 1, 3]
      13:00:00  Returned to the Boathouse. [lines 3, 5]
      13:00:00  Trip: 30 min, 2.50 nm. [lines 3-5]
      13:00:00  GAP of 25 h, until 14:00:00 on 2027-01-08: no receiver had a fix. [lines 5-78]

    2027-01-08 (dated by --date)
      15:00:00  Launched from the Boathouse. [lines 78, 79]
      16:00:00  Returned to the Boathouse. [lines 79, 80]
      16:00:00  Trip: 1 h, 5.00 nm. [lines 79-80]
      16:00:00  Last position, in the Boathouse at 50°06.000'N 005°30.000'W. [line 80]

    """
}

test "a stuck main doesn't cost the backup's rows their headings and depths" with scenarios {
  log = """
    $GPRMC,120000.00,A,5006.0000,N,00530.0000,W,19.4,180.0,070127,,,A*7C
    $GNGGA,120000.00,5006.0000,N,00530.0000,W,1,09,1.0,3.1,M,51.0,M,,*68
    $HEHDT,180.0,T*26
    $SDDPT,2.0,0.9*5C
    $GPRMC,120010.00,A,5005.9460,N,00530.0000,W,19.4,180.0,070127,,,A*75
    $GNGGA,120010.00,5005.9460,N,00530.0000,W,1,09,1.0,3.1,M,51.0,M,,*61
    $HEHDT,190.0,T*27
    $SDDPT,12.0,0.9*6D
    $GPRMC,120020.00,V,,,,,,,,,,N*7C
    $GNGGA,120020.00,5005.8921,N,00530.0000,W,1,09,1.0,3.1,M,51.0,M,,*6B
    $HEHDT,200.0,T*2D
    $SDDPT,22.0,0.9*6E
    $GPRMC,120020.00,V,,,,,,,,,,N*7C
    $GNGGA,120030.00,5005.8381,N,00530.0000,W,1,09,1.0,3.1,M,51.0,M,,*6A
    $HEHDT,210.0,T*2C
    $SDDPT,32.0,0.9*6F
    $GPRMC,120020.00,V,,,,,,,,,,N*7C
    $GNGGA,120040.00,5005.7842,N,00530.0000,W,1,09,1.0,3.1,M,51.0,M,,*66
    $HEHDT,220.0,T*2F
    $SDDPT,42.0,0.9*68
    $GPRMC,120020.00,V,,,,,,,,,,N*7C
    $GNGGA,120050.00,5005.7302,N,00530.0000,W,1,09,1.0,3.1,M,51.0,M,,*68
    $HEHDT,230.0,T*2E
    $SDDPT,52.0,0.9*69
    """

  expect timeline_of(log) == """
    2027-01-07
      12:00:00  First position, in the Boathouse at 50°06.000'N 005°30.000'W. [line 1]
      12:00:10  Launched from the Boathouse. [lines 1, 5]
      12:00:20  Using the backup receiver: the main has no fix. [lines 9, 10]
      12:00:50  Trip, as far as it was recorded: 40 s, 0.22 nm. [lines 5-22]
      12:00:50  Last position, at 50°05.730'N 005°30.000'W. The return is not on record. [line 22]

    """

  expect cells_of(log, ["time", "heading_deg", "depth_m", "heading_line", "depth_line"]) == [
    "12:00:00,180.0,2.0,3,4",
    "12:00:10,190.0,12.0,7,8",
    "12:00:20,200.0,22.0,11,12",
    "12:00:30,210.0,32.0,15,16",
    "12:00:40,220.0,42.0,19,20",
    "12:00:50,230.0,52.0,23,24",
  ]
}
