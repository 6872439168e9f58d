// The owner's logs that have more than one callout, with long gaps between them.
import server/scenarios
import ./owner_logs { timeline_of }

test "two callouts with no position at home between them are two trips" with scenarios {
  log = """
    $GPRMC,120000.00,A,5006.0000,N,00530.0000,W,19.4,180.0,100727,,,A*7C
    $GPRMC,120010.00,A,5005.9460,N,00530.0000,W,19.4,180.0,100727,,,A*75
    $GPRMC,120020.00,A,5005.8921,N,00530.0000,W,19.4,180.0,100727,,,A*7F
    $GPRMC,120030.00,A,5005.8381,N,00530.0000,W,19.4,180.0,100727,,,A*7E
    $GPRMC,140000.00,A,5005.8381,N,00530.0000,W,19.4,180.0,130727,,,A*78
    $GPRMC,140010.00,A,5005.8921,N,00530.0000,W,19.4,180.0,130727,,,A*79
    $GPRMC,140020.00,A,5005.9460,N,00530.0000,W,19.4,180.0,130727,,,A*73
    $GPRMC,140030.00,A,5006.0000,N,00530.0000,W,19.4,180.0,130727,,,A*7A
    """

  expect timeline_of(log) == """
    2027-07-10
      12:00:00  First position, in the Boathouse at 50°06.000'N 005°30.000'W. [line 1]
      12:00:10  Launched from the Boathouse. [lines 1, 2]
      12:00:30  Trip, as far as it was recorded: 20 s, 0.11 nm. [lines 2-4]
      12:00:30  GAP of 73 h 59 min 30 s, until 14:00:00 on 2027-07-13: no usable position was recorded. [lines 4-5]

    2027-07-13
      14:00:30  Returned to the Boathouse. [lines 7, 8]
      14:00:30  Trip, as far as it was recorded: 30 s, 0.16 nm. [lines 5-8]
      14:00:30  Last position, in the Boathouse at 50°06.000'N 005°30.000'W. [line 8]

    """
}

test "a long gap isn't part of a trip, even if the launch or the return fell in it" with scenarios {
  log = """
    $GPRMC,120000.00,A,5006.0000,N,00530.0000,W,19.4,180.0,100727,,,A*7C
    $GPRMC,120010.00,A,5005.9460,N,00530.0000,W,19.4,180.0,100727,,,A*75
    $GPRMC,120020.00,A,5005.8921,N,00530.0000,W,19.4,180.0,100727,,,A*7F
    $GPRMC,140000.00,A,5006.0000,N,00530.0000,W,0.0,180.0,130727,,,A*45
    $GPRMC,140010.00,A,5006.0000,N,00530.0000,W,0.0,180.0,130727,,,A*44
    $GPRMC,220000.00,A,5005.8921,N,00530.0000,W,19.4,180.0,130727,,,A*7D
    $GPRMC,220010.00,A,5005.9460,N,00530.0000,W,19.4,180.0,130727,,,A*75
    $GPRMC,220020.00,A,5006.0000,N,00530.0000,W,19.4,180.0,130727,,,A*7E
    """

  expect timeline_of(log) == """
    2027-07-10
      12:00:00  First position, in the Boathouse at 50°06.000'N 005°30.000'W. [line 1]
      12:00:10  Launched from the Boathouse. [lines 1, 2]
      12:00:20  Trip, as far as it was recorded: 10 s, 0.05 nm. [lines 2-3]
      12:00:20  GAP of 73 h 59 min 40 s, until 14:00:00 on 2027-07-13: no usable position was recorded. [lines 3-4]

    2027-07-13
      14:00:00  Returned to the Boathouse at some time in the gap since 12:00:20 on 2027-07-10. [lines 3, 4]
      14:00:10  GAP of 7 h 59 min 50 s, until 22:00:00: no usable position was recorded. [lines 5-6]
      22:00:00  Launched from the Boathouse at some time in the gap since 14:00:10. [lines 5, 6]
      22:00:20  Returned to the Boathouse. [lines 7, 8]
      22:00:20  Trip, as far as it was recorded: 20 s, 0.11 nm. [lines 6-8]
      22:00:20  Last position, in the Boathouse at 50°06.000'N 005°30.000'W. [line 8]

    """
}

test "a gap of six hours doesn't end a trip, and one of a second more does" with scenarios {
  log = """
    $GPRMC,120000.00,A,5006.0000,N,00530.0000,W,19.4,180.0,100727,,,A*7C
    $GPRMC,120010.00,A,5005.9460,N,00530.0000,W,19.4,180.0,100727,,,A*75
    $GPRMC,120020.00,A,5005.8921,N,00530.0000,W,19.4,180.0,100727,,,A*7F
    $GPRMC,180020.00,A,5005.8921,N,00530.0000,W,19.4,180.0,100727,,,A*75
    $GPRMC,180030.00,A,5005.8381,N,00530.0000,W,19.4,180.0,100727,,,A*74
    $GPRMC,000031.00,A,5005.9460,N,00530.0000,W,19.4,180.0,110727,,,A*74
    $GPRMC,000041.00,A,5006.0000,N,00530.0000,W,19.4,180.0,110727,,,A*7B
    """

  expect timeline_of(log) == """
    2027-07-10
      12:00:00  First position, in the Boathouse at 50°06.000'N 005°30.000'W. [line 1]
      12:00:10  Launched from the Boathouse. [lines 1, 2]
      12:00:20  GAP of 6 h, until 18:00:20: no usable position was recorded. [lines 3-4]
      18:00:30  Trip, as far as it was recorded: 6 h 20 s, 0.11 nm, plus an unknown distance in 1 gap. [lines 2-5]
      18:00:30  GAP of 6 h 1 s, until 00:00:31 on 2027-07-11: no usable position was recorded. [lines 5-6]

    2027-07-11
      00:00:41  Returned to the Boathouse. [lines 6, 7]
      00:00:41  Trip, as far as it was recorded: 10 s, 0.05 nm. [lines 6-7]
      00:00:41  Last position, in the Boathouse at 50°06.000'N 005°30.000'W. [line 7]

    """
}

test "a restart two days later, at the same time of day, is a break" with scenarios {
  log = """
    $GPRMC,120000.00,A,5005.4604,N,00530.0000,W,10.0,180.0,100727,,,A*74
    $GPRMC,120005.00,A,5005.4469,N,00530.0000,W,10.0,180.0,100727,,,A*78
    $GNRMC,120010.00,A,5005.3525,N,00530.0000,W,10.0,180.0,120727,,,A*6E
    $GPRMC,120015.00,A,5005.3390,N,00530.0000,W,10.0,180.0,120727,,,A*7D
    $GPRMC,120020.00,A,5005.3255,N,00530.0000,W,10.0,180.0,120727,,,A*73
    """

  expect timeline_of(log) == """
    2027-07-10
      12:00:00  First position, at 50°05.460'N 005°30.000'W. The launch is not on record. [line 1]
      12:00:05  Trip, as far as it was recorded: 5 s, 0.01 nm. [lines 1-2]
      12:00:05  GAP of 48 h 5 s, until 12:00:10 on 2027-07-12: no usable position was recorded. [lines 2-3]

    2027-07-12
      12:00:10  Using the backup receiver: nothing usable from the main. [lines 2, 3]
      12:00:15  Using the main receiver. [line 4]
      12:00:20  Trip, as far as it was recorded: 10 s, 0.03 nm. [lines 3-5]
      12:00:20  Last position, at 50°05.326'N 005°30.000'W. The return is not on record. [line 5]

    """
}

test "a change to the backup doesn't cite a loss of fix from the last callout" with scenarios {
  log = """
    $GPRMC,120000.00,A,5006.0000,N,00530.0000,W,0.0,180.0,100727,,,A*40
    $GPRMC,120001.00,V,,,,,,,100727,,,N*7C
    $GNRMC,140000.00,A,5006.0000,N,00530.0000,W,0.0,180.0,130727,,,A*5B
    $GPRMC,140010.00,A,5006.0000,N,00530.0000,W,0.0,180.0,130727,,,A*44
    $GPRMC,140011.00,V,,,,,,,130727,,,N*78
    $GPRMC,160000.00,V,,,,,,,160727,,,N*7F
    $GNRMC,160000.00,A,5006.0000,N,00530.0000,W,0.0,180.0,160727,,,A*5C
    """

  expect timeline_of(log) == """
    2027-07-10
      12:00:00  First position, in the Boathouse at 50°06.000'N 005°30.000'W. [line 1]
      12:00:00  GAP of 74 h, until 14:00:00 on 2027-07-13: no receiver had a fix. [lines 1-3]

    2027-07-13
      14:00:00  Using the backup receiver: nothing usable from the main. [lines 1, 3]
      14:00:10  Using the main receiver. [line 4]
      14:00:10  GAP of 73 h 59 min 50 s, until 16:00:00 on 2027-07-16: no receiver had a fix. [lines 4-7]

    2027-07-16
      16:00:00  Using the backup receiver: the main has no fix. [lines 6, 7]
      16:00:00  Last position, in the Boathouse at 50°06.000'N 005°30.000'W. [line 7]

    """
}

test "an undated fix that leads up to a later callout is assumed to be on its day" with scenarios {
  log = """
    $GPRMC,120000.00,A,5006.0000,N,00530.0000,W,0.0,180.0,070127,,,A*40
    $GNGGA,090000.00,5006.0000,N,00530.0000,W,1,09,1.0,3.1,M,51.0,M,,*62
    $GPRMC,090020.00,A,5006.0000,N,00530.0000,W,0.0,180.0,140127,,,A*4A
    """

  expect timeline_of(log) == """
    2027-01-07
      12:00:00  First position, in the Boathouse at 50°06.000'N 005°30.000'W. [line 1]
      12:00:00  GAP of 165 h, until 09:00:00 on 2027-01-14: no usable position was recorded. [lines 1-2]

    2027-01-14 (date assumed: this part of the log has none)
      09:00:00  Using the backup receiver: nothing usable from the main. [lines 1, 2]
      09:00:00  GAP of 20 s, until 09:00:20: no usable position was recorded. [lines 2-3]

    2027-01-14
      09:00:20  Using the main receiver. [line 3]
      09:00:20  Last position, in the Boathouse at 50°06.000'N 005°30.000'W. [line 3]

    """
}
