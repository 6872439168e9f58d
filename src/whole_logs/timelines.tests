// The owner's logs that show each kind of entry, and each reason that a line isn't used.
import server/scenarios
import ./owner_logs { bay, boathouse, harbour, station_with, timeline_of }

test "a whole trip has its launch, its crossings, its stop and its return" with scenarios {
  log = """
    $GPRMC,120000.00,A,5006.0000,N,00530.0000,W,0.0,180.0,070127,,,A*40
    $GPRMC,120010.00,A,5005.9460,N,00530.0000,W,19.4,180.0,070127,,,A*75
    $GPRMC,120020.00,A,5005.8381,N,00530.0000,W,19.4,180.0,070127,,,A*7F
    $GPRMC,120030.00,A,5005.7842,N,00530.0000,W,19.4,180.0,070127,,,A*75
    $GPRMC,120040.00,A,5005.6762,N,00530.0000,W,19.4,180.0,070127,,,A*7E
    $GPRMC,120050.00,A,5005.5953,N,00530.0000,W,0.0,180.0,070127,,,A*4C
    $GPRMC,120100.00,A,5005.5953,N,00530.0000,W,0.0,180.0,070127,,,A*48
    $GPRMC,120110.00,A,5005.5953,N,00530.0000,W,0.0,180.0,070127,,,A*49
    $GPRMC,120120.00,A,5005.6762,N,00530.0000,W,19.4,180.0,070127,,,A*79
    $GPRMC,120130.00,A,5005.7842,N,00530.0000,W,19.4,180.0,070127,,,A*74
    $GPRMC,120140.00,A,5005.8381,N,00530.0000,W,19.4,180.0,070127,,,A*78
    $GPRMC,120150.00,A,5005.9460,N,00530.0000,W,19.4,180.0,070127,,,A*70
    $GPRMC,120200.00,A,5006.0000,N,00530.0000,W,0.0,180.0,070127,,,A*42
    """

  expect timeline_of(log, station_with([boathouse, harbour, bay], stop_seconds: 20)) == """
    2027-01-07
      12:00:00  First position, in the Boathouse at 50°06.000'N 005°30.000'W. [line 1]
      12:00:10  Launched from the Boathouse. [lines 1, 2]
      12:00:30  Left the Harbour. [lines 3, 4]
      12:00:40  Entered the Bay. [lines 4, 5]
      12:00:50  Stopped for 20 s, in the Bay at 50°05.595'N 005°30.000'W. [lines 6-8]
      12:01:20  Under way again. [lines 8, 9]
      12:01:30  Left the Bay. [lines 9, 10]
      12:01:40  Entered the Harbour. [lines 10, 11]
      12:02:00  Returned to the Boathouse. [lines 12, 13]
      12:02:00  Trip: 1 min 50 s, 0.76 nm. [lines 2-13]
      12:02:00  Last position, in the Boathouse at 50°06.000'N 005°30.000'W. [line 13]

    """
}

test "tagged receivers south of the equator carry a trip through a leap second" with scenarios {
  log = """
    \\s:gps1*1C\\$GPGLL,3351.0000,S,15115.0000,E,235940,A,A*56
    \\s:gps1*1C\\$GPZDA,235940,31,12,2026,-11,00*6B
    \\s:gps1*1C\\$GPGLL,3351.0000,S,15115.1000,E,235950,A,A*56
    \\s:gps1*1C\\$GPGLL,3351.0000,S,15115.2000,E,235960,V,N*4E
    \\s:gps2*1F\\$GPGLL,3351.0000,S,15115.2000,E,235960,A,A*56
    \\s:gps1*1C\\$GPGLL,3351.0000,S,15115.3000,E,000009,A,A*55
    """

  station = `
    {"name": "Test Station", "main": ["gps1"], "backup": ["gps2"], "areas": [
      {"name": "the Pen", "home": true, "circle": {"centre": [-33.85, 151.25], "radius_metres": 60}}]}
    `

  expect timeline_of(log, station) == """
    2026-12-31
      23:59:40  First position, in the Pen at 33°51.000'S 151°15.000'E. [line 1]
      23:59:50  Launched from the Pen. [lines 1, 3]
      23:59:59  Using the backup receiver: the main has no fix. [lines 4, 5]

    2027-01-01
      00:00:09  Using the main receiver. [line 6]
      00:00:09  Trip, as far as it was recorded: 19 s, 0.17 nm. [lines 3-6]
      00:00:09  Last position, at 33°51.000'S 151°15.300'E. The return is not on record. [line 6]

    """
}

test "each line that isn't used is listed with its reason" with scenarios {
  log = """
    $SDDPT,3.0,0.9*5D
    $GPRMC,120000.00,A,5006.0000,N,00530.0000,W,0.0,180.0,070127,,,A*40
    $GPRMC,120001.00,A,5007.0000,N,00530.0000,W,0.0,180.0,070127,,,A*41
    $GPRMC,120002.00,A,5006.0000,N
    $GPGGA,120003.00,5066.0000,N,00530.0000,W,1,09,1.0,3.1,M,51.0,M,,*73
    $IIGGA,120004.00,5005.7302,N,00530.0000,W,1,09,1.0,3.1,M,51.0,M,,*60
    $GPGSV,1,1,00*79

    $GPRMC,120005.00,A,5006.0000,N,00530.0000,W,0.0,180.0,070127,,,A*45
    recorder test
    recorder test
    recorder test
    recorder test
    recorder test
    recorder test
    recorder test
    recorder test
    recorder test
    recorder test
    recorder test
    recorder test
    """

  expect timeline_of(log) == """
    2027-01-07
      12:00:00  First position, in the Boathouse at 50°06.000'N 005°30.000'W. [line 2]
      12:00:05  Last position, in the Boathouse at 50°06.000'N 005°30.000'W. [line 9]

    Not used
      1 line: bad checksum [line 3]
      1 line: no checksum [line 4]
      1 line: a field is missing or out of range [line 5]
      1 line: from "II", which isn't in the station's file [line 6]
      12 lines: not an NMEA sentence [lines 10, 11, 12, 13, 14, 15, 16, 17, 18, 19 and 2 more]
      1 line: the time isn't known [line 1]

    """
}

test "a wild position and an estimated one each leave a gap" with scenarios {
  log = """
    $GPRMC,120000.00,A,5005.4604,N,00530.0000,W,19.4,180.0,070127,,,A*79
    $GPRMC,120010.00,A,5005.4064,N,00530.0000,W,19.4,180.0,070127,,,A*78
    $GPRMC,120011.00,A,5003.3020,N,00530.0000,W,19.4,180.0,070127,,,A*78
    $GPRMC,120012.00,A,5005.3957,N,00530.0000,W,19.4,180.0,070127,,,A*74
    $GPRMC,120013.00,A,5005.3903,N,00530.0000,W,19.4,180.0,070127,,,E*70
    $GPRMC,120014.00,A,5005.3849,N,00530.0000,W,19.4,180.0,070127,,,A*7C
    $GPRMC,120021.00,A,5005.3471,N,00530.0000,W,19.4,180.0,070127,,,A*7D
    """

  expect timeline_of(log) == """
    2027-01-07
      12:00:00  First position, at 50°05.460'N 005°30.000'W. The launch is not on record. [line 1]
      12:00:10  GAP of 1 s, until 12:00:11: the position jumps further than a boat could go. [lines 2-3]
      12:00:11  GAP of 1 s, until 12:00:12: the position jumps further than a boat could go. [lines 3-4]
      12:00:12  GAP of 2 s, until 12:00:14: no receiver had a fix. [lines 4-6]
      12:00:21  Trip, as far as it was recorded: 21 s, 0.09 nm, plus an unknown distance in 3 gaps. [lines 1-7]
      12:00:21  Last position, at 50°05.347'N 005°30.000'W. The return is not on record. [line 7]

    """
}
