// The owner's logs in which the backup's clock is wrong, by seconds or by an hour.
import server/scenarios
import ./owner_logs { cells_of, timeline_of }

test "a backup that's two minutes slow doesn't invent a trip" with scenarios {
  log = """
    $GNGGA,115800.00,5006.0000,N,00530.0000,W,1,09,1.0,3.1,M,51.0,M,,*66
    $GPRMC,120000.00,A,5006.0000,N,00530.0000,W,19.4,180.0,100727,,,A*7C
    $GNGGA,115810.00,5005.9460,N,00530.0000,W,1,09,1.0,3.1,M,51.0,M,,*6F
    $GPRMC,120010.00,A,5005.9460,N,00530.0000,W,19.4,180.0,100727,,,A*75
    $GNGGA,115820.00,5005.8921,N,00530.0000,W,1,09,1.0,3.1,M,51.0,M,,*65
    $GPRMC,120020.00,A,5005.8921,N,00530.0000,W,19.4,180.0,100727,,,A*7F
    $GNGGA,115830.00,5005.9460,N,00530.0000,W,1,09,1.0,3.1,M,51.0,M,,*6D
    $GPRMC,120030.00,A,5005.9460,N,00530.0000,W,19.4,180.0,100727,,,A*77
    $GNGGA,115840.00,5006.0000,N,00530.0000,W,1,09,1.0,3.1,M,51.0,M,,*62
    $GPRMC,120040.00,A,5006.0000,N,00530.0000,W,19.4,180.0,100727,,,A*78
    $GNGGA,115850.00,5006.0000,N,00530.0000,W,1,09,1.0,3.1,M,51.0,M,,*63
    """

  expect timeline_of(log) == """
    2027-07-10
      12:00:00  First position, in the Boathouse at 50°06.000'N 005°30.000'W. [line 2]
      12:00:10  Launched from the Boathouse. [lines 2, 4]
      12:00:40  Returned to the Boathouse. [lines 8, 10]
      12:00:40  Trip: 30 s, 0.16 nm. [lines 4-10]
      12:00:40  Last position, in the Boathouse at 50°06.000'N 005°30.000'W. [line 10]

    Not used
      6 lines: the backup's clock disagrees with the main's [lines 1, 3, 5, 7, 9, 11]

    """
}

test "a backup on local time doesn't take over until its clock is put right" with scenarios {
  log = """
    $GPRMC,120000.00,A,5006.0000,N,00530.0000,W,19.4,180.0,100727,,,A*7C
    $GNRMC,130000.00,A,5006.0000,N,00530.0000,W,19.4,180.0,100727,,,A*63
    $GPRMC,120010.00,A,5005.9460,N,00530.0000,W,19.4,180.0,100727,,,A*75
    $GNRMC,130010.00,A,5005.9460,N,00530.0000,W,19.4,180.0,100727,,,A*6A
    $GPRMC,120020.00,A,5005.8921,N,00530.0000,W,19.4,180.0,100727,,,A*7F
    $GNRMC,130020.00,A,5005.8921,N,00530.0000,W,19.4,180.0,100727,,,A*60
    $GPRMC,120030.00,V,,,,,,,100727,,,N*7E
    $GNRMC,130030.00,A,5005.8381,N,00530.0000,W,19.4,180.0,100727,,,A*61
    $GPRMC,120040.00,V,,,,,,,100727,,,N*79
    $GNRMC,130040.00,A,5005.7842,N,00530.0000,W,19.4,180.0,100727,,,A*6D
    $GPRMC,120050.00,A,5005.7842,N,00530.0000,W,19.4,180.0,100727,,,A*73
    $GNRMC,120050.00,A,5005.7842,N,00530.0000,W,19.4,180.0,100727,,,A*6D
    $GPRMC,120100.00,A,5005.8381,N,00530.0000,W,19.4,180.0,100727,,,A*7C
    $GNRMC,120100.00,A,5005.8381,N,00530.0000,W,19.4,180.0,100727,,,A*62
    $GPRMC,120110.00,A,5005.8921,N,00530.0000,W,19.4,180.0,100727,,,A*7D
    $GNRMC,120110.00,A,5005.8921,N,00530.0000,W,19.4,180.0,100727,,,A*63
    $GPRMC,120120.00,V,,,,,,,100727,,,N*7E
    $GNRMC,120120.00,A,5005.9460,N,00530.0000,W,19.4,180.0,100727,,,A*69
    $GPRMC,120130.00,A,5006.0000,N,00530.0000,W,19.4,180.0,100727,,,A*7E
    $GNRMC,120130.00,A,5006.0000,N,00530.0000,W,19.4,180.0,100727,,,A*60
    """

  expect timeline_of(log) == """
    2027-07-10
      12:00:00  First position, in the Boathouse at 50°06.000'N 005°30.000'W. [line 1]
      12:00:10  Launched from the Boathouse. [lines 1, 3]
      12:00:20  GAP of 30 s, until 12:00:50: no receiver had a fix. [lines 5-11]
      12:01:20  Using the backup receiver: the main has no fix. [lines 17, 18]
      12:01:30  Using the main receiver. [line 19]
      12:01:30  Returned to the Boathouse. [lines 18, 19]
      12:01:30  Trip: 1 min 20 s, 0.27 nm, plus an unknown distance in 1 gap. [lines 3-19]
      12:01:30  Last position, in the Boathouse at 50°06.000'N 005°30.000'W. [line 19]

    Not used
      5 lines: the backup's clock disagrees with the main's [lines 2, 4, 6, 8, 10]

    """
}

test "the backup's clock may be 60 seconds out either way, and no more" with scenarios {
  log = """
    $GPRMC,120000.00,A,5006.0000,N,00530.0000,W,0.0,180.0,100727,,,A*40
    $GNRMC,120110.00,A,5006.0000,N,00530.0000,W,0.0,180.0,100727,,,A*5E
    $GPRMC,120010.00,A,5006.0000,N,00530.0000,W,0.0,180.0,100727,,,A*41
    $GNRMC,120121.00,A,5006.0000,N,00530.0000,W,0.0,180.0,100727,,,A*5C
    $GPRMC,120020.00,A,5006.0000,N,00530.0000,W,0.0,180.0,100727,,,A*42
    $GPRMC,120030.00,A,5006.0000,N,00530.0000,W,0.0,180.0,100727,,,A*43
    $GPRMC,120040.00,A,5006.0000,N,00530.0000,W,0.0,180.0,100727,,,A*44
    $GPRMC,120050.00,A,5006.0000,N,00530.0000,W,0.0,180.0,100727,,,A*45
    $GPRMC,120100.00,A,5006.0000,N,00530.0000,W,0.0,180.0,100727,,,A*41
    $GPRMC,120110.00,A,5006.0000,N,00530.0000,W,0.0,180.0,100727,,,A*40
    $GNRMC,120010.00,A,5006.0000,N,00530.0000,W,0.0,180.0,100727,,,A*5F
    $GPRMC,120120.00,A,5006.0000,N,00530.0000,W,0.0,180.0,100727,,,A*43
    $GNRMC,120019.00,A,5006.0000,N,00530.0000,W,0.0,180.0,100727,,,A*56
    $GPRMC,120130.00,A,5006.0000,N,00530.0000,W,0.0,180.0,100727,,,A*42
    """

  expect timeline_of(log) == """
    2027-07-10
      12:00:00  First position, in the Boathouse at 50°06.000'N 005°30.000'W. [line 1]
      12:01:30  Last position, in the Boathouse at 50°06.000'N 005°30.000'W. [line 14]

    Not used
      2 lines: the backup's clock disagrees with the main's [lines 4, 13]

    """
}

test "a backup that's 18 seconds ahead doesn't hide a gap" with scenarios {
  log = """
    $GPRMC,120000.00,A,5005.4604,N,00530.0000,W,19.4,180.0,070127,,,A*79
    $GNRMC,120018.00,A,5005.4604,N,00530.0000,W,19.4,180.0,070127,,,A*6E
    $GPRMC,120001.00,V,,,,,,,,,,N*7F
    $GNRMC,120019.00,V,,,,,,,,,,N*68
    $GPRMC,120002.00,A,5005.4496,N,00530.0000,W,19.4,180.0,070127,,,A*72
    $GNRMC,120020.00,A,5005.4496,N,00530.0000,W,19.4,180.0,070127,,,A*6C
    $GPRMC,120010.00,A,5005.4064,N,00530.0000,W,19.4,180.0,070127,,,A*78
    $GPRMC,120020.00,A,5005.3471,N,00530.0000,W,19.4,180.0,070127,,,A*7C
    """

  expect timeline_of(log) == """
    2027-01-07
      12:00:00  First position, at 50°05.460'N 005°30.000'W. The launch is not on record. [line 1]
      12:00:00  GAP of 2 s, until 12:00:02: no receiver had a fix. [lines 1-5]
      12:00:20  Trip, as far as it was recorded: 20 s, 0.10 nm, plus an unknown distance in 1 gap. [lines 1-8]
      12:00:20  Last position, at 50°05.347'N 005°30.000'W. The return is not on record. [line 8]

    """

  expect cells_of(log, ["time", "status", "leg_m", "gap_before"])[..3]
    == ["12:00:00,fix,,", "12:00:01,no_fix,,", "12:00:02,fix,,lost_fix"]
}

test "a change to a backup that's 30 seconds ahead cites the main's loss" with scenarios {
  log = """
    $GPRMC,120000.00,A,5006.0000,N,00530.0000,W,0.0,180.0,070127,,,A*40
    $GNRMC,120030.00,A,5006.0000,N,00530.0000,W,0.0,180.0,070127,,,A*5D
    $GPRMC,120010.00,A,5006.0000,N,00530.0000,W,0.0,180.0,070127,,,A*41
    $GNRMC,120040.00,A,5006.0000,N,00530.0000,W,0.0,180.0,070127,,,A*5A
    $GPRMC,120020.00,A,5006.0000,N,00530.0000,W,0.0,180.0,070127,,,A*42
    $GNRMC,120050.00,A,5006.0000,N,00530.0000,W,0.0,180.0,070127,,,A*5B
    $GPRMC,120030.00,V,,,,,,,,,,N*7D
    $GNRMC,120100.00,A,5006.0000,N,00530.0000,W,0.0,180.0,070127,,,A*5F
    $GPRMC,120040.00,A,5006.0000,N,00530.0000,W,0.0,180.0,070127,,,A*44
    $GPRMC,120050.00,A,5006.0000,N,00530.0000,W,0.0,180.0,070127,,,A*45
    $GPRMC,120100.00,A,5006.0000,N,00530.0000,W,0.0,180.0,070127,,,A*41
    """

  expect timeline_of(log) == """
    2027-01-07
      12:00:00  First position, in the Boathouse at 50°06.000'N 005°30.000'W. [line 1]
      12:00:30  Using the backup receiver: the main has no fix. [lines 2, 7]
      12:00:40  Using the main receiver. [line 9]
      12:01:00  Last position, in the Boathouse at 50°06.000'N 005°30.000'W. [line 11]

    """
}

test "a backup that's 18 seconds ahead and a week rollover behind doesn't invent a trip"
    with scenarios {
  log = """
    $GPRMC,120000.00,A,5006.0000,N,00530.0000,W,19.4,180.0,070127,,,A*7C
    $GNRMC,120018.00,A,5006.0000,N,00530.0000,W,19.4,180.0,240507,,,A*6C
    $GPRMC,120005.00,A,5006.0000,N,00530.0000,W,19.4,180.0,070127,,,A*79
    $GNRMC,120023.00,A,5006.0000,N,00530.0000,W,19.4,180.0,240507,,,A*64
    $GPRMC,120010.00,A,5005.9460,N,00530.0000,W,19.4,180.0,070127,,,A*75
    $GPRMC,120020.00,A,5005.8921,N,00530.0000,W,19.4,180.0,070127,,,A*7F
    $GPRMC,120030.00,A,5005.9460,N,00530.0000,W,19.4,180.0,070127,,,A*77
    $GPRMC,120040.00,A,5006.0000,N,00530.0000,W,19.4,180.0,070127,,,A*78
    """

  expect timeline_of(log) == """
    2027-01-07
      12:00:00  First position, in the Boathouse at 50°06.000'N 005°30.000'W. [line 1]
      12:00:10  Launched from the Boathouse. [lines 3, 5]
      12:00:40  Returned to the Boathouse. [lines 7, 8]
      12:00:40  Trip: 30 s, 0.16 nm. [lines 5-8]
      12:00:40  Last position, in the Boathouse at 50°06.000'N 005°30.000'W. [line 8]

    Not used
      The backup receiver's dates: they disagree with the main's [line 2]

    """
}

test "a backup that's 18 seconds ahead doesn't cost the main's rows their dates or headings"
    with scenarios {
  log = """
    $GPRMC,120000.00,A,5006.0000,N,00530.0000,W,0.0,180.0,070127,,,A*40
    $GNGGA,120018.00,5006.0000,N,00530.0000,W,1,09,1.0,3.1,M,51.0,M,,*61
    $HEHDT,178.0,T*21
    $SDDPT,2.5,0.9*59
    $GPRMC,120001.00,A,5006.0000,N,00530.0000,W,0.0,180.0,070127,,,A*41
    $GNGGA,120019.00,5006.0000,N,00530.0000,W,1,09,1.0,3.1,M,51.0,M,,*60
    $HEHDT,179.0,T*20
    $SDDPT,2.6,0.9*5A
    $GPRMC,120002.00,A,5006.0000,N,00530.0000,W,0.0,180.0,070127,,,A*42
    $GPRMC,120010.00,A,5006.0000,N,00530.0000,W,0.0,180.0,070127,,,A*41
    $GPRMC,120018.00,A,5005.9568,N,00530.0000,W,19.4,180.0,070127,,,A*74
    $GPRMC,120019.00,A,5005.9514,N,00530.0000,W,19.4,180.0,070127,,,A*7E
    $GPRMC,120029.00,A,5005.8921,N,00530.0000,W,19.4,180.0,070127,,,A*76
    """

  expect timeline_of(log) == """
    2027-01-07
      12:00:00  First position, in the Boathouse at 50°06.000'N 005°30.000'W. [line 1]
      12:00:18  Launched from the Boathouse. [lines 10, 11]
      12:00:29  Trip, as far as it was recorded: 11 s, 0.06 nm. [lines 11-13]
      12:00:29  Last position, at 50°05.892'N 005°30.000'W. The return is not on record. [line 13]

    """

  expect cells_of(log, ["time", "heading_line", "depth_line"])[..2]
    == ["12:00:00,3,4", "12:00:01,7,8"]
  expect cells_of(log, ["time", "date_from"]).all(row => row.contains("line "))
}

test "a backup that's 18 seconds ahead doesn't hide a loss with a blank time" with scenarios {
  log = """
    $GPRMC,120000.00,A,5005.4604,N,00530.0000,W,19.4,180.0,070127,,,A*79
    $GNGGA,120018.00,5005.4604,N,00530.0000,W,1,09,1.0,3.1,M,51.0,M,,*64
    $GPRMC,,V,,,,,,,,,,N*53
    $GNGGA,120019.00,5005.4550,N,00530.0000,W,1,09,1.0,3.1,M,51.0,M,,*67
    $GPRMC,120002.00,A,5005.4496,N,00530.0000,W,19.4,180.0,070127,,,A*72
    $GNGGA,120020.00,5005.4496,N,00530.0000,W,1,09,1.0,3.1,M,51.0,M,,*66
    $GPRMC,120010.00,A,5005.4064,N,00530.0000,W,19.4,180.0,070127,,,A*78
    $GPRMC,120020.00,A,5005.3471,N,00530.0000,W,19.4,180.0,070127,,,A*7C
    """

  expect timeline_of(log) == """
    2027-01-07
      12:00:00  First position, at 50°05.460'N 005°30.000'W. The launch is not on record. [line 1]
      12:00:00  GAP of 2 s, until 12:00:02: no receiver had a fix. [lines 1-5]
      12:00:20  Trip, as far as it was recorded: 20 s, 0.10 nm, plus an unknown distance in 1 gap. [lines 1-8]
      12:00:20  Last position, at 50°05.347'N 005°30.000'W. The return is not on record. [line 8]

    """
}
