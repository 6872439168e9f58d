// The owner's logs for which the command writes no record.
import server/scenarios { read_file, run_command }
import /src/command_helpers { arguments, with_files }
import ./owner_logs { plain_station }

test "--date is refused if the backup's date disagrees, and no table is saved" with scenarios {
  log = """
    $GPGGA,120000.00,5006.0000,N,00530.0000,W,1,09,1.0,3.1,M,51.0,M,,*76
    $GNRMC,120000.00,A,5006.0000,N,00530.0000,W,0.0,180.0,070127,,,A*5E
    """

  with_files(log, plain_station, () => {
    ran = run_command("{arguments} --date 2027-01-08")
    expect ran.exit_code == 1 and ran.stdout == "" and ran.stderr.contains("line 2")
    expect read_file("track.csv") is none
  })
}

test "--track is refused if it names the log, which is left as it was" with scenarios {
  log = "$GPRMC,120000.00,A,5006.0000,N,00530.0000,W,0.0,180.0,070127,,,A*40\n"
  with_files(log, plain_station, () => {
    ran = run_command("log.nmea --station station.json --track log.nmea")
    expect ran.exit_code == 2 and ran.stdout == "" and ran.stderr.contains("overwrite")
    expect read_file("log.nmea") == log
  })
}
