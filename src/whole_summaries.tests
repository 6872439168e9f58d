// Short logs that the owner wrote out, each with the whole summary that the command should print.
import server/scenarios { CommandResult, run_command, write_file }
import ./main

const boathouse = `
  {"name": "the Boathouse", "home": true, "circle": {"centre": [50.1, -5.5], "radius_metres": 60}}
  `

const harbour = `
  {"name": "the Harbour",
   "polygon": [[50.101, -5.502], [50.101, -5.497], [50.097, -5.497], [50.097, -5.502]]}
  `

const bay = `{"name": "the Bay", "circle": {"centre": [50.093, -5.5], "radius_metres": 250}}`

const heading = """
  Trip summary for Test Station
  Times are UTC. The numbers in brackets are lines of the log.


  """

const arguments = "log.nmea --station station.json --track track.csv --summary"

fn station_with(areas: [Str], stop_seconds: Int = 60, gap_seconds: Int = 10) -> Text {
  """
    \{"name": "Test Station", "main": ["GP"], "backup": ["GN"], "areas": [{areas.join(", ")}],
     "stop_seconds": {stop_seconds}, "gap_seconds": {gap_seconds}}
    """
}

fn with_files(log: Str, station: Str, scene: fn()) {
  scenarios.run(main.main, autostart: false, () => {
    write_file("log.nmea", log)
    write_file("station.json", station)
    scene()
  })
}

// All that's printed below the heading.
fn summary_of(log: Str, station: Str, options: Str = "") -> Text {
  var ran = CommandResult {}
  with_files(log, station, () => { ran = run_command("{arguments} {options}") })
  expect ran.exit_code == 0 and ran.stderr == ""
  ran.stdout.strip_prefix(heading) else panic("the heading is wrong")
}

test "a boat that stays at home makes no trip" with scenarios {
  log = """
    $GPRMC,120000.00,A,5006.0000,N,00530.0000,W,0.0,180.0,100727,,,A*40
    $GPRMC,120010.00,A,5005.9973,N,00530.0000,W,0.0,180.0,100727,,,A*46
    $GPRMC,120020.00,A,5006.0000,N,00530.0000,W,0.0,180.0,100727,,,A*42
    $GPRMC,120030.00,A,5005.9973,N,00530.0000,W,0.0,180.0,100727,,,A*44
    """

  expect summary_of(log, station_with([boathouse, harbour, bay], 20)) == """
    No trip is on record.

    """
}
