// The station that the owner's logs were written for, and what the command gives for one of them.
import server/scenarios { CommandResult, run_command }
import /src/command_helpers { arguments, saved_cells, with_files }

pub const boathouse = `
  {"name": "the Boathouse", "home": true, "circle": {"centre": [50.1, -5.5], "radius_metres": 60}}
  `

pub const harbour = `
  {"name": "the Harbour",
   "polygon": [[50.101, -5.502], [50.101, -5.497], [50.097, -5.497], [50.097, -5.502]]}
  `

pub const bay = `{"name": "the Bay", "circle": {"centre": [50.093, -5.5], "radius_metres": 250}}`

pub fn station_with(areas: [Str], stop_seconds: Int = 60, gap_seconds: Int = 10) -> Text {
  """
    \{"name": "Test Station", "main": ["GP"], "backup": ["GN"], "areas": [{areas.join(", ")}],
     "stop_seconds": {stop_seconds}, "gap_seconds": {gap_seconds}}
    """
}

pub const plain_station = station_with([boathouse])

// The timeline, without its heading.
pub fn timeline_of(log: Str, station: Str = plain_station, options: Str = "") -> Text {
  printed_below("Draft timeline", log, station, options)
}

// The summary, without its heading.
pub fn summary_of(log: Str, station: Str, options: Str = "") -> Text {
  printed_below("Trip summary", log, station, "--summary {options}")
}

fn printed_below(title: Str, log: Str, station: Str, options: Str) -> Text {
  heading = """
    {title} for Test Station
    Times are UTC. The numbers in brackets are lines of the log.


    """

  var ran = CommandResult {}
  with_files(log, station, () => { ran = run_command("{arguments} {options}") })
  expect ran.exit_code == 0 and ran.stderr == ""
  ran.stdout.strip_prefix(heading) else panic("the heading is wrong")
}

// These columns of the log's full table.
pub fn cells_of(log: Str, columns: [Str]) -> List<Text> {
  var cells = List<Text>()
  with_files(log, plain_station, () => {
    expect run_command(arguments).exit_code == 0
    cells = saved_cells(columns)
  })

  cells
}
