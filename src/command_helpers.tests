// Runs the real command on a simulated machine, and reads back the table that it saved.
import server/scenarios { read_file, write_file }
import ./main

pub const arguments = "log.nmea --station station.json --track track.csv"

// Plays the scene on a machine that has the two inputs that `arguments` names.
pub fn with_files(log: Str, station: Str, scene: fn()) {
  scenarios.run(main.main, autostart: false, () => {
    write_file("log.nmea", log)
    write_file("station.json", station)
    scene()
  })
}

// Each saved row's cells in these columns, joined by commas. "time" is just the time of day.
pub fn saved_cells(columns: [Str]) -> List<Text> {
  table = read_file("track.csv") else panic("no table was saved")
  rows = table.lines().map(row => row.split(',').list())
  rows[1..].map(row => columns.map(name => cell(rows[0], row, name)).join(","))
}

fn cell(header: [Str], row: [Str], name: Str) -> Text {
  if name == "time" { return cell(header, row, "time_utc")[11..19] }
  row[header.find(name) else panic("there's no such column")]
}
