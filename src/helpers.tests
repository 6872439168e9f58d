// Writes the lines of a log, for the other modules' tests.
import time
import ./calendar
import ./moments { Grouped }
import ./receivers
import ./recording { Recording }
import ./station { Receiver, Station }
import ./track { Row }

// `body`, a star and its checksum.
pub fn sealed(body: Str) -> Text {
  var sum: u8 = 0
  for byte in body.bytes { sum ^= byte }
  "{body}*{sum.hex(2).upper_ascii()}"
}

pub fn nmea(body: Str) -> Text { "${sealed(body)}" }

// The boat only sails due north, so a place is a number of metres north of the slip, at 50 N 5 W.
// Home reaches 100 m from the slip, the harbour 500 m, and the reef is from 900 m to 1,100 m.
pub const station_file = `
  {"name": "Test", "main": ["GP"], "backup": ["GN"], "areas": [
    {"name": "Slip", "home": true, "circle": {"centre": [50, -5], "radius_metres": 100}},
    {"name": "Harbour", "circle": {"centre": [50, -5], "radius_metres": 500}},
    {"name": "Reef", "circle": {"centre": [50.009, -5], "radius_metres": 100}}]}
  `

pub fn test_station() -> Station { station.read(station_file) }

// `settings` is one or more members of a JSON object.
pub fn station_file_with(settings: Str) -> Text {
  station_file.replace(`"areas"`, "{settings}, \"areas\"")
}

pub fn minutes_north(metres: Int) -> F64 { F64(metres) / 1853.251337 }

// It has enough places for each leg to come out right to the millimetre.
fn place(metres: Int) -> Text {
  "50{minutes_north(metres).to_fixed(9).pad_start(12, '0')},N,00500.000,W"
}

pub fn rmc(talker: Str, time: Str, date: Str = "070127", metres: Int = 0, knots: Int = 10) -> Text {
  nmea("{talker}RMC,{time},A,{place(metres)},{knots},0.0,{date},,,A")
}

pub fn gga(talker: Str, time: Str, metres: Int = 0) -> Text {
  nmea("{talker}GGA,{time},{place(metres)},1,08,0.9,5.4,M,,M,,")
}

// As on many receivers, it has a position and a date that mustn't be used.
pub fn no_fix(talker: Str, time: Str) -> Text {
  nmea("{talker}RMC,{time},V,{place(50_000)},0.0,0.0,060180,,,N")
}

// What a receiver writes in one second. A test that draws only some of these narrows the type.
pub type Said = dated_fix | bare_fix | lost | untimed_loss | corrupt | nothing

// Any line that it writes is undamaged, and has its time.
pub type Sound = Said where it is :dated_fix | :bare_fix | :lost | :nothing

// The line that a receiver writes when its clock reads `at`. It's blank for `nothing`.
pub fn line_from(
  receiver: Receiver,
  said: Said,
  at: Moment,
  metres: Int = 0,
  knots: Int = 10,
) -> Text {
  (talker, clock, stamp) = (talker_of(receiver), hhmmss(at), time.format(at))
  date = "{stamp[8..10]}{stamp[5..7]}{stamp[2..4]}"
  match said {
    :dated_fix => rmc(talker, clock, date, metres, knots)
    :bare_fix => gga(talker, clock, metres)
    :lost => no_fix(talker, clock)
    :untimed_loss => no_fix(talker, "")
    :corrupt => rmc(talker, clock, date, metres).replace("00500.000", "00500.001")
    :nothing => ""
  }
}

pub table talker_of(receiver: Receiver) -> Str {
  :main   => "GP"
  :backup => "GN"
}

pub fn hhmmss(at: Moment) -> Text { time.format(at)[11..19].replace(":", "") }

pub fn recording_of(lines: [Text]) -> Recording { recording_for(test_station(), lines) }

pub fn recording_for(station: Station, lines: [Text]) -> Recording {
  var recording = Recording.new(station)
  for line in lines { recording.add(line) }
  recording
}

pub fn grouped(lines: [Text]) -> Grouped {
  readings = recording_of(lines).readings
  moments.group(readings, calendar.date_fixes(readings, 10, none).timings, 10)
}

// The time of day that's this many seconds after noon, as hhmmss.
pub fn noon_plus(seconds: Int) -> Text { hhmmss(Moment.from_seconds(43_200 + seconds)) }

// A log with a character for each second from noon: F is a fix, x is no fix and a space is silence.
pub fn two_receivers(main: Str, backup: Str) -> List<Text> {
  var lines = List<Text>()
  for second in 0..max(main.size, backup.size) {
    for (talker, said) in [("GP", main.get(second)), ("GN", backup.get(second))] {
      if said == 'F' {
        lines.push(rmc(talker, noon_plus(second), metres: second * 5))
      }

      if said == 'x' { lines.push(no_fix(talker, noon_plus(second))) }
    }
  }

  lines
}

pub fn rows_of(lines: [Text]) -> List<Row> {
  snapshots = grouped(lines).snapshots
  track.plot(snapshots, receivers.choose(snapshots, 10), 10)
}

// What the boat or its receiver does next, for a number of seconds.
pub type Step =
  | sail(seconds: Int, metres_a_second: Int)
  | unseen(seconds: Int, metres_a_second: Int)  // The recorder is off.

// A log with a line for each second from noon, when the boat is `from` metres north of the slip.
pub fn log_of(steps: [Step], from: Int = 0, has_speed: Bool = true) -> List<Text> {
  var lines = List<Text>(), second = 0, metres = from
  for step in steps {
    (seconds, speed) = match step {
      :sail(s, v) | :unseen(s, v) => (s, v)
    }

    for _ in 0..seconds {
      if step is :sail(_, _) {
        lines.push(
          if has_speed or second == 0 {
            rmc("GP", noon_plus(second), metres: metres, knots: speed.abs() * 2)
          } else {
            gga("GP", noon_plus(second), metres)
          }
        )
      }

      second += 1
      metres += speed
    }
  }

  lines
}
