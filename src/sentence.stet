// What one line of the log says. This is the only module that can make a Fix.
import time { Date }
import ./fields { SecondOfDay }
import ./frame { Damage }
import ./geo { Position }

pub type LineNumber = Int

// A position that a receiver called valid, with the line that gave it.
pub type Fix {
  pub readonly line: LineNumber,
  pub readonly position: Position,
  pub readonly knots: F64?,
  pub readonly course: F64?,
}

pub data Heading { degrees: F64, is_true: Bool }

pub type Content =
  | fix(SecondOfDay, Date?, Fix)  // RMC, GGA or GLL
  | no_fix(SecondOfDay?)          // the same, from a receiver that has lost its fix
  | date(SecondOfDay, Date)       // ZDA
  | heading(Heading)              // HDT, HDG or HDM
  | depth(F64)                    // DPT or DBT, in metres below the transducer
  | unused                        // any other sentence, or an instrument with no reading

pub data Sentence { talker: [u8], source: [u8]?, content: Content }

// Field 0 is the address, such as GPRMC. A field that's left off the end reads as empty.
pub fn field(body: [u8], index: Size) -> [u8] {
  // `says_valid` relies on this function too.
  claim if index < body.parts(',').size {
    result == body.parts(',')[index]
  } else {
    result.is_empty()
  }

  body.split(',').get(index) else ""
}

// The modes that measure a position. The others are estimated, manual, simulated and not valid.
// Receivers from before NMEA 2.3 give no mode.
pub spec fn is_measuring_mode(mode: [u8]) -> Bool {
  mode.size == 0 or (mode.size == 1 and mode[0] is 'A' | 'D' | 'F' | 'P' | 'R')
}

// What NMEA 0183 calls a valid fix.
pub spec fn says_valid(body: [u8]) -> Bool {
  address = field(body, 0)
  if address.size != 5 { return false }
  kind = address[2..]
  if kind == "RMC".bytes {
    field(body, 2) == "A".bytes
      and is_measuring_mode(field(body, 12))
      and field(body, 13) != "U".bytes
  } else if kind == "GLL".bytes {
    field(body, 6) == "A".bytes and is_measuring_mode(field(body, 7))
  } else {
    kind == "GGA".bytes and field(body, 6).size == 1 and '1' <= field(body, 6)[0] <= '5'
  }
}

// The time and the position are the ones in this sentence's own fields.
pub spec fn states(body: [u8], second: Int, position: Position) -> Bool {
  address = field(body, 0)
  if address.size != 5 { return false }
  kind = address[2..]
  time = if kind == "GLL".bytes { 5 } else { 1 }
  at = if kind == "RMC".bytes { 3 } else if kind == "GGA".bytes { 2 } else { 1 }
  fields.spells_time(field(body, time), second)
    and fields.latitude(field(body, at), field(body, at + 1)) is some(latitude)
    and fields.longitude(field(body, at + 2), field(body, at + 3)) is some(longitude)
    and identical(position.latitude, latitude)
    and identical(position.longitude, longitude)
    and not (latitude == 0.0 and longitude == 0.0)
}

// Fails with a Damage if the line can't be trusted.
pub fn read(line: [u8], number: LineNumber) -> Sentence {
  // A position only comes from a line that has the right checksum and calls its fix valid.
  claim if succeeds and result.content is :fix(_, _, fix) {
    fix.line == number
      and frame.read(line) returns intact
      and frame.carries(line, intact.body)
      and says_valid(intact.body)
  }

  // Its time, its position and who sent it are all that line's own.
  claim if succeeds and result.content is :fix(second, _, fix) {
    frame.read(line) returns intact
      and states(intact.body, second, fix.position)
      and result.talker == field(intact.body, 0)[..2]
      and result.source == intact.source
  }

  frame.Frame { source, body, is_encoded } = frame.read(line)
  address = field(body, 0)

  // Addresses that begin with a P are a manufacturer's own.
  if is_encoded or address.size != 5 or address[0] == 'P' {
    return Sentence { talker: "", source, content: :unused }
  }

  Sentence { talker: address[..2], source, content: read_content(address[2..], body, number) }
}

fn read_content(kind: [u8], body: [u8], line: LineNumber) -> Content {
  match kind {
    "RMC" => read_rmc(body, line)
    "GGA" => read_gga(body, line)
    "GLL" => read_gll(body, line)
    "ZDA" => read_zda(body)
    "HDT" => read_heading(body, is_true: true)
    "HDM" => read_heading(body, is_true: false)
    "HDG" => read_hdg(body)
    "DPT" => read_depth(field(body, 1), 1.0)
    "DBT" => read_dbt(body)
    else => :unused
  }
}

fn is_active(status: [u8], mode: [u8]) -> Bool {
  status is "A" and mode is "" | "A" | "D" | "F" | "P" | "R"
}

// A receiver with no fix often gives a default date, so only the time of day is kept.
fn no_fix(time: [u8]) -> Content { :no_fix(fields.second_of_day(time)) }

fn read_rmc(body: [u8], line: LineNumber) -> Content {
  time = field(body, 1)
  is_unsafe = field(body, 13) is "U"
  if not is_active(field(body, 2), field(body, 12)) or is_unsafe { return no_fix(time) }
  position = read_position(body, 3) else return no_fix(time)
  knots = optional(field(body, 7), fields.number)
  course = optional(field(body, 8), fields.bearing)
  date = optional(field(body, 9), fields.short_date)
  :fix(required(time, fields.second_of_day), date, Fix { line, position, knots, course })
}

fn read_gga(body: [u8], line: LineNumber) -> Content {
  time = field(body, 1)
  refuse_without_status(field(body, 2), field(body, 6))
  if field(body, 6) is not ['1'..='5'] { return no_fix(time) }
  position = read_position(body, 2) else return no_fix(time)
  bare_fix(time, position, line)
}

fn read_gll(body: [u8], line: LineNumber) -> Content {
  time = field(body, 5)
  refuse_without_status(field(body, 1), field(body, 6))
  if not is_active(field(body, 6), field(body, 7)) { return no_fix(time) }
  position = read_position(body, 1) else return no_fix(time)
  bare_fix(time, position, line)
}

// A position with no status after it, as in an old set's GLL, is neither a fix nor the loss of one.
fn refuse_without_status(latitude: [u8], status: [u8]) {
  if status.is_empty() and not latitude.is_empty() { fail Damage.malformed }
}

fn bare_fix(time: [u8], position: Position, line: LineNumber) -> Content {
  fix = Fix { line, position, knots: none, course: none }
  :fix(required(time, fields.second_of_day), none, fix)
}

// Returns none for exactly 0 N 0 E, which is what a receiver writes when it has nothing to say.
fn read_position(body: [u8], first: u8) -> Position? {
  at = Int(first)
  latitude = fields.latitude(field(body, at), field(body, at + 1)) else fail Damage.malformed
  longitude = fields.longitude(field(body, at + 2), field(body, at + 3)) else fail Damage.malformed
  if latitude == 0.0 and longitude == 0.0 { none } else { Position { latitude, longitude } }
}

// The time and date are in UTC, whatever the local zone that follows them.
fn read_zda(body: [u8]) -> Content {
  if field(body, 1).is_empty() or field(body, 4).is_empty() { return :unused }
  date = fields.long_date(field(body, 2), field(body, 3), field(body, 4)) else fail Damage.malformed
  :date(required(field(body, 1), fields.second_of_day), date)
}

fn read_heading(body: [u8], is_true: Bool) -> Content {
  degrees = optional(field(body, 1), fields.bearing) else return :unused
  :heading(Heading { degrees, is_true })
}

// The deviation turns the sensor's reading into a magnetic heading, and the variation makes it
// true.
fn read_hdg(body: [u8]) -> Content {
  sensor = optional(field(body, 1), fields.bearing) else return :unused
  deviation = optional(field(body, 2), text => fields.correction(text, field(body, 3)))
  variation = optional(field(body, 4), text => fields.correction(text, field(body, 5)))
  turned = sensor + (deviation else 0.0) + (variation else 0.0)
  degrees = turned - 360.0 * (turned / 360.0).floor()
  :heading(Heading { degrees, is_true: variation is not none })
}

fn read_dbt(body: [u8]) -> Content {
  (feet, metres) = (field(body, 1), field(body, 3))
  if metres.is_empty() { read_depth(feet, 0.3048) } else { read_depth(metres, 1.0) }
}

fn read_depth(text: [u8], metres_per_unit: F64) -> Content {
  depth = optional(text, fields.number) else return :unused
  :depth(depth * metres_per_unit)
}

fn required<T: Plain>(text: [u8], parse: fn([u8]) -> T?) -> T {
  parse(text) else fail Damage.malformed
}

fn optional<T: Plain>(text: [u8], parse: fn([u8]) -> T?) -> T? {
  if text.is_empty() { none } else { some(required(text, parse)) }
}
