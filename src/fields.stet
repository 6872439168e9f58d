// The kinds of value that NMEA fields hold. Each reader returns none for text of any other form.
import time { Date }
import ./geo { Latitude, Longitude }

pub type SecondOfDay = Int where 0 <= it < 86_400

// Digits with an optional fraction. There's no sign, exponent or "nan".
pub fn number(text: [u8]) -> F64? {
  if not text.all(byte => byte.is_digit() or byte == '.') { return none }
  value = try text.to_float()
  if value.is_finite() { value } else { none }
}

pub fn bearing(text: [u8]) -> F64? {
  degrees = try number(text)
  if degrees <= 360.0 { degrees } else { none }
}

// Three numbers of two digits each.
fn digit_pairs(text: [u8]) -> (Int, Int, Int)? {
  if text.size != 6 { return none }
  digits = try text.parse_digits(10)
  (digits / 10_000, digits / 100 % 100, digits % 100)
}

// `text` begins with hhmmss for this second, or with the leap second that follows it.
pub spec fn spells_time(text: [u8], second: Int) -> Bool {
  text.cut('.').0.size == 6
    and text.cut('.').0.parse_digits(10) is some(digits)
    and (digits == second / 3600 * 10_000 + second / 60 % 60 * 100 + second % 60
      or (digits == 235_960 and second == 86_399))
}

// hhmmss, with any fraction dropped. A leap second counts as the second before it.
pub fn second_of_day(text: [u8]) -> SecondOfDay? {
  claim if result is some(second) { spells_time(text, second) }

  (whole, fraction) = text.cut('.')
  if fraction is some(digits) and not digits.all(byte => byte.is_digit()) { return none }
  if whole is "235960" { return 86_399 }
  (hour, minute, second) = try digit_pairs(whole)
  if hour > 23 or minute > 59 or second > 59 { return none }
  SecondOfDay.of(hour * 3600 + minute * 60 + second)
}

// ddmmyy. GPS time began in 1980, so the year is from 1980 to 2079.
pub fn short_date(text: [u8]) -> Date? {
  (day, month, year) = try digit_pairs(text)
  Date.of(if year < 80 { 2000 + year } else { 1900 + year }, month, day)
}

// dd, mm and yyyy, as three fields.
pub fn long_date(day: [u8], month: [u8], year: [u8]) -> Date? {
  if year.size != 4 { return none }
  Date.of(try year.parse_digits(10), try month.parse_digits(10), try day.parse_digits(10))
}

// Degrees to add to a compass heading, and E or W.
pub fn correction(text: [u8], side: [u8]) -> F64? { signed(try bearing(text), side, 'E', 'W') }

// ddmm.mmm, and N or S.
pub fn latitude(text: [u8], side: [u8]) -> Latitude? {
  Latitude.of(try signed(try angle(text, 2), side, 'N', 'S'))
}

// dddmm.mmm, and E or W.
pub fn longitude(text: [u8], side: [u8]) -> Longitude? {
  Longitude.of(try signed(try angle(text, 3), side, 'E', 'W'))
}

// The width is checked so that decimal degrees, such as 50.1234, can't pass for 0° 50.1234'.
fn angle(text: [u8], degree_digits: u8) -> F64? {
  width = Int(degree_digits)
  if text.find_or_end('.') != width + 2 { return none }
  degrees = try text[..width].parse_digits(10)
  minutes = try number(text[width..])
  if minutes < 60.0 { F64(degrees) + minutes / 60.0 } else { none }
}

fn signed(degrees: F64, side: [u8], plus: u8, minus: u8) -> F64? {
  [letter] = side else return none
  if letter == plus { degrees } else if letter == minus { 0.0 - degrees } else { none }
}
