// Writes the lines of a log, for the other modules' tests.

// `body`, a star and its checksum.
pub fn sealed(body: Str) -> Text {
  var sum: u8 = 0
  for byte in body.bytes { sum ^= byte }
  "{body}*{sum.hex(2).upper_ascii()}"
}

pub fn nmea(body: Str) -> Text { "${sealed(body)}" }
