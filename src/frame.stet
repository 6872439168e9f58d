// The envelope of an NMEA sentence: `$BODY*hh`, where hh is the checksum of BODY. A recorder may
// put a tag block in front of it, such as `\s:gps2*hh\`, to say which input it came from.

// `body` is what lies between the $ and the *, and `source` is the tag block's `s:` value. An
// encoded message, as from AIS, has a ! in place of the $.
pub data Frame { source: [u8]?, body: [u8], is_encoded: Bool }

// Why a line can't be trusted.
pub table Damage | description: Str {
  bad_checksum   | "bad checksum"
  no_checksum    | "no checksum"
  not_a_sentence | "not an NMEA sentence"
  malformed      | "a field is missing or out of range"
}

pub spec fn xor_of(bytes: [u8]) -> u8 {
  last = bytes.last() else return 0
  xor_of(bytes[..bytes.size - 1]) ^ last
}

// `text` is `body`, a star, and two hex digits that give the XOR of the body's bytes.
pub spec fn seals(text: [u8], body: [u8]) -> Bool {
  text.size == body.size + 3
    and text[..body.size] == body
    and text[body.size] == '*'
    and text[body.size + 1].to_digit(16) is some(high)
    and text[body.size + 2].to_digit(16) is some(low)
    and high * 16 + low == xor_of(body)
}

// `line` ends with a whole sentence that has this body and the right checksum.
pub spec fn carries(line: [u8], body: [u8]) -> Bool {
  start = line.size - body.size - 3
  start >= 1 and line[start - 1] == '$' and seals(line[start..], body)
}

fn checksum(bytes: [u8]) -> u8 {
  claim result == xor_of(bytes)

  var sum: u8 = 0
  for byte in bytes { sum ^= byte }

  sum
}

// Checks `BODY*hh`, and returns BODY.
fn unseal(text: [u8]) -> [u8] {
  claim if succeeds { seals(text, result) }

  star = text.size - 3
  if star < 0 or text[star] != '*' { fail Damage.no_checksum }
  high = text[star + 1].to_digit(16) else fail Damage.bad_checksum
  low = text[star + 2].to_digit(16) else fail Damage.bad_checksum
  body = text[..star]
  if high * 16 + low != checksum(body) { fail Damage.bad_checksum }

  // The checksum can't see a zero byte, and misses one in 256 of the sentences that ran together.
  if body.any(byte => byte is not ' '..='~' or byte is '$' | '!' | '*') {
    fail Damage.not_a_sentence
  }

  body
}

// Fails with a Damage unless the whole line is one intact sentence.
pub fn read(line: [u8]) -> Frame {
  claim if succeeds and not result.is_encoded { carries(line, result.body) }

  var source: [u8]? = none, start = 0
  if line.starts_with("\\") {
    tag_size = line[1..].find('\\') else fail Damage.not_a_sentence
    source = source_tag(unseal(line[1..1 + tag_size]))
    start = tag_size + 2
  }

  if line.get(start) is not some('$' | '!') { fail Damage.not_a_sentence }
  (body, is_encoded) = (unseal(line[start + 1..]), line[start] == '!')

  // The checksum doesn't cover the first byte, so this is how a damaged $ is noticed.
  if is_encoded and body.slice(2, 5) is not some("VDM" | "VDO" | "ABM" | "BBM" | "MEB" | "TTD") {
    fail Damage.not_a_sentence
  }

  Frame { source, body, is_encoded }
}

fn source_tag(tags: [u8]) -> [u8]? {
  for tag in tags.split(',') {
    if tag.strip_prefix("s:") is some(source) { return source }
  }

  none
}
