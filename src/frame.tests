// This sentence and its checksum are the usual textbook example.
const textbook = "$GPGGA,123519,4807.038,N,01131.000,E,1,08,0.9,545.4,M,46.9,M,,*47"

test "an intact sentence gives its body" {
  frame = read(textbook)
  expect frame.body == "GPGGA,123519,4807.038,N,01131.000,E,1,08,0.9,545.4,M,46.9,M,,".bytes
  expect frame.source is none
  expect read(each("$J*4A", "$J*4a")).body == "J".bytes
}

test "a tag block names the source, and has a checksum of its own" {
  expect read(`\c:1,s:b*6F\$J*4A`).source == "b".bytes
  expect read(`\c:1*68\$J*4A`).source is none
  expect read(`\c:1,s:a*6F\$J*4A`) fails :bad_checksum
  expect read(`\c:1,s:b*6F$J*4A`) fails :not_a_sentence
}

test "each kind of damage is named" {
  expect read(each("$J*4B", "$J*4G", "$J*+A")) fails :bad_checksum
  expect read(each("$", "$J", "$J*", "$J*4", "$J*4A0")) fails :no_checksum
  expect read(each("", "J*4A", "x$J*4A", "$J\u{0}*4A", "$$$J*4A")) fails :not_a_sentence
}

test "changing any one byte of a sentence is noticed" {
  for at in 0..textbook.size {
    for byte in 0..256 {
      var line = copy textbook.bytes
      if line[at] == byte { continue }
      line[at] = u8(byte)
      expect read(line) fails _
    }
  }
}
