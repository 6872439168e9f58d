import ./helpers { nmea }

fn content(body: Str) -> Content { read(nmea(body), 7).content }

const position = Position { latitude: 50.25, longitude: -5.5 }
const bare = Fix { line: 7, position, knots: none, course: none }

test "RMC, GGA and GLL give a fix" {
  expect content("GPRMC,000102.00,A,5015.0,N,00530.0,W,22.4,084.5,070127,,,A")
    == :fix(62, Date.of(2027, 1, 7), Fix { ..bare, knots: 22.4, course: 84.5 })
  expect content("GPRMC,000102,A,5015.0,N,00530.0,W,,,") == :fix(62, none, bare)
  expect content("GPGGA,000102,5015.0,N,00530.0,W,1,08,0.9,5.4,M,,M,,") == :fix(62, none, bare)
  expect content("GPGLL,5015.0,N,00530.0,W,000102,A,D") == :fix(62, none, bare)
}

test "a fix that isn't valid gives no position, though it has one" {
  place = "5015.0,N,00530.0,W"
  mode = each("E", "M", "S", "N", "AA")
  expect content("GPRMC,000102,{each("V", "", "a")},{place},1,2,070127,,,A") == :no_fix(62)
  expect content("GPRMC,000102,A,{place},1,2,070127,,,{mode}") == :no_fix(62)
  expect content("GPRMC,000102,A,{place},1,2,070127,,,A,U") == :no_fix(62)
  expect content("GPGLL,{place},000102,V,A") == :no_fix(62)
  expect content("GPGLL,{place},000102,A,{mode}") == :no_fix(62)
  expect content("GPGLL,{place}") fails :malformed
  expect content(each("GPGLL,,,,", "GPGGA,,,,,,")) == :no_fix(none)
  expect content("GPRMC,,V,,,,,,,,,,N") == :no_fix(none)
  expect content("GPRMC,000102,A,0000.0,N,00000.0,E,,,070127") == :no_fix(62)
  expect content("GPGGA,000102,0000.0,N,00000.0,E,1,08") == :no_fix(62)
  expect content("GPGLL,0000.0,N,00000.0,E,000102,A") == :no_fix(62)
}

test "leaving fields off the end of a good fix never turns it into a lost one" {
  (body, with_position) = each(
    ("GPRMC,000102,A,5015.0,N,00530.0,W,22.4,084.5,070127,3.1,W,A,S", 7),
    ("GPGGA,000102,5015.0,N,00530.0,W,1,08,0.9,5.4,M,51.0,M,,", 6),
    ("GPGLL,5015.0,N,00530.0,W,000102,A,A", 5),
  )

  parts = body.split(',').list()
  for kept in with_position..=parts.size {
    for blanks in 0..=parts.size - kept {
      said = content(parts[..kept].join(",") + ",".repeat(blanks)) catch :malformed { continue }
      expect said is :fix(_, _, _)
    }
  }
}

test "only qualities 1 to 5 of GGA are measured" {
  quality = each(0..12)
  expect (content("GPGGA,000102,5015.0,N,00530.0,W,{quality},08") is :fix(_, _, _))
    == (1 <= quality <= 5)
}

test "a valid fix with a field that can't be read is refused" {
  expect content(
    each(
      "GPRMC,,A,5015.0,N,00530.0,W,1,2,070127",
      "GPRMC,000102,A,,,,,1,2,070127",
      "GPRMC,000102,A,9115.0,N,00530.0,W,1,2,070127",
      "GPRMC,000102,A,5015.0,N,00530.0,W,-1,2,070127",
      "GPRMC,000102,A,5015.0,N,00530.0,W,1,2,320127",
      "GPGGA,250102,5015.0,N,00530.0,W,1",
    )
  ) fails :malformed
}

test "a bad checksum gives no position" {
  line = nmea("GPGLL,5015.0,N,00530.0,W,000102,A")
  expect read(line.replace("5015", "5016"), 1) fails :bad_checksum
}

test "other sentences are passed over" {
  expect content(each("GPGSV,1,1,00", "PGRMC,000102,A,5015.0,N,00530.0,W", "", "GP")) == :unused
  expect read("!AIVDM,1,1,,A,13aEOK?P00PD2wVMdLDRhgvL289?,0*26", 1).content == :unused
}

test "ZDA gives a date" {
  expect content("GPZDA,000102.00,07,01,2027,-01,00")
    is :date(62, Date { year: 2027, month: 1, day: 7 })
  expect content("GPZDA,,,,,00,00") == :unused
  expect content(each("GPZDA,000102,30,02,2027", "GPZDA,000102,07,01,27")) fails :malformed
}

test "a heading says whether it's true or magnetic" {
  expect content("HEHDT,274.5,T") == :heading(Heading { degrees: 274.5, is_true: true })
  expect content("HCHDM,274.5,M") == :heading(Heading { degrees: 274.5, is_true: false })
  expect content("HCHDG,359.0,2.0,E,,") == :heading(Heading { degrees: 1.0, is_true: false })
  expect content("HCHDG,1.0,,,3.5,W") == :heading(Heading { degrees: 357.5, is_true: true })
  expect content(each("HEHDT,,T", "HCHDG,,,,3.5,W")) == :unused
  expect content(each("HEHDT,361,T", "HCHDG,1.0,,,3.5,")) fails :malformed
}

test "a depth is in metres below the transducer" {
  expect content(each("SDDPT,12.5,0.8", "SDDBT,41.0,f,12.5,M,6.8,F")) == :depth(12.5)
  expect content("SDDBT,1,f,,M,,F") == :depth(0.3048)
  expect content(each("SDDPT,,0.8", "SDDBT,,f,,M,,F")) == :unused
  expect content("SDDPT,deep,0.8") fails :malformed
}
