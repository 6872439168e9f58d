import ./helpers { gga, nmea, no_fix, recording_of, rmc, sealed }

test "each line is kept, passed over or set aside, under its own number" {
  recording = recording_of([
    rmc("GP", "120000"),
    "",
    "  {no_fix("GN", "120000")} ",
    gga("GP", "120001").replace("120001", "120002"),
    nmea("GPGSV,1,1,00"),
    nmea("SDDPT,4.2,0.0"),
    gga("II", "120001"),
    "\\{sealed("s:plotter")}\\{gga("II", "120002")}",
    "recorder restarted",
    gga("II", "120003"),
  ])

  expect recording.line_count == 10
  expect recording.readings.map(reading => (reading.line, reading.receiver))
    == [(1, some(Receiver.main)), (3, some(Receiver.backup)), (6, none)]
  expect recording.set_aside.size == 4
  expect recording.set_aside.get(:damaged(:bad_checksum)) == [4]
  expect recording.set_aside.get(:unknown_receiver("II")) == [7, 10]
  expect recording.set_aside.get(:unknown_receiver("plotter")) == [8]
  expect recording.set_aside.get(:damaged(:not_a_sentence)) == [9]
}

test "an AIS message is listed as damaged just when it is" {
  ais = "!AIVDM,1,1,,A,13aEOK?P00PD2wVMdLDRhgvL289?,0*26"
  expect recording_of(["\\{sealed("s:ais")}\\{ais}"]).set_aside.is_empty()

  // This one was cut short, and took a fix with it.
  expect recording_of(["{ais[..10]}{rmc("GP", "120000")}"]).set_aside.values() == [[1]]
}

test "every kind of line is accepted with or without a tag, and is listed once it's damaged" {
  tag = each("", "\\{sealed("s:mux")}\\")
  line = each(
    rmc("GP", "120000"),
    no_fix("GN", "120000"),
    nmea("GPZDA,120000,07,01,2027,,"),
    nmea("HEHDT,1.5,T"),
    nmea("GPGSV,1,1,00"),
    nmea("PGRME,15.0,M,45.0,M,25.0,M"),
    "!{sealed("AIVDO,1,1,,A,13aEOK?P00PD2wVMdLDRhgvL289?,0")}",
  )

  expect recording_of([tag + line]).set_aside.is_empty()
  for at in 1..line.size {
    for damaged in [line[..at] + "", line[..at] + "~" + line[at + 1..], line[..at] + line] {
      expect recording_of([tag + damaged]).set_aside.values() == [[1]]
    }
  }
}
