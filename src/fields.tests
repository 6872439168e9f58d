test "numbers" {
  expect number("022.5") == 22.5 and number("7") == 7.0 and number(".5") == 0.5
  expect number(each("", ".", "-1", "+1", "1e3", "nan", "inf", "1.2.3", " 1")) is none
  expect number("9".repeat(400)) is none
  expect bearing("360.0") == 360.0 and bearing("360.1") is none
}

test "times of day" {
  expect second_of_day("000000") == 0
  expect second_of_day(each("123519", "123519.00", "123519.999")) == 45_319
  expect second_of_day(each("235959", "235960")) == 86_399
  expect second_of_day(each("", "240000", "126000", "120060", "12351", "+12351", "123519.x"))
    is none
}

test "dates" {
  expect short_date("070127") == Date.of(2027, 1, 7)
  expect short_date("290228") == Date.of(2028, 2, 29)
  expect short_date("060180") == Date.of(1980, 1, 6)
  expect short_date(each("", "290227", "001227", "011327", "07012027")) is none
}

test "latitudes and longitudes" {
  expect latitude("4830.000", "N") == 48.5 and latitude("4815", "S") == -48.25
  expect longitude("01130.0", "E") == 11.5 and longitude("18000.0", "W") == -180.0
  expect latitude(each("", "50.1234", "4860.0", "9000.1", "-830.0", "04830.0"), "N") is none
  expect latitude("4830.0", each("", "E", "n", "NN")) is none
  expect longitude(each("1130.0", "18000.1"), "E") is none
}
