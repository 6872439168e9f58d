const home = `{"name":"Slip","home":true,"circle":{"centre":[50,-5],"radius_metres":100}}`
const bay = `{"name":"Bay","polygon":[[49.9,-5.1],[50.1,-5.1],[50.1,-4.9],[49.9,-4.9]]}`

fn file(settings: Str = `"main":["GP"]`, areas: Str = home) -> Text {
  "\{\"name\":\"Test\",{settings},\"areas\":[{areas}]}"
}

fn refusal(text: Str) -> Text {
  _ = read(text) catch e { return "{e}" }
  "accepted"
}

test "a position is named by the area that it's in" {
  station = read(file(areas: "{bay},{home}"))
  expect station.place(position_of((50.0008, -5.0))) == "Slip"
  expect station.place(position_of((50.0010, -5.0))) == "Bay"
  expect station.place(position_of((50.2, -5.0))) is none
  expect station.is_home(position_of((50.0008, -5.0)))
  expect not station.is_home(position_of((50.0010, -5.0)))
}

test "a receiver is known by its tag, or else by its talker" {
  station = read(file(`"main":["GP","GN"],"backup":["gps2"]`))
  expect station.receiver(none, each("GP", "GN")) == :main
  expect station.receiver("gps2".bytes, "GP") == :backup
  expect station.receiver("mux".bytes, "GP") == :main
  expect station.receiver(none, "II") is none
}

test "a mistake in the file is refused, with the reason" {
  expect refusal(file(`"main":[]`)).contains("main has to name a receiver")
  expect refusal(file(`"main":["GP"],"backup":["GP"]`)).contains("can't share a name")
  expect refusal(file(`"main":["GP"],"gap_secs":5`)).contains("Did you mean gap_seconds?")
  expect refusal(file(`"main":["GP"],"gap_seconds":0`)).contains("gap_seconds")
  expect refusal(file(areas: bay)).contains("has to be home")
  expect refusal(file(areas: `{"name":"A","home":true}`)).contains("a circle or a polygon")
  expect refusal(file(areas: home.replace("[50,", "[91,"))).contains("centre")
  expect refusal(file(areas: home.replace("100", "0"))).contains("more than 0")
  expect refusal(file(areas: `{"name":"A","polygon":[[1,1],[2,2]]}`)).contains("three corners")
}
