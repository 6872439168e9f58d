fn at(latitude: Latitude, longitude: Longitude) -> Position { Position { latitude, longitude } }

test "known distances" {
  expect at(50.0, -5.0).metres_to(at(50.0, -5.0)) == 0.0
  expect at(50.0, -5.0).metres_to(at(51.0, -5.0)).round() == 111_195.0
  expect at(60.0, 0.0).metres_to(at(60.0, 0.02)).round() == 1112.0
  expect at(0.0, 179.995).metres_to(at(0.0, -179.995)).round() == 1112.0
  expect at(90.0, 0.0).metres_to(at(-90.0, 0.0)).round() == 20_015_114.0
}

test "a distance is a number, and the same both ways" (from: Position, to: Position) {
  expect 0.0 <= from.metres_to(to) <= 20_015_115.0
  expect (from.metres_to(to) - to.metres_to(from)).abs() < 0.001
}

test "the notch of an L-shaped polygon is outside it" {
  corners = [at(0.0, 0.0), at(2.0, 0.0), at(2.0, 1.0), at(1.0, 1.0), at(1.0, 2.0), at(0.0, 2.0)]
  expect each(at(0.5, 0.5), at(1.5, 0.5), at(0.5, 1.5), at(1.0, 0.5)).is_inside(corners)
  expect not each(at(1.5, 1.5), at(1.0, -1.0), at(3.0, 0.5), at(0.5, 2.5)).is_inside(corners)
}

test "a polygon may straddle the 180th meridian" {
  corners = [at(-17.0, 179.0), at(-16.0, 179.0), at(-16.0, -179.0), at(-17.0, -179.0)]
  expect at(-16.5, each(179.5, -179.5)).is_inside(corners)
  expect at(-16.5, each(179.5, -179.5)).is_inside(corners.reversed())
  expect not at(-16.5, each(0.0, 178.0, -178.0)).is_inside(corners)
}
