fn is_apart(from: Point, to: Point, km: F64) -> Bool {
  from.chord_squared(to).sqrt().is_near(chord_for(km), 0.001)
}

test "a degree is 111.195 km, even across the date line or a pole" {
  expect is_apart(Point.at(41.0, -83.0), Point.at(42.0, -83.0), 111.195)
  expect is_apart(Point.at(0.0, 179.5), Point.at(0.0, -179.5), 111.195)
  expect is_apart(Point.at(89.5, 0.0), Point.at(89.5, 180.0), 111.195)
}

test "a degree of longitude is half as long at 60 degrees north" {
  expect is_apart(Point.at(60.0, 10.0), Point.at(60.0, 11.0), 55.597)
}

test "a longer trip never has a shorter chord" (km: u16) {
  expect chord_for(F64(km)) < chord_for(F64(km) + 1.0)
}
