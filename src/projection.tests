fn fitted(positions: [(Latitude, Longitude)]) -> Projection {
  var extent = Extent()
  for (latitude, longitude) in positions { extent.include(latitude, longitude) }
  extent.fit(Pixel { x: 100.0, y: 50.0 }, 200.0, 100.0)
}

test "north is up and east is right, even across the date line" {
  view = fitted([(-1.0, 179.0), (1.0, -179.0)])
  expect view.pixel(-1.0, 179.0) == Pixel { x: 50.0, y: 100.0 }
  expect view.pixel(1.0, -179.0) == Pixel { x: 150.0, y: 0.0 }
  expect view.round_distance(100.0) == 200.0
  expect view.round_distance(30.0) == 50.0
}

test "a lone place is in the middle" {
  expect fitted([(41.0, -83.0)]).pixel(41.0, -83.0) == Pixel { x: 100.0, y: 50.0 }
}

test "every place is inside the rectangle" (positions: List<(Latitude, Longitude)>) {
  view = fitted(positions)
  for (latitude, longitude) in positions {
    at = view.pixel(latitude, longitude)
    expect 0.0 <= at.x <= 200.0 and 0.0 <= at.y <= 100.0
  }
}
