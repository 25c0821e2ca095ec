test "the weight fades from 1 at the door to 0 at the limit" {
  expect weight(0.0, 4.0, 0.25) == 1.0
  expect weight(1.0, 4.0, 0.25) == 0.5625
  expect weight(4.0, 4.0, 0.25) == 0.0
  expect weight(100.0, 4.0, 0.25) == 0.0
}

test "each mode has its own range, which a detour shortens" {
  travel = Travel {
    walk: Limit { minutes: 30.0, km_per_hour: 4.0 },
    drive: Limit { minutes: 20.0, km_per_hour: 60.0 },
    detour: 2.0,
  }

  expect travel.range_squared(:walk).is_near(1.0, 1e-6)
  expect travel.range_squared(:drive).is_near(100.0, 1e-4)
}
