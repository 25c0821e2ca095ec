test "spreading moves each bit to twice its position" (number: u32) {
  var expected = 0
  for bit in reverse 0..20 { expected = expected * 4 + Int((number >> bit) & 1) }
  expect spread(number & 0xf_ffff) == expected
}

test "the sort is stable, even if the keys don't fit" (places: List<(Latitude, Longitude)>) {
  keys = (places + places).map(((latitude, longitude)) => key(latitude, longitude))
  expected = List.filled_by(keys.size, i => i).sorted_by(i => keys[i])
  expect sort(keys.size, i => keys[i]) == expected
  expect sort_packed(keys.size, 60, i => keys[i]) == expected
}
