test "spreading moves each bit to twice its position" (number: u32) {
  var expected = 0
  for bit in reverse 0..20 { expected = expected * 4 + Int((number >> bit) & 1) }
  expect spread(number & 0xf_ffff) == expected
}
