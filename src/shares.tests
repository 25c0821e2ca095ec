test "multiplying by a ratio gives the float that dividing does" (
  whole: u32,
  extra: u32,
  supply: u16,
) {
  divisor = weight_scale + F64(extra)
  expect Ratio(1.0, divisor).times(F64(whole)) == F64(whole) / divisor
  expect Ratio(F64(supply), divisor).times(F64(whole)) == F64(supply) * F64(whole) / divisor
}
