test "a buffer holds what was added" (parts: List<(List<u8>, u8)>) {
  var buffer = Buffer(0), expected = List<u8>()
  for (bytes, count) in parts {
    buffer.add_first(bytes.repeat(9), min(count, 9 * bytes.size))
    expected.extend(bytes.repeat(9).first_items(count))
  }

  expect buffer.into_bytes() == expected
}

test "numbers are printed as usual" (whole: Int, float: F64, units: i32) {
  var buffer = Buffer(0), expected = ""
  for places in 0..19 {
    for number in [whole % 10.pow(places), 10.pow(places), 10.pow(places) - 1] {
      buffer.add_int(number)
      expected.add("{number}")
    }

    for number in [float, F64.from_decimal(units, 3 - places), F64.from_decimal(1, 9 - places)] {
      buffer.add_float(number)
      expected.add("{number}")
    }
  }

  expect buffer.into_bytes().utf8() == expected
}
