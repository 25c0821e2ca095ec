// An order for places in which neighbors tend to be side by side.
import ./globe { Latitude, Longitude }

// Interleaves the bits of the latitude and longitude, so that close places tend to have close keys.
pub fn key(latitude: Latitude, longitude: Longitude) -> Int {
  row = ((latitude + 90.0) * 2048.0).to_int(0, 0xf_ffff) else panic("a latitude is in range")
  column = ((longitude + 180.0) * 2048.0).to_int(0, 0xf_ffff) else panic("a longitude is in range")
  spread(row) * 2 + spread(column)
}

// Moves bit `i` to bit `2 * i`.
fn spread(number: Int) -> Int {
  var bits = (number | (number << 16)) & 0xff_0000_ffff
  bits = (bits | (bits << 8)) & 0xff_00ff_00ff
  bits = (bits | (bits << 4)) & 0x0f_0f0f_0f0f
  bits = (bits | (bits << 2)) & 0x33_3333_3333
  (bits | (bits << 1)) & 0x55_5555_5555
}
