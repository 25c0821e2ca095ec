// Sorts places so that neighbors tend to be side by side.
import parallel
import sorted/numbers
import ./globe { Latitude, Longitude }

const key_bits = 40

// Interleaves the bits of the latitude and longitude, so that close places tend to have close keys.
pub fn key(latitude: Latitude, longitude: Longitude) -> Int {
  row = ((latitude + 90.0) * 2048.0).to_int(0, 0xf_ffff) else panic("a latitude is in range")
  column = ((longitude + 180.0) * 2048.0).to_int(0, 0xf_ffff) else panic("a longitude is in range")
  spread(row) * 2 + spread(column)
}

// Moves bit `i` to bit `2 * i`.
fn spread(number: Int) -> Int {
  var bits = (number | (number << 16)) & 0xff_0000_ffff
  bits = (bits | (bits << 8)) & 0xff_00ff_00ff
  bits = (bits | (bits << 4)) & 0x0f_0f0f_0f0f
  bits = (bits | (bits << 2)) & 0x33_3333_3333
  (bits | (bits << 1)) & 0x55_5555_5555
}

// The numbers below `count`, in the order of their keys. Those that tie stay in order.
pub fn sort(count: Size, key_of: pure fn(Int) -> Int) -> List<Int> {
  sort_packed(count, u64(count).bit_width(), key_of)
}

// Packs each key and index into one number, which a vector sort can handle. With many millions of
// places a key's last bits don't fit, and a second sort has to finish the job.
fn sort_packed(count: Size, index_bits: Int, key_of: pure fn(Int) -> Int) -> List<Int> {
  lost_bits = max(key_bits + index_bits - 63, 0)
  var order = parallel.filled_by(count, i => ((key_of(i) >> lost_bits) << index_bits) | i)
  numbers.sort_ints(edit order)
  index_mask = (1 << index_bits) - 1
  for edit packed in order { packed &= index_mask }
  if lost_bits > 0 { order.sort_by_int(key_of) }
  order
}
