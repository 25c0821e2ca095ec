// Sorts positions by their keys, with vector instructions.
import parallel
import sorted/numbers

// A key has to fit in this many bits.
const key_bits = 40

// The numbers below `count`, in the order of their keys. Those that tie stay in order.
pub fn sort(count: Size, key_of: pure fn(Int) -> Int) -> List<Int> {
  claim result.size == count
  claim every i in 0..count { result.has(i) }

  sort_packed(count, u64(count).bit_width(), key_of)
}

// Packs each key and index into one number, which a vector sort can handle. With many millions of
// places a key's last bits don't fit, and a second sort has to finish the job.
fn sort_packed(count: Size, index_bits: Int, key_of: pure fn(Int) -> Int) -> List<Int> {
  claim result.size == count
  claim if count <= 1 << index_bits {
    every i in 0..count { result.has(i) }
  }

  lost_bits = max(key_bits + index_bits - 63, 0)
  index_mask = (1 << index_bits) - 1
  var order = parallel.filled_by(count, i => ((key_of(i) >> lost_bits) << index_bits) | i)
  prove if count <= 1 << index_bits {
    every i in 0..count { order[i] & index_mask == i }
  }

  numbers.sort_ints(edit order)

  for edit packed in order { packed &= index_mask }
  if lost_bits > 0 { order.sort_by_int(key_of) }
  order
}
