// What all of the vector code shares. It works on sixteen numbers at a time, one in each *lane*.
import masks

pub const lanes = 16

// A number for each lane of a vector.
pub type Row = [F64; lanes]

// A number of parcels for each lane.
pub type Counts = [u32; lanes]

// Visits the position of each bit that's set.
pub inline fn for_each_lane(mask: u64, visit: fn(Int)) {
  var rest = mask
  while rest != 0 {
    visit(masks.first_set_bit(rest))
    rest = masks.clear_first_set_bit(rest)
  }
}

// Unlike `min` and `max`, these take one instruction, as they make no promise about NaN.
pub inline fn lesser(a: F64, b: F64) -> F64 {
  if a < b { a } else { b }
}

pub inline fn greater(a: F64, b: F64) -> F64 {
  if a > b { a } else { b }
}

// The system lends untouched zeros as one shared page, and adding to those interrupts every core.
// Writing them first doesn't.
pub fn zeros<T: Plain>(count: Size, zero: T) -> List<T> {
  claim result.size == count and every item in result { identical(item, zero) }

  var list = List<T>()
  list.reserve_exact(count)
  for _ in 0..count { list.push(zero) }
  list
}
