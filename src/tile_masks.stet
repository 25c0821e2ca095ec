// Sets of groups, as a bit for each lane of some tiles.
import cpu/simd512
import ./vectors { lanes }

pub type Mask = u16

// A *position* counts through the lanes of one tile after another.
pub spec fn has_position(set: [Mask], position: Int) -> Bool {
  0 <= position < set.size * lanes and has_bit(set[position / lanes], position % lanes)
}

pub spec fn count_positions(set: [Mask]) -> Int { set.sum(mask => mask.count_ones()) }

pub simd fn size_of(set: [Mask]) -> Size {
  claim result == count_positions(set)

  simd512.enable()
  var size = 0
  for mask in set { size += mask.count_ones() }
  size
}

pub spec fn is_subset(part: [Mask], whole: [Mask]) -> Bool {
  every position in 0..part.size * lanes {
    if has_position(part, position) { has_position(whole, position) }
  }
}

pub inline fn add_position(edit set: [Mask], position: Size) {
  proved require not has_position(set, position)
  claim count_positions(set) == count_positions(old set) + 1
  claim every other: Int {
    has_position(set, other) == (other == position or has_position(old set, other))
  }

  set[position / lanes] = with_lane(set[position / lanes], position % lanes)
}

inline fn with_lane(mask: Mask, lane: Int) -> Mask {
  require 0 <= lane < lanes
  claim every k in 0..lanes { has_bit(result, k) == (k == lane or has_bit(mask, k)) }
  claim if not has_bit(mask, lane) { result.count_ones() == mask.count_ones() + 1 }

  mask | (u16(1) << lane)
}
