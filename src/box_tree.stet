// Finds which of many boxes are near a point, testing sixteen of them at a time.
import masks
import parallel
import cpu/simd512
import ./globe { Point }

pub const lanes = 16

// A number for each lane of a vector.
pub type Row = [F64; lanes]

// Visits the position of each bit that's set.
pub inline fn for_each_lane(mask: u64, visit: fn(Int)) {
  var rest = mask
  while rest != 0 {
    visit(masks.first_set_bit(rest))
    rest = masks.clear_first_set_bit(rest)
  }
}

// A box in each lane. An empty one is infinitely far from everything.
pub data Boxes {
  low_x: Row = [F64.infinity(); lanes],
  low_y: Row = [F64.infinity(); lanes],
  low_z: Row = [F64.infinity(); lanes],
  high_x: Row = [-F64.infinity(); lanes],
  high_y: Row = [-F64.infinity(); lanes],
  high_z: Row = [-F64.infinity(); lanes],
}

// Unlike `min` and `max`, these take one instruction, as they make no promise about NaN.
pub inline fn lesser(a: F64, b: F64) -> F64 {
  if a < b { a } else { b }
}

pub inline fn greater(a: F64, b: F64) -> F64 {
  if a > b { a } else { b }
}

// Grows one of the boxes until it holds the point.
pub inline fn Boxes.include(edit self, k: Int, point: Point) {
  (@low_x[k], @high_x[k]) = (lesser(@low_x[k], point.x), greater(@high_x[k], point.x))
  (@low_y[k], @high_y[k]) = (lesser(@low_y[k], point.y), greater(@high_y[k], point.y))
  (@low_z[k], @high_z[k]) = (lesser(@low_z[k], point.z), greater(@high_z[k], point.z))
}

// No point in the box is nearer than this, even after rounding, since both use `chord_squared`.
pub inline fn Boxes.nearest_squared(self, k: Int, site: Point) -> F64 {
  nearest = Point {
    x: lesser(greater(site.x, @low_x[k]), @high_x[k]),
    y: lesser(greater(site.y, @low_y[k]), @high_y[k]),
    z: lesser(greater(site.z, @low_z[k]), @high_z[k]),
  }

  nearest.chord_squared(site)
}

pub inline fn Boxes.farthest_squared(self, k: Int, site: Point) -> F64 {
  x = greater(site.x - @low_x[k], @high_x[k] - site.x)
  y = greater(site.y - @low_y[k], @high_y[k] - site.y)
  z = greater(site.z - @low_z[k], @high_z[k] - site.z)
  x * x + y * y + z * z
}

pub inline fn Boxes.in_range(self, site: Point, range_squared: F64) -> u64 {
  masks.bitmask_x16(k => @nearest_squared(k, site) < range_squared)
}

inline fn Boxes.prefetch(self) {
  for k in 0..lanes by 8 {
    @low_x.prefetch(k)
    @low_y.prefetch(k)
    @low_z.prefetch(k)
    @high_x.prefetch(k)
    @high_y.prefetch(k)
    @high_z.prefetch(k)
  }
}

// Level 0 has the boxes themselves. Box `i` of each other level holds all of item `i` of the level
// below, and the last level has one item.
pub type BoxTree { levels: List<List<Boxes>> }

// `fill(i, edit boxes, k)` makes lane `k` into box `i`.
pub fn BoxTree.new(count: Size, fill: pure fn(Int, edit Boxes, Int)) -> BoxTree {
  var levels: List<List<Boxes>> = [level_of(count, fill)]
  while levels.size == 1 or levels[levels.size - 1].size > 1 {
    below = levels[levels.size - 1]
    level = level_of(below.size, (i, edit boxes, k) => {
      inner = below[i]
      for j in 0..lanes {
        if inner.low_x[j] > inner.high_x[j] { continue }
        boxes.include(k, Point { x: inner.low_x[j], y: inner.low_y[j], z: inner.low_z[j] })
        boxes.include(k, Point { x: inner.high_x[j], y: inner.high_y[j], z: inner.high_z[j] })
      }
    })

    levels.push(level)
  }

  BoxTree { levels }
}

fn level_of(count: Size, fill: pure fn(Int, edit Boxes, Int)) -> List<Boxes> {
  parallel.filled_by(max(count.ceil_div(lanes), 1), item => {
    var boxes = Boxes {}
    for k in 0..min(lanes, count - item * lanes) { fill(item * lanes + k, edit boxes, k) }
    boxes
  })
}

// A *block* is an item of level 0.
pub fn BoxTree.block_count(self) -> Size { @levels[0].size }

// The lowest and highest corners of the box around a block.
pub fn BoxTree.block_corners(self, block: Size) -> (Point, Point) {
  boxes = @levels[1][block / lanes]
  k = block % lanes
  (
    Point { x: boxes.low_x[k], y: boxes.low_y[k], z: boxes.low_z[k] },
    Point { x: boxes.high_x[k], y: boxes.high_y[k], z: boxes.high_z[k] },
  )
}

// Visits each item of a level that may have a box in range, in order.
pub inline fn BoxTree.visit(
  self,
  level: Size,
  site: Point,
  range_squared: F64,
  visit: fn(Int, Boxes),
) {
  // This is a depth-first search. Each level above `depth` has a mask of the boxes still to enter.
  var waiting = [u64(0); 16], depth = @levels.size - 1, item = 0
  loop {
    if depth == level {
      visit(item, @levels[depth][item])
    } else {
      waiting[depth] = @levels[depth][item].in_range(site, range_squared)
    }

    while waiting[depth] == 0 {
      (depth, item) = (depth + 1, item / lanes)
      if depth == @levels.size { return }
    }

    item = item * lanes + masks.first_set_bit(waiting[depth])
    waiting[depth] = masks.clear_first_set_bit(waiting[depth])
    depth -= 1
  }
}

// The positions of the bits that are set in each byte.
const set_bits = List.filled_by(256, byte => {
  var positions = [u32(0); 8], count = 0
  for bit in 0..8 {
    if (byte >> bit) & 1 == 0 { continue }
    positions[count] = u32(bit)
    count += 1
  }

  positions
})

// Appends the number of each box that's in range, in order, counting the boxes from `first`.
pub simd fn BoxTree.find(
  self,
  site: Point,
  range_squared: F64,
  first: Size,
  edit found: List<u32>,
) {
  simd512.enable()
  @visit(1, site, range_squared, (item, blocks) => {
    near = blocks.in_range(site, range_squared)
    inside = masks.bitmask_x16(k => blocks.farthest_squared(k, site) < range_squared)
    for_each_lane(near & ~u64(inside), k => @levels[0][item * lanes + k].prefetch())
    for_each_lane(near, k => {
      // A block that's all in range needs no closer look, unless it's the last, which may be short.
      block = item * lanes + k
      is_whole = (inside >> k) & 1 != 0 and block + 1 < @block_count()
      mask = if is_whole { 0xffff } else { @levels[0][block].in_range(site, range_squared) }
      push_set_bits(mask, first + block * lanes, edit found)
    })
  })
}

inline fn push_set_bits(mask: u64, first: Size, edit found: List<u32>) {
  for half in 0..2 {
    byte = u8.wrap(mask >> (8 * half))
    var numbers = set_bits[byte]
    for k in 0..8 { numbers[k] += u32(first + 8 * half) }
    size = found.size + byte.count_ones()
    found.extend(numbers)
    found.truncate(size)
  }
}
