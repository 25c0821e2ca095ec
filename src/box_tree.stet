// Finds which of many boxes are near a point, testing sixteen of them at a time.
import masks
import parallel
import cpu/simd512
import ./globe { Point }
import ./vectors { Row, for_each_lane, greater, lanes, lesser }

// A box in each lane. An empty one is infinitely far from everything.
pub data Boxes {
  low_x: Row = [F64.infinity(); lanes],
  low_y: Row = [F64.infinity(); lanes],
  low_z: Row = [F64.infinity(); lanes],
  high_x: Row = [-F64.infinity(); lanes],
  high_y: Row = [-F64.infinity(); lanes],
  high_z: Row = [-F64.infinity(); lanes],
}

spec fn Boxes.holds(self, k: Int, point: Point) -> Bool {
  0 <= k < lanes and is_between(@low(k), point, @high(k))
}

spec fn is_between(low: Point, point: Point, high: Point) -> Bool {
  low.x <= point.x <= high.x and low.y <= point.y <= high.y and low.z <= point.z <= high.z
}

inline fn Boxes.low(self, k: Int) -> Point { Point { x: @low_x[k], y: @low_y[k], z: @low_z[k] } }

inline fn Boxes.high(self, k: Int) -> Point {
  Point { x: @high_x[k], y: @high_y[k], z: @high_z[k] }
}

// Even numbers give the lowest corner of a box, and odd ones the highest. An empty box has none.
inline fn Boxes.corner(self, number: Int) -> Point? {
  k = number / 2
  if @low_x[k] > @high_x[k] { none } else if number % 2 == 0 { @low(k) } else { @high(k) }
}

// The lowest and highest corners of the box around `point(0)` to `point(count - 1)`.
inline fn box_around(count: Size, point: pure fn(Int) -> Point?) -> (Point, Point) {
  claim every j in 0..count {
    if point(j) is some(inner) and inner.is_real() { is_between(result.0, inner, result.1) }
  }

  var low = Point { x: F64.infinity(), y: F64.infinity(), z: F64.infinity() }
  var high = Point { x: -F64.infinity(), y: -F64.infinity(), z: -F64.infinity() }
  for done in 0..count {
    invariant low.is_real() and high.is_real()
    invariant every j in 0..done {
      if point(j) is some(inner) and inner.is_real() { is_between(low, inner, high) }
    }

    Point { x, y, z } = point(done) else continue
    low = Point { x: lesser(x, low.x), y: lesser(y, low.y), z: lesser(z, low.z) }
    high = Point { x: greater(x, high.x), y: greater(y, high.y), z: greater(z, high.z) }
  }

  (low, high)
}

inline fn Boxes.nearest(self, k: Int, site: Point) -> Point {
  Point {
    x: lesser(greater(site.x, @low_x[k]), @high_x[k]),
    y: lesser(greater(site.y, @low_y[k]), @high_y[k]),
    z: lesser(greater(site.z, @low_z[k]), @high_z[k]),
  }
}

// No point in the box is nearer than this, even after rounding, since both use `chord_squared`.
pub inline fn Boxes.nearest_squared(self, k: Int, site: Point) -> F64 {
  @nearest(k, site).chord_squared(site)
}

pub inline fn Boxes.farthest_squared(self, k: Int, site: Point) -> F64 {
  x = greater(site.x - @low_x[k], @high_x[k] - site.x)
  y = greater(site.y - @low_y[k], @high_y[k] - site.y)
  z = greater(site.z - @low_z[k], @high_z[k] - site.z)
  x * x + y * y + z * z
}

pub inline fn Boxes.in_range(self, site: Point, range_squared: F64) -> u64 {
  claim every k in 0..lanes {
    has_bit(result, k) == (@nearest_squared(k, site) < range_squared)
  }

  masks.bitmask_x16(k => @nearest_squared(k, site) < range_squared)
}

proof fn box_is_no_farther(boxes: Boxes, k: Int, point: Point, site: Point) {
  require boxes.holds(k, point), point.chord_squared(site) < 1e20
  claim boxes.nearest_squared(k, site) <= point.chord_squared(site)

  nearest = boxes.nearest(k, site)
  shorter_sides(
    nearest.x - site.x,
    nearest.y - site.y,
    nearest.z - site.z,
    point.x - site.x,
    point.y - site.y,
    point.z - site.z,
  )
}

spec fn is_no_longer(a: F64, b: F64) -> Bool {
  0.0 <= a <= b or b <= a <= 0.0 or not (-1e11 <= b <= 1e11)
}

proof fn shorter_sides(a: F64, b: F64, c: F64, x: F64, y: F64, z: F64) {
  require x * x + y * y + z * z < 1e20
  require is_no_longer(a, x), is_no_longer(b, y), is_no_longer(c, z)
  claim a * a + b * b + c * c <= x * x + y * y + z * z

  prove -1e11 <= x <= 1e11 and -1e11 <= y <= 1e11 and -1e11 <= z <= 1e11
  prove 0.0 <= a * a <= x * x
  prove 0.0 <= b * b <= y * y
  prove 0.0 <= c * c <= z * z
}

inline fn Boxes.prefetch(self) {
  for k in 0..lanes by 8 {
    @low_x.prefetch(k)
    @low_y.prefetch(k)
    @low_z.prefetch(k)
    @high_x.prefetch(k)
    @high_y.prefetch(k)
    @high_z.prefetch(k)
  }
}

// Three levels of boxes, sixteen to an item. A *block* is an item of `boxes`, and each box of
// `blocks` holds one. A *district* is an item of `blocks`, and each box of `districts` holds one.
pub type BoxTree { boxes: List<Boxes>, blocks: List<Boxes>, districts: List<Boxes> }

// Whether the point is inside this box, and inside those of its block and its district.
pub spec fn BoxTree.holds(self, box: Int, point: Point) -> Bool {
  level_holds(@boxes, box, point)
    and level_holds(@blocks, box / lanes, point)
    and level_holds(@districts, box / lanes / lanes, point)
}

spec fn level_holds(level: [Boxes], box: Int, point: Point) -> Bool {
  0 <= box < level.size * lanes and level[box / lanes].holds(box % lanes, point)
}

// Whether this box is in range, and so are those of its block and its district.
pub spec fn BoxTree.is_near(self, box: Int, site: Point, range_squared: F64) -> Bool {
  is_near_in(@boxes, box, site, range_squared)
    and is_near_in(@blocks, box / lanes, site, range_squared)
    and is_near_in(@districts, box / lanes / lanes, site, range_squared)
}

spec fn is_near_in(level: [Boxes], box: Int, site: Point, range_squared: F64) -> Bool {
  0 <= box < level.size * lanes
    and level[box / lanes].nearest_squared(box % lanes, site) < range_squared
}

pub proof fn holder_is_near(
  tree: BoxTree,
  box: Int,
  point: Point,
  site: Point,
  range_squared: F64,
) {
  require tree.holds(box, point), point.chord_squared(site) < range_squared <= 1e20
  claim tree.is_near(box, site, range_squared)

  (block, district) = (box / lanes, box / lanes / lanes)
  box_is_no_farther(tree.boxes[block], box % lanes, point, site)
  box_is_no_farther(tree.blocks[district], block % lanes, point, site)
  box_is_no_farther(tree.districts[district / lanes], district % lanes, point, site)
}

// Box `i` is the smallest that holds `point(i, k)` for each lane `k`.
pub inline fn BoxTree.new(count: Size, point: pure fn(Int, Int) -> Point?) -> BoxTree {
  claim every i in 0..count {
    every k in 0..lanes {
      if point(i, k) is some(inner) and inner.is_real() { result.holds(i, inner) }
    }
  }

  boxes = level_of(count, lanes, point)
  blocks = level_above(boxes)
  districts = level_above(blocks)
  BoxTree { boxes, blocks, districts }
}

fn level_above(below: [Boxes]) -> List<Boxes> {
  claim every box in 0..below.size * lanes {
    every point: Point {
      if level_holds(below, box, point) { level_holds(result, box / lanes, point) }
    }
  }

  level = level_of(below.size, 2 * lanes, (i, j) => below[i].corner(j))
  prove every box in 0..below.size * lanes {
    every point: Point {
      if level_holds(below, box, point) { level_holds(level, box / lanes, point) }
    }
  } by {
    prove below[box / lanes].corner(2 * (box % lanes)) is some(low)
      and level_holds(level, box / lanes, low)
    prove below[box / lanes].corner(2 * (box % lanes) + 1) is some(high)
      and level_holds(level, box / lanes, high)
  }

  level
}

inline fn level_of(count: Size, each_has: Size, point: pure fn(Int, Int) -> Point?) -> List<Boxes> {
  claim every i in 0..count {
    every j in 0..each_has {
      if point(i, j) is some(inner) and inner.is_real() { level_holds(result, i, inner) }
    }
  }

  parallel.filled_by(
    max(count.ceil_div(lanes), 1),
    item => item_of(item * lanes, count, each_has, point),
  )
}

inline fn item_of(
  first: Size,
  count: Size,
  each_has: Size,
  point: pure fn(Int, Int) -> Point?,
) -> Boxes {
  claim every i in first..min(first + lanes, count) {
    every j in 0..each_has {
      if point(i, j) is some(inner) and inner.is_real() { result.holds(i - first, inner) }
    }
  }

  var boxes = Boxes {}
  for k in 0..min(lanes, count - first) {
    (low, high) = box_around(each_has, j => point(first + k, j))
    (boxes.low_x[k], boxes.low_y[k], boxes.low_z[k]) = (low.x, low.y, low.z)
    (boxes.high_x[k], boxes.high_y[k], boxes.high_z[k]) = (high.x, high.y, high.z)
  }

  boxes
}

// Visits each district that's in range, in order, with the boxes of its blocks.
pub inline fn BoxTree.visit(self, site: Point, range_squared: F64, visit: fn(Int, Boxes)) {
  for item, districts in @districts {
    for_each_lane(districts.in_range(site, range_squared), k => {
      visit(item * lanes + k, @blocks[item * lanes + k])
    })
  }
}

// The positions of the bits that are set in each byte.
const set_bits = List.filled_by(256, byte => {
  var positions = [u32(0); 8], count = 0
  for bit in 0..8 {
    if (byte >> bit) & 1 == 0 { continue }
    positions[count] = u32(bit)
    count += 1
  }

  positions
})

// Appends the number of each box that's in range, in order, counting the boxes from `first`.
pub simd fn BoxTree.find(
  self,
  site: Point,
  range_squared: F64,
  first: Size,
  edit found: List<u32>,
) {
  claim (old found).is_prefix_of(found)
  claim every box: Size {
    if @is_near(box, site, range_squared) { is_among(first + box, found) }
  }

  simd512.enable()
  for item, districts in @districts {
    invariant every box in 0..item * 4096 {
      if @is_near(box, site, range_squared) { is_among(first + box, found) }
    }

    spec near = districts.in_range(site, range_squared)
    var rest = districts.in_range(site, range_squared)
    spec var from = 0
    while rest != 0 {
      invariant (old found).is_prefix_of(found) and is_rest_of(rest, near, from)
      invariant every box in 0..item * 4096 + from * 256 {
        if @is_near(box, site, range_squared) { is_among(first + box, found) }
      }

      k = masks.first_set_bit(rest)
      rest = masks.clear_first_set_bit(rest)
      spec from = k + 1
      @find_in(item * lanes + k, site, range_squared, first, edit found)
    }
  }
}

// Whether `rest` has the lanes of `mask` that are numbered `from` or higher.
spec fn is_rest_of(rest: u64, mask: u64, from: Int) -> Bool {
  0 <= from <= lanes
    and every k in 0..64 { has_bit(rest, k) == (from <= k < lanes and has_bit(mask, k)) }
}

pub spec fn is_among(number: Int, found: [u32]) -> Bool {
  any each in found { each == number }
}

inline fn BoxTree.find_in(
  self,
  district: Size,
  site: Point,
  range_squared: F64,
  first: Size,
  edit found: List<u32>,
) {
  claim (old found).is_prefix_of(found)
  claim every box in district * 256..district * 256 + 256 {
    if @is_near(box, site, range_squared) { is_among(first + box, found) }
  }

  blocks = @blocks[district]
  near = blocks.in_range(site, range_squared)
  inside = masks.bitmask_x16(k => blocks.farthest_squared(k, site) < range_squared)
  for_each_lane(near & ~u64(inside), k => @boxes[district * lanes + k].prefetch())
  var rest = near
  spec var from = 0
  while rest != 0 {
    invariant (old found).is_prefix_of(found) and is_rest_of(rest, near, from)
    invariant every box in district * 256..district * 256 + from * lanes {
      if @is_near(box, site, range_squared) { is_among(first + box, found) }
    }

    k = masks.first_set_bit(rest)
    rest = masks.clear_first_set_bit(rest)
    spec from = k + 1

    // A block that's all in range needs no closer look, unless it's the last, which may be short.
    block = district * lanes + k
    is_whole = (inside >> k) & 1 != 0 and block + 1 < @boxes.size
    mask = if is_whole { 0xffff } else { @boxes[block].in_range(site, range_squared) }
    push_set_bits(u8.wrap(mask), first + block * lanes, edit found)
    push_set_bits(u8.wrap(mask >> 8), first + block * lanes + 8, edit found)
  }
}

inline fn push_set_bits(byte: u8, first: Size, edit found: List<u32>) {
  claim (old found).is_prefix_of(found)
  claim every bit in 0..8 {
    if has_bit(byte, bit) { is_among(first + bit, found) }
  }

  var numbers = set_bits[byte]
  for k in 0..8 { numbers[k] += u32(first) }
  size = found.size + byte.count_ones()
  found.extend(numbers)
  found.truncate(size)
}
