// Weighs everyone who needs food against a site, with vector instructions.
//
// Groups are sorted so that neighbors are side by side, and cut into tiles. A tile has a row for
// each quantity and a lane for each group, and is skipped whole if the site is too far from it.
// Lanes are F64 because an F32 would blur the travel limit by about a meter.
import parallel
import cpu/simd512
import ./box_tree { BoxTree, Row, lanes }
import ./globe { Latitude, Longitude, Point }
import ./index_sort
import ./places { Home, Parcels }
import ./travel { Mode, Travel }
import ./z_order

pub type Counts = [u32; lanes]

// The households of one neighborhood that travel in one way.
pub data Group { neighborhood: Size, mode: Mode, need: Parcels }

// A lane with no group has no need, so it never competes.
pub data Tile { x: Row, y: Row, z: Row, need: [i32; lanes] }

// Everyone who travels in one way. `tree` has a box around each of their tiles.
pub data Crowd { first_group: Size, end_group: Size, range_squared: F64, tree: BoxTree }

// Group `i` is in lane `i % lanes` of tile `i / lanes`. Groups with no need are left out.
pub type Demand {
  pub readonly tiles: List<Tile>,
  pub readonly neighborhoods: List<u32>,  // by group
  pub readonly walkers: Crowd,
  pub readonly drivers: Crowd,
}

pub fn Demand.new(homes: [Home], limits: Travel) -> Demand {
  order = index_sort.sort(homes.size, i => z_order.key(homes[i].latitude, homes[i].longitude))
  has_need = parallel.map(homes, home => [home.walking > 0, home.driving > 0])
  var neighborhoods = List.filled(2 * homes.size + lanes, u32(0))
  walking_end = list_groups(order, has_need, :walk, edit neighborhoods)

  // A gap of a tile's length keeps walkers and drivers out of each other's tiles, and leaves every
  // group in its lane. Pulls are added up by lane, so moving one could change a total's last bit.
  driving_start = walking_end + lanes
  end = driving_start + list_groups(order, has_need, :drive, edit neighborhoods[driving_start..])
  neighborhoods.truncate(end)

  boundary = driving_start / lanes
  tiles = parallel.filled_by(end.ceil_div(lanes), index => {
    if index < boundary {
      return Tile(homes, neighborhoods[..walking_end], index * lanes, :walk)
    }

    Tile(homes, neighborhoods, max(index * lanes, driving_start), :drive)
  })

  walkers = Crowd(tiles[..boundary], 0, walking_end, limits.range_squared(:walk))
  drivers = Crowd(tiles[boundary..], driving_start, end, limits.range_squared(:drive))
  Demand { tiles, neighborhoods, walkers, drivers }
}

// Lists the neighborhoods where somebody in need travels this way, and returns how many there are.
fn list_groups(order: [Int], has_need: [[Bool; 2]], mode: Mode, edit neighborhoods: [u32]) -> Size {
  var count = 0
  for neighborhood in order {
    neighborhoods[count] = u32(neighborhood)
    count += Int(has_need[neighborhood][Int(mode)])
  }

  count
}

// The tile that has the groups from `first` on.
simd fn Tile.new(homes: [Home], neighborhoods: [u32], first: Size, mode: Mode) -> Tile {
  simd512.enable()
  var latitudes: [Latitude; lanes] = [0.0; lanes], longitudes: [Longitude; lanes] = [0.0; lanes]
  var need = [i32(0); lanes]
  for group in first..min((first + 1).round_up(lanes), neighborhoods.size) {
    if neighborhoods.get(group + 2 * lanes) is some(later) { homes.prefetch(later) }
    (home, k) = (homes[neighborhoods[group]], group % lanes)
    (latitudes[k], longitudes[k], need[k]) =
      (home.latitude, home.longitude, i32(home.need_of(mode)))
  }

  var x = [0.0; lanes], y = x, z = x
  for k in 0..lanes {
    point = Point.at(latitudes[k], longitudes[k])
    (x[k], y[k], z[k]) = (point.x, point.y, point.z)
  }

  Tile { x, y, z, need }
}

inline fn Tile.point(self, k: Int) -> Point { Point { x: @x[k], y: @y[k], z: @z[k] } }

fn Crowd.new(tiles: [Tile], first_group: Size, end_group: Size, range_squared: F64) -> Crowd {
  tree = BoxTree(tiles.size, (i, edit boxes, lane) => {
    for k in 0..lanes {
      if tiles[i].need[k] > 0 { boxes.include(lane, tiles[i].point(k)) }
    }
  })

  Crowd { first_group, end_group, range_squared, tree }
}

pub inline fn Crowd.first_tile(self) -> Size { @first_group / lanes }

pub inline fn Demand.mode_of(self, tile: Int) -> Mode {
  if tile < @drivers.first_tile() { :walk } else { :drive }
}

pub inline fn Demand.crowd(self, mode: Mode) -> read Crowd {
  if mode is :walk { @walkers } else { @drivers }
}

// The first of a crowd's tiles, and the one after its last.
pub fn Demand.tiles_of(self, mode: Mode) -> (Size, Size) {
  if mode is :walk { (0, @drivers.first_tile()) } else { (@drivers.first_tile(), @tiles.size) }
}

pub inline fn Demand.group(self, number: Size) -> Group {
  Group {
    neighborhood: @neighborhoods[number],
    mode: @mode_of(number / lanes),
    need: @tiles[number / lanes].need[number % lanes],
  }
}

// Whether the site is nearer to the group than its travel limit.
pub spec fn Demand.is_in_range(self, group: Int, site: Point) -> Bool {
  group >= 0
    and @tiles.get(group / lanes) is some(tile)
    and tile.point(group % lanes).chord_squared(site)
      < @crowd(@mode_of(group / lanes)).range_squared
}

// A group's pull on a site is its need times the weight of its trip there.
inline fn Tile.pulls(self, site: Point, range_squared: F64, inverse_range_squared: F64) -> Row {
  claim every k in 0..lanes {
    if result[k] > 0.0 { @point(k).chord_squared(site) < range_squared }
  }

  var pulls = [0.0; lanes]
  for k in 0..lanes {
    weight = travel.weight(@point(k).chord_squared(site), range_squared, inverse_range_squared)
    pulls[k] = F64(@need[k]) * weight
  }

  pulls
}

// The tiles that may have a group in reach of a site, their pulls, and the total of those. It's
// reused from site to site, so `pulls` may be longer than `tiles`.
pub data Catchment { tiles: List<u32> = [], pulls: List<Row> = [], pull: F64 = 0.0 }

// Roughly how many tiles `weigh` would find.
pub simd fn Demand.estimate_tiles(self, site: Point) -> Size {
  simd512.enable()
  var tiles = 0
  for mode in Mode.all {
    crowd = @crowd(mode)
    crowd.tree.visit(1, site, crowd.range_squared, (_, blocks) => {
      tiles += lanes * blocks.in_range(site, crowd.range_squared).count_ones()
    })
  }

  tiles
}

// Sets `tiles` to those that may have a group in reach of the site, in order.
pub fn Demand.find_tiles(self, site: Point, edit tiles: List<u32>) {
  tiles.clear()
  for mode in Mode.all {
    crowd = @crowd(mode)
    crowd.tree.find(site, crowd.range_squared, crowd.first_tile(), edit tiles)
  }
}

pub simd fn Demand.weigh(self, site: Point, edit catchment: Catchment) {
  simd512.enable()
  @find_tiles(site, edit catchment.tiles)
  catchment.pulls.grow_to(catchment.tiles.size, [0.0; lanes])
  walking_end = catchment.tiles.partition_point(tile => @mode_of(tile) is :walk)
  var totals = [0.0; lanes]
  for (mode, start, end) in [
    (Mode.walk, 0, walking_end),
    (Mode.drive, walking_end, catchment.tiles.size),
  ] {
    range_squared = @crowd(mode).range_squared
    inverse_range_squared = 1.0 / range_squared
    for i in start..end {
      pulls = @tiles[catchment.tiles[i]].pulls(site, range_squared, inverse_range_squared)
      catchment.pulls[i] = pulls
      for k in 0..lanes { totals[k] += pulls[k] }
    }
  }

  catchment.pull = totals.sum()
}
