// Weighs everyone who needs food against a site, with vector instructions.
//
// Groups are sorted so that neighbors are side by side, and cut into tiles. A tile has a row for
// each quantity and a lane for each group, and is skipped whole if the site is too far from it.
// Lanes are F64 because an F32 would blur the travel limit by about a meter.
import parallel
import cpu/simd512
import ./box_tree { BoxTree, is_among }
import ./globe { Latitude, Longitude, Point }
import ./index_sort
import ./places { Home, Parcels, Site, anyone_can_reach }
import ./tile_masks { Mask }
import ./travel { Mode, RangeSquared, Travel }
import ./vectors { Row, lanes }
import ./z_order

// The households of one neighborhood that travel in one way.
pub data Group { neighborhood: Size, mode: Mode, need: Parcels }

// A lane with no group has no need, so it never competes.
pub data Tile { x: Row, y: Row, z: Row, need: [i32; lanes] }

// Everyone who travels in one way. `tree` has a box around each of their tiles.
pub data Crowd { first_group: Size, end_group: Size, range_squared: RangeSquared, tree: BoxTree }

// Group `i` is in lane `i % lanes` of tile `i / lanes`. Groups with no need are left out.
pub type Demand {
  pub readonly tiles: List<Tile>,
  pub readonly neighborhoods: List<u32>,  // by group
  pub readonly walkers: Crowd,
  pub readonly drivers: Crowd,
}
  claim @drivers.first_tile() <= @tiles.size and @walkers.first_tile() == 0
  claim @walkers.first_group <= @walkers.end_group <= @drivers.first_tile() * lanes
  claim @drivers.first_group <= @drivers.end_group <= @tiles.size * lanes
  claim every group in 0..@tiles.size * lanes {
    if @tiles[group / lanes].need[group % lanes] > 0 { @walkers.has(group) or @drivers.has(group) }
  }
  claim holds_all(@walkers.tree, @tiles[..@drivers.first_tile()])
  claim holds_all(@drivers.tree, @tiles[@drivers.first_tile()..])

// Whether these are the groups of these homes, with none left out, and have these travel limits.
pub spec fn Demand.is_for(self, homes: [Home], limits: Travel) -> Bool {
  identical(@walkers.range_squared, limits.range_squared(:walk))
    and identical(@drivers.range_squared, limits.range_squared(:drive))
    and (every group in 0..@tiles.size * lanes {
      if @has_need(group) { @matches_home(group, homes) }
    })
    and (every i, home in homes {
      if home.walking > 0 { @has_group(i, :walk) }
    })
    and (every i, home in homes {
      if home.driving > 0 { @has_group(i, :drive) }
    })
}

pub spec fn Demand.has_need(self, group: Int) -> Bool {
  0 <= group < @tiles.size * lanes and @tiles[group / lanes].need[group % lanes] > 0
}

pub spec fn Demand.is_in_crowd(self, group: Int, mode: Mode) -> Bool {
  @has_need(group) and @mode_of(group / lanes) == mode
}

// Whether the group is the households of this neighborhood that travel in this way.
pub spec fn Demand.is_group_of(self, group: Int, neighborhood: Int, mode: Mode) -> Bool {
  @has_need(group)
    and @neighborhoods.get(group) is some(own)
    and own == neighborhood
    and @mode_of(group / lanes) == mode
}

spec fn Demand.has_group(self, neighborhood: Int, mode: Mode) -> Bool {
  any group in 0..@tiles.size * lanes { @is_group_of(group, neighborhood, mode) }
}

spec fn Demand.matches_home(self, group: Int, homes: [Home]) -> Bool {
  0 <= group < min(@neighborhoods.size, @tiles.size * lanes)
    and @tiles[group / lanes].has_home(
      group % lanes,
      homes,
      @neighborhoods[group],
      @mode_of(group / lanes),
    )
}

spec fn Tile.has_home(self, k: Int, homes: [Home], neighborhood: Int, mode: Mode) -> Bool {
  0 <= k < lanes
    and 0 <= neighborhood < homes.size
    and @need[k] == homes[neighborhood].need_of(mode)
    and identical(@point(k), homes[neighborhood].point())
}

pub proof fn reach_is_the_homes(demand: Demand, homes: [Home], limits: Travel, site: Site) {
  require demand.is_for(homes, limits)
  claim every group in 0..demand.tiles.size * lanes {
    every i, home in homes {
      every mode: Mode {
        if demand.is_group_of(group, i, mode) {
          demand.can_reach(group, site) == home.can_reach(mode, site, limits)
        }
      }
    }
  }

  claim demand.is_reachable(site) == anyone_can_reach(homes, site, limits)

  prove every group in 0..demand.tiles.size * lanes {
    if demand.can_reach(group, site) {
      demand.is_group_of(group, demand.neighborhoods[group], demand.mode_of(group / lanes))
        and anyone_can_reach(homes, site, limits)
    }
  }
}

pub fn Demand.new(homes: [Home], limits: Travel) -> Demand {
  claim result.is_for(homes, limits)

  order = index_sort.sort(homes.size, i => z_order.key(homes[i].latitude, homes[i].longitude))
  has_need = parallel.map(homes, home => [home.walking > 0, home.driving > 0])
  var neighborhoods = List.filled(2 * homes.size + lanes, u32(0))
  walking_end = list_groups(order, has_need, :walk, 0, edit neighborhoods)

  // A gap of a tile's length keeps walkers and drivers out of each other's tiles, and leaves every
  // group in its lane. Pulls are added up by lane, so moving one could change a total's last bit.
  driving_start = walking_end + lanes
  end = list_groups(order, has_need, :drive, driving_start, edit neighborhoods)
  neighborhoods.truncate(end)
  prove every i, home in homes {
    if home.walking > 0 {
      any group in 0..walking_end { neighborhoods[group] == i }
    }
  }

  prove every i, home in homes {
    if home.driving > 0 {
      any group in driving_start..end { neighborhoods[group] == i }
    }
  }

  boundary = driving_start / lanes
  tiles = parallel.filled_by(end.ceil_div(lanes), index => if index < boundary {
    Tile(homes, neighborhoods, index, 0, walking_end, :walk)
  } else {
    Tile(homes, neighborhoods, index, driving_start, end, :drive)
  })

  prove every group in 0..tiles.size * lanes {
    if group < walking_end {
      tiles[group / lanes].has_home(group % lanes, homes, neighborhoods[group], :walk)
    } else if driving_start <= group < end {
      tiles[group / lanes].has_home(group % lanes, homes, neighborhoods[group], :drive)
    } else {
      tiles[group / lanes].need[group % lanes] == 0
    }
  }

  walkers = Crowd(tiles[..boundary], 0, walking_end, limits.range_squared(:walk))
  drivers = Crowd(tiles[boundary..], driving_start, end, limits.range_squared(:drive))
  demand = Demand { tiles, neighborhoods, walkers, drivers }

  demand
}

// Lists the neighborhoods where somebody in need travels this way, from `first` on, and returns
// where they end.
fn list_groups(
  order: [Int],
  has_need: [[Bool; 2]],
  mode: Mode,
  first: Size,
  edit neighborhoods: [u32],
) -> Size {
  require first <= neighborhoods.size
  claim first <= result <= neighborhoods.size
  claim every group in 0..first { neighborhoods[group] == (old neighborhoods)[group] }
  claim every i in order {
    if 0 <= i < has_need.size and has_need[i][Int(mode)] {
      any group in first..result { neighborhoods[group] == i }
    }
  }

  var end = first
  for neighborhood in order {
    neighborhoods[end] = u32(neighborhood)
    end += Int(has_need[neighborhood][Int(mode)])
  }

  end
}

// Tile number `index`, with those of its groups that are from `first` up to `end`.
simd fn Tile.new(
  homes: [Home],
  neighborhoods: [u32],
  index: Size,
  first: Size,
  end: Size,
  mode: Mode,
) -> Tile {
  require end <= neighborhoods.size
  claim every k in 0..lanes {
    if first <= index * lanes + k < end {
      result.has_home(k, homes, neighborhoods[index * lanes + k], mode)
    } else {
      result.need[k] == 0
    }
  }

  simd512.enable()
  var latitudes: [Latitude; lanes] = [0.0; lanes], longitudes: [Longitude; lanes] = [0.0; lanes]
  var need = [i32(0); lanes]
  for k in 0..lanes {
    invariant every j in 0..lanes {
      if j < k and first <= index * lanes + j < end {
        homes.get(neighborhoods[index * lanes + j]) is some(home)
          and identical(latitudes[j], home.latitude)
          and identical(longitudes[j], home.longitude)
          and need[j] == home.need_of(mode)
      } else {
        need[j] == 0
      }
    }

    group = index * lanes + k
    if not (first <= group < end) { continue }
    if neighborhoods.get(group + 2 * lanes) is some(later) { homes.prefetch(later) }
    home = homes[neighborhoods[group]]
    (latitudes[k], longitudes[k], need[k]) =
      (home.latitude, home.longitude, i32(home.need_of(mode)))
  }

  var x = [0.0; lanes], y = x, z = x
  for k in 0..lanes {
    point = Point.at(latitudes[k], longitudes[k])
    (x[k], y[k], z[k]) = (point.x, point.y, point.z)
  }

  Tile { x, y, z, need }
}

pub inline fn Tile.point(self, k: Int) -> Point { Point { x: @x[k], y: @y[k], z: @z[k] } }

// Whether each group is inside its tile's box.
spec fn holds_all(tree: BoxTree, tiles: [Tile]) -> Bool {
  every i, tile in tiles {
    every k in 0..lanes {
      if tile.need[k] > 0 and tile.point(k).is_real() { tree.holds(i, tile.point(k)) }
    }
  }
}

fn Crowd.new(
  tiles: [Tile],
  first_group: Size,
  end_group: Size,
  range_squared: RangeSquared,
) -> Crowd {
  claim holds_all(result.tree, tiles)
  claim result.first_group == first_group and result.end_group == end_group
  claim identical(result.range_squared, range_squared)

  tree = BoxTree(tiles.size, (i, k) => if tiles[i].need[k] > 0 { tiles[i].point(k) } else { none })
  Crowd { first_group, end_group, range_squared, tree }
}

pub spec fn Crowd.has(self, group: Int) -> Bool { @first_group <= group < @end_group }

pub inline fn Crowd.first_tile(self) -> Size { @first_group / lanes }

pub inline fn Demand.mode_of(self, tile: Int) -> Mode {
  if tile < @drivers.first_tile() { :walk } else { :drive }
}

pub inline fn Demand.crowd(self, mode: Mode) -> read Crowd {
  if mode is :walk { @walkers } else { @drivers }
}

// The first of a crowd's tiles, and the one after its last.
pub fn Demand.tiles_of(self, mode: Mode) -> (Size, Size) {
  if mode is :walk { (0, @drivers.first_tile()) } else { (@drivers.first_tile(), @tiles.size) }
}

pub inline fn Demand.group(self, number: Size) -> Group {
  Group {
    neighborhood: @neighborhoods[number],
    mode: @mode_of(number / lanes),
    need: @tiles[number / lanes].need[number % lanes],
  }
}

// Whether the group has need, and the site serves it and is nearer to it than its travel limit.
pub spec fn Demand.can_reach(self, group: Int, site: Site) -> Bool {
  0 <= group < @tiles.size * lanes
    and site.serves(@mode_of(group / lanes))
    and @tiles[group / lanes].can_reach(
      group % lanes,
      site.point(),
      @crowd(@mode_of(group / lanes)).range_squared,
    )
}

pub spec fn Demand.is_reachable(self, site: Site) -> Bool {
  any group in 0..@tiles.size * lanes { @can_reach(group, site) }
}

// Whether each group in a set can reach the site. The set has a mask for each of `tiles`.
pub spec fn Demand.all_can_reach(self, tiles: [u32], set: [Mask], site: Site) -> Bool {
  set.size == tiles.size and every i, mask in set {
    every k in 0..lanes {
      if has_bit(mask, k) { @can_reach(tiles[i] * lanes + k, site) }
    }
  }
}

spec fn Tile.can_reach(self, k: Int, site: Point, range_squared: F64) -> Bool {
  0 <= k < lanes and @need[k] > 0 and @point(k).chord_squared(site) < range_squared
}

// Whether every group that can reach the site is in one of these tiles.
spec fn Demand.are_all_in(self, site: Site, tiles: [u32]) -> Bool {
  every group in 0..@tiles.size * lanes {
    if @can_reach(group, site) { is_among(group / lanes, tiles) }
  }
}

// A group's pull on a site is its need times the weight of its trip there.
pub inline fn Tile.pulls(self, site: Point, range_squared: F64, inverse_range_squared: F64) -> Row {
  claim every k in 0..lanes { (result[k] > 0.0) == @can_reach(k, site, range_squared) }

  var pulls = [0.0; lanes]
  for k in 0..lanes {
    weight = travel.weight(@point(k).chord_squared(site), range_squared, inverse_range_squared)
    pulls[k] = F64(@need[k]) * weight
  }

  pulls
}

// The tiles that may have a group in reach of a site, their pulls, and the total of those. It's
// reused from site to site, so `pulls` may be longer than `tiles`. The walkers' tiles come first.
pub data Catchment {
  tiles: List<u32> = [],
  walking_tiles: Size = 0,
  pulls: List<Row> = [],
  pull: F64 = 0.0,
}

// Roughly how many tiles `weigh` would find.
pub simd fn Demand.estimate_tiles(self, site: Site) -> Size {
  simd512.enable()
  point = site.point()
  var tiles = 0
  for mode in Mode.all {
    if not site.serves(mode) { continue }
    crowd = @crowd(mode)
    crowd.tree.visit(point, crowd.range_squared, (_, blocks) => {
      tiles += lanes * blocks.in_range(point, crowd.range_squared).count_ones()
    })
  }

  tiles
}

// The tiles that may have a group in reach of the site, in order.
pub fn Demand.find_tiles(self, site: Site) -> List<u32> {
  claim @are_all_in(site, result)

  point = site.point()
  var tiles = List<u32>()
  tiles.reserve(min(@tiles.size, 4096))
  @walkers.find(@tiles[..@drivers.first_tile()], point, edit tiles)
  if site.serves(:drive) {
    @drivers.find(@tiles[@drivers.first_tile()..], point, edit tiles)
  }

  tiles
}

fn Crowd.find(self, _tiles: [Tile], site: Point, edit found: List<u32>) {
  proved require holds_all(@tree, _tiles)
  claim (old found).is_prefix_of(found)
  claim every i, tile in _tiles {
    every k in 0..lanes {
      if tile.can_reach(k, site, @range_squared) { is_among(@first_tile() + i, found) }
    }
  }

  prove every i, tile in _tiles {
    every k in 0..lanes {
      if tile.can_reach(k, site, @range_squared) { @tree.is_near(i, site, @range_squared) }
    }
  } by {
    box_tree.holder_is_near(@tree, i, tile.point(k), site, @range_squared)
  }

  @tree.find(site, @range_squared, @first_tile(), edit found)
}

// Those with a pull are all the groups that can reach the site, and no others.
pub spec fn Demand.is_catchment(self, site: Site, catchment: Catchment) -> Bool {
  catchment.tiles == @find_tiles(site)
    and @are_all_in(site, catchment.tiles)
    and catchment.tiles.size <= catchment.pulls.size
    and every i, tile in catchment.tiles { @are_pulls(site, tile, catchment.pulls[i]) }
}

spec fn Demand.are_pulls(self, site: Site, tile: Int, pulls: Row) -> Bool {
  every k in 0..lanes { (pulls[k] > 0.0) == @can_reach(tile * lanes + k, site) }
}

// One over the walkers' squared range and the drivers', so that the hot loops don't divide.
inline fn Demand.inverse_ranges(self) -> (F64, F64) {
  (1.0 / @walkers.range_squared, 1.0 / @drivers.range_squared)
}

// The site's `point` is passed in so that the hot loops need no trigonometry.
inline fn Demand.pulls_in(self, tile: Size, site: Site, point: Point, inverses: (F64, F64)) -> Row {
  proved require identical(point, site.point())
  claim @are_pulls(site, tile, result)

  mode = @mode_of(tile)
  if not site.serves(mode) { return [0.0; lanes] }
  @tiles[tile].pulls(
    point,
    @crowd(mode).range_squared,
    if mode is :walk { inverses.0 } else { inverses.1 },
  )
}

pub simd fn Demand.weigh(self, site: Site, edit catchment: Catchment) {
  claim @is_catchment(site, catchment)

  simd512.enable()
  tiles = @find_tiles(site)
  catchment.pulls.grow_to(tiles.size, [0.0; lanes])
  edit rows = catchment.pulls[..]
  (point, inverses) = (site.point(), @inverse_ranges())
  var totals = [0.0; lanes]
  for i, tile in tiles {
    pulls = @pulls_in(tile, site, point, inverses)
    rows[i] = pulls
    for k in 0..lanes { totals[k] += pulls[k] }
  }

  catchment.walking_tiles = tiles.partition_point(tile => @mode_of(tile) is :walk)
  (catchment.tiles, catchment.pull) = (tiles, totals.sum())
}
