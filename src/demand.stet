// Weighs everyone who needs food against a site, with vector instructions.
//
// Groups are sorted so that neighbors are side by side, and cut into tiles. A tile has a row for
// each quantity and a lane for each group, and is skipped whole if the site is too far from it.
// So is a block of tiles. Lanes are F64 because an F32 would blur the travel limit by about a
// meter.
import ./apportion { Bid, max_weight }
import ./globe { Point }
import ./places { Home, Parcels }
import ./travel { Mode, Travel }

const lanes = 16
const tiles_per_block = 32

type Row = [F64; lanes]

// The households of one neighborhood that travel in one way.
pub data Group { neighborhood: Size, mode: Mode, need: Parcels }

// Lanes past the last group have no need, so they never compete.
data Tile { x: Row, y: Row, z: Row, need: Row, range_squared: Row, inverse_range_squared: Row }

// A box around some groups, and the longest of their ranges.
data Bounds { low: Point, high: Point, range_squared: F64 }

// Group `i` is in lane `i % lanes` of tile `i / lanes`. Groups with no need are left out.
pub type Demand {
  pub readonly groups: List<Group>,
  tiles: List<Tile>,
  tile_bounds: List<Bounds>,
  block_bounds: List<Bounds>,
}

pub fn Demand.new(neighborhoods: [Home], limits: Travel) -> Demand {
  keys = neighborhoods.map(z_order)
  var order = List.filled_by(neighborhoods.size, i => i)
  order.sort_by_int(i => keys[i])

  var groups = List<Group>()
  for mode in Mode.all {
    for neighborhood in order {
      need = neighborhoods[neighborhood].need_of(mode)
      if need > 0 { groups.push(Group { neighborhood, mode, need }) }
    }
  }

  points = neighborhoods.map(neighborhood => neighborhood.point())
  tiles = groups.chunks(lanes).map(members => Tile.new(members, points, limits))
  tile_bounds = groups.chunks(lanes)
    .map(members => Bounds.around(members.map(group => Bounds.of_group(group, points, limits))))
  block_bounds = tile_bounds.chunks(tiles_per_block).map(Bounds.around)
  Demand { groups, tiles, tile_bounds, block_bounds }
}

// Interleaves the bits of the latitude and longitude, so that close places tend to have close keys.
fn z_order(place: Home) -> Int {
  row = ((place.latitude + 90.0) * 2048.0).to_int() else panic("a latitude is finite")
  column = ((place.longitude + 180.0) * 2048.0).to_int() else panic("a longitude is finite")
  var key = 0
  for bit in reverse 0..20 {
    key = key * 4 + ((row >> bit) & 1) * 2 + ((column >> bit) & 1)
  }

  key
}

fn row_of<T>(items: [T], value: fn(T) -> F64) -> Row {
  var row = [0.0; lanes]
  for lane, item in items { row[lane] = value(item) }
  row
}

fn Tile.new(groups: [Group], points: [Point], limits: Travel) -> Tile {
  range_squared = row_of(groups, group => limits.range_squared(group.mode))
  Tile {
    x: row_of(groups, group => points[group.neighborhood].x),
    y: row_of(groups, group => points[group.neighborhood].y),
    z: row_of(groups, group => points[group.neighborhood].z),
    need: row_of(groups, group => F64(group.need)),
    range_squared,
    inverse_range_squared: row_of(range_squared[..groups.size], range => 1.0 / range),
  }
}

fn Bounds.of_group(group: Group, points: [Point], limits: Travel) -> Bounds {
  home = points[group.neighborhood]
  Bounds { low: home, high: home, range_squared: limits.range_squared(group.mode) }
}

fn Bounds.around(parts: [Bounds]) -> Bounds {
  var low = parts[0].low, high = parts[0].high, range_squared = 0.0
  for part in parts {
    low = Point { x: min(low.x, part.low.x), y: min(low.y, part.low.y), z: min(low.z, part.low.z) }
    high = Point {
      x: max(high.x, part.high.x),
      y: max(high.y, part.high.y),
      z: max(high.z, part.high.z),
    }

    range_squared = max(range_squared, part.range_squared)
  }

  Bounds { low, high, range_squared }
}

// This needs no margin for rounding, as long as it measures a chord just as `Tile.pulls` does.
inline fn Bounds.may_reach(self, site: Point) -> Bool {
  nearest = Point {
    x: site.x.clamp(@low.x, @high.x),
    y: site.y.clamp(@low.y, @high.y),
    z: site.z.clamp(@low.z, @high.z),
  }

  nearest.chord_squared(site) < @range_squared
}

// A group's pull on a site is its need times the weight of its trip there.
inline fn Tile.pulls(self, site: Point) -> Row {
  claim every k in 0..lanes {
    if result[k] > 0.0 { @is_in_range(k, site) }
  }

  var pulls = [0.0; lanes]
  for k in 0..lanes {
    chord_squared = Point { x: @x[k], y: @y[k], z: @z[k] }.chord_squared(site)
    pulls[k] = @need[k] * travel.weight(chord_squared, @range_squared[k], @inverse_range_squared[k])
  }

  pulls
}

fn Demand.tiles_near(self, site: Point) -> List<Int> {
  var tiles = List<Int>()
  for block, bounds in @block_bounds {
    if not bounds.may_reach(site) { continue }
    first = block * tiles_per_block
    for index in first..min(first + tiles_per_block, @tile_bounds.size) {
      if @tile_bounds[index].may_reach(site) { tiles.push(index) }
    }
  }

  tiles
}

// The tiles that may have a group in reach of a site, and the total of their pulls.
data Catchment { tiles: List<Int>, pull: F64 }

simd fn Demand.catchment(self, site: Point) -> Catchment {
  tiles = @tiles_near(site)
  var totals = [0.0; lanes]
  for index in tiles {
    pulls = @tiles[index].pulls(site)
    for k in 0..lanes { totals[k] += pulls[k] }
  }

  Catchment { tiles, pull: totals.sum() }
}

// Whether the site is nearer to the group than its travel limit.
pub spec fn Demand.is_in_range(self, group: Int, site: Point) -> Bool {
  group >= 0 and @tiles.get(group / lanes) is some(tile) and tile.is_in_range(group % lanes, site)
}

spec fn Tile.is_in_range(self, lane: Int, site: Point) -> Bool {
  0 <= lane < lanes
    and Point { x: @x[lane], y: @y[lane], z: @z[lane] }.chord_squared(site) < @range_squared[lane]
}

// A bid from each group that can reach the site. Weights are rounded up, so that none is lost.
pub simd fn Demand.bids(self, site: Point) -> List<Bid> {
  claim every bid in result { @is_in_range(bid.group, site) }

  catchment = @catchment(site)
  scale = F64(max_weight - 1) / catchment.pull
  var bids = List<Bid>()
  bids.reserve(catchment.tiles.size * lanes)
  for index in catchment.tiles {
    for lane, pull in @tiles[index].pulls(site) {
      if not (pull > 0.0) { continue }
      weight = (pull * scale).to_int(0, max_weight - 1) else panic("a pull is part of the total")
      bids.push(Bid { group: u32(index * lanes + lane), weight: weight + 1 })
    }
  }

  bids
}

// A tile's unmet need, in parcels and as a fraction of each group's need.
data TileShortfall { parcels: Row, fraction: Row }

// Every group's unmet need, laid out like the tiles.
pub type Shortfalls { tiles: List<TileShortfall> }

pub fn Demand.shortfalls(self, unmet: [Size]) -> Shortfalls {
  require unmet.size == @groups.size

  groups = List.filled_by(unmet.size, i => i)
  tiles = groups.chunks(lanes).map(members => TileShortfall {
    parcels: row_of(members, i => F64(unmet[i])),
    fraction: row_of(members, i => F64(unmet[i]) / F64(@groups[i].need)),
  })

  Shortfalls { tiles }
}

// `removed` is the unmet need that a new site would meet. `severity` is the fraction of need that's
// unmet today, averaged over whoever would get its parcels.
pub data Relief { removed: F64, severity: F64 }

// A new site changes nobody's share of the other sites, so only its own supply is divided here.
pub simd fn Demand.relief(self, site: Point, supply: Parcels, shortfalls: Shortfalls) -> Relief {
  catchment = @catchment(site)
  if catchment.pull == 0.0 { return Relief { removed: 0.0, severity: 0.0 } }

  parcels_per_pull = F64(supply) / catchment.pull
  var removed = [0.0; lanes], severity = [0.0; lanes]
  for index in catchment.tiles {
    pulls = @tiles[index].pulls(site)
    unmet = shortfalls.tiles[index]
    for k in 0..lanes {
      share = pulls[k] * parcels_per_pull
      removed[k] += if share < unmet.parcels[k] { share } else { unmet.parcels[k] }
      severity[k] += pulls[k] * unmet.fraction[k]
    }
  }

  Relief { removed: removed.sum(), severity: severity.sum() / catchment.pull }
}
