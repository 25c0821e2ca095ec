// Brackets the relief of many stops at once, several times faster than it can be worked out
// exactly.
//
// Each block is converted to F32s once for all of the stops near it, and stays in the fastest cache
// while they're weighed. That's precise enough, since positions are measured from the block's
// corner.
import cpu/simd512
import ./box_tree { Row, for_each_lane, lanes }
import ./demand { Demand }
import ./globe { Point }
import ./places { Site }
import ./relief { Relief, Shortfalls }
import ./travel { Mode }

// There's a bit for each in a u64.
pub const most_stops = 64

// The exact relief is between these.
pub data Estimate { low: Relief, high: Relief }

type RoughRow = [F32; lanes]

// Three amounts are added up for each stop: the need of the groups that are short, the need of the
// other groups, and the need that's unmet.
const amounts = 3

// Positions are in units of the travel limit.
data RoughTile { x: RoughRow, y: RoughRow, z: RoughRow, amounts: [RoughRow; amounts] }

// `errors` has the most that each weighted sum can be off by. `most_need_per_unmet` is that of the
// group that's short by the smallest part of its need.
data Block {
  tiles: List<RoughTile> = [],
  corner: Point = Point { x: 0.0, y: 0.0, z: 0.0 },
  scale: F64 = 0.0,
  errors: [F64; amounts] = [0.0; amounts],
  most_need_per_unmet: F64 = 0.0,
}

data Sums {
  rows: [Row; amounts] = [[0.0; lanes]; amounts],
  errors: [F64; amounts] = [0.0; amounts],
  most_need_per_unmet: F64 = 0.0,
}

// There's no estimate for a stop that might give some group more than it lacks.
pub simd fn estimate(demand: Demand, shortfalls: Shortfalls, stops: [Site]) -> List<Estimate?> {
  require stops.size <= most_stops

  simd512.enable()
  points = stops.map(Site.point)
  var sums = List.filled(stops.size, Sums {}), block = Block {}
  for mode in Mode.all {
    crowd = demand.crowd(mode)
    var stops_near = List.filled(crowd.tree.block_count(), u64(0))
    for i, point in points {
      if not stops[i].serves(mode) { continue }
      crowd.tree.visit(point, crowd.range_squared, (district, blocks) => {
        for_each_lane(blocks.in_range(point, crowd.range_squared), k => {
          stops_near[district * lanes + k] |= u64(1) << i
        })
      })
    }

    for number, near in stops_near {
      if near == 0 { continue }
      block.load(demand, shortfalls, mode, number)
      for_each_lane(near, i => sums[i].add(block, points[i]))
    }
  }

  // The exact relief has rounding errors of its own, one for each tile that's added up.
  margin = 2.0 * F64(demand.tiles.size + 32) * F64.epsilon()
  List.filled_by(stops.size, i => sums[i].estimate(F64(stops[i].supply), margin))
}

simd fn Block.load(edit self, demand: Demand, shortfalls: Shortfalls, mode: Mode, number: Size) {
  simd512.enable()
  (corner, far_corner) = demand.crowd(mode).tree.block_corners(number)
  scale = 1.0 / demand.crowd(mode).range_squared.sqrt()
  (first, end) = demand.tiles_of(mode)
  var totals = [[F32(0); lanes]; amounts], most = [F32(0); lanes]
  @tiles.clear()
  for index in first + number * lanes..min(first + (number + 1) * lanes, end) {
    (tile, unmet) = (demand.tiles[index], shortfalls.unmet[index])
    var x = [F32(0); lanes], y = x, z = x, rows = [x; amounts]
    for k in 0..lanes {
      x[k] = F32((tile.x[k] - corner.x) * scale)
      y[k] = F32((tile.y[k] - corner.y) * scale)
      z[k] = F32((tile.z[k] - corner.z) * scale)
      rows[0][k] = if unmet[k] > 0 { F32(tile.need[k]) } else { 0.0 }
      rows[1][k] = F32(tile.need[k]) - rows[0][k]
      rows[2][k] = F32(unmet[k])
      most[k] = max(most[k], rows[0][k] / F32(max(unmet[k], 1)))
    }

    for a in 0..amounts {
      for k in 0..lanes { totals[a][k] += rows[a][k] }
    }

    @tiles.push(RoughTile { x, y, z, amounts: rows })
  }

  // In units of an F32's rounding, 2⁻²⁴, each side of a trip in range is off by at most 2 × extent
  // + 2, and so its weight by 14 × extent + 21. Adding up a block's sixteen tiles costs 18 more.
  extent = scale * corner.chord_squared(far_corner).sqrt()
  error = (16.0 * extent + 44.0) / 16_777_216.0
  for a in 0..amounts { @errors[a] = error * F64(totals[a].sum()) }
  (@corner, @scale, @most_need_per_unmet) = (corner, scale, F64(most.max() else 0.0))
}

inline fn Sums.add(edit self, block: Block, stop: Point) {
  x = F32((stop.x - block.corner.x) * block.scale)
  y = F32((stop.y - block.corner.y) * block.scale)
  z = F32((stop.z - block.corner.z) * block.scale)
  var rows = [[F32(0); lanes]; amounts]
  for tile in block.tiles {
    var weights = [F32(0); lanes]
    for k in 0..lanes {
      (dx, dy, dz) = (tile.x[k] - x, tile.y[k] - y, tile.z[k] - z)
      beyond = dz.mul_add(dz, dy.mul_add(dy, dx.mul_add(dx, -1.0)))
      weights[k] = if beyond < 0.0 { beyond * beyond } else { 0.0 }
    }

    for a in 0..amounts {
      for k in 0..lanes {
        rows[a][k] = weights[k].mul_add(tile.amounts[a][k], rows[a][k])
      }
    }
  }

  for a in 0..amounts {
    for k in 0..lanes { @rows[a][k] += F64(rows[a][k]) }
    @errors[a] += block.errors[a]
  }

  @most_need_per_unmet = max(@most_need_per_unmet, block.most_need_per_unmet)
}

fn Sums.bounds(self, amount: Int) -> (F64, F64) {
  sum = @rows[amount].sum()
  (max(sum - @errors[amount], 0.0), sum + @errors[amount])
}

fn Sums.estimate(self, supply: F64, margin: F64) -> Estimate? {
  (least_short, most_short) = @bounds(0)
  (least_others, most_others) = @bounds(1)
  (least_unmet, most_unmet) = @bounds(2)
  least_pull = least_short + least_others
  if 1.001 * supply * @most_need_per_unmet >= least_pull { return none }

  // So every parcel that goes to a group that's short removes a parcel of need.
  Estimate {
    low: Relief {
      removed: (1.0 - margin) * supply * least_short / (least_short + most_others),
      severity: least_unmet / (most_short + most_others),
    },
    high: Relief {
      removed: (1.0 + margin) * supply * most_short / (most_short + least_others),
      severity: min(most_unmet / least_pull, 1.0),
    },
  }
}
