// Works out how much unmet need a new site would remove.
import parallel
import cpu/simd512
import ./received { Received }
import ./box_tree { Row, lanes, lesser }
import ./demand { Demand }
import ./places { Site }
import ./travel { Mode }

// `removed` is the unmet need that a new site would meet. `severity` is the fraction of need that's
// unmet today, averaged over whoever would get its parcels.
pub data Relief { removed: F64 = 0.0, severity: F64 = 0.0 }

// The totals of a *block* of sixteen tiles in each lane. A group is *short* if it has unmet need.
data BlockTotals {
  need: Row = [0.0; lanes],
  unmet: Row = [0.0; lanes],
  need_of_short: Row = [0.0; lanes],
}

pub type Shortfalls {
  pub readonly unmet: List<[i32; lanes]>,  // by tile
  pub readonly total: Size,
  blocks: List<List<BlockTotals>>,  // by mode, and then by district of that crowd's tree
}
  claim every group in 0..@unmet.size * lanes { @of_group(group) >= 0 }

// `total` is all of the unmet need.
pub fn Shortfalls.new(demand: Demand, received: Received, total: Size) -> Shortfalls {
  claim result.total == total

  var unmet = parallel.filled_by(demand.tiles.size, tile => {
    var short = demand.tiles[tile].need
    for k in 0..lanes {
      short[k] -= i32(min(u32(short[k]), received.low_bits[tile][k]))
    }

    short
  })

  for group in received.carries { unmet[group / lanes][group % lanes] = 0 }
  blocks = Mode.all.map(mode => total_blocks(demand, unmet, mode))
  Shortfalls { unmet, total, blocks }
}

fn total_blocks(demand: Demand, unmet: [[i32; lanes]], mode: Mode) -> List<BlockTotals> {
  (first, end) = demand.tiles_of(mode)
  parallel.filled_by(max((end - first).ceil_div(lanes * lanes), 1), item => {
    var totals = BlockTotals {}
    start = first + item * lanes * lanes
    for i in 0..min(lanes * lanes, end - start) {
      (need, short) = (demand.tiles[start + i].need, unmet[start + i])
      var all = 0, lacking = 0, of_short = 0
      for k in 0..lanes {
        all += need[k]
        lacking += short[k]
        of_short += if short[k] > 0 { need[k] } else { 0 }
      }

      totals.need[i / lanes] += F64(all)
      totals.unmet[i / lanes] += F64(lacking)
      totals.need_of_short[i / lanes] += F64(of_short)
    }

    totals
  })
}

pub spec fn Shortfalls.of_group(self, group: Int) -> Int {
  if 0 <= group < @unmet.size * lanes { @unmet[group / lanes][group % lanes] } else { 0 }
}

// Gives a group more parcels, and returns how many of them land on need that was unmet.
pub fn Shortfalls.meet(edit self, demand: Demand, group: Size, parcels: u32) -> u32 {
  claim result == min(parcels, (old self).of_group(group))
  claim @total == old @total - result
  claim every other: Int {
    @of_group(other) == (old self).of_group(other) - if other == group { result } else { 0 }
  }

  (tile, own) = (group / lanes, demand.group(group))
  edit unmet = @unmet[tile][group % lanes]
  removed = min(parcels, u32(unmet))
  if removed == 0 { return 0 }
  unmet -= i32(removed)
  @total -= removed

  // The totals are whole numbers that an F64 holds exactly, so they don't drift.
  block = (tile - demand.tiles_of(own.mode).0) / lanes
  edit totals = @blocks[Int(own.mode)][block / lanes]
  totals.unmet[block % lanes] -= F64(removed)
  if unmet == 0 { totals.need_of_short[block % lanes] -= F64(own.need) }
  removed
}

// A new site changes nobody's share of the other sites, so only its own supply is divided here.
pub simd fn Shortfalls.relief(self, demand: Demand, site: Site) -> Relief {
  simd512.enable()
  (point, inverses) = (site.point(), demand.inverse_ranges())
  tiles = demand.find_tiles(site)
  var totals = [0.0; lanes], severity = [0.0; lanes], rows = List<Row>()
  rows.reserve_exact(tiles.size)
  for tile in tiles {
    pulls = demand.pulls_in(tile, site, point, inverses)
    rows.push(pulls)
    (need, unmet) = (demand.tiles[tile].need, @unmet[tile])
    for k in 0..lanes {
      totals[k] += pulls[k]
      severity[k] += pulls[k] * (F64(unmet[k]) / F64(max(need[k], 1)))
    }
  }

  pull = totals.sum()
  if pull == 0.0 { return Relief {} }

  parcels_per_pull = F64(site.supply) / pull
  var removed = [0.0; lanes]
  for i, tile in tiles {
    (pulls, unmet) = (rows[i], @unmet[tile])
    for k in 0..lanes {
      removed[k] += lesser(pulls[k] * parcels_per_pull, F64(unmet[k]))
    }
  }

  Relief { removed: removed.sum(), severity: severity.sum() / pull }
}

// This is far more than the rounding error of any sum here.
const margin = 1.000_001

// The most that `relief` could be, worked out from whole blocks. It supposes that in each block
// what's lacking is at the nearest point to the site, and what isn't is at the farthest.
pub simd fn Shortfalls.ceiling(self, demand: Demand, site: Site) -> Relief {
  simd512.enable()
  point = site.point()
  var unmet = [0.0; lanes], met = [0.0; lanes], short = [0.0; lanes], satisfied = [0.0; lanes]
  var in_reach = [0.0; lanes]
  for mode in Mode.all {
    if not site.serves(mode) { continue }
    crowd = demand.crowd(mode)
    (range_squared, inverse) = (crowd.range_squared, 1.0 / crowd.range_squared)
    crowd.tree.visit(point, range_squared, (item, boxes) => {
      totals = @blocks[Int(mode)][item]
      for k in 0..lanes {
        most = travel.weight(boxes.nearest_squared(k, point), range_squared, inverse)
        least = travel.weight(boxes.farthest_squared(k, point), range_squared, inverse)
        unmet[k] += most * totals.unmet[k]
        met[k] += least * (totals.need[k] - totals.unmet[k])
        short[k] += most * totals.need_of_short[k]
        satisfied[k] += least * (totals.need[k] - totals.need_of_short[k])
        in_reach[k] += if most > 0.0 { totals.unmet[k] } else { 0.0 }
      }
    })
  }

  if in_reach.sum() == 0.0 { return Relief {} }
  Relief {
    removed: margin * min(F64(site.supply) * part(short.sum(), satisfied.sum()), in_reach.sum()),
    severity: margin * part(unmet.sum(), met.sum()),
  }
}

fn part(amount: F64, rest: F64) -> F64 { amount / (amount + rest) }
