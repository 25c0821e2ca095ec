// Works out how much unmet need a new site would remove.
import masks
import parallel
import cpu/simd512
import ./demand { Catchment, Demand }
import ./places { Parcels, Site }
import ./received { Received }
import ./rounding { Ledger }
import ./shares { Offer, Shares, billion, small_share_error }
import ./tile_masks { Mask, size_of }
import ./travel { Mode }
import ./vectors { Row, lanes }
import ./waste { Terms }

// `removed` is the unmet need that a new site would meet if it opened next, and `most_removed` is
// the most that it could, whatever other sites open first. `severity` is the fraction of need
// that's unmet today, averaged over those who can reach it by their pull.
pub data Relief {
  removed: Parcels = 0,
  most_removed: Parcels = 0,
  severity: F64 = 0.0,
  terms: Terms = Terms {},
}

// What the sites that are open leave for the next one: who still lacks parcels, and who's owed
// them.
pub data Baseline { shortfalls: Shortfalls, ledger: Ledger }

// The totals of a *block* of sixteen tiles in each lane.
data BlockTotals { need: Row = [0.0; lanes], unmet: Row = [0.0; lanes] }

pub type Shortfalls {
  pub readonly unmet: List<[i32; lanes]>,  // by tile
  pub readonly total: Size,
  blocks: List<List<BlockTotals>>,  // by mode, and then by district of that crowd's tree
}
  claim every group in 0..@unmet.size * lanes { @of_group(group) >= 0 }

// `total` is all of the unmet need.
pub fn Shortfalls.new(demand: Demand, received: Received, total: Size) -> Shortfalls {
  claim result.total == total

  var unmet = parallel.filled_by(demand.tiles.size, tile => {
    var short = demand.tiles[tile].need
    for k in 0..lanes {
      short[k] -= i32(min(u32(short[k]), received.low_bits[tile][k]))
    }

    short
  })

  for group in received.carries { unmet[group / lanes][group % lanes] = 0 }
  blocks = Mode.all.map(mode => total_blocks(demand, unmet, mode))
  Shortfalls { unmet, total, blocks }
}

fn total_blocks(demand: Demand, unmet: [[i32; lanes]], mode: Mode) -> List<BlockTotals> {
  (first, end) = demand.tiles_of(mode)
  parallel.filled_by(max((end - first).ceil_div(lanes * lanes), 1), item => {
    var totals = BlockTotals {}
    start = first + item * lanes * lanes
    for i in 0..min(lanes * lanes, end - start) {
      (need, short) = (demand.tiles[start + i].need, unmet[start + i])
      var all = 0, lacking = 0
      for k in 0..lanes {
        all += need[k]
        lacking += short[k]
      }

      totals.need[i / lanes] += F64(all)
      totals.unmet[i / lanes] += F64(lacking)
    }

    totals
  })
}

pub spec fn Shortfalls.of_group(self, group: Int) -> Int {
  if 0 <= group < @unmet.size * lanes { @unmet[group / lanes][group % lanes] } else { 0 }
}

// Gives a group more parcels, and returns how many of them land on need that was unmet.
pub fn Shortfalls.meet(edit self, demand: Demand, group: Size, parcels: u32) -> u32 {
  claim result == min(parcels, (old self).of_group(group))
  claim @total == old @total - result
  claim every other: Int {
    @of_group(other) == (old self).of_group(other) - if other == group { result } else { 0 }
  }

  (tile, mode) = (group / lanes, demand.mode_of(group / lanes))
  edit unmet = @unmet[tile][group % lanes]
  removed = min(parcels, u32(unmet))
  if removed == 0 { return 0 }
  unmet -= i32(removed)
  @total -= removed

  // The totals are whole numbers that an F64 holds exactly, so they don't drift.
  block = (tile - demand.tiles_of(mode).0) / lanes
  edit totals = @blocks[Int(mode)][block / lanes]
  totals.unmet[block % lanes] -= F64(removed)
  removed
}

// A site at the end of the pantries file changes nobody's parcels from the others. So this divides
// and rounds only its own supply, by the same code as a pantry's, and leaves the ledger as it is.
pub simd fn Baseline.relief(self, demand: Demand, site: Site) -> Relief {
  simd512.enable()
  var shares = Shares {}, catchment = Catchment {}
  offer = shares.offer(demand, site, edit catchment)
  if not offer.is_reachable { return Relief {} }

  division = offer.division
  winners = @ledger.award(shares, division).winners
  (met, short) = @shortfalls.after_wholes(offer)
  var removed = met
  for i, won in winners { removed += (won & short[i]).count_ones() }

  // At best, each side's leftover parcels all go to groups that are still short.
  (walkers, drivers) = shares.sides(division)
  most_won = min(walkers.due.ceil_div(billion), size_of(short[..division.walking_tiles]))
    + min(drivers.due.ceil_div(billion), size_of(short[division.walking_tiles..]))

  Relief {
    removed,
    most_removed: met + min(most_won, division.leftover),
    severity: @shortfalls.severity(demand, catchment),
    terms: Terms {
      leftover: drivers.due / billion,
      parcels_per_pull: F64(site.supply) / catchment.pull,
      error: small_share_error(site.supply, walkers.bidders + drivers.bidders),
    },
  }
}

// How much need a site's whole parcels would meet, and which of its bidders would still be short.
simd fn Shortfalls.after_wholes(self, offer: Offer) -> (Size, List<Mask>) {
  simd512.enable()
  var met = 0, short = List<Mask>.filled(offer.tiles.size, 0)
  for i, tile in offer.tiles {
    unmet = @unmet[tile]
    short[i] = offer.division.bids[i] & masks.bitmask_x16(k => unmet[k] > 0)
  }

  for row in offer.wholes {
    unmet = @unmet[offer.tiles[row.at]]
    var in_row = 0
    for k in 0..lanes { in_row += min(Int(row.parcels[k]), Int(unmet[k])) }
    met += in_row
    short[row.at] &= masks.bitmask_x16(k => Int(unmet[k]) > Int(row.parcels[k]))
  }

  (met, short)
}

simd fn Shortfalls.severity(self, demand: Demand, catchment: Catchment) -> F64 {
  simd512.enable()
  var sums = [0.0; lanes]
  for i, tile in catchment.tiles {
    (pulls, need, unmet) = (catchment.pulls[i], demand.tiles[tile].need, @unmet[tile])
    for k in 0..lanes { sums[k] += pulls[k] * (F64(unmet[k]) / F64(max(need[k], 1))) }
  }

  sums.sum() / catchment.pull
}

// This is far more than the rounding error of any sum here.
const margin = 1.000_001

// The most that `relief` could be, worked out from whole blocks. It supposes that in each block
// what's lacking is at the nearest point to the site, and what isn't is at the farthest.
pub simd fn Shortfalls.ceiling(self, demand: Demand, site: Site) -> Relief {
  simd512.enable()
  point = site.point()
  var unmet = [0.0; lanes], met = [0.0; lanes], in_reach = [0.0; lanes]
  for mode in Mode.all {
    if not site.serves(mode) { continue }
    crowd = demand.crowd(mode)
    (range_squared, inverse) = (crowd.range_squared, 1.0 / crowd.range_squared)
    crowd.tree.visit(point, range_squared, (item, boxes) => {
      totals = @blocks[Int(mode)][item]
      for k in 0..lanes {
        most = travel.weight(boxes.nearest_squared(k, point), range_squared, inverse)
        least = travel.weight(boxes.farthest_squared(k, point), range_squared, inverse)
        unmet[k] += most * totals.unmet[k]
        met[k] += least * (totals.need[k] - totals.unmet[k])
        in_reach[k] += if most > 0.0 { totals.unmet[k] } else { 0.0 }
      }
    })
  }

  if in_reach.sum() == 0.0 { return Relief {} }
  removed = min(F64(site.supply), in_reach.sum()).to_int(0) else panic("need is finite")
  Relief {
    removed,
    most_removed: removed,
    severity: margin * (unmet.sum() / (unmet.sum() + met.sum())),
  }
}
