// Keeps track of who still lacks parcels, as sites open.
import parallel
import ./demand { Demand }
import ./received { Received }
import ./rounding { Ledger }
import ./travel { Mode }
import ./vectors { Row, lanes }

// What the sites that are open leave for the next one: who still lacks parcels, and who's owed
// them.
pub data Baseline { shortfalls: Shortfalls, ledger: Ledger }

// The totals of a *block* of sixteen tiles in each lane.
pub data BlockTotals { need: Row = [0.0; lanes], unmet: Row = [0.0; lanes] }

pub type Shortfalls {
  pub readonly unmet: List<[i32; lanes]>,  // by tile
  pub readonly total: Size,
  // by mode, and then by district of that crowd's tree
  pub readonly blocks: List<List<BlockTotals>>,
}
  claim every group in 0..@unmet.size * lanes { @of_group(group) >= 0 }

// `total` is all of the unmet need.
pub fn Shortfalls.new(demand: Demand, received: Received, total: Size) -> Shortfalls {
  claim result.total == total

  var unmet = parallel.filled_by(demand.tiles.size, tile => {
    var short = demand.tiles[tile].need
    for k in 0..lanes {
      short[k] -= i32(min(u32(short[k]), received.low_bits[tile][k]))
    }

    short
  })

  for group in received.carries { unmet[group / lanes][group % lanes] = 0 }
  blocks = Mode.all.map(mode => total_blocks(demand, unmet, mode))
  Shortfalls { unmet, total, blocks }
}

fn total_blocks(demand: Demand, unmet: [[i32; lanes]], mode: Mode) -> List<BlockTotals> {
  (first, end) = demand.tiles_of(mode)
  parallel.filled_by(max((end - first).ceil_div(lanes * lanes), 1), item => {
    var totals = BlockTotals {}
    start = first + item * lanes * lanes
    for i in 0..min(lanes * lanes, end - start) {
      (need, short) = (demand.tiles[start + i].need, unmet[start + i])
      var all = 0, lacking = 0
      for k in 0..lanes {
        all += need[k]
        lacking += short[k]
      }

      totals.need[i / lanes] += F64(all)
      totals.unmet[i / lanes] += F64(lacking)
    }

    totals
  })
}

pub spec fn Shortfalls.of_group(self, group: Int) -> Int {
  if 0 <= group < @unmet.size * lanes { @unmet[group / lanes][group % lanes] } else { 0 }
}

// Gives a group more parcels, and returns how many of them land on need that was unmet.
pub fn Shortfalls.meet(edit self, demand: Demand, group: Size, parcels: u32) -> u32 {
  claim result == min(parcels, (old self).of_group(group))
  claim @total == old @total - result
  claim every other: Int {
    @of_group(other) == (old self).of_group(other) - if other == group { result } else { 0 }
  }

  (tile, mode) = (group / lanes, demand.mode_of(group / lanes))
  edit unmet = @unmet[tile][group % lanes]
  removed = min(parcels, u32(unmet))
  if removed == 0 { return 0 }
  unmet -= i32(removed)
  @total -= removed

  // The totals are whole numbers that an F64 holds exactly, so they don't drift.
  block = (tile - demand.tiles_of(mode).0) / lanes
  edit totals = @blocks[Int(mode)][block / lanes]
  totals.unmet[block % lanes] -= F64(removed)
  removed
}
