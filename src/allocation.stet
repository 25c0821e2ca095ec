// Allocates every pantry's supply, on an assembly line.
//
// Pantries have to be rounded in the file's order, since each makes up for those before it, so one
// worker does all of that. Meanwhile each of the others counts the parcels of a batch that's been
// rounded, and divides a later one. Each keeps its own state, as moving it between cores is slow.
import hint
import masks
import parallel
import cpu/simd512
import ./box_tree { for_each_lane, lanes }
import ./demand { Catchment, Counts, Demand }
import ./places { Site }
import ./rounding { Ledger, Winners }
import ./shares { Shares }

// Rounding can't keep up with more.
const dividers = 3

// Larger batches share the work more evenly, and smaller ones take less memory.
const usual_batch_tiles = 12_000

// A group has received its lane of `low_bits`, and 2³² more for each time that it's in `carries`.
pub data Received { low_bits: List<Counts>, carries: List<Size> = [] }

// What's kept of a pantry's allocation. Whole parcels aren't, as they can be worked out again.
pub data Outcome { is_reachable: Bool, has_wholes: Bool, winners: List<Winners> }

pub data Allocation { received: Received, outcomes: List<Outcome> }

// Some pantries in a row, from `first` on.
data Batch { first: Size = 0, shares: Shares = Shares {}, winners: List<Winners> = [] }

data Divider {
  batch: Batch = Batch {},
  catchment: Catchment = Catchment {},
  received: Received,
  outcomes: List<Outcome> = [],
}

type Worker = rounder(Ledger, List<Batch>) | divider(Divider)

// Listing the grants needs `keeps_winners`, which takes a bit for each bid.
pub fn allocate(
  demand: Demand,
  pantries: [Site],
  keeps_winners: Bool,
  batch_tiles: Size = usual_batch_tiles,
) -> Allocation {
  tested claim result.outcomes.size == pantries.size
  tested claim every i, outcome in result.outcomes {
    if keeps_winners {
      grants(demand, pantries[i], outcome).sum(grant => grant.parcels)
        == if outcome.is_reachable { pantries[i].supply } else { 0 }
    }
  }

  tested claim every i, outcome in result.outcomes {
    if keeps_winners {
      every grant in grants(demand, pantries[i], outcome) {
        demand.is_in_range(grant.group, pantries[i].point())
      }
    }
  }

  starts = batch_starts(demand, pantries, batch_tiles)
  var workers: List<Worker> = [:rounder(Ledger(demand.tiles.size), List.filled(dividers, Batch {}))]
  for _ in 0..dividers {
    workers.push(:divider(Divider { received: Received { low_bits: [] } }))
  }

  // A batch is divided in one turn, rounded in the next, and counted in the one after that.
  var outcomes = List<Outcome>()
  for turn in 0..starts.size.ceil_div(dividers) + 2 {
    workers.parallel_each((number, edit worker) => match edit worker {
      :rounder(ledger, batches) => for edit batch in batches {
        ledger.round(batch.shares, edit batch.winners)
      }
      :divider(divider) => {
        divider.received.low_bits.grow_to(demand.tiles.size, [0; lanes])
        divider.count(pantries, keeps_winners)
        next = turn * dividers + number - 1
        divider.divide(
          demand,
          pantries,
          starts.get(next) else pantries.size,
          starts.get(next + 1) else pantries.size,
        )
      }
    })

    for i in 0..dividers {
      workers.edit_two(0, i + 1, (edit first, edit other) => {
        if edit first is :rounder(_, batches) and edit other is :divider(divider) {
          swap(edit batches[i], edit divider.batch)
          outcomes.append(divider.outcomes.take())
        }
      })
    }
  }

  var parts = List<Received>()
  for worker in take workers {
    if take worker is :divider(divider) { parts.push(divider.received) }
  }

  Allocation { received: total_of(parts), outcomes }
}

// The first pantry of each batch.
fn batch_starts(demand: Demand, pantries: [Site], batch_tiles: Size) -> List<Size> {
  var starts = List<Size>(), filled = batch_tiles
  for i, tiles in parallel.map(pantries, pantry => demand.estimate_tiles(pantry.point())) {
    if filled + tiles / 2 >= batch_tiles {
      starts.push(i)
      filled = 0
    }

    filled += tiles + 1
  }

  starts
}

fn Divider.divide(edit self, demand: Demand, pantries: [Site], first: Size, end: Size) {
  @batch.first = first
  @batch.shares.clear()
  for pantry in pantries[first..end] {
    demand.weigh(pantry.point(), edit @catchment)
    @batch.shares.divide(
      pantry.supply,
      edit @catchment,
      (_, tile, parcels) => @received.add(tile, parcels),
    )
  }
}

fn Divider.count(edit self, pantries: [Site], keeps_winners: Bool) {
  @received.add_winners(@batch.shares.tiles, @batch.winners)
  for i, division in @batch.shares.divisions {
    @outcomes.push(Outcome {
      is_reachable: division.bidders > 0,
      has_wholes: division.leftover < pantries[@batch.first + i].supply,
      winners: if keeps_winners { copy @batch.winners[division.start..division.end] } else { [] },
    })
  }
}

simd fn Received.add_winners(edit self, tiles: [u32], winners: [Winners]) {
  simd512.enable()
  for i, tile in tiles {
    winners.prefetch(i + 1024)
    tiles.prefetch(i + 1024)
    if tiles.get(i + 32) is some(later) { @low_bits.prefetch(later) }
    won = winners[i]
    var parcels = [u32(0); lanes]
    for k in 0..lanes {
      parcels[k] = if (won >> k) & 1 != 0 { 1 } else { 0 }
    }

    @add(tile, parcels)
  }
}

inline fn Received.add(edit self, tile: Int, parcels: Counts) {
  var sums = @low_bits[tile]
  for k in 0..lanes { sums[k] = sums[k] +% parcels[k] }
  @low_bits[tile] = sums
  wrapped = masks.bitmask_x16(k => sums[k] < parcels[k])
  if wrapped != 0 { add_carries(edit @carries, tile, wrapped) }
}

fn add_carries(edit carries: List<Size>, tile: Int, wrapped: u16) {
  hint.no_inline()
  for_each_lane(wrapped, k => carries.push(tile * lanes + k))
}

simd fn total_of(take parts: List<Received>) -> Received {
  var total = parts.remove(0)
  for part in parts {
    total.carries.extend(part.carries)
    for tile, parcels in part.low_bits { total.add(tile, parcels) }
  }

  total
}

pub data Grant { group: u32, parcels: u32 }

// Lists one pantry's grants after another, in the same memory.
pub data GrantLister {
  catchment: Catchment = Catchment {},
  shares: Shares = Shares {},
  grants: List<Grant> = [],
}

// Sets `grants` to those of a pantry whose winners were kept, in no particular order.
pub simd fn GrantLister.list(edit self, demand: Demand, pantry: Site, outcome: Outcome) {
  @grants.clear()
  var winners = copy outcome.winners
  if outcome.has_wholes {
    @shares.clear()
    demand.weigh(pantry.point(), edit @catchment)
    @shares.divide(pantry.supply, edit @catchment, (i, tile, parcels) => {
      won = replace(edit winners[i], 0)
      for_each_lane(won | masks.bitmask_x16(k => parcels[k] != 0), k => {
        @grants.push(Grant {
          group: u32(Int(tile) * lanes + k),
          parcels: parcels[k] + ((won >> k) & 1),
        })
      })
    })
  } else {
    demand.find_tiles(pantry.point(), edit @catchment.tiles)
  }

  // Most tiles have only a winner or two, so it's quicker to go through four at a time.
  winners.grow_to(winners.size.round_up(4), 0)
  tiles = @catchment.tiles[..]
  for first in 0..winners.size by 4 {
    var won = u64(0)
    for i in 0..4 { won |= u64(winners[first + i]) << (i * lanes) }
    for_each_lane(won, k => {
      @grants.push(Grant {
        group: u32(Int(tiles[first + k / lanes]) * lanes + k % lanes),
        parcels: 1,
      })
    })
  }
}

pub fn grants(demand: Demand, pantry: Site, outcome: Outcome) -> List<Grant> {
  var lister = GrantLister {}
  lister.list(demand, pantry, outcome)
  lister.grants
}
