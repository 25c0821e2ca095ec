// Allocates every pantry's supply, on an assembly line.
//
// Pantries have to be rounded in the file's order, since each makes up for those before it, so one
// core does all of that. Each of the others divides a batch of pantries, sends it to be rounded,
// and counts its parcels when it comes back. A parallel loop would move these jobs from core to
// core, away from what's in their caches.
import cores
import masks
import parallel
import queue
import ./box_tree { for_each_lane, lanes }
import ./demand { Catchment, Demand }
import ./places { Site }
import ./received { Received, total_of }
import ./rounding { Award, Ledger, zeros }
import ./shares { Shares }
import ./tile_masks { Mask }

// Rounding can't keep up with more.
const dividers = 3
const rounder = 0

// How far a divider can get ahead of the rounder.
const batches_each = 3

// Larger batches share the work more evenly, and smaller ones take less memory.
const usual_batch_tiles = 5000

// What's kept of a pantry's allocation. Whole parcels aren't, as they can be worked out again.
pub data Outcome { is_reachable: Bool, has_wholes: Bool, winners: List<Mask> }

pub data Allocation { received: Received, outcomes: List<Outcome> }

// The pantries from `first` up to `end`, in lists that belong to the divider on core `owner`.
data Batch {
  owner: Size,
  first: Size = 0,
  end: Size = 0,
  shares: Shares = Shares {},
  awards: List<Award> = [],
}

// `bounds` has where each batch starts, and then where the last one ends.
data Board {
  bounds: List<Size>,
  claimed: Size = 0,
  parts: List<Received> = [],
  outcomes: List<Outcome> = [],
}

fn Board.claim_batch(edit self) -> (Size, Size)? {
  end = try @bounds.get(@claimed + 1)
  @claimed += 1
  (@bounds[@claimed - 1], end)
}

fn Board.post_part(edit self, take part: Received) { @parts.push(part) }
fn Board.post_outcomes(edit self, take outcomes: List<Outcome>) { @outcomes = outcomes }
fn Board.collect(edit self) -> (List<Received>, List<Outcome>) { (@parts.take(), @outcomes.take()) }

locked port Work = Board { claim_batch, post_part, post_outcomes, collect }

// Each core has an inbox.
port Inboxes {
  handle(core: Int, take request: queue.Request<Batch>) -> queue.Response<Batch>
}

locked type Inbox { batches: queue.Queue<Batch> }

Inbox is Inboxes {
  fn handle(edit self, _core: Int, take request: queue.Request<Batch>) -> queue.Response<Batch> {
    @batches.handle(request)
  }
}

fn send(core: Size, take batch: Batch) {
  if not queue.try_put((take request) => Inboxes.handle(core, request), batch) {
    panic("an inbox has room for every batch")
  }
}

fn receive(core: Size) -> Batch {
  match take queue.pop<Batch>((take request) => Inboxes.handle(core, request)) {
    :ok(batch) => batch
    else => panic("nothing closes an inbox or cancels the work")
  }
}

// Listing the grants needs `keeps_winners`, which takes a bit for each bid.
pub fn allocate(
  demand: Demand,
  pantries: [Site],
  keeps_winners: Bool,
  batch_tiles: Size = usual_batch_tiles,
) -> Allocation {
  tested claim result.outcomes.size == pantries.size
  tested claim every i, outcome in result.outcomes {
    if keeps_winners {
      grants(demand, pantries[i], outcome).sum(grant => grant.parcels)
        == if outcome.is_reachable { pantries[i].supply } else { 0 }
    }
  }

  tested claim every i, outcome in result.outcomes {
    if keeps_winners {
      every grant in grants(demand, pantries[i], outcome) {
        demand.can_reach(grant.group, pantries[i].point())
      }
    }
  }

  inboxes = List.filled_by(dividers + 1, _ => Inbox {
    batches: queue.Queue<Batch>.new(dividers * batches_each),
  })

  with Work = Board { bounds: batch_bounds(demand, pantries, batch_tiles) },
      Inboxes = take inboxes {
    cores.each(dividers + 1, core => {
      if core == rounder {
        round_all(demand, pantries, keeps_winners)
      } else {
        divide_all(core, demand, pantries)
      }
    })

    (parts, outcomes) = Work.collect()
    Allocation { received: total_of(parts), outcomes }
  }
}

fn batch_bounds(demand: Demand, pantries: [Site], batch_tiles: Size) -> List<Size> {
  var starts = List<Size>(), filled = batch_tiles
  for i, tiles in parallel.map(pantries, pantry => demand.estimate_tiles(pantry.point())) {
    if filled + tiles / 2 >= batch_tiles {
      starts.push(i)
      filled = 0
    }

    filled += tiles + 1
  }

  starts + [pantries.size]
}

fn divide_all(core: Size, demand: Demand, pantries: [Site]) {
  var received = Received { low_bits: zeros(demand.tiles.size, [u32(0); lanes]) }
  var catchment = Catchment {}, away = 0
  loop {
    var batch = Batch { owner: core }
    if away == batches_each {
      batch = receive(core)
      batch.add_winners(edit received)
      away -= 1
    }

    (batch.first, batch.end) = Work.claim_batch() else break
    batch.shares.clear()
    for pantry in pantries[batch.first..batch.end] {
      offer = batch.shares.offer(demand, pantry, edit catchment)
      for row in offer.wholes { received.add(offer.tiles[row.at], row.parcels) }
    }

    send(rounder, batch)
    away += 1
  }

  for _ in 0..away {
    batch = receive(core)
    batch.add_winners(edit received)
  }

  Work.post_part(received)
}

fn Batch.add_winners(self, edit received: Received) {
  for i, division in @shares.divisions {
    received.add_winners(@shares.tiles[division.start..division.end], @awards[i].winners)
  }
}

fn round_all(demand: Demand, pantries: [Site], keeps_winners: Bool) {
  var ledger = Ledger(demand.tiles.size), early = List<Batch>(), outcomes = List<Outcome>()
  while outcomes.size < pantries.size {
    next = early.find_where(batch => batch.first == outcomes.size) else {
      early.push(receive(rounder))
      continue
    }

    var batch = early.swap_remove(next)
    batch.awards.clear()
    for i, division in batch.shares.divisions {
      batch.awards.push(ledger.round(batch.shares, division))
      outcomes.push(Outcome {
        is_reachable: division.bidders > 0,
        has_wholes: division.leftover < pantries[batch.first + i].supply,
        winners: if keeps_winners { copy batch.awards[i].winners } else { [] },
      })
    }

    send(batch.owner, batch)
  }

  Work.post_outcomes(outcomes)
}

pub data Grant { group: u32, parcels: u32 }

// Lists one pantry's grants after another, in the same memory.
pub data GrantLister {
  catchment: Catchment = Catchment {},
  shares: Shares = Shares {},
  grants: List<Grant> = [],
}

// Sets `grants` to those of a pantry whose winners were kept, in no particular order.
pub simd fn GrantLister.list(edit self, demand: Demand, pantry: Site, outcome: Outcome) {
  @grants.clear()
  var winners = copy outcome.winners
  if outcome.has_wholes {
    @shares.clear()
    offer = @shares.offer(demand, pantry, edit @catchment)
    for row in offer.wholes {
      won = replace(edit winners[row.at], 0)
      for_each_lane(won | masks.bitmask_x16(k => row.parcels[k] != 0), k => {
        @grants.push(Grant {
          group: u32(Int(offer.tiles[row.at]) * lanes + k),
          parcels: row.parcels[k] + ((won >> k) & 1),
        })
      })
    }
  } else {
    @catchment.tiles = demand.find_tiles(pantry.point())
  }

  // Most tiles have only a winner or two, so it's quicker to go through four at a time.
  winners.grow_to(winners.size.round_up(4), 0)
  tiles = @catchment.tiles[..]
  for first in 0..winners.size by 4 {
    var won = u64(0)
    for i in 0..4 { won |= u64(winners[first + i]) << (i * lanes) }
    for_each_lane(won, k => {
      @grants.push(Grant {
        group: u32(Int(tiles[first + k / lanes]) * lanes + k % lanes),
        parcels: 1,
      })
    })
  }
}

pub fn grants(demand: Demand, pantry: Site, outcome: Outcome) -> List<Grant> {
  var lister = GrantLister {}
  lister.list(demand, pantry, outcome)
  lister.grants
}
