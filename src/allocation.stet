// Allocates every pantry's supply, on an assembly line.
//
// Pantries have to be rounded in the file's order, since each makes up for those before it, so one
// core does all of that. Each of the others divides a batch of pantries, sends it to be rounded,
// and counts its parcels when it comes back. A parallel loop would move these jobs from core to
// core, away from what's in their caches.
import cores
import parallel
import queue
import tasks
import ./allotment { Allotment }
import ./demand { Catchment, Demand }
import ./places { Site }
import ./received { Received }
import ./rounding { Award, Ledger }
import ./shares { Division, Offer, Shares }

// Rounding can't keep up with more.
const dividers = 3
const rounder = 0

// How far a divider can get ahead of the rounder.
const batches_each = 3

// Larger batches share the work more evenly, and smaller ones take less memory.
const usual_batch_tiles = 5000

// The pantries from `first` up to `end`, in lists that belong to the divider on core `owner`.
data Batch {
  owner: Size,
  first: Size = 0,
  end: Size = 0,
  shares: Shares = Shares {},
  divisions: List<Division> = [],
  awards: List<Award> = [],
}

// `bounds` has where each batch starts, and then where the last one ends.
data Board { bounds: List<Size>, claimed: Size = 0 }

fn Board.claim_batch(edit self) -> (Size, Size)? {
  end = try @bounds.get(@claimed + 1)
  @claimed += 1
  (@bounds[@claimed - 1], end)
}

locked port Work = Board { claim_batch }

// Each core has an inbox.
port Inboxes {
  handle(core: Int, take request: queue.Request<Batch>) -> queue.Response<Batch>
}

locked type Inbox { batches: queue.Queue<Batch> }

Inbox is Inboxes {
  fn handle(edit self, _core: Int, take request: queue.Request<Batch>) -> queue.Response<Batch> {
    @batches.handle(request)
  }
}

fn send(core: Size, take batch: Batch) {
  if not queue.try_put((take request) => Inboxes.handle(core, request), batch) {
    panic("an inbox has room for every batch")
  }
}

fn receive(core: Size) -> Batch {
  match take queue.pop<Batch>((take request) => Inboxes.handle(core, request)) {
    :ok(batch) => batch
    else => panic("nothing closes an inbox or cancels the work")
  }
}

// The ledger is as the last pantry left it, so that more can be rounded after that one.
//
// Listing the grants needs `keeps_winners`, which takes a bit for each bid. Call this from main's
// own task, as elsewhere a map runs its jobs one at a time, and they'd wait for each other forever.
// Only a test sets `batch_tiles`.
pub fn allocate(
  demand: Demand,
  pantries: [Site],
  keeps_winners: Bool,
  batch_tiles: Size = usual_batch_tiles,
) -> (Allotment, Ledger) {
  claim result.0.is_sound(demand, pantries) and result.0.has_all_of(pantries)

  inboxes = List.filled_by(dividers + 1, _ => Inbox {
    batches: queue.Queue<Batch>.new(dividers * batches_each),
  })

  with Work = Board { bounds: batch_bounds(demand, pantries, batch_tiles) },
      Inboxes = take inboxes {
    jobs = List<Size>.filled_by(dividers + 1, core => core)
    finished = if cores.count() >= jobs.size {
      run_jobs(jobs, demand, pantries, keeps_winners)
    } else {
      // A map would leave some jobs waiting for a core, so the rounder shares one with a divider.
      var (others, ledger) = tasks.all(
        () => run_jobs(jobs[1..], demand, pantries, keeps_winners),
        () => round_all(demand, pantries.size),
      )

      others.push(:rounded(ledger))
      others
    }

    gather(finished, demand, pantries)
  }
}

// A divider ends with its part of the allocation, and the rounder with its ledger.
type Finished = divided(Allotment) | rounded(Ledger)

spec fn are_sound(finished: [Finished], demand: Demand, pantries: [Site]) -> Bool {
  every job in finished {
    if job is :divided(part) { part.is_sound(demand, pantries) }
  }
}

fn gather(take finished: List<Finished>, demand: Demand, pantries: [Site]) -> (Allotment, Ledger) {
  proved require are_sound(finished, demand, pantries)
  claim result.0.is_sound(demand, pantries) and result.0.has_all_of(pantries)

  var parts = List<Allotment>(), kept: Ledger? = none
  for job in take finished {
    match take job {
      :divided(part) => parts.push(part)
      :rounded(ledger) => kept = ledger
    }
  }

  (allotment.join(parts, demand, pantries), kept else panic("one of the jobs is the rounder's"))
}

// Runs each job on a core of its own.
fn run_jobs(jobs: [Size], demand: Demand, pantries: [Site], keeps_winners: Bool) -> List<Finished> {
  claim are_sound(result, demand, pantries)

  cores.map(jobs, core => run_job(core, demand, pantries, keeps_winners))
}

fn run_job(core: Size, demand: Demand, pantries: [Site], keeps_winners: Bool) -> Finished {
  claim if result is :divided(part) { part.is_sound(demand, pantries) }

  if core == rounder { return :rounded(round_all(demand, pantries.size)) }
  :divided(divide_all(core, demand, pantries, keeps_winners))
}

fn batch_bounds(demand: Demand, pantries: [Site], batch_tiles: Size) -> List<Size> {
  var starts = List<Size>(), filled = batch_tiles
  for i, tiles in parallel.map(pantries, pantry => demand.estimate_tiles(pantry)) {
    if filled + tiles / 2 >= batch_tiles {
      starts.push(i)
      filled = 0
    }

    filled += tiles + 1
  }

  starts + [pantries.size]
}

// An offer that stays with its divider while the rounder awards its leftover parcels.
data Pending { pantry: Size, offer: Offer }

spec fn are_offers(pending: [Pending], demand: Demand, pantries: [Site]) -> Bool {
  every one in pending {
    one.pantry < pantries.size and one.offer.is_from(demand, pantries[one.pantry])
  }
}

fn divide_all(core: Size, demand: Demand, pantries: [Site], keeps_winners: Bool) -> Allotment {
  claim result.is_sound(demand, pantries)

  var part = Allotment { received: Received(demand.tiles.size) }
  var pending = Deque<Pending>(), catchment = Catchment {}, away = 0, has_more = true
  while has_more or away > 0 {
    invariant part.is_sound(demand, pantries) and are_offers(pending.items(), demand, pantries)

    var batch = Batch { owner: core }
    if away == batches_each or not has_more {
      batch = receive(core)
      away -= 1
      for award in take batch.awards.take() {
        Pending { pantry, offer } = pending.pop_front() else panic("each award is for an offer")
        part.settle(demand, pantries, pantry, offer, award, keeps_winners)
      }
    }

    (batch.first, batch.end) = Work.claim_batch() else {
      has_more = false
      continue
    }

    batch.shares.clear()
    batch.divisions.clear()
    for pantry in batch.first..batch.end {
      offer = batch.shares.offer(demand, pantries[pantry], edit catchment)
      batch.divisions.push(offer.division)
      pending.push_back(Pending { pantry, offer })
    }

    send(rounder, batch)
    away += 1
  }

  part
}

fn round_all(demand: Demand, pantries: Size) -> Ledger {
  var ledger = Ledger(demand.tiles.size), early = List<Batch>(), done = 0
  while done < pantries {
    next = early.find_where(batch => batch.first == done) else {
      early.push(receive(rounder))
      continue
    }

    var batch = early.swap_remove(next)
    for division in batch.divisions { batch.awards.push(ledger.round(batch.shares, division)) }

    done = batch.end
    send(batch.owner, batch)
  }

  ledger
}
