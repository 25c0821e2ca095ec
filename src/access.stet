// Divides every pantry's supply, and totals what each neighborhood can reach.
import parallel
import ./apportion { Grant }
import ./demand { Demand }
import ./places { Site }

// Bids are collected for this many pantries at a time, on all cores, which bounds their memory.
const batch_size = 16

// Each pantry's grants. Pantries are rounded in order, since each makes up for those before it.
pub fn allocate(demand: Demand, pantries: [Site]) -> List<List<Grant>> {
  var owed = List.filled(demand.groups.size, 0.0), grants = List<List<Grant>>()
  for batch in pantries.chunks(batch_size) {
    bids = parallel.map(batch, pantry => demand.bids(pantry.point()))
    for i, pantry in batch {
      grants.push(apportion.apportion(pantry.supply, bids[i], edit owed))
    }
  }

  grants
}

// `unmet` can be more than `need - received`, as one group's surplus doesn't feed another.
pub data Tally { need: Int = 0, received: Int = 0, unmet: Int = 0, unmet_without_car: Int = 0 }

pub data Access {
  grants: List<List<Grant>>,  // by pantry
  shortfalls: List<Size>,     // by group
  tallies: List<Tally>,       // by neighborhood
  total: Tally,
}

pub fn measure(demand: Demand, neighborhood_count: Size, pantries: [Site]) -> Access {
  grants = allocate(demand, pantries)
  var received = List.filled(demand.groups.size, 0)
  for from_pantry in grants {
    for grant in from_pantry { received[grant.group] += grant.parcels }
  }

  var shortfalls = List<Size>(), tallies = List.filled(neighborhood_count, Tally {})
  var total = Tally {}
  for i, group in demand.groups {
    unmet = max(group.need - received[i], 0)
    unmet_without_car = if group.mode is :walk { unmet } else { 0 }
    tally = Tally { need: group.need, received: received[i], unmet, unmet_without_car }
    shortfalls.push(unmet)
    tallies[group.neighborhood].add(tally)
    total.add(tally)
  }

  Access { grants, shortfalls, tallies, total }
}

fn Tally.add(edit self, other: Tally) {
  @need += other.need
  @received += other.received
  @unmet += other.unmet
  @unmet_without_car += other.unmet_without_car
}
