// Divides every pantry's supply, and totals what each neighborhood can reach.
import parallel
import ./apportion { Bid, Grant }
import ./demand { Demand }
import ./places { Site }

// Bids are collected for this many pantries at a time, on all cores, which bounds their memory.
const batch_size = 16

// Each pantry's grants. Pantries are rounded in order, since each makes up for those before it.
pub fn allocate(demand: Demand, pantries: [Site]) -> List<List<Grant>> {
  tested claim result.size == pantries.size
  tested claim every i, grants in result {
    grants.sum(grant => grant.parcels)
      == if demand.bids(pantries[i].point()).is_empty() { 0 } else { pantries[i].supply }
  }

  tested claim every i, grants in result {
    every grant in grants { demand.is_in_range(grant.group, pantries[i].point()) }
  }

  var owed = List.filled(demand.neighborhoods.size, 0.0), grants = List<List<Grant>>()
  var batch = List<List<Bid>>(), first = 0
  for at, pantry in pantries {
    invariant grants.size == at and 0 <= first <= at <= first + batch.size <= pantries.size
    invariant every i, bids in batch { bids == demand.bids(pantries[first + i].point()) }

    if at == first + batch.size {
      first = at
      batch =
        parallel.map(pantries[at..].first_items(batch_size), site => demand.bids(site.point()))
    }

    grants.push(apportion.apportion(pantry.supply, batch[at - first], edit owed))
  }

  grants
}

// `unmet` can be more than `need - received`, as one group's surplus doesn't feed another.
pub data Tally { need: Int = 0, received: Int = 0, unmet: Int = 0, unmet_without_car: Int = 0 }

pub data Access {
  grants: List<List<Grant>>,  // by pantry
  shortfalls: List<Size>,     // by group
  tallies: List<Tally>,       // by neighborhood
  total: Tally,
}

pub spec fn parcels_in(grants: [List<Grant>]) -> Int {
  grants.sum(given => given.sum(grant => grant.parcels))
}

pub fn measure(demand: Demand, neighborhood_count: Size, pantries: [Site]) -> Access {
  // Totaling neither loses a parcel nor makes one up.
  tested claim result.total.received == parcels_in(result.grants)
  tested claim result.total.received == result.tallies.sum(tally => tally.received)

  grants = allocate(demand, pantries)
  var received = List.filled(demand.neighborhoods.size, 0)
  for at, given in grants {
    invariant received.sum() == parcels_in(grants[..at])

    for done, grant in given {
      invariant received.sum() == parcels_in(grants[..at]) + given[..done].sum(one => one.parcels)

      received[grant.group] += grant.parcels
    }
  }

  var shortfalls = List<Size>(), tallies = List.filled(neighborhood_count, Tally {})
  var total = Tally {}
  for i in 0..received.size {
    group = demand.group(i)
    if group.need == 0 {
      shortfalls.push(0)
      continue
    }

    unmet = max(group.need - received[i], 0)
    unmet_without_car = if group.mode is :walk { unmet } else { 0 }
    tally = Tally { need: group.need, received: received[i], unmet, unmet_without_car }
    shortfalls.push(unmet)
    tallies[group.neighborhood].add(tally)
    total.add(tally)
  }

  Access { grants, shortfalls, tallies, total }
}

fn Tally.add(edit self, other: Tally) {
  @need += other.need
  @received += other.received
  @unmet += other.unmet
  @unmet_without_car += other.unmet_without_car
}
