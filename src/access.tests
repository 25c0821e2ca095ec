import ./fixtures { demand_of }
import ./places { Neighborhood }
import ./plain { home_at, site_at }

fn tallies_of(homes: [Neighborhood], pantries: [Site]) -> List<Tally> {
  measure(demand_of(homes, plain.usual_travel), homes.size, pantries).tallies
}

test "living beside a pantry means little if thousands rely on it" {
  near = home_at(41.0, 100, 0.0)
  expect tallies_of([near], [site_at(41.0, 100)])[0].received == 100
  expect tallies_of([near, home_at(41.01, 5000, 100.0)], [site_at(41.0, 100)])[0].received == 2
}

test "the drivers' surplus doesn't hide the walkers' shortfall" {
  expect tallies_of([home_at(41.05, 100, 70.0)], [site_at(41.0, 500)])
    == [Tally { need: 100, received: 500, unmet: 30, unmet_without_car: 30 }]
}

test "a neighborhood with no need takes nothing" {
  expect tallies_of([home_at(41.0, 0, 50.0)], [site_at(41.0, 500)]) == [Tally {}]
}

test "each pantry gives out its supply, fairly, to those within their limit" (seed: u64) {
  region = plain.any_region(seed)
  demand = demand_of(region.homes, region.limits)
  grants = allocate(demand, region.pantries)
  for i, site in region.pantries {
    var given = List.filled(region.homes.size * 2, 0)
    for grant in grants[i] {
      group = demand.group(grant.group)
      expect plain.trip(region.homes[group.neighborhood], group.mode, site, region.limits) < 1.0
      given[plain.slot(group.neighborhood, group.mode)] += grant.parcels
    }

    shares = plain.shares(region.homes, site, region.limits)
    expect given.sum() == if shares.any(share => share > 0.0) { site.supply } else { 0 }
    for slot, share in shares {
      expect F64(given[slot]).is_near(share * F64(site.supply), 1.0 + 1e-4 * F64(site.supply))
    }
  }
}

test "a neighborhood's tally is the sum of its grants" (seed: u64) {
  region = plain.any_region(seed)
  demand = demand_of(region.homes, region.limits)
  access = measure(demand, region.homes.size, region.pantries)
  var given = List.filled(region.homes.size * 2, 0.0)
  for grant in access.grants.flat_map(grants => copy grants) {
    group = demand.group(grant.group)
    given[plain.slot(group.neighborhood, group.mode)] += F64(grant.parcels)
  }

  for i, tally in access.tallies {
    (walked, driven) = (given[plain.slot(i, :walk)], given[plain.slot(i, :drive)])
    short_on_foot = max(plain.need(region.homes[i], :walk) - walked, 0.0)
    short_by_car = max(plain.need(region.homes[i], :drive) - driven, 0.0)
    expect tally.need == region.homes[i].need
    expect F64(tally.received) == walked + driven
    expect F64(tally.unmet) == short_on_foot + short_by_car
    expect F64(tally.unmet_without_car) == short_on_foot
  }

  expect access.total.unmet == access.tallies.sum(tally => tally.unmet)
}

test "rounding doesn't pile up over many small pantries" (seed: u64) {
  region = plain.any_region(seed)
  small = region.pantries.map(site => Site { ..site, supply: site.supply % 40 })
  pantries = small + small + small + small
  var exact = List.filled(region.homes.size, 0.0)
  for site in pantries {
    for slot, share in plain.shares(region.homes, site, region.limits) {
      exact[slot / 2] += share * F64(site.supply)
    }
  }

  access = measure(demand_of(region.homes, region.limits), region.homes.size, pantries)
  for i, tally in access.tallies { expect F64(tally.received).is_near(exact[i], 3.0) }
}
