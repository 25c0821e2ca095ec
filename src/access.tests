import ./allocation
import ./fixtures { demand_of, given_by_slot, grants, study_of }
import ./input { Neighborhood }
import ./places { Site }
import ./plain
import ./regions { any_region, home_at, site_at, usual_travel }

fn tallies_of(
  homes: [Neighborhood],
  pantries: [Site],
  limits: travel.Travel = usual_travel,
) -> List<Tally> {
  study = study_of(homes, pantries, [], limits)
  List.filled_by(homes.size, i => study.tally(i))
}

test "living beside a pantry means little if thousands rely on it" {
  near = home_at(41.0, 100, 0.0)
  expect tallies_of([near], [site_at(41.0, 100)])[0].received == 100
  expect tallies_of([near, home_at(41.01, 5000, 100.0)], [site_at(41.0, 100)])[0].received == 2
}

test "the drivers' surplus doesn't hide the walkers' shortfall" {
  expect tallies_of([home_at(41.05, 100, 70.0)], [site_at(41.0, 500)])
    == [Tally { need: 100, received: 500, unmet: 30, unmet_without_car: 30 }]
}

test "a neighborhood with no need takes nothing" {
  expect tallies_of([home_at(41.0, 0, 50.0)], [site_at(41.0, 500)]) == [Tally {}]
}

test "each pantry gives out its supply, fairly, to those within their limit" (seed: u64) {
  region = any_region(seed)
  demand = demand_of(region.homes, region.limits)
  outcomes = allocation.allocate(demand, region.pantries, keeps_winners: true).0.outcomes
  for i, site in region.pantries {
    for grant in grants(demand, site, outcomes[i]) {
      group = demand.group(grant.group)
      expect plain.trip(region.homes[group.neighborhood], group.mode, site, region.limits) < 1.0
    }

    given = given_by_slot(demand, site, outcomes[i], region.homes.size)
    shares = plain.shares(region.homes, site, region.limits)
    expect given.sum() == if shares.any(share => share > 0.0) { site.supply } else { 0 }

    // These shares go by arcs, and pulls by chords. allocation.tests has rule 3 with no such slack.
    for slot, share in shares {
      expect F64(given[slot]).is_near(share * F64(site.supply), 1.0 + 1e-4 * F64(site.supply))
    }
  }
}

test "a neighborhood's tally is the sum of its grants" (seed: u64) {
  region = any_region(seed)
  study = study_of(region.homes, region.pantries, [], region.limits)
  tallies = List.filled_by(region.homes.size, i => study.tally(i))
  var given = List.filled(region.homes.size * 2, 0.0)
  for i, pantry in region.pantries {
    for slot, parcels in given_by_slot(study.demand, pantry, study.outcomes[i], region.homes.size) {
      given[slot] += F64(parcels)
    }
  }

  needs = plain.needs(region.homes)
  for i, tally in tallies {
    (walked, driven) = (given[plain.slot(i, :walk)], given[plain.slot(i, :drive)])
    short_on_foot = max(needs[plain.slot(i, :walk)] - walked, 0.0)
    short_by_car = max(needs[plain.slot(i, :drive)] - driven, 0.0)
    expect tally.need == region.homes[i].need
    expect F64(tally.received) == walked + driven
    expect F64(tally.unmet) == short_on_foot + short_by_car
    expect F64(tally.unmet_without_car) == short_on_foot
  }

  expect F64(study.access.total.received) == given.sum()
  expect study.access.total.received == tallies.sum(tally => tally.received)
  expect study.access.total.unmet == tallies.sum(tally => tally.unmet)
}

test "rounding doesn't pile up over many small pantries" (seed: u64) {
  region = any_region(seed)
  small = region.pantries.map(site => Site { ..site, supply: site.supply % 40 })
  pantries = small + small + small + small
  var exact = List.filled(region.homes.size, 0.0)
  for site in pantries {
    for slot, share in plain.shares(region.homes, site, region.limits) {
      exact[slot / 2] += share * F64(site.supply)
    }
  }

  tallies = tallies_of(region.homes, pantries, region.limits)
  for i, tally in tallies { expect F64(tally.received).is_near(exact[i], 3.0) }
}

test "a group can receive more parcels than 32 bits can count" {
  pantries = List.filled(each(5, 20), site_at(41.0, 1 << 29)).repeat(8)
  study = study_of([home_at(41.0, 100, 0.0)], pantries, [site_at(41.0, 10)], usual_travel)
  expect study.tally(0) == Tally { need: 100, received: pantries.size << 29 }
  expect study.rank_stops()[0].merit.removed == 0
}
