import random
import ./fixtures { given_by_slot, grants, homes_of }
import ./input
import ./places
import ./plain
import ./plain_rounding
import ./regions { any_large_region, any_region, home_at, site_at, usual_travel }
import ./travel
import ./vectors { lanes }

fn expect_plain_grants(
  homes: [places.Home],
  pantries: [Site],
  limits: travel.Travel,
  batch_tiles: Size,
) {
  demand = Demand(homes, limits)
  groups = plain_rounding.groups_of(homes)
  var losses = plain_rounding.Losses(groups.size)
  for i, outcome in allocate(demand, pantries, true, batch_tiles).0.outcomes {
    pulls = plain_rounding.pulls_on(pantries[i], homes, groups, limits)
    expected = plain_rounding.give_out(pantries[i].supply, pulls, groups, edit losses)
    found = grants(demand, pantries[i], outcome).sorted_by(grant => grant.group)
    expect outcome.is_reachable == pulls.any(pull => pull > 0.0)
    expect found.map(grant => (demand.group(grant.group), grant.parcels))
      == expected.map(grant => (groups[grant.group], grant.parcels))
  }
}

test "every grant is the plain version's, whatever the size of a batch" (
  seed: u64,
  batch_tiles: u8,
) {
  region = any_region(seed)
  expect_plain_grants(homes_of(region.homes), region.pantries, region.limits, batch_tiles)
}

const sample_homes: Str = embed "../sample/neighborhoods.csv"
const sample_pantries: Str = embed "../sample/pantries.csv"

test "every grant in the sample county is the plain version's, even if each row has a twin" {
  homes = input.parse_homes(sample_homes).rows.repeat(each(1, 2))
  expect_plain_grants(homes, input.parse_sites(sample_pantries).rows, usual_travel, 20)
}

test "the grants don't depend on how many cores there are, or on which runs when" {
  cores.at_most(each(1, 3, 4))
  homes = homes_of(List.filled_by(20, i => home_at(41.0 + F64(i) / 300.0, 5 + i, 70.0)))
  pantries = List.filled_by(14, i => site_at(41.0 + F64(i) / 200.0, 3 + 5 * i))
  simulate(() => expect_plain_grants(homes, pantries, usual_travel, 1))
}

// Rule 3, with each share worked out from the pulls alone.
fn expect_fair_grants(homes: [places.Home], pantries: [Site], limits: travel.Travel) {
  demand = Demand(homes, limits)
  groups = plain_rounding.groups_of(homes)
  for i, outcome in allocate(demand, pantries, keeps_winners: true).0.outcomes {
    given = given_by_slot(demand, pantries[i], outcome, homes.size)
    pulls = plain_rounding.pulls_on(pantries[i], homes, groups, limits)
    total = pulls.sorted().sum()
    var gained = [0.0, 0.0]  // by mode
    for j, group in groups {
      share = if pulls[j] > 0.0 { F64(pantries[i].supply) * pulls[j] / total } else { 0.0 }
      parcels = F64(given[plain.slot(group.neighborhood, group.mode)])
      expect parcels.is_near(share, 1.001)
      gained[Int(group.mode)] += parcels - share
    }

    expect gained[0].abs() < 1.0 and gained[1].abs() < 1.0
  }
}

test "each group is within a parcel of its share, whatever the size of the supply" (seed: u64) {
  region = any_region(seed)
  var rng = random.new(seed)
  pantries =
    region.pantries.map(site => Site { ..site, supply: rng.below(1_000_000_001) >> rng.below(30) })

  homes = homes_of(region.homes)
  expect_fair_grants(homes, pantries, region.limits)
  expect_plain_grants(homes, pantries, region.limits, 50)
}

test "thousands of small groups don't eat into a large one's share" {
  small = List.filled(3000, home_at(41.0, 1, 100.0))
  homes = homes_of(small + [home_at(41.0, 1_000_000_000, 100.0)])
  supply = each(1400, 1_000_000, 4_000_000, 1_000_000_000)
  expect_fair_grants(homes, [site_at(41.0, supply)], usual_travel)
}

// Up to 1,500 small blocks that are much alike, so that rounding treats them alike.
fn any_town(latitude: F64, degrees: F64, edit rng: random.Rng) -> List<input.Neighborhood> {
  (need, kinds, cars) = (1 + rng.below(12), 1 + rng.below(2), F64(10 * rng.below(11)))
  List.filled_by(1 + rng.below([3, 40, 1500][rng.below(3)]), _ => {
    home_at(latitude + degrees * rng.float(), need + rng.below(kinds), cars)
  })
}

test "walkers together get their share, and so do drivers, however small the rows" (seed: u64) {
  set_time_limit(120s)
  var rng = random.new(seed)
  homes = homes_of(any_town(41.0, [0.0, 0.005, 0.05][rng.below(3)], edit rng))
  need = homes.sum(home => home.need())
  pantries = List.filled_by(6, _ => {
    // Close to a multiple of the need, every group's share is close to whole.
    near_whole = max(need * rng.below(100) + rng.below(7) - 3, 0)
    supplies = [rng.below(5), rng.below(2 * need), near_whole, rng.below(1_000_000_001)]
    site_at(41.0 + F64(rng.below(2)) / 200.0, supplies[rng.below(4)])
  })

  expect_fair_grants(homes, pantries, usual_travel)
  expect_plain_grants(homes, pantries, usual_travel, 200)
}

test "walkers and drivers get their shares where thousands are all a hair from being whole" {
  homes = homes_of(List.filled(1500, home_at(41.0, 10, each(10.0, 70.0, 80.0))))
  pantries = [-1, 0, 1].map(more => site_at(41.0, 150 * 15_000 + more))
  expect_fair_grants(homes, pantries, usual_travel)
  expect_plain_grants(homes, pantries, usual_travel, 200)
}

test "over many pantries at their door, each town's walkers get their share" (seed: u64) {
  set_time_limit(120s)
  var rng = random.new(seed)
  doors = [41.0, 41.3]
  homes = homes_of(doors.flat_map(door => any_town(door, 0.0, edit rng)))
  takes_turns = rng.chance(0.5)
  pantries = List.filled_by(40, i => {
    site_at(doors[if takes_turns { i % 2 } else { rng.below(2) }], 1 + rng.below(2) * rng.below(9))
  })

  demand = Demand(homes, usual_travel)
  outcomes = allocate(demand, pantries, keeps_winners: true).0.outcomes
  for door in doors {
    town = homes.filter(home => home.latitude == door)
    (walking, need) = (town.sum(home => Int(home.walking)), town.sum(home => home.need()))
    var supplied = 0, walked = 0
    for i, pantry in pantries {
      if pantry.latitude != door { continue }
      supplied += pantry.supply
      for grant in grants(demand, pantry, outcomes[i]) {
        if demand.group(grant.group).mode is :walk { walked += grant.parcels }
      }

      // It's right to the nearest parcel, all the way down the file.
      expect 2 * (walked * need - supplied * walking).abs() <= need
    }
  }
}

test "the grants are fair, and the plain version's, over many blocks" (seed: u64) {
  set_time_limit(120s)
  region = any_large_region(seed)
  homes = homes_of(region.homes)
  expect_fair_grants(homes, region.pantries, region.limits)
  expect_plain_grants(homes, region.pantries, region.limits, 200)
}

test "a group receives its grants, whether or not they're kept" (seed: u64, batch_tiles: u8) {
  region = any_region(seed)
  demand = Demand(homes_of(region.homes), region.limits)
  var expected = List.filled(demand.tiles.size * lanes, 0)
  for i, outcome in allocate(demand, region.pantries, keeps_winners: true).0.outcomes {
    for grant in grants(demand, region.pantries[i], outcome) {
      expected[grant.group] += grant.parcels
    }
  }

  received = allocate(demand, region.pantries, false, batch_tiles).0.received
  for group, parcels in expected {
    low_bits = Int(received.low_bits[group / lanes][group % lanes])
    expect low_bits + (received.carries.count(each => each == group) << 32) == parcels
  }
}
