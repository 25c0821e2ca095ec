import random
import ./box_tree { lanes }
import ./fixtures { grants, homes_of }
import ./places
import ./plain
import ./plain_rounding
import ./travel

fn expect_plain_grants(
  homes: [places.Home],
  pantries: [Site],
  limits: travel.Travel,
  batch_tiles: Size,
) {
  demand = Demand(homes, limits)
  groups = plain_rounding.groups_of(homes)
  var owed = List.filled(groups.size, 0.0)
  for i, outcome in allocate(demand, pantries, true, batch_tiles).0.outcomes {
    pulls = plain_rounding.pulls_on(pantries[i], homes, groups, limits)
    expected = plain_rounding.give_out(pantries[i].supply, pulls, edit owed)
    found = grants(demand, pantries[i], outcome).sorted_by(grant => grant.group)
    expect outcome.is_reachable == pulls.any(pull => pull > 0.0)
    expect found.map(grant => (demand.group(grant.group), grant.parcels))
      == expected.map(grant => (groups[grant.group], grant.parcels))
  }
}

test "every grant is the plain version's, whatever the size of a batch" (
  seed: u64,
  batch_tiles: u8,
) {
  region = plain.any_region(seed)
  expect_plain_grants(homes_of(region.homes), region.pantries, region.limits, batch_tiles)
}

const sample_homes: Str = embed "../sample/neighborhoods.csv"
const sample_pantries: Str = embed "../sample/pantries.csv"

test "so is every grant in the sample county, even if each neighborhood ties with a twin" {
  homes = places.parse_homes(sample_homes).rows.repeat(each(1, 2))
  expect_plain_grants(homes, places.parse_sites(sample_pantries).rows, plain.usual_travel, 20)
}

test "the grants don't depend on how many cores there are, or on which runs when" {
  cores.at_most(each(1, 3, 4))
  homes = homes_of(List.filled_by(20, i => plain.home_at(41.0 + F64(i) / 300.0, 5 + i, 70.0)))
  pantries = List.filled_by(14, i => plain.site_at(41.0 + F64(i) / 200.0, 3 + 5 * i))
  simulate(() => expect_plain_grants(homes, pantries, plain.usual_travel, 1))
}

// Rule 3, with each share worked out from the pulls alone.
fn expect_fair_grants(homes: [places.Home], pantries: [Site], limits: travel.Travel) {
  demand = Demand(homes, limits)
  groups = plain_rounding.groups_of(homes)
  for i, outcome in allocate(demand, pantries, keeps_winners: true).0.outcomes {
    var given = List.filled(2 * homes.size, 0)
    for grant in grants(demand, pantries[i], outcome) {
      group = demand.group(grant.group)
      given[plain.slot(group.neighborhood, group.mode)] += grant.parcels
    }

    pulls = plain_rounding.pulls_on(pantries[i], homes, groups, limits)
    total = pulls.sorted().sum()
    for j, group in groups {
      share = if pulls[j] > 0.0 { F64(pantries[i].supply) * pulls[j] / total } else { 0.0 }
      expect F64(given[plain.slot(group.neighborhood, group.mode)]).is_near(share, 1.001)
    }
  }
}

test "each group is within a parcel of its share, whatever the size of the supply" (seed: u64) {
  region = plain.any_region(seed)
  var rng = random.new(seed)
  pantries =
    region.pantries.map(site => Site { ..site, supply: rng.below(1_000_000_001) >> rng.below(30) })

  homes = homes_of(region.homes)
  expect_fair_grants(homes, pantries, region.limits)
  expect_plain_grants(homes, pantries, region.limits, 50)
}

test "thousands of small groups don't eat into a large one's share" {
  small = List.filled(3000, plain.home_at(41.0, 1, 100.0))
  homes = homes_of(small + [plain.home_at(41.0, 1_000_000_000, 100.0)])
  supply = each(1400, 1_000_000, 4_000_000, 1_000_000_000)
  expect_fair_grants(homes, [plain.site_at(41.0, supply)], plain.usual_travel)
}

test "the grants are fair, and the plain version's, over many blocks" (seed: u64) {
  set_time_limit(120s)
  region = plain.any_large_region(seed)
  homes = homes_of(region.homes)
  expect_fair_grants(homes, region.pantries, region.limits)
  expect_plain_grants(homes, region.pantries, region.limits, 200)
}

test "a group receives its grants, whether or not they're kept" (seed: u64, batch_tiles: u8) {
  region = plain.any_region(seed)
  demand = Demand(homes_of(region.homes), region.limits)
  var expected = List.filled(demand.tiles.size * lanes, 0)
  for i, outcome in allocate(demand, region.pantries, keeps_winners: true).0.outcomes {
    for grant in grants(demand, region.pantries[i], outcome) {
      expected[grant.group] += grant.parcels
    }
  }

  received = allocate(demand, region.pantries, false, batch_tiles).0.received
  for group, parcels in expected {
    low_bits = Int(received.low_bits[group / lanes][group % lanes])
    expect low_bits + (received.carries.count(each => each == group) << 32) == parcels
  }
}
