import ./places
import ./plain
import ./plain_rounding
import ./travel

fn expect_plain_grants(
  homes: [places.Home],
  pantries: [Site],
  limits: travel.Travel,
  batch_tiles: Size,
) {
  demand = Demand(homes, limits)
  groups = plain_rounding.groups_of(homes)
  var owed = List.filled(groups.size, 0.0)
  for i, outcome in allocate(demand, pantries, true, batch_tiles).outcomes {
    bids = plain_rounding.bids_for(pantries[i], homes, groups, limits)
    expected = plain_rounding.apportion(pantries[i].supply, bids, edit owed)
    found = grants(demand, pantries[i], outcome).sorted_by(grant => grant.group)
    expect outcome.is_reachable == not bids.is_empty()
    expect found.map(grant => (demand.group(grant.group), grant.parcels))
      == expected.map(grant => (groups[grant.group], grant.parcels))
  }
}

test "every grant is the plain version's, whatever the size of a batch" (
  seed: u64,
  batch_tiles: u8,
) {
  region = plain.any_region(seed)
  expect_plain_grants(
    region.homes.map(home => home.home()),
    region.pantries,
    region.limits,
    batch_tiles,
  )
}

const sample_homes: Str = embed "../sample/neighborhoods.csv"
const sample_pantries: Str = embed "../sample/pantries.csv"

test "so is every grant in the sample county, even if each neighborhood ties with a twin" {
  homes = places.parse_homes(sample_homes).rows.repeat(each(1, 2))
  expect_plain_grants(homes, places.parse_sites(sample_pantries).rows, plain.usual_travel, 20)
}

test "the grants don't depend on which core runs when" {
  homes = List.filled_by(20, i => plain.home_at(41.0 + F64(i) / 300.0, 5 + i, 70.0).home())
  pantries = List.filled_by(14, i => plain.site_at(41.0 + F64(i) / 200.0, 3 + 5 * i))
  simulate(() => expect_plain_grants(homes, pantries, plain.usual_travel, 1))
}
