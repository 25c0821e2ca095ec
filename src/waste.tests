import random
import ./fixtures { study_of }
import ./granting { GrantLister }
import ./input { Neighborhood }
import ./merits
import ./places { Site }
import ./regions { Region, any_fine_region, any_large_region, home_at, site_at, usual_travel }

// How many parcels the stops are said to waste, and how many they give to drivers who lack nothing.
// No stop may be said to waste more than it does.
fn wasted(region: Region) -> (Int, Int) {
  today = study_of(region.homes, region.pantries, [], region.limits)
  (demand, baseline) = (today.demand, today.baseline)
  offers =
    region.stops.map(stop => (stop.point(), merits.appraise(demand, baseline, stop).to_drivers))
  found = least(demand, baseline, offers)
  var lister = GrantLister {}, total = 0
  for i, stop in region.stops {
    var ledger = copy baseline.ledger, parcels = 0
    lister.open(demand, stop, edit ledger)
    for grant in lister.grants {
      is_fed = baseline.shortfalls.unmet[grant.group / lanes][grant.group % lanes] == 0
      if is_fed and demand.group(grant.group).mode is :drive { parcels += grant.parcels }
    }

    expect found[i] <= parcels
    total += parcels
  }

  (found.sum(), total)
}

test "a stop wastes at least what it's said to" (seed: u64) {
  set_time_limit(120s)
  var rng = random.new(seed)
  region = if rng.chance(0.3) { any_large_region(seed) } else { any_fine_region(seed) }

  // Stops only get a shortlist if they're small, and it's tightest if they're close together.
  (most, degrees) = (2 + region.homes.size / groups_per_parcel, [0.0, 0.003, 0.1][rng.below(3)])
  stops = List.filled_by(8, _ => Site {
    latitude: region.stops[0].latitude - degrees * rng.float(),
    longitude: region.stops[0].longitude,
    supply: rng.below(most),
  })

  // A large row has whole parcels in its share.
  large = Neighborhood { ..region.homes[0], need: rng.below(2) * rng.below(2000) }
  _ = wasted(Region { ..region, homes: region.homes + [large], stops })
}

test "in a dense town, most of the waste is found" {
  set_time_limit(120s)
  (found, total) = wasted(Region {
    homes: List.filled_by(2000, i => home_at(41.0 + F64(i) / 20_000.0, 1 + i % 5, 90.0)),
    pantries: List.filled_by(10, i => site_at(41.0 + F64(i) / 100.0, 650)),
    stops: List.filled_by(stops_per_shortlist + 9, i => site_at(41.05 + F64(i) / 20_000.0, 15)),
    limits: usual_travel,
  })

  expect total > 0 and 4 * found >= 3 * total
}
