import ./fixtures { study_of }
import ./places { Neighborhood }
import ./plain { home_at, site_at }

// How many of the stops get an estimate, each of which has to hold the exact relief.
fn count_estimates(region: plain.Region) -> Size {
  today = study_of(region.homes, region.pantries, [], region.limits)
  shortfalls = today.shortfalls
  estimates = estimate(today.demand, shortfalls, region.stops)
  for i, stop in region.stops {
    found = estimates[i] else continue
    exact = shortfalls.relief(today.demand, stop)
    expect found.low.removed <= exact.removed <= found.high.removed
    expect found.low.severity <= exact.severity <= found.high.severity
  }

  estimates.count(found => found is not none)
}

test "an estimate holds the exact relief" (seed: u64) {
  region = plain.any_region(seed)
  small = region.pantries.map(site => Site { ..site, supply: site.supply % 20 })
  _ = count_estimates(plain.Region { ..region, stops: region.stops + small })
}

test "in a crowd of many blocks, every stop gets an estimate" {
  homes = List.filled_by(1500, i => home_at(41.0 + F64(i) / 3000.0, 10 + i % 7, 80.0))
  stops = List.filled_by(most_stops, i => site_at(41.0 + F64(i) / 128.0, 50))
  pantries: List<Site> = [site_at(41.1, 5000), site_at(41.4, 1500)]
  expect count_estimates(plain.Region { homes, pantries, stops, limits: plain.usual_travel })
    == most_stops
}

test "an estimate holds the exact relief over many blocks" (seed: u64) {
  set_time_limit(120s)
  region = plain.any_large_region(seed)
  small = region.stops.map(site => Site { ..site, supply: site.supply % 20 })
  _ = count_estimates(plain.Region { ..region, stops: region.stops + small })
}
