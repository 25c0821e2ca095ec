import ./demand { Catchment }
import ./fixtures { study_of }
import ./input { Neighborhood }
import ./plain
import ./plain_rounding
import ./regions {
  Region, any_fine_region, any_large_region, any_region, home_at, site_at, usual_travel, walk_up_at,
}

fn ranking(homes: [Neighborhood], pantries: [Site], stops: [Site]) -> Text {
  scores = study_of(homes, pantries, stops, usual_travel).rank_stops()
  scores.map(score => "{score.stop}: {score.merit.score()}").join(", ")
}

test "parcels count only where they're needed" {
  homes = [home_at(41.0, 1000, 0.0), home_at(42.0, 30, 0.0), home_at(43.0, 500, 0.0)]
  stops = [site_at(41.0, 100), site_at(44.0, 100), site_at(42.0, 100), site_at(43.0, 100)]
  expect ranking(homes, [site_at(41.0, 1000)], stops) == "3: 100.0, 2: 30.0, 0: 0.0, 1: 0.0"
}

test "people who have enough still compete for a stop" {
  homes = [home_at(41.05, 100, 75.0)]
  expect ranking(homes, [site_at(41.0, 75)], [site_at(41.05, 10)]) == "0: 3.0"
}

test "drivers don't compete for a walk-up stop, or make it worth opening" {
  homes = [home_at(41.0, 100, 80.0), home_at(42.0, 100, 100.0)]
  stops = [site_at(41.0, 20), walk_up_at(42.0, 20), walk_up_at(41.02, 20), walk_up_at(41.0, 20)]
  expect ranking(homes, [site_at(41.03, 80)], stops) == "3: 20.0, 0: 4.0, 1: 0.0, 2: 0.0"
}

test "a walk-up stop scores the same whatever drivers lack" (seed: u64) {
  region = any_region(seed)
  stops = (region.stops + region.pantries).map(site => Site { ..site, is_walk_up: true })
  today = study_of(region.homes, region.pantries.first_items(3), stops, region.limits)
  var left = copy today.baseline
  for group in today.demand.drivers.first_group..today.demand.drivers.end_group {
    _ = left.shortfalls.meet(today.demand, group, 1_000_000_000)
  }

  expect left.shortfalls.total == today.access.total.unmet_without_car
  expect rank(today.demand, left, stops) == today.rank_stops()
  expect best(today.demand, today.baseline, stops, 3) == best(today.demand, left, stops, 3)
}

test "a tie goes to the stop whose people are worse off, and then to the one listed first" {
  homes = [home_at(41.0, 700, 30.0), home_at(42.0, 300, 70.0)]
  stops = [site_at(41.0, 10), site_at(42.0, 10), site_at(42.001, 10)]
  expect ranking(homes, [site_at(41.0, 350)], stops) == "1: 10.0, 2: 10.0, 0: 10.0"
}

fn expect_plain_scores(region: Region) {
  today = study_of(region.homes, region.pantries, region.stops, region.limits)
  served = plain_rounding.Served(region)
  unmet = served.lacking
  expect F64(today.access.total.unmet) == unmet.sum()
  var catchment = Catchment {}
  for score in today.rank_stops() {
    stop = region.stops[score.stop]
    expect F64(score.merit.removed) == unmet.sum() - served.after(stop).lacking.sum()
    expect (F64(score.merit.severity_percent.units) / 1000.0).is_near(
      plain.severity(region, unmet, stop),
      0.0006,
    )
    expect score.merit.removed <= min(stop.supply, today.access.total.unmet)

    // Printing to a tenth would hide a severity that's just over 1.
    today.demand.weigh(stop, edit catchment)
    if catchment.pull > 0.0 {
      expect merits.severity_of(today.baseline.shortfalls, today.demand, catchment) <= 1.0 + 1e-12
    }
  }
}

test "scores agree with the plain version" (seed: u64) { expect_plain_scores(any_region(seed)) }

test "scores agree with the plain version over many blocks" (seed: u64) {
  set_time_limit(120s)
  expect_plain_scores(any_large_region(seed))
}

// Rule 4, by running the whole study again with each stop as its last pantry.
fn expect_scores_of_opening(region: Region) {
  today = study_of(region.homes, region.pantries, region.stops, region.limits)
  for score in today.rank_stops() {
    opened = study_of(region.homes, region.pantries + [region.stops[score.stop]], [], region.limits)
    expect score.merit.removed == today.access.total.unmet - opened.access.total.unmet
  }
}

test "a score is exactly the fall in Unmet when the stop is the last pantry" (seed: u64) {
  expect_scores_of_opening(any_region(seed))
}

test "a score is exactly the fall in Unmet among small blocks, where many tie for a parcel" (
  seed: u64,
) {
  set_time_limit(120s)
  expect_scores_of_opening(any_fine_region(seed))
}

fn expect_best_under_ceilings(region: Region, count: Size) {
  proposals = region.stops + region.pantries + region.stops
  today = study_of(region.homes, region.pantries, proposals, region.limits)
  (baseline, scores) = (today.baseline, today.rank_stops())
  expect best(today.demand, baseline, proposals, count) == scores.first_items(count)
  for score in scores {
    expect score.merit == merits.appraise(today.demand, baseline, proposals[score.stop]).merit
    ceiling = rough_ceiling(today.demand, baseline, proposals[score.stop])
    expect score.merit.removed <= ceiling.removed
      and score.merit.severity_percent <= ceiling.severity_percent
  }
}

test "no stop beats its ceiling, so the best are the start of the ranking" (seed: u64, count: u8) {
  expect_best_under_ceilings(any_region(seed), count % 12)
}

test "no stop beats its ceiling over many blocks" (seed: u64, count: u8) {
  set_time_limit(120s)
  expect_best_under_ceilings(any_large_region(seed), count % 12)
}

test "ceilings and scores are right over several districts, when only one corner is fed" {
  set_time_limit(120s)
  homes = List.filled_by(6400, i => Neighborhood {
    ..home_at(41.0 + F64(i / 80) / 320.0, 10 + i % 7, 100.0),
    longitude: -83.0 + F64(i % 80) / 320.0,
  })

  corner = each(0.0, 0.25)
  pantries: List<Site> = [
    Site { latitude: 41.0 + corner, longitude: -83.0 + corner, supply: 60_000 },
  ]
  stops = List.filled_by(9, i => Site {
    latitude: 41.0 + F64(i / 3) / 8.0,
    longitude: -83.0 + F64(i % 3) / 8.0,
    supply: 300,
  })

  region = Region { homes, pantries, stops, limits: usual_travel }
  expect_best_under_ceilings(region, 3)
  expect_plain_scores(region)
}

test "walk-up stops are scored right in a dense town, where only the drivers are fed" {
  homes = List.filled_by(1500, i => home_at(41.0 + F64(i) / 50_000.0, 10 + i % 7, 70.0))
  stops = List.filled_by(40, i => Site {
    ..site_at(40.98 + F64(i / 2) / 300.0, 20 + 60 * (i % 3)),
    is_walk_up: i % 2 == 0,
  })

  pantries = [site_at(41.05, 20_000), site_at(41.0, 3000)]
  region = Region { homes, pantries, stops, limits: usual_travel }
  expect_best_under_ceilings(region, 3)
  expect_plain_scores(region)
}

test "the best stops are found among many blocks" {
  homes = List.filled_by(4500, i => home_at(41.0 + F64(i) / 5000.0, 10 + i % 7, 80.0))
  proposals = List.filled_by(60, i => site_at(40.9 + F64(i * 37 % 60) / 55.0, 250))
  today = study_of(
    homes,
    List.filled_by(9, i => site_at(41.05 + F64(i) / 10.0, 1000 * i + 500)),
    proposals,
    usual_travel,
  )
  baseline = today.baseline
  for count in [1, 10, 45] {
    expect best(today.demand, baseline, proposals, count) == today.rank_stops()[..count]
  }
}

// Opens the pantries one by one, and takes the best of the stops after each.
fn expect_best_each_time(region: Region) {
  today = study_of(region.homes, [], region.stops, region.limits)
  var candidates = Candidates(today.demand, today.baseline, region.stops), taken = Set<Size>()
  var ceilings = List.filled(region.stops.size, List<Merit>())  // all that each stop has had
  for count in 0..=region.pantries.size {
    now = study_of(region.homes, region.pantries[..count], region.stops, region.limits)
    scores = now.rank_stops()
    for Score { stop, merit } in scores {
      ceilings[stop].push(rough_ceiling(now.demand, now.baseline, region.stops[stop]))
      ceilings[stop].push(merits.appraise(now.demand, now.baseline, region.stops[stop]).best_case)
      expect ceilings[stop].all(most => {
        merit.removed <= most.removed and merit.severity_percent <= most.severity_percent
      })
    }

    if count > 0 {
      candidates.note_opening(region.pantries[count - 1], Merit {}, now.demand, now.baseline)
    }

    found = candidates.take_best(now.demand, now.baseline)
    expect found == scores.first_where(score => not taken.has(score.stop))
    if found is some(score) { taken.add(score.stop) }
  }
}

test "the best candidate is found among small blocks, where scores rise and fall" (seed: u64) {
  set_time_limit(120s)
  expect_best_each_time(any_fine_region(seed))
}

test "no stop ever beats a lasting ceiling, so the best candidate is found" (seed: u64) {
  region = any_region(seed)
  proposals = region.stops + region.pantries + region.stops
  expect_best_each_time(Region {
    ..region,
    pantries: region.pantries.first_items(10),
    stops: proposals,
  })
}

test "the best candidate is found among hundreds that nearly tie" {
  set_time_limit(120s)
  expect_best_each_time(Region {
    homes: List.filled_by(600, i => home_at(41.0 + F64(i) / 2000.0, 10 + i % 7, 80.0)),
    pantries: List.filled_by(12, i => site_at(41.0 + F64(i * 5 % 12) / 40.0, 700)),
    stops: List.filled_by(200, i => site_at(41.0 + F64(i * 37 % 100) / 330.0, 25)),
    limits: usual_travel,
  })
}
