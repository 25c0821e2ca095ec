import ./fixtures { grants, study_of }
import ./regions { Region, any_large_region, any_region }

fn expect_shortfalls_of_a_new_run(region: Region) {
  today = study_of(region.homes, region.pantries, [], region.limits)
  later = study_of(region.homes, region.pantries + region.stops, [], region.limits)
  var left = copy today.baseline.shortfalls, removed = 0
  for i, stop in region.stops {
    for grant in grants(later.demand, stop, later.outcomes[region.pantries.size + i]) {
      removed += left.meet(today.demand, grant.group, grant.parcels)
    }
  }

  expect left == later.baseline.shortfalls
  expect removed == today.access.total.unmet - later.access.total.unmet
}

test "meeting need a grant at a time leaves the shortfalls of a new run" (seed: u64) {
  expect_shortfalls_of_a_new_run(any_region(seed))
}

test "meeting need a grant at a time leaves the shortfalls of a new run over many blocks" (
  seed: u64,
) {
  set_time_limit(120s)
  expect_shortfalls_of_a_new_run(any_large_region(seed))
}
