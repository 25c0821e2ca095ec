import random
import ./fixtures { study_of }
import ./input { Neighborhood }
import ./places { Site }
import ./plain
import ./plain_rounding
import ./regions {
  Region, any_fine_region, any_large_region, any_region, home_at, site_at, usual_travel, walk_up_at,
}

fn today_in(region: Region) -> Study {
  study_of(region.homes, region.pantries, region.stops, region.limits)
}

// Each chosen stop and what it removes, with no limit on how many there are.
fn choices(homes: [Neighborhood], pantries: [Site], proposals: [Site]) -> List<(Int, Int)> {
  plan = choose(study_of(homes, pantries, proposals, usual_travel), 99, keeps_deliveries: false)
  plan.map(chosen => (Int(chosen.stop), Int(chosen.removed)))
}

test "a stop isn't chosen for need that an earlier one has met" {
  homes = [home_at(41.0, 100, 0.0), home_at(42.0, 60, 0.0)]
  proposals = [site_at(41.0, 100), site_at(41.0, 100), site_at(42.0, 60)]
  expect choices(homes, [], proposals) == [(0, 100), (2, 60)]
}

test "rows that are alike are each chosen once, in the file's order" {
  expect choices([home_at(41.0, 25, 0.0)], [], List.filled(4, site_at(41.0, 10)))
    == [(0, 10), (1, 10), (2, 5)]
}

test "rows that differ only in supply or in longitude aren't taken for twins" {
  east = Site { ..site_at(41.0, 30), longitude: -82.995 }
  proposals = [site_at(41.0, 10), site_at(41.0, 20), east, site_at(41.0, 30)].repeat(5)
  homes = [home_at(41.0, 100, 0.0), Neighborhood { ..home_at(41.0, 300, 0.0), longitude: -82.985 }]
  region = Region { homes, pantries: [], stops: proposals, limits: usual_travel }
  expect choose(today_in(region), 99, keeps_deliveries: false) == plan_by_hand(region, 99)
}

test "a walk-up stop and an ordinary one on the same spot aren't taken for twins" {
  proposals = [site_at(41.0, 5), walk_up_at(41.0, 5)].repeat(6)
  (homes, pantries) = ([home_at(41.0, 100, 80.0)], [site_at(41.03, 60)])
  region = Region { homes, pantries, stops: proposals, limits: usual_travel }
  expect choose(today_in(region), 99, keeps_deliveries: false) == plan_by_hand(region, 99)
}

test "a walk-up stop gives walkers all of its parcels, even beyond their need" {
  today = study_of([home_at(41.0, 100, 80.0)], [], [walk_up_at(41.0, 50)], usual_travel)
  expect choose(today, 1, keeps_deliveries: true) == [
    Chosen {
      stop: 0,
      removed: 20,
      removed_without_car: 20,
      still_unmet: 80,
      deliveries: [Delivery { group: 0, parcels: 50, removed: 20 }],
    },
  ]
}

test "a stop that would remove a parcel is chosen, and one that would remove none isn't" {
  // Only the walkers are short, and they get a hundredth of a stop.
  (homes, pantries) = ([home_at(41.0, 100, 99.0)], [site_at(41.03, 99)])
  expect choices(homes, pantries, [site_at(41.0, 96)]) == [(0, 1)]
  expect choices(homes, pantries, [site_at(41.0, 94)]) == [(0, 1)]
  expect choices(homes, pantries, [site_at(41.0, 50)]) == [(0, 1)]
  expect choices(homes, pantries, [site_at(41.0, 49)]) == []
}

test "with no proposals, no need or no supply, the plan is empty" {
  expect choices([home_at(41.0, 100, 0.0)], [], []) == []
  expect choices([], [], [site_at(41.0, 10)]) == []
  expect choices([home_at(41.0, 100, 0.0)], [], [site_at(41.0, 0)]) == []
}

// The plan as it's made by hand: run the whole study, move the best stop to the end of the pantries
// file, and run it again.
fn plan_by_hand(region: Region, most: Size) -> Plan {
  var plan = Plan(), pantries = copy region.pantries
  var rows = List<Size>.filled_by(region.stops.size, row => row), before = today_in(region)
  while plan.size < most and not rows.is_empty() {
    best = before.rank_stops()[0]
    if best.merit.removed == 0 { break }
    stop = rows.remove(best.stop)
    pantries.push(region.stops[stop])
    after = study_of(region.homes, pantries, rows.map(row => region.stops[row]), region.limits)
    (was, now) = (before.access.total, after.access.total)
    expect best.merit.removed == was.unmet - now.unmet
    plan.push(Chosen {
      stop,
      removed: was.unmet - now.unmet,
      removed_without_car: was.unmet_without_car - now.unmet_without_car,
      still_unmet: now.unmet,
    })

    before = after
  }

  plan
}

// Proposals that overlap: some are twins, and many have one supply, so that they tie.
fn with_rivals(region: Region, seed: u64) -> Region {
  var rng = random.new(seed)
  supply = 1 + rng.below([5, 300][rng.below(2)])
  alike = region.pantries.first_items(8).map(site => Site { ..site, supply })
  var proposals = region.stops + alike + region.stops.first_items(2)
  rng.shuffle(edit proposals)
  Region { ..region, pantries: region.pantries.last_items(rng.below(12)), stops: proposals }
}

test "the plan is the one that running again and again would give" (seed: u64) {
  region = with_rivals(any_region(seed), seed)
  expect choose(today_in(region), 99, keeps_deliveries: false) == plan_by_hand(region, 99)
}

test "a plan over many blocks is the one that running again and again would give" (seed: u64) {
  set_time_limit(120s)
  region = with_rivals(any_large_region(seed), seed)
  expect choose(today_in(region), 5, keeps_deliveries: false) == plan_by_hand(region, 5)
}

test "a plan is the one made by hand even where opening a stop raises another's score" (seed: u64) {
  set_time_limit(120s)
  region = any_fine_region(seed)
  expect choose(today_in(region), 99, keeps_deliveries: false) == plan_by_hand(region, 99)
}

test "a plan keeps its promise where every leftover parcel is a tie" {
  homes = List.filled(40, home_at(41.0, 3, 100.0))
  proposals = List.filled_by(8, i => site_at(41.0, 9 + i % 3))
  pantries = List.filled(each(0, 1, 7), site_at(41.0, 13))
  region = Region { homes, pantries, stops: proposals, limits: usual_travel }
  expect choose(today_in(region), 99, keeps_deliveries: false) == plan_by_hand(region, 99)
}

test "each group is left with what the plain version says, so no need counts twice" (seed: u64) {
  region = with_rivals(any_region(seed), seed)
  today = today_in(region)
  plan = choose(today, 99, keeps_deliveries: true)
  var lacking = plain_rounding.unmet(region)
  for chosen in plan {
    for delivery in chosen.deliveries {
      group = today.demand.group(delivery.group)
      if region.stops[chosen.stop].is_walk_up { expect group.mode is :walk }
      edit amount = lacking[plain.slot(group.neighborhood, group.mode)]
      expect F64(delivery.removed) == min(F64(delivery.parcels), amount)
      amount -= F64(delivery.removed)
    }

    expect F64(chosen.still_unmet) == lacking.sum()
  }

  pantries = region.pantries + plan.map(chosen => region.stops[chosen.stop])
  expect lacking == plain_rounding.unmet(Region { ..region, pantries })
}

test "a shorter plan is the start of a longer one, with or without deliveries" (
  seed: u64,
  most: u8,
) {
  today = today_in(with_rivals(any_region(seed), seed))
  longer = choose(today, 99, keeps_deliveries: true)
  expect choose(today, most % 8, keeps_deliveries: false)
    == longer.first_items(most % 8).map(chosen => Chosen { ..chosen, deliveries: [] })
}
