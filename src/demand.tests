import ./fixtures { demand_of }
import ./input { Neighborhood }
import ./plain
import ./regions { Region, any_large_region, any_region, home_at, site_at, usual_travel }

data Bid { group: Size, pull: F64 }

fn Demand.bids(self, site: Site) -> List<Bid> {
  var catchment = Catchment {}, bids = List<Bid>()
  @weigh(site, edit catchment)
  for i, tile in catchment.tiles {
    for k, pull in catchment.pulls[i] {
      if pull > 0.0 { bids.push(Bid { group: Int(tile) * lanes + k, pull }) }
    }
  }

  bids
}

fn expect_plain_bids(region: Region) {
  demand = demand_of(region.homes, region.limits)
  for pantry in region.pantries {
    expected = plain.shares(region.homes, pantry, region.limits)
    bids = demand.bids(pantry)
    total = bids.sum(bid => bid.pull)
    expect bids.size == expected.count(share => share > 0.0)
    for bid in bids {
      group = demand.group(bid.group)
      share = expected[plain.slot(group.neighborhood, group.mode)]
      expect share > 0.0
      expect (bid.pull / total).is_near(share, 1e-4)
    }
  }
}

test "the bidders and their weights are those of the plain version" (seed: u64) {
  expect_plain_bids(any_region(seed))
}

test "the bidders and their weights are those of the plain version over many blocks" (seed: u64) {
  set_time_limit(120s)
  expect_plain_bids(any_large_region(seed))
}

test "skipping blocks of tiles loses nobody" {
  homes = List.filled_by(1500, i => home_at(41.0 + F64(i) / 2000.0, 10, 50.0))
  pantries = List.filled_by(25, i => site_at(40.9 + F64(i) / 25.0, 100))
  expect_plain_bids(Region { homes, pantries, stops: [], limits: usual_travel })
}

// The ways of reaching a site that is this far north of a neighborhood.
fn modes_at(meters: F64, is_walk_up: Bool = false) -> List<Mode> {
  home = Neighborhood { name: "Elm", latitude: 41.0, longitude: -83.0, need: 2, car_percent: 50.0 }
  demand = demand_of([home], usual_travel)
  site = Site { ..site_at(41.0 + meters / 111_195.080_23, 1), is_walk_up }
  demand.bids(site).map(bid => demand.group(bid.group).mode)
}

// Twenty minutes is 1,153.846 m on foot and 10,256.410 m by car.
test "the limits hold to the millimeter" {
  expect modes_at(0.0) == [:walk, :drive]
  expect modes_at(1153.845) == [:walk, :drive]
  expect modes_at(1153.847) == [:drive]
  expect modes_at(10_256.409) == [:drive]
  expect modes_at(10_256.411) == []
}

test "drivers never bid for a walk-up site, however close they live" {
  expect modes_at(each(0.0, 1153.845), is_walk_up: true) == [:walk]
  expect modes_at(1153.847, is_walk_up: true) == []
}

test "every group bids once, however full the last tile is" {
  count = each(0..=2 * lanes + 1)
  home = Neighborhood { name: "Elm", latitude: 0.0, longitude: 0.0, need: 1, car_percent: 0.0 }
  bids = demand_of(List.filled(count, home), usual_travel)
    .bids(Site { latitude: home.latitude, longitude: home.longitude, supply: 1 })
  expect bids.map(bid => Int(bid.group)) == List.filled_by(count, i => i)
}
