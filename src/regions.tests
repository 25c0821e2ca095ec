// Places and regions for tests, made by hand or drawn from a seed.
import random
import ./input { Neighborhood }
import ./needs { Percent }
import ./places { Parcels, Site }
import ./travel { Limit, Travel }

pub const usual_travel = Travel {
  walk: Limit { minutes: 20.0, km_per_hour: 4.5 },
  drive: Limit { minutes: 20.0, km_per_hour: 40.0 },
  detour: 1.3,
}

// Places on one meridian, where 0.01 degrees is 1.1 km.
pub fn home_at(latitude: F64, need: Parcels, car_percent: Percent) -> Neighborhood {
  Neighborhood { name: "Home", latitude, longitude: -83.0, need, car_percent }
}

pub fn site_at(latitude: F64, supply: Parcels) -> Site {
  Site { latitude, longitude: -83.0, supply }
}

pub fn walk_up_at(latitude: F64, supply: Parcels) -> Site {
  Site { ..site_at(latitude, supply), is_walk_up: true }
}

pub data Region {
  homes: List<Neighborhood>,
  pantries: List<Site>,
  stops: List<Site>,
  limits: Travel,
}

// A square of `degrees` on each side, from its northwest corner.
data Area { north: F64, west: F64, degrees: F64 }

fn Area.any_site(self, edit rng: random.Rng) -> Site {
  east = @west + rng.float() * @degrees
  Site {
    latitude: @north - rng.float() * @degrees,
    longitude: if east > 180.0 { east - 360.0 } else { east },
    supply: any_amount(edit rng),
  }
}

fn Area.any_home(self, edit rng: random.Rng) -> Neighborhood {
  Site { latitude, longitude, supply, .. } = @any_site(edit rng)
  in_tenths = F64(rng.below(1001)) / 10.0
  car_percent = [0.0, 100.0, 50.0, in_tenths, rng.float() * 100.0][rng.below(5)]
  Neighborhood { name: "Home", latitude, longitude, need: supply, car_percent }
}

fn any_amount(edit rng: random.Rng) -> Int {
  if rng.chance(0.004) { 1_000_000_000 } else { rng.below([3, 50, 2000][rng.below(3)]) }
}

// In half of the regions, some of the sites are walk-up.
fn Region.with_any_walk_ups(self, edit rng: random.Rng) -> Region {
  share = [0.0, 0.0, 0.3, 0.7][rng.below(4)]
  Region {
    ..self,
    pantries: @pantries.map(site => Site { ..site, is_walk_up: rng.chance(share / 2.0) }),
    stops: @stops.map(site => Site { ..site, is_walk_up: rng.chance(share) }),
  }
}

// From a few blocks to a state, in places that include the date line and the North Pole.
pub fn any_region(seed: u64) -> Region {
  var rng = random.new(seed)
  (north, west) = [(41.0, -83.0), (0.01, -0.01), (-17.0, 179.99), (90.0, 0.0)][rng.below(4)]
  area = Area { north, west, degrees: [0.02, 0.1, 0.4, 2.0][rng.below(4)] }
  drive = Limit { minutes: 5.0 + rng.float() * 55.0, km_per_hour: 20.0 + rng.float() * 80.0 }
  Region {
    homes: List.filled_by(rng.below(150), _ => area.any_home(edit rng)),
    pantries: List.filled_by(rng.below(30), _ => area.any_site(edit rng)),
    stops: List.filled_by(rng.below(10), _ => area.any_site(edit rng)),
    limits: Travel { ..usual_travel, drive, detour: 1.0 + rng.float() },
  }.with_any_walk_ups(edit rng)
}

// Towns and the country between them, with enough groups to fill many blocks, and in one case of
// four more than sixteen. There are enough pantries that some people have all that they need.
pub fn any_large_region(seed: u64) -> Region {
  var rng = random.new(seed)
  (north, west) = [(41.0, -83.0), (0.3, -0.3), (-17.0, 179.7), (90.0, 0.0)][rng.below(4)]
  country = Area { north, west, degrees: [0.1, 0.6, 2.0][rng.below(3)] }
  areas = List.filled_by(4, i => if i == 0 {
    country
  } else {
    corner = country.any_site(edit rng)
    Area { north: corner.latitude, west: corner.longitude, degrees: country.degrees / 8.0 }
  })

  count = if rng.chance(0.25) { 5500 } else { 400 + rng.below(1200) }
  most_need = [4, 60, 2000][rng.below(3)]
  homes = List.filled_by(count, _ => Neighborhood {
    ..areas[rng.below(4)].any_home(edit rng),
    need: rng.below(most_need),
  })

  sites = List.filled_by(24, i => Site {
    ..areas[rng.below(4)].any_site(edit rng),
    supply: rng.below(if i < 10 { count * most_need / 10 } else { 2000 }),
  })

  drive = Limit { minutes: 5.0 + rng.float() * 55.0, km_per_hour: 20.0 + rng.float() * 80.0 }
  Region {
    homes,
    pantries: sites[..8],
    stops: sites[8..],
    limits: Travel { ..usual_travel, drive },
  }.with_any_walk_ups(edit rng)
}

// Blocks that each need a few parcels, along a road, so that rounding decides who gets what. They
// may be on only a few spots, and the pantries may meet nearly all of their need.
pub fn any_fine_region(seed: u64) -> Region {
  var rng = random.new(seed)
  (spots, degrees) = ([1, 4, 1000][rng.below(3)], [0.02, 0.1, 0.5][rng.below(3)])
  latitudes = List.filled_by(spots, _ => 41.0 + degrees * rng.float())
  (most_need, cars) = ([1, 3, 10][rng.below(3)], F64(10 * rng.below(11)))
  homes = List.filled_by(1 + rng.below(400), _ => {
    home_at(latitudes[rng.below(spots)], 1 + rng.below(most_need), cars)
  })

  need = homes.sum(home => home.need)
  sites = List.filled_by(20, i => {
    site_at(
      latitudes[rng.below(spots)],
      rng.below(3 + need / if i < 6 { 3 } else { [8, 100][i % 2] }),
    )
  })

  Region {
    homes,
    pantries: sites[..rng.below(7)],
    stops: sites[6..],
    limits: usual_travel,
  }.with_any_walk_ups(edit rng)
}
