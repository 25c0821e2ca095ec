// The plain version of the calculation. It takes each pair in turn, in minutes, by the haversine
// formula, and calls none of the program's code.
import big
import ./input { Neighborhood }
import ./places { Site }
import ./regions { Region }
import ./travel { Mode, Travel }

fn kilometers(home: Neighborhood, site: Site) -> F64 {
  north = ((site.latitude - home.latitude).to_radians() / 2.0).sin()
  east = ((site.longitude - home.longitude).to_radians() / 2.0).sin()
  narrowing = home.latitude.to_radians().cos() * site.latitude.to_radians().cos()
  2.0 * 6371.0088 * (north * north + narrowing * east * east).sqrt().asin()
}

// The time that a trip takes, as a fraction of the limit.
pub fn trip(home: Neighborhood, mode: Mode, site: Site, limits: Travel) -> F64 {
  limit = if mode is :walk { limits.walk } else { limits.drive }
  kilometers(home, site) * limits.detour / limit.km_per_hour * 60.0 / limit.minutes
}

// A row's exact walking need, from the percentage as it's written, cut to 18 decimal places.
fn exact_walking(home: Neighborhood) -> i128 {
  written = home.car_percent.without_exponent()
  (whole, after_point) = written.cut('.')
  places = after_point else ""
  with_car = big.Integer.parse_decimal(whole + places) else panic("a percentage is a decimal")
  everyone = big.Integer.from_int(10).pow(2 + places.size)
  on_foot = everyone.sub(with_car).mul_int(home.need).mul_int(10.pow(18))
  on_foot.div_rounded(everyone, :floor)?.to_i128() else panic("it's no more than the need")
}

// Everyone's need, by `slot`. The walkers of the rows so far have the sum of their exact needs, to
// the nearest parcel.
pub fn needs(homes: [Neighborhood]) -> List<F64> {
  var found = List<F64>(), exact = i128(0), walking_above = 0
  for home in homes {
    exact += exact_walking(home)
    walking_so_far = Int(exact.div_round(10.pow(18), :half_up) else panic("the divisor isn't 0"))
    walking = walking_so_far - walking_above
    found.extend([F64(walking), F64(home.need - walking)])
    walking_above = walking_so_far
  }

  found
}

// The position of a neighborhood's walkers or drivers in the results of `needs` and `shares`.
pub fn slot(neighborhood: Int, mode: Mode) -> Int { neighborhood * 2 + Int(mode) }

// Everyone's part of a site's supply, from 0 to 1.
pub fn shares(homes: [Neighborhood], site: Site, limits: Travel) -> List<F64> {
  var pulls = List<F64>()
  for i, need in needs(homes) {
    mode = Mode.all[i % 2]
    time = trip(homes[i / 2], mode, site, limits)
    is_turned_away = site.is_walk_up and mode is :drive
    pulls.push(
      if time < 1.0 and not is_turned_away { need * (1.0 - time * time).powi(2) } else { 0.0 }
    )
  }

  total = pulls.sum()
  pulls.map(pull => if pull > 0.0 { pull / total } else { 0.0 })
}

// A stop's severity. `unmet` is in the order of `shares`.
pub fn severity(region: Region, unmet: [F64], stop: Site) -> F64 {
  need = needs(region.homes)
  var total = 0.0
  for i, share in shares(region.homes, stop, region.limits) {
    if share > 0.0 { total += share * unmet[i] / need[i] }
  }

  total
}
