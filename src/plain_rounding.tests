// The plain version of the allocation, which the program has to match to the last parcel. It takes
// one group at a time, skips none, and divides weights in integers.
import sorted
import ./demand { Group }
import ./granting { Grant }
import ./places { Home, Parcels, Site }
import ./plain
import ./regions { Region }
import ./travel { Mode, Travel }

pub const max_weight = 1 << 32

pub type Weight = Int where 1 <= it <= max_weight

// A group competes for a supply, and its share is in proportion to its weight.
pub data Bid { group: u32, weight: Weight }

// A bidder, by its position among the bids, that's waiting for a leftover parcel.
data Waiting { bidder: Size, owed: F64 }

// A bidder's share is `whole` parcels and a `fraction` of one.
data Share { group: u32, whole: Int, fraction: F64 }

// What each group has lost to rounding at the pantries so far. `to_other_side` is its part of what
// walkers and drivers have lost to each other, in billionths of a parcel.
pub data Losses { owed: List<F64>, to_other_side: List<Int> }

const billion = 1_000_000_000

pub fn Losses.new(groups: Size) -> Losses {
  Losses { owed: List.filled(groups, 0.0), to_other_side: List.filled(groups, 0) }
}

fn by_weights(supply: Parcels, bids: [Bid]) -> List<Share> {
  total = bids.sum(bid => bid.weight)
  bids.map(bid => Share {
    group: bid.group,
    whole: supply * bid.weight / total,
    fraction: F64(supply * bid.weight % total) / F64(total),
  })
}

// Divides a supply among bidders who all travel in one way.
pub fn apportion(supply: Parcels, bids: [Bid], edit owed: [F64]) -> List<Grant> {
  shares = by_weights(supply, bids)
  add_fractions(supply, shares, edit owed)
  hand_out(supply, shares, edit owed)
}

fn add_fractions(supply: Parcels, shares: [Share], edit owed: [F64]) {
  if shares.sum(share => share.whole) == supply { return }
  for share in shares { owed[share.group] += share.fraction }
}

// Each bidder gets the whole parcels in its share, and those left over go one each to the bidders
// who are owed most. Otherwise a small group whose share is a tenth of a parcel at fifty pantries
// would get none.
fn hand_out(parcels: Parcels, shares: [Share], edit owed: [F64]) -> List<Grant> {
  if shares.is_empty() { return [] }
  leftover = parcels - shares.sum(share => share.whole)
  var grants = List<Grant>(), queue = List<Waiting>()
  for bidder, share in shares {
    grants.push(Grant { group: share.group, parcels: u32(share.whole) })
    queue.push(Waiting { bidder, owed: owed[share.group] })
  }

  if leftover < queue.size {
    sorted.select_nth(edit queue, leftover, (a, b) => a.owed > b.owed)
  }

  for winner in queue[..leftover] {
    grants[winner.bidder].parcels += 1
    owed[shares[winner.bidder].group] -= 1.0
  }

  grants.filter(grant => grant.parcels > 0)
}

fn z_order(place: Home) -> Int {
  row = ((place.latitude + 90.0) * 2048.0).to_int() else panic("a latitude is finite")
  column = ((place.longitude + 180.0) * 2048.0).to_int() else panic("a longitude is finite")
  var key = 0
  for bit in reverse 0..20 {
    key = key * 4 + ((row >> bit) & 1) * 2 + ((column >> bit) & 1)
  }

  key
}

// Their order settles ties.
pub fn groups_of(homes: [Home]) -> List<Group> {
  keys = homes.map(z_order)
  order = List.filled_by(homes.size, i => i).sorted_by(i => keys[i])
  Mode.all
    .flat_map(mode => order.map(i => Group { neighborhood: i, mode, need: homes[i].need_of(mode) }))
    .filter(group => group.need > 0)
}

pub fn pulls_on(site: Site, homes: [Home], groups: [Group], limits: Travel) -> List<F64> {
  groups.map(group => {
    if site.is_walk_up and group.mode is :drive { return 0.0 }
    range_squared = limits.range_squared(group.mode)
    chord_squared = homes[group.neighborhood].point().chord_squared(site.point())
    F64(group.need) * travel.weight(chord_squared, range_squared, 1.0 / range_squared)
  })
}

// The walkers together get their share, rounded down or up, and the drivers get the rest. It's
// rounded up unless the drivers have lost more to walkers than the walkers have to drivers.
pub fn give_out(
  supply: Parcels,
  pulls: [F64],
  groups: [Group],
  edit losses: Losses,
) -> List<Grant> {
  if not pulls.any(pull => pull > 0.0) { return [] }
  on_foot = walkers_share(supply, pulls, groups.count(group => group.mode is :walk))
  dues = [on_foot, supply * billion - on_foot]
  sides = shares_by_mode(supply, pulls, groups, dues)
  lost =
    [0, 1].map(i => dues[i] % billion + sides[i].sum(share => losses.to_other_side[share.group]))
  walked = if lost[0] >= lost[1] { on_foot.ceil_div(billion) } else { on_foot / billion }

  add_fractions(supply, sides[0] + sides[1], edit losses.owed)
  var grants = List<Grant>()
  for i, parcels in [walked, supply - walked] {
    grants.append(hand_out(parcels, sides[i], edit losses.owed))
    (loss, count) = (dues[i] - parcels * billion, sides[i].size)
    for j, share in sides[i] {
      losses.to_other_side[share.group] += loss / count + if j == 0 { loss % count } else { 0 }
    }
  }

  grants
}

// In billionths of a parcel. It's taken as whole if it's within rounding error of that.
fn walkers_share(supply: Parcels, pulls: [F64], walkers: Size) -> Int {
  share = F64(supply) * (lane_sum(pulls[..walkers]) / lane_sum(pulls))
  nearest = share.round().to_int() else panic("a share is finite")
  rest = if share.is_near(share.round(), F64(supply) * 1e-10) { 0.0 } else { share - share.round() }
  nearest * billion + ((rest * 1e9).round().to_int() else panic("a share is finite"))
}

// Goes by weights, unless they could move a share by more than a thousandth of a parcel, or leave
// the walkers or the drivers no way to get their `dues`.
fn shares_by_mode(
  supply: Parcels,
  pulls: [F64],
  groups: [Group],
  dues: [Int],
) -> List<List<Share>> {
  bids = bids_for(pulls)
  heaviest = F64(bids.map(bid => bid.weight).max() else 0)
  scale = F64(max_weight - 1)
  sides = by_mode(by_weights(supply, bids), groups)
  if F64(supply) / scale * max(F64(bids.size) * heaviest / scale, 1.0) <= 0.001
      and [0, 1].all(
        i => 0 <= dues[i] - sides[i].sum(share => share.whole) * billion <= sides[i].size * billion
      ) {
    return sides
  }

  parcels_per_pull = F64(supply) / precise_sum(pulls) * (1.0 + 16.0 * F64.epsilon())
  shares = bids.map(bid => {
    share = pulls[bid.group] * parcels_per_pull
    units = ((share - share.floor()) * F64(max_weight)).floor()
    whole = share.to_int() else panic("a share is finite")
    Share { group: bid.group, whole, fraction: units / F64(max_weight) }
  })

  by_mode(shares, groups)
}

fn by_mode(shares: [Share], groups: [Group]) -> List<List<Share>> {
  Mode.all.map(mode => shares.filter(share => groups[share.group].mode == mode))
}

// A sum of floats depends on the order, so this adds them up as sixteen lanes do.
fn lane_sum(numbers: [F64]) -> F64 {
  var sums = [0.0; 16]
  for i, number in numbers { sums[i % 16] += number }
  sums.sum()
}

// Neumaier's sum, in sixteen lanes.
fn precise_sum(numbers: [F64]) -> F64 {
  var sums = [0.0; 16], errors = [0.0; 16]
  for i, number in numbers {
    (larger, smaller) = (max(sums[i % 16], number), min(sums[i % 16], number))
    sums[i % 16] = larger + smaller
    errors[i % 16] += larger - sums[i % 16] + smaller
  }

  sums.sum() + errors.sum()
}

fn bids_for(pulls: [F64]) -> List<Bid> {
  var bids = List<Bid>()
  scale = F64(max_weight - 1) / lane_sum(pulls)
  for i, pull in pulls {
    if not (pull > 0.0) { continue }
    weight = (pull * scale).to_int(0, max_weight - 1) else panic("a pull is part of the total")
    bids.push(Bid { group: u32(i), weight: weight + 1 })
  }

  bids
}

// A region with some sites open. `lacking` is what each group still lacks, by `plain.slot`.
pub data Served {
  homes: List<Home>,
  groups: List<Group>,
  limits: Travel,
  losses: Losses,
  lacking: List<F64>,
}

// Opens every pantry.
pub fn Served.new(region: Region) -> Served {
  lacking = plain.needs(region.homes)
  homes = List.filled_by(region.homes.size, i => Home {
    latitude: region.homes[i].latitude,
    longitude: region.homes[i].longitude,
    walking: u32(lacking[plain.slot(i, :walk)]),
    driving: u32(lacking[plain.slot(i, :drive)]),
  })

  groups = groups_of(homes)
  var served = Served { homes, groups, limits: region.limits, losses: Losses(groups.size), lacking }
  for site in region.pantries { served = served.after(site) }
  served
}

pub fn Served.after(take self, site: Site) -> Served {
  pulls = pulls_on(site, @homes, @groups, @limits)
  for grant in give_out(site.supply, pulls, @groups, edit @losses) {
    edit amount = @lacking[plain.slot(@groups[grant.group].neighborhood, @groups[grant.group].mode)]
    amount = max(amount - F64(grant.parcels), 0.0)
  }

  self
}

pub fn unmet(region: Region) -> List<F64> { Served(region).lacking }
