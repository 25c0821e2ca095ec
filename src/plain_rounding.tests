// The plain version of the allocation, which the program has to match to the last parcel. It takes
// one group at a time, skips none, and divides weights in integers.
import sorted
import ./demand { Group }
import ./granting { Grant }
import ./places { Home, Parcels, Site }
import ./plain
import ./travel { Mode, Travel }

pub const max_weight = 1 << 32

pub type Weight = Int where 1 <= it <= max_weight

// A group competes for a supply, and its share is in proportion to its weight.
pub data Bid { group: u32, weight: Weight }

// A bidder, by its position among the bids, that's waiting for a leftover parcel.
data Waiting { bidder: Size, owed: F64 }

// A bidder's share is `whole` parcels and a `fraction` of one.
data Share { group: u32, whole: Int, fraction: F64 }

pub fn apportion(supply: Parcels, bids: [Bid], edit owed: [F64]) -> List<Grant> {
  total = bids.sum(bid => bid.weight)
  shares = bids.map(bid => Share {
    group: bid.group,
    whole: supply * bid.weight / total,
    fraction: F64(supply * bid.weight % total) / F64(total),
  })

  hand_out(supply, shares, edit owed)
}

// Each bidder gets the whole parcels in its share, and those left over go one each to the bidders
// who are owed most. `owed` has what each group has lost to rounding at the pantries so far.
// Without it, a small group whose share is a tenth of a parcel at fifty pantries would get none.
fn hand_out(supply: Parcels, shares: [Share], edit owed: [F64]) -> List<Grant> {
  if shares.is_empty() { return [] }
  leftover = supply - shares.sum(share => share.whole)
  var grants = List<Grant>(), queue = List<Waiting>()
  for bidder, share in shares {
    if leftover > 0 { owed[share.group] += share.fraction }
    grants.push(Grant { group: share.group, parcels: u32(share.whole) })
    queue.push(Waiting { bidder, owed: owed[share.group] })
  }

  // Each bidder has lost less than a parcel, so there are enough bidders to take what's left.
  sorted.select_nth(edit queue, leftover, (a, b) => a.owed > b.owed)
  for served, winner in queue[..leftover] {
    grants[winner.bidder].parcels += 1
    owed[shares[winner.bidder].group] -= 1.0
  }

  grants.filter(grant => grant.parcels > 0)
}

fn z_order(place: Home) -> Int {
  row = ((place.latitude + 90.0) * 2048.0).to_int() else panic("a latitude is finite")
  column = ((place.longitude + 180.0) * 2048.0).to_int() else panic("a longitude is finite")
  var key = 0
  for bit in reverse 0..20 {
    key = key * 4 + ((row >> bit) & 1) * 2 + ((column >> bit) & 1)
  }

  key
}

// Their order settles ties.
pub fn groups_of(homes: [Home]) -> List<Group> {
  keys = homes.map(z_order)
  order = List.filled_by(homes.size, i => i).sorted_by(i => keys[i])
  Mode.all
    .flat_map(mode => order.map(i => Group { neighborhood: i, mode, need: homes[i].need_of(mode) }))
    .filter(group => group.need > 0)
}

pub fn pulls_on(site: Site, homes: [Home], groups: [Group], limits: Travel) -> List<F64> {
  groups.map(group => {
    if site.is_walk_up and group.mode is :drive { return 0.0 }
    range_squared = limits.range_squared(group.mode)
    chord_squared = homes[group.neighborhood].point().chord_squared(site.point())
    F64(group.need) * travel.weight(chord_squared, range_squared, 1.0 / range_squared)
  })
}

// Goes by weights, unless they could move a share by more than a thousandth of a parcel.
pub fn give_out(supply: Parcels, pulls: [F64], edit owed: [F64]) -> List<Grant> {
  bids = bids_for(pulls)
  heaviest = F64(bids.map(bid => bid.weight).max() else 0)
  scale = F64(max_weight - 1)
  if F64(supply) / scale * max(F64(bids.size) * heaviest / scale, 1.0) <= 0.001 {
    return apportion(supply, bids, edit owed)
  }

  parcels_per_pull = F64(supply) / precise_sum(pulls) * (1.0 + 16.0 * F64.epsilon())
  shares = bids.map(bid => {
    share = pulls[bid.group] * parcels_per_pull
    units = ((share - share.floor()) * F64(max_weight)).floor()
    whole = share.to_int() else panic("a share is finite")
    Share { group: bid.group, whole, fraction: units / F64(max_weight) }
  })

  hand_out(supply, shares, edit owed)
}

// Neumaier's sum, in sixteen lanes.
fn precise_sum(numbers: [F64]) -> F64 {
  var sums = [0.0; 16], errors = [0.0; 16]
  for i, number in numbers {
    (larger, smaller) = (max(sums[i % 16], number), min(sums[i % 16], number))
    sums[i % 16] = larger + smaller
    errors[i % 16] += larger - sums[i % 16] + smaller
  }

  sums.sum() + errors.sum()
}

fn bids_for(pulls: [F64]) -> List<Bid> {
  // A sum of floats depends on the order, so this adds them up as sixteen lanes do.
  var totals = [0.0; 16], bids = List<Bid>()
  for i, pull in pulls { totals[i % 16] += pull }
  scale = F64(max_weight - 1) / totals.sum()
  for i, pull in pulls {
    if not (pull > 0.0) { continue }
    weight = (pull * scale).to_int(0, max_weight - 1) else panic("a pull is part of the total")
    bids.push(Bid { group: u32(i), weight: weight + 1 })
  }

  bids
}

// What each group still lacks when every pantry has given out its supply, by `plain.slot`.
pub fn unmet(region: plain.Region) -> List<F64> {
  var lacking = plain.needs(region.homes)
  homes = List.filled_by(region.homes.size, i => Home {
    latitude: region.homes[i].latitude,
    longitude: region.homes[i].longitude,
    walking: u32(lacking[plain.slot(i, :walk)]),
    driving: u32(lacking[plain.slot(i, :drive)]),
  })

  groups = groups_of(homes)
  var owed = List.filled(groups.size, 0.0)
  for site in region.pantries {
    for grant in give_out(site.supply, pulls_on(site, homes, groups, region.limits), edit owed) {
      edit amount = lacking[plain.slot(groups[grant.group].neighborhood, groups[grant.group].mode)]
      amount = max(amount - F64(grant.parcels), 0.0)
    }
  }

  lacking
}
