// Quickly counts parcels that a stop is sure to give to drivers who lack nothing. Its supply
// less that waste is a ceiling on its score (see ceilings.stet).
//
// In a dense city, a stop has a few hundred parcels for tens of thousands of groups, so only those
// near the front of the line can win one. They go on a shortlist, which nearby stops share.
import masks
import parallel
import cpu/simd512
import ./demand { Demand, Tile }
import ./globe { Point }
import ./places { Parcels }
import ./rounding { count_above, cutoff_for, key_of, keys_per_parcel, lowest_key }
import ./shortfalls { Baseline }
import ./tile_masks { Mask }
import ./travel
import ./vectors { Row, for_each_lane, greater, lanes }

// What a stop offers drivers, which doesn't depend on what else is open. They get at least
// `leftover` parcels by rounding. A share that's under a parcel is within `error` of the group's
// pull times `parcels_per_pull`.
pub data OfferToDrivers { leftover: Parcels = 0, parcels_per_pull: F64 = 0.0, error: F64 = 0.0 }

// This is far more than the rounding error in a distance.
const margin_km = 0.001

const stops_per_shortlist = 128

// A shorter list is quicker to weigh, but may show less of the waste.
const groups_per_parcel = 40

// The least that each stop would waste if it opened next. Neighbors should be side by side.
pub fn least(demand: Demand, baseline: Baseline, stops: [(Point, OfferToDrivers)]) -> List<Size> {
  batches = parallel.filled_by(stops.size.ceil_div(stops_per_shortlist), number => {
    batch = stops[number * stops_per_shortlist..].first_items(stops_per_shortlist)
    shortlist = shortlist_for(batch, demand, baseline) else return List<Size>.filled(batch.size, 0)
    batch.map(((point, offer)) => shortlist.waste(point, offer, demand.drivers.range_squared))
  })

  batches.flat_map(batch => batch)
}

// Up to sixteen groups of a shortlist. `fed` has those that lack nothing.
data Listed {
  tile: Tile = Tile { x: [0.0; lanes], y: [0.0; lanes], z: [0.0; lanes], need: [0; lanes] },
  owed: Row = [0.0; lanes],
  fed: Mask = 0,
}

// No group that's left out has a key above `cutoff`, at any of the stops that the list is for.
data Shortlist { groups: List<Listed>, cutoff: i16 }

// There's none if it would have everyone on it, or nobody.
simd fn shortlist_for(
  stops: [(Point, OfferToDrivers)],
  demand: Demand,
  baseline: Baseline,
) -> Shortlist? {
  simd512.enable()
  middle = stops[stops.size / 2].0
  var radius = 0.0, parcels_per_pull = 0.0, size = 0
  for (point, offer) in stops {
    radius = max(radius, point.chord_squared(middle).sqrt() + margin_km)
    parcels_per_pull = max(parcels_per_pull, offer.parcels_per_pull)
    size = max(size, groups_per_parcel * offer.leftover)
  }

  var tiles = List<u32>()
  range_squared = demand.drivers.range_squared
  reach = radius + range_squared.sqrt()
  demand.drivers.tree.find(middle, reach * reach, demand.drivers.first_tile(), edit tiles)
  if not (0 < size < tiles.size * lanes) { return none }

  // Each group gets the key that it would have at the nearest that any of the stops could be.
  var keys = List.filled(tiles.size.round_up(2) * lanes, i16(lowest_key))
  inverse = 1.0 / range_squared
  for i, number in tiles {
    (owed, tile) = (baseline.ledger.owed[number], demand.tiles[number])
    var row = [i16(0); lanes]
    for k in 0..lanes {
      nearest = greater(tile.point(k).chord_squared(middle).sqrt() - radius, 0.0)
      pull = F64(tile.need[k]) * travel.weight(nearest * nearest, range_squared, inverse)
      row[k] = i16(if pull > 0.0 { key_of(owed[k] + pull * parcels_per_pull) } else { lowest_key })
    }

    edit place = keys.chunk(i, lanes)
    for k in 0..lanes { place[k] = row[k] }
  }

  cutoff = cutoff_for(keys, size)
  var groups = List.filled(size.ceil_div(lanes), Listed {}), count = 0
  for i, number in tiles {
    tile = demand.tiles[number]
    for_each_lane(u64(masks.bitmask_x16(k => keys[i * lanes + k] > cutoff)), k => {
      edit listed = groups[count / lanes]
      at = count % lanes
      (listed.tile.x[at], listed.tile.y[at], listed.tile.z[at]) = (tile.x[k], tile.y[k], tile.z[k])
      (listed.tile.need[at], listed.owed[at]) = (tile.need[k], baseline.ledger.owed[number][k])
      if baseline.shortfalls.unmet[number][k] == 0 { listed.fed |= u16(1) << at }
      count += 1
    })
  }

  Shortlist { groups, cutoff }
}

simd fn Shortlist.waste(self, stop: Point, offer: OfferToDrivers, range_squared: F64) -> Size {
  simd512.enable()
  OfferToDrivers { leftover, parcels_per_pull, error } = offer
  if leftover == 0 { return 0 }
  var keys = List.filled(@groups.size.round_up(2) * lanes, i16(lowest_key)), fed_keys = copy keys
  inverse = 1.0 / range_squared
  for i, listed in @groups {
    pulls = listed.tile.pulls(stop, range_squared, inverse)
    var row = [i16(0); lanes], fed_row = [i16(0); lanes]
    for k in 0..lanes {
      // A share that has whole parcels gets too high a key, so its group counts only as a rival.
      share = pulls[k] * parcels_per_pull
      key = if pulls[k] > 0.0 { key_of(listed.owed[k] + share) } else { lowest_key }
      true_key = if share + error < 1.0 { key } else { lowest_key }
      row[k] = i16(key)
      fed_row[k] = i16(if (listed.fed >> k) & 1 != 0 { true_key } else { lowest_key })
    }

    edit place = keys.chunk(i, lanes)
    for k in 0..lanes { place[k] = row[k] }
    edit fed_place = fed_keys.chunk(i, lanes)
    for k in 0..lanes { fed_place[k] = fed_row[k] }
  }

  // There's a parcel for everyone above the cutoff. To be sure of one, a group has to clear it by
  // more than the errors in two shares, and in rounding them to keys.
  cutoff = max(@cutoff, cutoff_for(keys, leftover))
  sure = F64(cutoff) + 2.0 * error * F64(keys_per_parcel) + 1.01
  count_above(fed_keys, i16(sure.floor().to_int_clamped(lowest_key, i16.max_value())))
}
