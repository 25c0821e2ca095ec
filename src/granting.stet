// Lists who got how many of a pantry's parcels, from the little that its outcome keeps, or who gets
// those of a new one.
import masks
import ./allotment { Outcome }
import ./demand { Catchment, Demand }
import ./places { Site }
import ./received { one_each }
import ./rounding { Ledger }
import ./shares { Offer, Shares, count_wholes }
import ./tile_masks { Mask, count_positions }
import ./vectors { Counts, lanes }

pub data Grant { group: u32, parcels: u32 }

pub spec fn count_granted(grants: [Grant]) -> Int { grants.sum(grant => grant.parcels) }

pub spec fn are_in_range(grants: [Grant], demand: Demand, pantry: Site) -> Bool {
  every grant in grants { grant.parcels > 0 and demand.can_reach(grant.group, pantry) }
}

// Lists one pantry's grants after another, in the same memory.
pub data GrantLister {
  catchment: Catchment = Catchment {},
  shares: Shares = Shares {},
  grants: List<Grant> = [],
}

// Sets `grants` to those of a pantry whose winners were kept, in no particular order.
pub simd fn GrantLister.list(edit self, demand: Demand, pantry: Site, outcome: Outcome) {
  proved require outcome.keeps_rules(demand, pantry)
  claim count_granted(@grants) == if demand.is_reachable(pantry) { pantry.supply } else { 0 }
  claim are_in_range(@grants, demand, pantry)

  @grants.clear()
  winners = outcome.winners else panic("the winners were kept")
  if not outcome.is_reachable { return }
  if outcome.leftover == pantry.supply {
    add_winners(edit @grants, demand.find_tiles(pantry), winners, demand, pantry)
    return
  }

  @shares.clear()
  offer = @shares.offer(demand, pantry, edit @catchment)
  if offer.division.leftover != outcome.leftover {
    panic("dividing a supply again gives the same shares")
  }

  add_offer(edit @grants, offer, winners, demand, pantry)
}

// Sets `grants` to those of a new pantry, which is rounded after all that are in the ledger.
pub simd fn GrantLister.open(edit self, demand: Demand, pantry: Site, edit ledger: Ledger) {
  claim count_granted(@grants) == if demand.is_reachable(pantry) { pantry.supply } else { 0 }
  claim are_in_range(@grants, demand, pantry)

  @grants.clear()
  @shares.clear()
  offer = @shares.offer(demand, pantry, edit @catchment)
  award = ledger.round(@shares, offer.division)
  add_offer(edit @grants, offer, award.winners, demand, pantry)
}

inline fn add_offer(
  edit grants: List<Grant>,
  offer: Offer,
  take winners: List<Mask>,
  demand: Demand,
  pantry: Site,
) {
  proved require grants.is_empty() and offer.is_from(demand, pantry)
  proved require count_positions(winners) == offer.division.leftover
    and demand.all_can_reach(offer.tiles, winners, pantry)
  claim count_granted(grants) == count_wholes(offer.wholes) + offer.division.leftover
  claim are_in_range(grants, demand, pantry)

  for done, row in offer.wholes {
    invariant count_granted(grants) + count_positions(winners)
      == count_wholes(offer.wholes[..done]) + offer.division.leftover
    invariant are_in_range(grants, demand, pantry)
      and demand.all_can_reach(offer.tiles, winners, pantry)

    parcels = plus(row.parcels, one_each(replace(edit winners[row.at], 0)))
    add_tile(edit grants, offer.tiles[row.at], parcels, demand, pantry)
  }

  add_winners(edit grants, offer.tiles, winners, demand, pantry)
}

inline fn plus(a: Counts, b: Counts) -> Counts {
  claim every k in 0..lanes { result[k] == a[k] + b[k] }
  claim result.sum() == a.sum() + b.sum()

  var sums = a
  for k in 0..lanes { sums[k] += b[k] }
  sums
}

inline fn add_tile(
  edit grants: List<Grant>,
  tile: Size,
  parcels: Counts,
  demand: Demand,
  pantry: Site,
) {
  proved require every k in 0..lanes {
    if parcels[k] > 0 { demand.can_reach(tile * lanes + k, pantry) }
  }

  proved require are_in_range(grants, demand, pantry)
  claim count_granted(grants) == count_granted(old grants) + parcels.sum()
  claim are_in_range(grants, demand, pantry)

  var rest = u64(masks.bitmask_x16(k => parcels[k] != 0))
  spec var from = 0
  while rest != 0 {
    invariant every k in 0..64 { has_bit(rest, k) == (from <= k < lanes and parcels[k] != 0) }
    invariant count_granted(grants) == count_granted(old grants) + parcels[..from].sum()

    k = masks.first_set_bit(rest)
    prove parcels[from..k].sum() == 0
    grants.push(Grant { group: u32(tile * lanes + k), parcels: parcels[k] })
    rest = masks.clear_first_set_bit(rest)
    spec from = k + 1
  }

  prove parcels[from..].sum() == 0
}

inline fn add_winners(
  edit grants: List<Grant>,
  tiles: [u32],
  winners: [Mask],
  demand: Demand,
  pantry: Site,
) {
  proved require demand.all_can_reach(tiles, winners, pantry)
    and are_in_range(grants, demand, pantry)
  claim count_granted(grants) == count_granted(old grants) + count_positions(winners)
  claim are_in_range(grants, demand, pantry)

  // Most tiles have only a winner or two, so it's quicker to go through four at a time.
  for four in 0..winners.size.ceil_div(4) {
    invariant count_granted(grants)
      == count_granted(old grants) + count_positions(winners[..min(4 * four, winners.size)])

    first = 4 * four
    var won = four_from(winners, first)
    while won != 0 {
      invariant count_granted(grants) + won.count_ones()
        == count_granted(old grants) + count_positions(winners[..min(first + 4, winners.size)])
      invariant every k in 0..64 {
        if has_bit(won, k) { has_bit(four_from(winners, first), k) }
      }

      invariant are_in_range(grants, demand, pantry)

      k = masks.first_set_bit(won)
      grants.push(Grant {
        group: u32(Int(tiles[first + k / lanes]) * lanes + k % lanes),
        parcels: 1,
      })

      prove masks.clear_first_set_bit(won).count_ones() == won.count_ones() - 1 by bits
      won = masks.clear_first_set_bit(won)
    }
  }
}

// Four masks end to end, or as many as there are.
inline fn four_from(set: [Mask], first: Size) -> u64 {
  require first < set.size
  claim result.count_ones() == count_positions(set[first..min(first + 4, set.size)])
  claim every k in 0..64 {
    if has_bit(result, k) {
      first + k / lanes < set.size and has_bit(set[first + k / lanes], k % lanes)
    }
  }

  joined(
    set[first],
    set.get(first + 1) else 0,
    set.get(first + 2) else 0,
    set.get(first + 3) else 0,
  )
}

inline fn joined(a: Mask, b: Mask, c: Mask, d: Mask) -> u64 {
  claim result.count_ones() == a.count_ones() + b.count_ones() + c.count_ones() + d.count_ones()
  claim every k in 0..64 {
    has_bit(result, k)
      == (has_bit(a, k) or has_bit(b, k - 16) or has_bit(c, k - 32) or has_bit(d, k - 48))
  }

  u64(a) | (u64(b) << 16) | (u64(c) << 32) | (u64(d) << 48)
}
