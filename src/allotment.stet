// What some pantries have given out, and the rules that it has to keep.
import cpu/simd512
import ./demand { Demand }
import ./places { Site }
import ./received { Received }
import ./rounding { Award }
import ./shares { Offer, count_wholes }
import ./tile_masks { Mask, count_positions }
import ./vectors { lanes }

// How many of one pantry's parcels each group was credited with. Only proofs have this.
pub spec data Credits { by_group: List<Int> }

pub spec fn Credits.to(self, group: Int) -> Int { @by_group.get(group) else 0 }

// What's kept of a pantry's allocation. Whole parcels aren't, as they can be worked out again.
pub data Outcome {
  pantry: Size,
  is_reachable: Bool,
  leftover: Size,
  winners: List<Mask>?,
  credits: ProofOnly<Credits>,
}

// Rules 1 and 2, for one pantry.
pub spec fn Outcome.keeps_rules(self, demand: Demand, site: Site) -> Bool {
  groups = demand.tiles.size * lanes
  @is_reachable == demand.is_reachable(site)
    and range_list(0, groups).sum(group => @credits.to(group))
      == (if @is_reachable { site.supply } else { 0 })
    and (every group in 0..groups {
      @credits.to(group) == 0 or @credits.to(group) > 0 and demand.can_reach(group, site)
    })
    and @has_fair_winners(demand, site)
}

// Whether any winners that were kept took all of the leftover parcels, and can reach the site.
pub spec fn Outcome.has_fair_winners(self, demand: Demand, site: Site) -> Bool {
  if @winners is some(winners) {
    count_positions(winners) == @leftover
      and demand.all_can_reach(demand.find_tiles(site), winners, site)
  } else {
    true
  }
}

pub data Allotment { received: Received, outcomes: List<Outcome> = [] }

// Whether each outcome keeps the rules, and each group has received what they credit it with.
pub spec fn Allotment.is_sound(self, demand: Demand, pantries: [Site]) -> Bool {
  @received.low_bits.size == demand.tiles.size
    and (every outcome in @outcomes {
      outcome.pantry < pantries.size and outcome.keeps_rules(demand, pantries[outcome.pantry])
    })
    and every group in 0..@received.groups() {
      @received.by(group) == @outcomes.sum(outcome => outcome.credits.to(group))
    }
}

// Counts a pantry's parcels, now that its leftover ones have been awarded.
pub fn Allotment.settle(
  edit self,
  demand: Demand,
  pantries: [Site],
  pantry: Size,
  offer: Offer,
  award: Award,
  keeps_winners: Bool,
) {
  // The award has come from another core, by way of queues that no proof sees into.
  require award.bids == offer.division.bids, award.leftover == offer.division.leftover
  proved require pantry < pantries.size and offer.is_from(demand, pantries[pantry])
  proved require @is_sound(demand, pantries)
  claim @is_sound(demand, pantries)

  spec before = @received
  spec site = pantries[pantry]
  proof winners_can_reach(demand, site, offer, award)
  add_parcels(edit @received, demand, pantries[pantry], offer, award.winners)
  spec credits = gains(before, @received)
  outcome = Outcome {
    pantry,
    is_reachable: offer.is_reachable,
    leftover: offer.division.leftover,
    winners: if keeps_winners { award.winners } else { none },
    credits: proof_only(credits),
  }

  prove outcome.keeps_rules(demand, site)
  @outcomes.push(outcome)
}

proof fn winners_can_reach(demand: Demand, site: Site, offer: Offer, award: Award) {
  require offer.is_from(demand, site), award.bids == offer.division.bids
  claim demand.all_can_reach(offer.tiles, award.winners, site)
}

spec fn gains(before: Received, after: Received) -> Credits {
  require before.groups() == after.groups()
  claim every group in 0..after.groups() { result.to(group) == after.by(group) - before.by(group) }
  claim range_list(0, after.groups()).sum(group => result.to(group))
    == after.total() - before.total()

  Credits {
    by_group: range_list(0, after.groups()).map(group => after.by(group) - before.by(group)),
  }
}

// Whether nobody has lost a parcel, and only those who can reach the site have gained any.
spec fn gained_in_range(before: Received, after: Received, demand: Demand, site: Site) -> Bool {
  after.groups() == before.groups() and every group in 0..after.groups() {
    after.by(group) == before.by(group)
      or after.by(group) > before.by(group) and demand.can_reach(group, site)
  }
}

simd fn add_parcels(
  edit received: Received,
  demand: Demand,
  site: Site,
  offer: Offer,
  winners: [Mask],
) {
  proved require offer.is_from(demand, site) and demand.all_can_reach(offer.tiles, winners, site)
  claim received.total()
    == (old received).total() + count_wholes(offer.wholes) + count_positions(winners)
  claim gained_in_range(old received, received, demand, site)

  simd512.enable()
  for done, row in offer.wholes {
    invariant received.total() == (old received).total() + count_wholes(offer.wholes[..done])

    received.add(offer.tiles[row.at], row.parcels)
  }

  received.add_winners(offer.tiles, winners)
}

// Joins the cores' parts, with an outcome for each pantry in the file's order.
pub fn join(take parts: List<Allotment>, demand: Demand, pantries: [Site]) -> Allotment {
  proved require every part in parts { part.is_sound(demand, pantries) }
  claim result.is_sound(demand, pantries) and result.has_all_of(pantries)

  var all = parts.pop() else panic("the last core has a part")
  for part in take parts {
    invariant all.is_sound(demand, pantries)

    all.received.merge(part.received)
    all.outcomes.append(take part.outcomes)
  }

  spec unsorted = all.outcomes
  all.outcomes.sort_by_int(outcome => outcome.pantry)
  prove every group in 0..all.received.groups() {
    all.received.by(group) == all.outcomes.sum(outcome => outcome.credits.to(group))
  } by {
    permutation_sum(all.outcomes, unsorted, outcome => outcome.credits.to(group))
  }

  if not all.has_all_of(pantries) { panic("each pantry is taken by exactly one core") }
  all
}

pub fn Allotment.has_all_of(self, pantries: [Site]) -> Bool {
  @outcomes.size == pantries.size and every i, outcome in @outcomes { outcome.pantry == i }
}
