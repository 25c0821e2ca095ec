// Divides a pantry's supply into whole parcels, in exact integer arithmetic.
import sorted
import ./places { Parcels }

pub const max_weight = 1 << 32

pub type Weight = Int where 1 <= it <= max_weight

// A group competes for a supply, and its share is in proportion to its weight.
pub data Bid { group: u32, weight: Weight }

pub data Grant { group: u32, parcels: u32 }

// A bidder, by its position among the bids, that's waiting for a leftover parcel.
data Waiting { bidder: Size, owed: F64 }

spec fn has_bid(bids: [Bid], group: u32) -> Bool {
  any bid in bids { bid.group == group }
}

// Each bidder gets the whole parcels in its share, and those left over go one each to the bidders
// who are owed most. `owed` has what each group has lost to rounding at the pantries so far.
// Without it, a small group whose share is a tenth of a parcel at fifty pantries would get none.
pub fn apportion(supply: Parcels, bids: [Bid], edit owed: [F64]) -> List<Grant> {
  claim result.sum(grant => grant.parcels) == if bids.is_empty() { 0 } else { supply }
  claim every grant in result { has_bid(bids, grant.group) }

  if bids.is_empty() { return [] }
  total = bids.sum(bid => bid.weight)
  var grants = List<Grant>(), queue = List<Waiting>(), leftover: Int = supply
  spec var lost = 0
  for bidder, bid in bids {
    invariant grants.sum(grant => grant.parcels) + leftover == supply
    invariant grants.size == bidder and every i, grant in grants { grant.group == bids[i].group }
    invariant lost == supply * bids[..bidder].sum(done => done.weight) - (supply - leftover) * total
    invariant 0 <= lost <= bidder * (total - 1)

    due = supply * bid.weight
    whole = due / total
    remainder = due - whole * total
    owed[bid.group] += F64(remainder) / F64(total)
    grants.push(Grant { group: bid.group, parcels: u32(whole) })
    queue.push(Waiting { bidder, owed: owed[bid.group] })
    leftover -= whole
    spec lost += remainder
  }

  // Each bidder has lost less than a parcel, so there are enough bidders to take what's left.
  prove 0 <= leftover < bids.size
  sorted.select_nth(edit queue, leftover, (a, b) => a.owed > b.owed)
  for served, winner in queue[..leftover] {
    invariant grants.sum(grant => grant.parcels) + leftover == supply + served
    invariant grants.size == bids.size and every i, grant in grants { grant.group == bids[i].group }

    grants[winner.bidder].parcels += 1
    owed[bids[winner.bidder].group] -= 1.0
  }

  grants.filter(grant => grant.parcels > 0)
}
