// Divides a pantry's supply into whole parcels, in exact integer arithmetic.
import sorted
import ./places { Parcels }

pub const max_weight = 1 << 32

pub type Weight = Int where 1 <= it <= max_weight

// A group competes for a supply, and its share is in proportion to its weight.
pub data Bid { group: u32, weight: Weight }

pub data Grant { group: u32, parcels: Size }

data Quota { group: u32, whole: u32, owed: F64 }

// Each bidder gets the whole parcels in its share, and those left over go one each to the bidders
// who are owed most. `owed` has what each group has lost to rounding at the pantries so far.
// Without it, a small group whose share is a tenth of a parcel at fifty pantries would get none.
pub fn apportion(supply: Parcels, bids: [Bid], edit owed: [F64]) -> List<Grant> {
  claim result.sum(grant => grant.parcels) == if bids.is_empty() { 0 } else { supply }
  claim every grant in result {
    any bid in bids { bid.group == grant.group }
  }

  if bids.is_empty() { return [] }
  total = bids.sum(bid => bid.weight)
  var quotas = List<Quota>(), leftover: Int = supply
  for bid in bids {
    due = supply * bid.weight
    owed[bid.group] += F64(due % total) / F64(total)
    quotas.push(Quota { group: bid.group, whole: u32(due / total), owed: owed[bid.group] })
    leftover -= due / total
  }

  sorted.select_nth(edit quotas, leftover, (a, b) => a.owed > b.owed)

  var grants = List<Grant>()
  for rank, quota in quotas {
    parcels = Int(quota.whole) + Int(rank < leftover)
    if rank < leftover { owed[quota.group] -= 1.0 }
    if parcels > 0 { grants.push(Grant { group: quota.group, parcels }) }
  }

  grants
}
