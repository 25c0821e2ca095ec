// Works out exactly how much a stop would help if it opened next.
import masks
import parallel
import cpu/simd512
import ./demand { Catchment, Demand }
import ./index_sort
import ./places { Parcels, Site }
import ./shares { Offer, Shares, billion, small_share_error }
import ./shortfalls { Baseline, Shortfalls }
import ./tile_masks { Mask, size_of }
import ./vectors { lanes }
import ./waste { OfferToDrivers }
import ./z_order

// Severities are compared as they're printed, so that noise in a float's last bits doesn't break
// ties.
pub type Tenths = Decimal(1)

// `removed` is the unmet need that a stop would meet. Its *severity* is how much of their need is
// unmet today, averaged over those who can reach it by their pull.
pub data Merit { removed: Parcels = 0, severity_percent: Tenths = 0 }
  where 0 <= severity_percent.units <= 1000

// The score is a whole number of parcels, but is printed with a decimal.
pub fn Merit.score(self) -> Tenths { Tenths.units(10 * @removed) }

// Rule 4. A stop never removes more need than it has parcels, or than is unmet.
pub spec fn Merit.is_possible(self, site: Site, baseline: Baseline) -> Bool {
  @removed <= site.supply and @removed <= baseline.shortfalls.total
}

// Where everyone is short, many stops use up their whole supply. The worst off then come first.
pub spec fn Merit.beats(self, other: Merit) -> Bool {
  @removed > other.removed
    or @removed == other.removed and @severity_percent > other.severity_percent
}

// A merit beats those that have fewer points.
pub fn Merit.points(self) -> Int { @removed * 1024 + @severity_percent.units }

pub fn Merit.new(removed: Parcels, severity: F64) -> Merit {
  tenths = (severity * 100.0 * 10.0).round().to_int(0) else panic("a severity is from 0 to 1")
  Merit { removed, severity_percent: Tenths.units(tenths) }
}

// A stop's merit if it opens next, and two things that come cheaply with it. They're for a plan, to
// put a ceiling on its merit once others have opened (see ceilings.stet).
pub data Appraisal {
  merit: Merit = Merit {},
  best_case: Merit = Merit {},
  to_drivers: OfferToDrivers = OfferToDrivers {},
}

// A site at the end of the pantries file changes nobody's parcels from the others. So this divides
// and rounds only its own supply, by the same code as a pantry's, and leaves the ledger as it is.
pub simd fn appraise(demand: Demand, baseline: Baseline, site: Site) -> Appraisal {
  claim result.merit.is_possible(site, baseline)

  simd512.enable()
  var shares = Shares {}, catchment = Catchment {}
  offer = shares.offer(demand, site, edit catchment)
  if not offer.is_reachable { return Appraisal {} }

  division = offer.division
  winners = baseline.ledger.award(shares, division).winners
  (met, short) = after_wholes(baseline.shortfalls, offer)
  var removed = met
  for i, won in winners { removed += (won & short[i]).count_ones() }
  if removed > min(site.supply, baseline.shortfalls.total) {
    panic("a parcel meets at most one parcel of need")
  }

  // At best, each side's leftover parcels all go to groups that are still short.
  (walkers, drivers) = shares.sides(division)
  most_won = min(walkers.due.ceil_div(billion), size_of(short[..division.walking_tiles]))
    + min(drivers.due.ceil_div(billion), size_of(short[division.walking_tiles..]))

  severity = severity_of(baseline.shortfalls, demand, catchment)
  Appraisal {
    merit: Merit(removed, severity),
    best_case: Merit(met + min(most_won, division.leftover), severity),
    to_drivers: OfferToDrivers {
      leftover: drivers.due / billion,
      parcels_per_pull: F64(site.supply) / catchment.pull,
      error: small_share_error(site.supply, walkers.bidders + drivers.bidders),
    },
  }
}

// How much need a site's whole parcels would meet, and which of its bidders would still be short.
simd fn after_wholes(shortfalls: Shortfalls, offer: Offer) -> (Size, List<Mask>) {
  simd512.enable()
  var met = 0, short = List<Mask>.filled(offer.tiles.size, 0)
  for i, tile in offer.tiles {
    unmet = shortfalls.unmet[tile]
    short[i] = offer.division.bids[i] & masks.bitmask_x16(k => unmet[k] > 0)
  }

  for row in offer.wholes {
    unmet = shortfalls.unmet[offer.tiles[row.at]]
    var in_row = 0
    for k in 0..lanes { in_row += min(Int(row.parcels[k]), Int(unmet[k])) }
    met += in_row
    short[row.at] &= masks.bitmask_x16(k => Int(unmet[k]) > Int(row.parcels[k]))
  }

  (met, short)
}

pub simd fn severity_of(shortfalls: Shortfalls, demand: Demand, catchment: Catchment) -> F64 {
  simd512.enable()
  var sums = [0.0; lanes]
  for i, tile in catchment.tiles {
    (pulls, need, unmet) = (catchment.pulls[i], demand.tiles[tile].need, shortfalls.unmet[tile])
    for k in 0..lanes { sums[k] += pulls[k] * (F64(unmet[k]) / F64(max(need[k], 1))) }
  }

  sums.sum() / catchment.pull
}

// To a proof, this is none if the call would panic.
pub fn known_merit(demand: Demand, baseline: Baseline, site: Site) -> Merit? {
  appraise(demand, baseline, site).merit
}

pub spec fn Merit.is_of(self, site: Site, demand: Demand, baseline: Baseline) -> Bool {
  @is_possible(site, baseline) and known_merit(demand, baseline, site) == self
}

// Each site's appraisal, worked out on all cores. Neighbors go together, as they share their tiles.
pub fn of_all(demand: Demand, baseline: Baseline, sites: [Site]) -> List<Appraisal> {
  claim result.size == sites.size
  claim every i, site in sites { result[i].merit.is_of(site, demand, baseline) }

  order = index_sort.sort(sites.size, i => z_order.key(sites[i].latitude, sites[i].longitude))
  found = parallel.map(order, i => appraise(demand, baseline, sites[i]))
  var all = List.filled(sites.size, Appraisal {})
  for at, i in order {
    invariant every done in order[..at] {
      0 <= done < sites.size and all[done].merit.is_of(sites[done], demand, baseline)
    }

    all[i] = found[at]
  }

  all
}

// The same, for sites of which many may be alike. Those are worked out just once.
pub fn of_repeats(demand: Demand, baseline: Baseline, sites: [Site]) -> List<Appraisal> {
  claim result.size == sites.size
  claim every i, site in sites { result[i].merit.is_of(site, demand, baseline) }

  var seen = Map<(u64, u64, Int, Bool), Size>(), different = List<Site>(), positions = List<Size>()
  for done, site in sites {
    invariant every key, at in seen { at < different.size and identity_of(different[at]) == key }
    invariant positions.size == done
      and every i, at in positions { at < different.size and identical(different[at], sites[i]) }

    at: Size = seen.get_or_insert(identity_of(site), different.size)
    if at == different.size { different.push(site) }
    positions.push(at)
  }

  found = of_all(demand, baseline, different)
  positions.map(at => found[at])
}

fn identity_of(site: Site) -> (u64, u64, Int, Bool) {
  (site.latitude.bits(), site.longitude.bits(), site.supply, site.is_walk_up)
}
