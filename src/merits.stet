// A stop's relief as it's printed, worked out exactly or as a ceiling.
import parallel
import ./demand { Demand }
import ./index_sort
import ./places { Parcels, Site }
import ./relief { Baseline, Relief }
import ./waste { Terms }
import ./z_order

// Severities are compared as they're printed, so that noise in a float's last bits doesn't break
// ties.
pub type Tenths = Decimal(1)

pub data Merit { removed: Parcels = 0, severity_percent: Tenths = 0 }
  where 0 <= severity_percent.units <= 1000

// The score is a whole number of parcels, but is printed with a decimal.
pub fn Merit.score(self) -> Tenths { Tenths.units(10 * @removed) }

// Rule 4. A stop never removes more need than it has parcels, or than is unmet.
pub spec fn Merit.is_possible(self, site: Site, baseline: Baseline) -> Bool {
  @removed <= site.supply and @removed <= baseline.shortfalls.total
}

// Where everyone is short, many stops use up their whole supply. The worst off then come first.
pub spec fn Merit.beats(self, other: Merit) -> Bool {
  @removed > other.removed
    or @removed == other.removed and @severity_percent > other.severity_percent
}

// A merit beats those that have fewer points.
pub fn Merit.points(self) -> Int { @removed * 1024 + @severity_percent.units }

fn Merit.new(removed: Parcels, severity: F64) -> Merit {
  tenths = (severity * 100.0 * 10.0).round().to_int(0) else panic("a severity is from 0 to 1")
  Merit { removed, severity_percent: Tenths.units(tenths) }
}

// A stop's merit if it opens next, and one that it can't beat whatever other sites open first.
pub data Appraisal { merit: Merit = Merit {}, lasting: Merit = Merit {}, terms: Terms = Terms {} }

pub fn exact(demand: Demand, baseline: Baseline, site: Site) -> Appraisal {
  claim result.merit.is_possible(site, baseline)

  Relief { removed, most_removed, severity, terms } = baseline.relief(demand, site)
  if removed > min(site.supply, baseline.shortfalls.total) {
    panic("a parcel meets at most one parcel of need")
  }

  Appraisal { merit: Merit(removed, severity), lasting: Merit(most_removed, severity), terms }
}

// This is much quicker to work out, and it too holds whatever other sites open first.
pub fn ceiling(demand: Demand, baseline: Baseline, site: Site) -> Merit {
  most = baseline.shortfalls.ceiling(demand, site)
  Merit(most.removed, most.severity)
}

// To a proof, these are none if the call would panic.
fn known_exact(demand: Demand, baseline: Baseline, site: Site) -> Merit? {
  exact(demand, baseline, site).merit
}

pub fn known_ceiling(demand: Demand, baseline: Baseline, site: Site) -> Merit? {
  ceiling(demand, baseline, site)
}

// The proofs suppose that no site beats its ceiling, which rests on the sizes of rounding errors
// and is only tested.
pub spec fn ceilings_hold(demand: Demand, baseline: Baseline, sites: [Site]) -> Bool {
  every site in sites {
    if known_exact(demand, baseline, site) is some(merit)
        and known_ceiling(demand, baseline, site) is some(most) {
      not merit.beats(most)
    }
  }
}

pub spec fn Merit.is_of(self, site: Site, demand: Demand, baseline: Baseline) -> Bool {
  @is_possible(site, baseline) and known_exact(demand, baseline, site) == self
}

pub spec fn Merit.is_ceiling_of(self, site: Site, demand: Demand, baseline: Baseline) -> Bool {
  if known_exact(demand, baseline, site) is some(merit) { not merit.beats(self) } else { true }
}

// Each site's appraisal, worked out on all cores. Neighbors go together, as they share their tiles.
pub fn of_all(demand: Demand, baseline: Baseline, sites: [Site]) -> List<Appraisal> {
  claim result.size == sites.size
  claim every i, site in sites { result[i].merit.is_of(site, demand, baseline) }

  order = index_sort.sort(sites.size, i => z_order.key(sites[i].latitude, sites[i].longitude))
  found = parallel.map(order, i => exact(demand, baseline, sites[i]))
  var all = List.filled(sites.size, Appraisal {})
  for at, i in order {
    invariant every done in order[..at] {
      0 <= done < sites.size and all[done].merit.is_of(sites[done], demand, baseline)
    }

    all[i] = found[at]
  }

  all
}

// The same, for sites of which many may be alike. Those are worked out just once.
pub fn of_repeats(demand: Demand, baseline: Baseline, sites: [Site]) -> List<Appraisal> {
  claim result.size == sites.size
  claim every i, site in sites { result[i].merit.is_of(site, demand, baseline) }

  var seen = Map<(u64, u64, Int, Bool), Size>(), different = List<Site>(), positions = List<Size>()
  for done, site in sites {
    invariant every key, at in seen { at < different.size and key_of(different[at]) == key }
    invariant positions.size == done
      and every i, at in positions { at < different.size and identical(different[at], sites[i]) }

    at: Size = seen.get_or_insert(key_of(site), different.size)
    if at == different.size { different.push(site) }
    positions.push(at)
  }

  found = of_all(demand, baseline, different)
  positions.map(at => found[at])
}

fn key_of(site: Site) -> (u64, u64, Int, Bool) {
  (site.latitude.bits(), site.longitude.bits(), site.supply, site.is_walk_up)
}
