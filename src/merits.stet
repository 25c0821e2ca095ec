// A stop's relief as it's printed, worked out exactly, from an estimate, or as a ceiling.
import parallel
import ./demand { Demand }
import ./estimates
import ./index_sort
import ./places { Parcels, Site }
import ./relief { Relief, Shortfalls }
import ./z_order

// Stops are compared as they're printed, so that noise in a float's last bits doesn't break ties.
pub type Tenths = Decimal(1)

pub data Merit { removed: Tenths = 0, severity_percent: Tenths = 0 }
  where removed.units >= 0 and 0 <= severity_percent.units <= 1000

// Rule 5. A stop never removes more need than it has parcels, or than is unmet.
pub spec fn Merit.is_possible(self, site: Site, shortfalls: Shortfalls) -> Bool {
  @removed.units <= 10 * site.supply and @removed.units <= 10 * shortfalls.total
}

// Where everyone is short, many stops use up their whole supply. The worst off then come first.
pub spec fn Merit.beats(self, other: Merit) -> Bool {
  @removed > other.removed
    or @removed == other.removed and @severity_percent > other.severity_percent
}

// A sum of floats can come out a little too high, so this caps it at what's possible.
fn Merit.new(relief: Relief, site: Site, shortfalls: Shortfalls) -> Merit {
  claim result.is_possible(site, shortfalls)

  Merit {
    removed: to_tenths(relief.removed, min(site.supply, shortfalls.total)),
    severity_percent: to_tenths(relief.severity * 100.0, 100),
  }
}

fn to_tenths(amount: F64, most: Parcels) -> Tenths {
  tenths = (amount * 10.0).round().to_int(0) else panic("a score is finite, and not negative")
  Tenths.units(min(tenths, most * 10))
}

pub fn exact(demand: Demand, shortfalls: Shortfalls, site: Site) -> Merit {
  claim result.is_possible(site, shortfalls)

  Merit(shortfalls.relief(demand, site), site, shortfalls)
}

pub fn ceiling(demand: Demand, shortfalls: Shortfalls, site: Site) -> Merit {
  Merit(shortfalls.ceiling(demand, site), site, shortfalls)
}

// An estimate settles a merit if both of its ends print the same, which they usually do.
fn estimated(demand: Demand, shortfalls: Shortfalls, sites: [Site]) -> List<Merit?> {
  claim result.size == sites.size
  claim every i, site in sites {
    if result[i] is some(merit) { merit.is_possible(site, shortfalls) }
  }

  rough = estimates.estimate(demand, shortfalls, sites)
  List.filled_by(sites.size, i => {
    estimate = try rough[i]
    low = Merit(estimate.low, sites[i], shortfalls)
    if low == Merit(estimate.high, sites[i], shortfalls) { low } else { none }
  })
}

// To a proof, these are none if the call would panic.
fn known_exact(demand: Demand, shortfalls: Shortfalls, site: Site) -> Merit? {
  exact(demand, shortfalls, site)
}

pub fn known_ceiling(demand: Demand, shortfalls: Shortfalls, site: Site) -> Merit? {
  ceiling(demand, shortfalls, site)
}

// The proofs suppose these two things, which rest on the sizes of rounding errors and are only
// tested: an estimate that settles a merit gives the exact one, and no site beats its ceiling.
pub spec fn estimates_hold(demand: Demand, shortfalls: Shortfalls) -> Bool {
  every sites: List<Site> {
    if sites.size <= estimates.most_stops {
      every i, site in sites {
        if estimated(demand, shortfalls, sites).get(i) is some(some(merit)) {
          known_exact(demand, shortfalls, site) == merit
        }
      }
    }
  }
}

pub spec fn ceilings_hold(demand: Demand, shortfalls: Shortfalls, sites: [Site]) -> Bool {
  every site in sites {
    if known_exact(demand, shortfalls, site) is some(merit)
        and known_ceiling(demand, shortfalls, site) is some(most) {
      not merit.beats(most)
    }
  }
}

pub spec fn Merit.is_of(self, site: Site, demand: Demand, shortfalls: Shortfalls) -> Bool {
  @is_possible(site, shortfalls)
    and (not estimates_hold(demand, shortfalls) or known_exact(demand, shortfalls, site) == self)
}

pub spec fn Merit.is_ceiling_of(self, site: Site, demand: Demand, shortfalls: Shortfalls) -> Bool {
  if known_exact(demand, shortfalls, site) is some(merit) { not merit.beats(self) } else { true }
}

// Each site's merit, worked out on all cores in batches of neighbors.
pub fn of_all(demand: Demand, shortfalls: Shortfalls, sites: [Site]) -> List<Merit> {
  claim result.size == sites.size
  claim every i, site in sites { result[i].is_of(site, demand, shortfalls) }

  order = index_sort.sort(sites.size, i => z_order.key(sites[i].latitude, sites[i].longitude))
  size = min(order.size / 16 + 1, estimates.most_stops)
  found = parallel.filled_by(order.size.ceil_div(size), batch => {
    of_neighbors(demand, shortfalls, order[batch * size..].first_items(size).map(i => sites[i]))
  })

  var merits = List.filled(sites.size, Merit {})
  for at, i in order {
    invariant every done in order[..at] {
      0 <= done < sites.size and merits[done].is_of(sites[done], demand, shortfalls)
    }

    merits[i] = found[at / size][at % size]
  }

  merits
}

// The same, for sites of which many may be alike. Those are worked out just once.
pub fn of_repeats(demand: Demand, shortfalls: Shortfalls, sites: [Site]) -> List<Merit> {
  claim result.size == sites.size
  claim every i, site in sites { result[i].is_of(site, demand, shortfalls) }

  var seen = Map<(u64, u64, Int, Bool), Size>(), different = List<Site>(), positions = List<Size>()
  for done, site in sites {
    invariant every key, at in seen { at < different.size and key_of(different[at]) == key }
    invariant positions.size == done
      and every i, at in positions { at < different.size and identical(different[at], sites[i]) }

    at: Size = seen.get_or_insert(key_of(site), different.size)
    if at == different.size { different.push(site) }
    positions.push(at)
  }

  found = of_all(demand, shortfalls, different)
  positions.map(at => found[at])
}

fn key_of(site: Site) -> (u64, u64, Int, Bool) {
  (site.latitude.bits(), site.longitude.bits(), site.supply, site.is_walk_up)
}

fn of_neighbors(demand: Demand, shortfalls: Shortfalls, sites: [Site]) -> List<Merit> {
  require sites.size <= estimates.most_stops
  claim result.size == sites.size
  claim every i, site in sites { result[i].is_of(site, demand, shortfalls) }

  settled = estimated(demand, shortfalls, sites)
  List.filled_by(sites.size, i => settled[i] else exact(demand, shortfalls, sites[i]))
}
