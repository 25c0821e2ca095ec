// A *ceiling* is a merit that a stop can't beat. Scoring a stop is slow, so a summary and a plan
// skip those whose ceilings are too low. There are three kinds, which hold for different times.
//
// - The *rough* ceiling, here, goes by the totals of whole blocks, and needs no score first. It
//   holds whatever other sites open, since need only falls.
// - The *best case*, in an `Appraisal`, supposes that the stop's leftover parcels all go to groups
//   that are short. It's known once the stop has been scored. It too holds whatever other sites
//   open.
// - The supply less the *waste*, from waste.stet, goes by who's next in line for a leftover parcel.
//   It needs the stop to have been scored once, and holds only until another site opens nearby.
//
// A stop's own merit is also a ceiling only until then, since a site that shares its people changes
// who's next in line. That any of these hold rests on the sizes of rounding errors, and is only
// tested.
import cpu/simd512
import ./demand { Demand }
import ./merits { Merit, known_merit }
import ./places { Site }
import ./shortfalls { Baseline }
import ./travel { Mode }
import ./vectors { lanes }

// This is far more than the rounding error of any sum here.
const margin = 1.000_001

// It supposes that in each block what's lacking is at the nearest point to the site, and what isn't
// is at the farthest.
pub simd fn rough_ceiling(demand: Demand, baseline: Baseline, site: Site) -> Merit {
  simd512.enable()
  point = site.point()
  var unmet = [0.0; lanes], met = [0.0; lanes], in_reach = [0.0; lanes]
  for mode in Mode.all {
    if not site.serves(mode) { continue }
    crowd = demand.crowd(mode)
    (range_squared, inverse) = (crowd.range_squared, 1.0 / crowd.range_squared)
    crowd.tree.visit(point, range_squared, (item, boxes) => {
      totals = baseline.shortfalls.blocks[Int(mode)][item]
      for k in 0..lanes {
        most = travel.weight(boxes.nearest_squared(k, point), range_squared, inverse)
        least = travel.weight(boxes.farthest_squared(k, point), range_squared, inverse)
        unmet[k] += most * totals.unmet[k]
        met[k] += least * (totals.need[k] - totals.unmet[k])
        in_reach[k] += if most > 0.0 { totals.unmet[k] } else { 0.0 }
      }
    })
  }

  if in_reach.sum() == 0.0 { return Merit {} }
  removed = min(F64(site.supply), in_reach.sum()).to_int(0) else panic("need is finite")
  Merit(removed, margin * (unmet.sum() / (unmet.sum() + met.sum())))
}

// To a proof, this is none if the call would panic.
pub fn known_ceiling(demand: Demand, baseline: Baseline, site: Site) -> Merit? {
  rough_ceiling(demand, baseline, site)
}

// The proofs suppose that no site beats its rough ceiling. Most only pass that on, so it's opaque.
pub spec fn ceilings_hold(demand: Demand, baseline: Baseline, sites: [Site]) -> Bool {
  opaque
  every site in sites {
    if known_merit(demand, baseline, site) is some(merit)
        and known_ceiling(demand, baseline, site) is some(most) {
      not merit.beats(most)
    }
  }
}

pub spec fn is_ceiling_of(most: Merit, site: Site, demand: Demand, baseline: Baseline) -> Bool {
  if known_merit(demand, baseline, site) is some(merit) { not merit.beats(most) } else { true }
}
