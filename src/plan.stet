// Chooses stops one at a time, each as if those before it were open.
import ./box_tree { lanes }
import ./demand { Demand }
import ./granting { Grant, GrantLister }
import ./merits { Tenths }
import ./relief { Shortfalls }
import ./stops { Score, Waiting }
import ./study { Study }

// A stop that scores less isn't worth opening.
const least_score: Tenths = 1

// A stop's parcels for one group. `removed` is how many of them land on need that was still unmet.
pub data Delivery { group: u32, parcels: u32, removed: u32 }

// `stop` is a position in the list of proposals. `still_unmet` is the region's, once it's open.
pub data Chosen {
  stop: Size,
  removed: Size = 0,
  removed_without_car: Size = 0,
  still_unmet: Size,
  deliveries: List<Delivery> = [],
}

pub type Plan = List<Chosen>

// Without `keeps_deliveries`, every stop's list of them is empty.
pub fn choose(study: Study, most: Size, keeps_deliveries: Bool) -> Plan {
  (demand, sites) = (study.demand, study.proposals.rows)
  var plan = Plan(), waiting = Waiting(demand, study.shortfalls, sites)
  var left = copy study.shortfalls, ledger = copy study.ledger, lister = GrantLister {}
  while plan.size < most {
    Score { stop, merit } = waiting.take_best(demand, left, sites) else break
    if merit.removed < least_score { break }
    lister.open(demand, sites[stop], edit ledger)
    var chosen = deliver(stop, lister.grants, demand, edit left)
    if not keeps_deliveries { chosen.deliveries = [] }
    plan.push(chosen)
  }

  plan
}

// Takes a stop's grants off the need that's left.
fn deliver(stop: Size, grants: [Grant], demand: Demand, edit left: Shortfalls) -> Chosen {
  var chosen = Chosen { stop, still_unmet: left.total }
  chosen.deliveries.reserve_exact(grants.size)
  for grant in grants {
    removed = left.meet(demand, grant.group, grant.parcels)
    chosen.deliveries.push(Delivery { group: grant.group, parcels: grant.parcels, removed })
    chosen.removed += removed
    if demand.mode_of(grant.group / lanes) is :walk { chosen.removed_without_car += removed }
  }

  chosen.still_unmet = left.total
  chosen
}
