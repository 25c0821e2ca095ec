// Chooses stops one at a time, each as if those before it were open.
import ./demand { Demand }
import ./granting { Grant, GrantLister, count_granted }
import ./places { Site }
import ./shortfalls { Shortfalls }
import ./stops { Candidates, Score }
import ./study { Study }
import ./vectors { lanes }

// A stop's parcels for one group. `removed` is how many of them land on need that was still unmet.
pub data Delivery { group: u32, parcels: u32, removed: u32 }

// `stop` is a position in the list of proposals. `still_unmet` is the region's, once it's open.
pub data Chosen {
  stop: Size,
  removed: Size = 0,
  removed_without_car: Size = 0,
  still_unmet: Size,
  deliveries: List<Delivery> = [],
}

pub type Plan = List<Chosen>

spec fn Chosen.given_to(self, group: Int) -> Int {
  @deliveries.sum(one => if one.group == group { one.parcels } else { 0 })
}

spec fn Chosen.removed_from(self, group: Int) -> Int {
  @deliveries.sum(one => if one.group == group { one.removed } else { 0 })
}

// Whether its deliveries add up to what it's said to remove.
spec fn Chosen.adds_up(self, demand: Demand) -> Bool {
  @removed == @deliveries.sum(one => one.removed)
    and @removed_without_car
      == @deliveries.sum(one => if demand.mode_of(one.group / lanes) is :walk {
        one.removed
      } else {
        0
      })
}

// Rules 1 and 2, for an open stop.
spec fn Chosen.keeps_rules(self, demand: Demand, site: Site) -> Bool {
  @deliveries.sum(one => one.parcels) == (if demand.is_reachable(site) { site.supply } else { 0 })
    and every one in @deliveries {
      one.removed <= one.parcels and demand.can_reach(one.group, site)
    }
}

// Without `keeps_deliveries`, every stop's list of them is empty.
pub fn choose(study: Study, most: Size, keeps_deliveries: Bool) -> Plan {
  claim result.size <= most and result.all_distinct(chosen => chosen.stop)

  // Rule 4, and what's still unmet falls by just what each stop removes.
  claim every i, chosen in result {
    study.proposals.rows.get(chosen.stop) is some(site)
      and chosen.removed_without_car <= chosen.removed <= site.supply
      and chosen.still_unmet == study.access.total.unmet - result[..i + 1].sum(one => one.removed)
  }

  // Rule 4. No truck is sent where it does no good.
  claim every chosen in result { chosen.removed > 0 }

  claim if keeps_deliveries {
    every chosen in result {
      study.proposals.rows.get(chosen.stop) is some(site)
        and chosen.keeps_rules(study.demand, site)
        and chosen.adds_up(study.demand)
    }
  }

  // Rule 2. A walk-up stop gives parcels to walkers alone, and so removes only their need.
  claim every chosen in result {
    if study.proposals.rows.get(chosen.stop) is some(site) and site.is_walk_up {
      chosen.removed == chosen.removed_without_car
        and every one in chosen.deliveries { study.demand.mode_of(one.group / lanes) is :walk }
    }
  }

  // Rule 9. The stops remove as much as they give a group, but no more than it lacks today.
  claim if keeps_deliveries {
    every group: Int {
      result.sum(chosen => chosen.removed_from(group)) == min(
        result.sum(chosen => chosen.given_to(group)),
        study.baseline.shortfalls.of_group(group),
      )
    }
  }

  (demand, sites) = (study.demand, study.proposals.rows)
  var plan = Plan(), candidates = Candidates(demand, study.baseline, sites)
  var left = copy study.baseline, lister = GrantLister {}
  while plan.size < most {
    invariant every chosen in plan { not candidates.has(chosen.stop) }
    invariant left.shortfalls.total == study.access.total.unmet - plan.sum(chosen => chosen.removed)
    invariant if keeps_deliveries {
      every group: Int {
        left.shortfalls.of_group(group)
            == study.baseline.shortfalls.of_group(group)
              - plan.sum(chosen => chosen.removed_from(group))
          and left.shortfalls.of_group(group) == max(
            study.baseline.shortfalls.of_group(group) - plan.sum(chosen => chosen.given_to(group)),
            0,
          )
      }
    }

    Score { stop, merit } = candidates.take_best(demand, left) else break
    if merit.removed == 0 { break }
    lister.open(demand, sites[stop], edit left.ledger)
    var chosen = deliver(stop, lister.grants, demand, edit left.shortfalls)
    if chosen.removed != merit.removed { panic("a stop removes just what it scores") }
    candidates.note_opening(sites[stop], merit, demand, left)
    if not keeps_deliveries { chosen.deliveries = [] }
    plan.push(chosen)
  }

  plan
}

// Takes a stop's grants off the need that's left.
fn deliver(stop: Size, grants: [Grant], demand: Demand, edit left: Shortfalls) -> Chosen {
  claim result.stop == stop and result.adds_up(demand)
  claim result.still_unmet == left.total and left.total == old left.total - result.removed
  claim result.removed_without_car <= result.removed <= count_granted(grants)
  claim if every grant in grants { demand.mode_of(grant.group / lanes) is :walk } {
    result.removed == result.removed_without_car
  }

  claim result.deliveries.sum(one => one.parcels) == count_granted(grants)
  claim result.deliveries.size == grants.size and every i, one in result.deliveries {
    one.group == grants[i].group and one.removed <= one.parcels
  }

  claim every group: Int {
    left.of_group(group) == (old left).of_group(group) - result.removed_from(group)
      and left.of_group(group) == max((old left).of_group(group) - result.given_to(group), 0)
  }

  var chosen = Chosen { stop, still_unmet: left.total }
  chosen.deliveries.reserve_exact(grants.size)
  for grant in grants {
    removed = left.meet(demand, grant.group, grant.parcels)
    chosen.deliveries.push(Delivery { group: grant.group, parcels: grant.parcels, removed })
    chosen.removed += removed
    if demand.mode_of(grant.group / lanes) is :walk { chosen.removed_without_car += removed }
  }

  chosen.still_unmet = left.total
  chosen
}
