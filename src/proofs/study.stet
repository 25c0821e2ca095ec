// Carries what's proved of groups over to the neighborhoods that they belong to.
part of study

proof fn only_need_receives(all: Allotment, demand: Demand, sites: [Site]) {
  require all.is_sound(demand, sites)
  claim access.is_all_needed(all.received, demand)

  prove every group in 0..all.received.groups() {
    if not demand.has_need(group) { all.received.by(group) == 0 }
  } by {
    prove every outcome in all.outcomes { outcome.credits.to(group) == 0 }
  }
}

spec fn is_fair_to_homes(
  outcome: Outcome,
  demand: Demand,
  homes: [Home],
  site: Site,
  limits: Travel,
) -> Bool {
  outcome.is_reachable == anyone_can_reach(homes, site, limits)
    and range_list(0, homes.size)
        .sum(i => credited(outcome, demand, i, :walk) + credited(outcome, demand, i, :drive))
      == due(homes, site, limits)
    and every i, home in homes {
      every mode: Mode {
        credited(outcome, demand, i, mode) == 0
          or credited(outcome, demand, i, mode) > 0 and home.can_reach(mode, site, limits)
      }
    }
}

proof fn outcome_by_homes(
  outcome: Outcome,
  groups: Demand,
  homes: [Home],
  site: Site,
  limits: Travel,
) {
  require groups.is_for(homes, limits), outcome.keeps_rules(groups, site)
  claim is_fair_to_homes(outcome, groups, homes, site, limits)

  reach_is_the_homes(groups, homes, limits, site)
  count = groups.tiles.size * lanes
  prove every i in 0..homes.size {
    every mode: Mode { credited(outcome, groups, i, mode) >= 0 }
  }

  prove every i, home in homes {
    every mode: Mode {
      if not home.can_reach(mode, site, limits) { credited(outcome, groups, i, mode) == 0 }
    }
  } by {
    prove every group in 0..count {
      if groups.is_group_of(group, i, mode) { outcome.credits.to(group) == 0 }
    }
  }

  prove every group in 0..count {
    outcome.credits.to(group)
      == range_list(0, homes.size).sum(i => part_of(outcome, groups, i, group))
  } by {
    if groups.has_need(group) {
      sum_differs_at(
        range_list(0, homes.size),
        groups.neighborhoods[group],
        i => part_of(outcome, groups, i, group),
        _ => 0,
      )
    }
  }

  sum_by_rows_or_columns(
    range_list(0, homes.size),
    range_list(0, count),
    (i, group) => part_of(outcome, groups, i, group),
    i => credited(outcome, groups, i, :walk) + credited(outcome, groups, i, :drive),
    group => outcome.credits.to(group),
  )
}

spec fn part_of(outcome: Outcome, demand: Demand, neighborhood: Int, group: Int) -> Int {
  if demand.is_group_of(group, neighborhood, :walk)
      or demand.is_group_of(group, neighborhood, :drive) {
    outcome.credits.to(group)
  } else {
    0
  }
}

proof fn receipts_by_pantry(all: Allotment, demand: Demand, sites: [Site], i: Int, mode: Mode) {
  require all.is_sound(demand, sites), all.outcomes.size == sites.size
  claim access.sum_for(demand, all.received.groups(), i, mode, group => all.received.by(group))
    == range_list(0, sites.size).sum(p => credited(all.outcomes[p], demand, i, mode))

  sum_by_rows_or_columns(
    range_list(0, all.received.groups()),
    all.outcomes,
    (group, outcome) => if demand.is_group_of(group, i, mode) {
      outcome.credits.to(group)
    } else {
      0
    },
    group => if demand.is_group_of(group, i, mode) { all.received.by(group) } else { 0 },
    outcome => credited(outcome, demand, i, mode),
  )
}

proof fn total_by_pantry(
  all: Allotment,
  groups: Demand,
  homes: [Home],
  sites: [Site],
  limits: Travel,
) {
  require groups.is_for(homes, limits), all.is_sound(groups, sites)
  require all.outcomes.size == sites.size, every p, outcome in all.outcomes { outcome.pantry == p }
  claim all.received.total() == sites.sum(site => due(homes, site, limits))

  prove every site in sites {
    groups.is_reachable(site) == anyone_can_reach(homes, site, limits)
  } by {
    reach_is_the_homes(groups, homes, limits, site)
  }

  groups_in_all = range_list(0, all.received.groups())
  sum_by_rows_or_columns(
    groups_in_all,
    all.outcomes,
    (group, outcome) => outcome.credits.to(group),
    group => all.received.by(group),
    outcome => groups_in_all.sum(group => outcome.credits.to(group)),
  )
  prove all.outcomes.map(outcome => groups_in_all.sum(group => outcome.credits.to(group)))
    == sites.map(site => due(homes, site, limits))
}
