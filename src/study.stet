// Everything that was given and found in one run, for the reports to show.
part proofs/study

import ./access { Access, Tally }
import ./allocation
import ./allotment { Allotment, Outcome }
import ./ceilings { ceilings_hold }
import ./demand { Demand, reach_is_the_homes }
import ./places { Home, Places, Site, anyone_can_reach }
import ./shortfalls { Baseline, Shortfalls }
import ./stops { Score }
import ./travel { Mode, Travel }
import ./vectors { lanes }

pub type Study {
  pub readonly neighborhoods: Places<Home>,
  pub readonly pantries: Places<Site>,
  pub readonly proposals: Places<Site>,
  pub readonly demand: Demand,
  pub readonly outcomes: List<Outcome>,  // by pantry
  pub readonly access: Access,
  pub readonly baseline: Baseline,  // as the last pantry left it
}
  claim @outcomes.size == @pantries.rows.size
  claim every p, outcome in @outcomes { outcome.keeps_rules(@demand, @pantries.rows[p]) }
  claim @baseline.shortfalls.total == @access.total.unmet

// The parcels that a pantry gives to the walkers or the drivers of a neighborhood.
pub spec fn Study.given(self, pantry: Int, neighborhood: Int, mode: Mode) -> Int {
  if @outcomes.get(pantry) is some(outcome) {
    credited(outcome, @demand, neighborhood, mode)
  } else {
    0
  }
}

spec fn credited(outcome: Outcome, demand: Demand, neighborhood: Int, mode: Mode) -> Int {
  access.sum_for(
    demand,
    demand.tiles.size * lanes,
    neighborhood,
    mode,
    group => outcome.credits.to(group),
  )
}

spec fn due(homes: [Home], pantry: Site, limits: Travel) -> Int {
  if anyone_can_reach(homes, pantry, limits) { pantry.supply } else { 0 }
}

// Without `keeps_winners`, it can't list what each pantry gave to whom.
pub fn Study.new(
  take neighborhoods: Places<Home>,
  take pantries: Places<Site>,
  take proposals: Places<Site>,
  limits: Travel,
  keeps_winners: Bool,
) -> Study {
  spec homes = (old neighborhoods).rows
  spec sites = (old pantries).rows
  claim identical(result.neighborhoods.rows, homes) and identical(result.pantries.rows, sites)
  claim identical(result.proposals.rows, (old proposals).rows)

  // Stops are scored, and grants are listed, for the groups of these homes with these limits.
  claim result.demand.is_for(homes, limits)

  // Rule 1. A pantry gives out exactly its supply if anyone can reach it, and otherwise nothing.
  claim every p, site in sites {
    result.outcomes[p].is_reachable == anyone_can_reach(homes, site, limits)
      and range_list(0, homes.size).sum(i => result.given(p, i, :walk) + result.given(p, i, :drive))
        == due(homes, site, limits)
  }

  // Rule 2. It gives nothing to those who can't reach it, and takes nothing from anyone.
  claim every p, site in sites {
    every i, home in homes {
      every mode: Mode {
        result.given(p, i, mode) == 0
          or result.given(p, i, mode) > 0 and home.can_reach(mode, site, limits)
      }
    }
  }

  // Rule 2. A walk-up pantry gives nothing to households with a car.
  claim every p, site in sites {
    if site.is_walk_up {
      every i in 0..homes.size { result.given(p, i, :drive) == 0 }
    }
  }

  // Those are the parcels that the reports count, for each neighborhood and in all.
  claim every i in 0..homes.size {
    every mode: Mode {
      result.access.parcels(i, mode) == range_list(0, sites.size).sum(p => result.given(p, i, mode))
    }
  }

  claim result.access.total.received == result.access.walked.sum() + result.access.driven.sum()
  claim result.access.total.received == sites.sum(site => due(homes, site, limits))

  demand = Demand(neighborhoods.rows, limits)
  (all, ledger) = allocation.allocate(demand, pantries.rows, keeps_winners)
  proof only_need_receives(all, demand, sites)
  today = access.measure(neighborhoods.rows, demand, all.received)
  shortfalls = Shortfalls(demand, all.received, today.total.unmet)
  prove every p, site in sites {
    is_fair_to_homes(all.outcomes[p], demand, homes, site, limits)
  } by {
    outcome_by_homes(all.outcomes[p], demand, homes, site, limits)
  }

  prove every i in 0..homes.size {
    every mode: Mode {
      today.parcels(i, mode)
        == range_list(0, sites.size).sum(p => credited(all.outcomes[p], demand, i, mode))
    }
  } by {
    receipts_by_pantry(all, demand, sites, i, mode)
  }

  proof total_by_pantry(all, demand, homes, sites, limits)

  Study {
    neighborhoods,
    pantries,
    proposals,
    demand,
    outcomes: take all.outcomes,
    access: today,
    baseline: Baseline { shortfalls, ledger },
  }
}

// Rule 4. A stop never removes more need than it has parcels, or than is unmet.
spec fn Study.are_possible(self, scores: [Score]) -> Bool {
  every score in scores {
    @proposals.rows.get(score.stop) is some(stop)
      and score.merit.removed <= min(stop.supply, @access.total.unmet)
  }
}

pub fn Study.rank_stops(self) -> List<Score> {
  claim @are_possible(result)
  claim stops.is_ranking(result, @demand, @baseline, @proposals.rows)

  stops.rank(@demand, @baseline, @proposals.rows)
}

pub fn Study.best_stops(self, count: Size) -> List<Score> {
  claim @are_possible(result)
  claim stops.is_in_order(result) and stops.are_scores(result, @demand, @baseline, @proposals.rows)
  claim result.size == min(count, @proposals.rows.size)
  claim every all: List<Score> {
    if stops.is_ranking(all, @demand, @baseline, @proposals.rows)
        and ceilings_hold(@demand, @baseline, @proposals.rows) {
      result == all.first_items(count)
    }
  }

  stops.best(@demand, @baseline, @proposals.rows, count)
}

pub inline fn Study.tally(self, neighborhood: Int) -> Tally {
  @access.tally(@neighborhoods.rows, neighborhood)
}
