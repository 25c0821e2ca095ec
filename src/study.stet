// Everything that was given and found in one run, for the reports to show.
import ./access { Access, Tally }
import ./allocation { Allocation }
import ./demand { Demand }
import ./places { Home, Places, Site }
import ./stops { Score }
import ./travel { Travel }

pub data Study {
  neighborhoods: Places<Home>,
  pantries: Places<Site>,
  proposals: Places<Site>,
  demand: Demand,
  allocation: Allocation,
  access: Access,
  ranking: List<Score>,
}

// Only a detailed study can list what each pantry gave to whom.
pub fn Study.new(
  take neighborhoods: Places<Home>,
  take pantries: Places<Site>,
  take proposals: Places<Site>,
  limits: Travel,
  is_detailed: Bool,
) -> Study {
  demand = Demand(neighborhoods.rows, limits)
  allocated = allocation.allocate(demand, pantries.rows, keeps_winners: is_detailed)
  today = access.measure(neighborhoods.rows, demand, allocated.received)
  ranking = stops.rank(demand, allocated.received.unmet(demand), proposals.rows)
  Study {
    neighborhoods,
    pantries,
    proposals,
    demand,
    allocation: allocated,
    access: today,
    ranking,
  }
}

pub inline fn Study.tally(self, neighborhood: Int) -> Tally {
  @access.tally(@neighborhoods.rows, neighborhood)
}
