// Everything that was given and found in one run, for the reports to show.
import ./access { Access, Tally }
import ./allocation { Allocation }
import ./demand { Demand }
import ./places { Home, Places, Site }
import ./relief { Shortfalls }
import ./stops { Score }
import ./travel { Travel }

pub data Study {
  neighborhoods: Places<Home>,
  pantries: Places<Site>,
  proposals: Places<Site>,
  demand: Demand,
  allocation: Allocation,
  access: Access,
  ranking: List<Score>,
}

// A summary ranks just the best stops, and can't list what each pantry gave to whom.
pub type Detail = summary(top: Size) | full

pub fn Study.new(
  take neighborhoods: Places<Home>,
  take pantries: Places<Site>,
  take proposals: Places<Site>,
  limits: Travel,
  detail: Detail,
) -> Study {
  demand = Demand(neighborhoods.rows, limits)
  allocated = allocation.allocate(demand, pantries.rows, keeps_winners: detail is :full)
  today = access.measure(neighborhoods.rows, demand, allocated.received)
  shortfalls = Shortfalls(demand, allocated.received)
  ranking = match detail {
    :full => stops.rank(demand, shortfalls, proposals.rows)
    :summary(top) => stops.best(demand, shortfalls, proposals.rows, top)
  }

  Study {
    neighborhoods,
    pantries,
    proposals,
    demand,
    allocation: allocated,
    access: today,
    ranking,
  }
}

pub inline fn Study.tally(self, neighborhood: Int) -> Tally {
  @access.tally(@neighborhoods.rows, neighborhood)
}
