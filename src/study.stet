// Everything that was given and found in one run, for the reports to show.
import ./access { Access, Tally }
import ./allocation
import ./allotment { Allotment, Outcome }
import ./demand { Demand }
import ./places { Home, Places, Site }
import ./relief { Shortfalls }
import ./stops { Score }
import ./travel { Travel }

pub data Study {
  neighborhoods: Places<Home>,
  pantries: Places<Site>,
  proposals: Places<Site>,
  demand: Demand,
  outcomes: List<Outcome>,  // by pantry
  access: Access,
  shortfalls: Shortfalls,
}

// Without `keeps_winners`, it can't list what each pantry gave to whom.
pub fn Study.new(
  take neighborhoods: Places<Home>,
  take pantries: Places<Site>,
  take proposals: Places<Site>,
  limits: Travel,
  keeps_winners: Bool,
) -> Study {
  demand = Demand(neighborhoods.rows, limits)
  Allotment { received, outcomes } = allocation.allocate(demand, pantries.rows, keeps_winners)
  today = access.measure(neighborhoods.rows, demand, received)
  shortfalls = Shortfalls(demand, received)
  Study { neighborhoods, pantries, proposals, demand, outcomes, access: today, shortfalls }
}

pub fn Study.rank_stops(self) -> List<Score> { stops.rank(@demand, @shortfalls, @proposals.rows) }

pub fn Study.best_stops(self, count: Size) -> List<Score> {
  stops.best(@demand, @shortfalls, @proposals.rows, count)
}

pub inline fn Study.tally(self, neighborhood: Int) -> Tally {
  @access.tally(@neighborhoods.rows, neighborhood)
}
