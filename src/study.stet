// Everything that was given and found in one run, for the reports to show.
import ./access { Access }
import ./demand { Demand }
import ./places { Home, Places, Site }
import ./stops { Score }
import ./travel { Travel }

pub data Study {
  neighborhoods: Places<Home>,
  pantries: Places<Site>,
  proposals: Places<Site>,
  demand: Demand,
  access: Access,
  ranking: List<Score>,
}

pub fn Study.new(
  take neighborhoods: Places<Home>,
  take pantries: Places<Site>,
  take proposals: Places<Site>,
  limits: Travel,
) -> Study {
  demand = Demand(neighborhoods.rows, limits)
  today = access.measure(demand, neighborhoods.rows.size, pantries.rows)
  ranking = stops.rank(demand, today.shortfalls, proposals.rows)
  Study { neighborhoods, pantries, proposals, demand, access: today, ranking }
}
