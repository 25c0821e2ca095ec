// Everything that was given and found in one run, for the reports to show.
import ./access { Access }
import ./demand { Demand }
import ./places { Neighborhood, Site }
import ./stops { Score }
import ./travel { Travel }

pub data Study {
  neighborhoods: [Neighborhood],
  pantries: [Site],
  proposals: [Site],
  demand: Demand,
  access: Access,
  ranking: List<Score>,
}

pub fn Study.new(
  neighborhoods: [Neighborhood],
  pantries: [Site],
  proposals: [Site],
  limits: Travel,
) -> Study {
  demand = Demand(neighborhoods, limits)
  today = access.measure(demand, neighborhoods.size, pantries)
  ranking = stops.rank(demand, today.shortfalls, proposals)
  Study { neighborhoods, pantries, proposals, demand, access: today, ranking }
}
