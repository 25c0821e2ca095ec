// Everything that was given and found in one run, for the reports to show.
import ./access { Access }
import ./demand { Demand }
import ./places { Neighborhood, Site }
import ./travel { Travel }

pub data Study { neighborhoods: [Neighborhood], pantries: [Site], demand: Demand, access: Access }

pub fn Study.new(neighborhoods: [Neighborhood], pantries: [Site], limits: Travel) -> Study {
  demand = Demand(neighborhoods, limits)
  measured = access.measure(demand, neighborhoods.size, pantries)
  Study { neighborhoods, pantries, demand, access: measured }
}
