// Builds the program's values from the plain version's lists of places.
import ./allotment { Outcome }
import ./demand { Demand }
import ./granting { Grant, GrantLister }
import ./input { Neighborhood }
import ./needs { split_needs }
import ./places { Home, Places, Site }
import ./plain
import ./study { Study }
import ./travel { Travel }

pub fn homes_of(rows: [Neighborhood]) -> List<Home> { split_needs(rows.map(Neighborhood.unsplit)) }

pub fn demand_of(homes: [Neighborhood], limits: Travel) -> Demand {
  Demand(homes_of(homes), limits)
}

fn named(sites: [Site]) -> Places<Site> {
  var places = Places<Site>()
  for site in sites { places.push("Site", site) }
  places
}

pub fn study_of(homes: [Neighborhood], pantries: [Site], stops: [Site], limits: Travel) -> Study {
  var places = Places<Home>()
  for i, home in homes_of(homes) { places.push(homes[i].name, home) }
  Study(places, named(pantries), named(stops), limits, keeps_winners: true)
}

pub fn grants(demand: Demand, pantry: Site, outcome: Outcome) -> List<Grant> {
  var lister = GrantLister {}
  lister.list(demand, pantry, outcome)
  lister.grants
}

// The parcels that a pantry gives to each group of this many neighborhoods, by `plain.slot`.
pub fn given_by_slot(demand: Demand, pantry: Site, outcome: Outcome, homes: Size) -> List<Int> {
  var given = List.filled(2 * homes, 0)
  for grant in grants(demand, pantry, outcome) {
    group = demand.group(grant.group)
    given[plain.slot(group.neighborhood, group.mode)] += grant.parcels
  }

  given
}
