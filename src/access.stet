// Totals what each neighborhood can reach.
import parallel
import ./received { Received }
import ./box_tree { lanes }
import ./demand { Demand }
import ./places { Home }
import ./travel { Mode }

// `unmet` can be more than `need - received`, as one group's surplus doesn't feed another.
pub data Tally { need: Int = 0, received: Int = 0, unmet: Int = 0, unmet_without_car: Int = 0 }

fn Tally.plus(self, other: Tally) -> Tally {
  Tally {
    need: @need + other.need,
    received: @received + other.received,
    unmet: @unmet + other.unmet,
    unmet_without_car: @unmet_without_car + other.unmet_without_car,
  }
}

// The parcels that each neighborhood gets on foot and by car.
pub data Access { walked: List<Size>, driven: List<Size>, total: Tally }

pub fn measure(homes: [Home], demand: Demand, received: Received) -> Access {
  (walked, driven) = parallel.both_complete(
    () => by_neighborhood(homes.size, demand, received, :walk),
    () => by_neighborhood(homes.size, demand, received, :drive),
  )

  var total = Tally {}
  for i, home in homes { total = total.plus(tally_of(home, walked[i], driven[i])) }
  Access { walked, driven, total }
}

fn by_neighborhood(
  neighborhoods: Size,
  demand: Demand,
  received: Received,
  mode: Mode,
) -> List<Size> {
  var parcels = List<Size>.filled(neighborhoods, 0)
  crowd = demand.crowd(mode)
  for group in crowd.first_group..crowd.end_group {
    parcels[demand.neighborhoods[group]] = received.low_bits[group / lanes][group % lanes]
  }

  for group in received.carries {
    if demand.group(group).mode == mode { parcels[demand.neighborhoods[group]] += 1 << 32 }
  }

  parcels
}

inline fn tally_of(home: Home, walked: Size, driven: Size) -> Tally {
  unmet_without_car = max(Int(home.walking) - walked, 0)
  Tally {
    need: home.need(),
    received: walked + driven,
    unmet: unmet_without_car + max(Int(home.driving) - driven, 0),
    unmet_without_car,
  }
}

pub inline fn Access.tally(self, homes: [Home], neighborhood: Int) -> Tally {
  tally_of(homes[neighborhood], @walked[neighborhood], @driven[neighborhood])
}
