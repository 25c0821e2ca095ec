// Totals what each neighborhood can reach.
import parallel
import ./demand { Demand }
import ./places { Home }
import ./received { Received }
import ./travel { Mode }
import ./vectors { lanes }

// `unmet` can be more than `need - received`, as one group's surplus doesn't feed another.
pub data Tally { need: Int = 0, received: Int = 0, unmet: Int = 0, unmet_without_car: Int = 0 }

fn Tally.plus(self, other: Tally) -> Tally {
  Tally {
    need: @need + other.need,
    received: @received + other.received,
    unmet: @unmet + other.unmet,
    unmet_without_car: @unmet_without_car + other.unmet_without_car,
  }
}

// The parcels that each neighborhood gets on foot and by car.
pub data Access { walked: List<Size>, driven: List<Size>, total: Tally }

pub spec fn Access.parcels(self, neighborhood: Int, mode: Mode) -> Int {
  (if mode is :walk { @walked } else { @driven }).get(neighborhood) else 0
}

// The sum of `amount` over the groups that are these households, among the first `groups`.
pub spec fn sum_for(
  demand: Demand,
  groups: Int,
  neighborhood: Int,
  mode: Mode,
  amount: fn(Int) -> Int,
) -> Int {
  range_list(0, groups)
    .sum(group => if demand.is_group_of(group, neighborhood, mode) { amount(group) } else { 0 })
}

pub spec fn is_all_needed(received: Received, demand: Demand) -> Bool {
  received.low_bits.size == demand.tiles.size
    and every group in 0..received.groups() { received.by(group) == 0 or demand.has_need(group) }
}

pub fn measure(homes: [Home], demand: Demand, received: Received) -> Access {
  proved require is_all_needed(received, demand)
  claim result.walked.size == homes.size and result.driven.size == homes.size
  claim every i in 0..homes.size {
    every mode: Mode {
      result.parcels(i, mode)
        == sum_for(demand, received.groups(), i, mode, group => received.by(group))
    }
  }

  // Totaling loses no parcel.
  claim result.total.received == received.total()
  claim result.total.received == result.walked.sum() + result.driven.sum()
  claim result.total.unmet >= 0

  (walked, driven) = parallel.both_complete(
    () => by_neighborhood(homes.size, demand, received, :walk),
    () => by_neighborhood(homes.size, demand, received, :drive),
  )

  prove walked.sum() + driven.sum() == received.total()
  var total = Tally {}
  for i, home in homes { total = total.plus(tally_of(home, walked[i], driven[i])) }

  Access { walked, driven, total }
}

// The sum of `amount` over the groups that travel in this way, among the first `groups`.
spec fn sum_of_mode(demand: Demand, groups: Int, mode: Mode, amount: fn(Int) -> Int) -> Int {
  range_list(0, groups)
    .sum(group => if demand.is_in_crowd(group, mode) { amount(group) } else { 0 })
}

fn by_neighborhood(
  neighborhoods: Size,
  demand: Demand,
  received: Received,
  mode: Mode,
) -> List<Size> {
  proved require is_all_needed(received, demand)
  spec groups = received.groups()
  claim result.size == neighborhoods
  claim every i, amount in result {
    amount == sum_for(demand, groups, i, mode, group => received.by(group))
  }

  claim result.sum() == sum_of_mode(demand, groups, mode, group => received.by(group))

  var parcels = List<Size>.filled(neighborhoods, 0)
  (first, end) = (demand.crowd(mode).first_group, demand.crowd(mode).end_group)
  prove every group in 0..groups {
    if demand.is_in_crowd(group, mode) { first <= group < end }
  }

  prove every i in 0..neighborhoods {
    sum_for(demand, first, i, mode, group => received.low(group)) == 0
  }

  prove sum_of_mode(demand, first, mode, group => received.low(group)) == 0
  for group in first..end {
    invariant every i, amount in parcels {
      amount == sum_for(demand, group, i, mode, each => received.low(each))
    }

    invariant parcels.sum() == sum_of_mode(demand, group, mode, each => received.low(each))

    prove received.low(group) == 0 or demand.is_in_crowd(group, mode)
    parcels[demand.neighborhoods[group]] += received.low_bits[group / lanes][group % lanes]
  }

  prove every i, amount in parcels {
    amount == sum_for(demand, groups, i, mode, each => received.low(each))
  }

  prove parcels.sum() == sum_of_mode(demand, groups, mode, each => received.low(each))
  for done, group in received.carries {
    invariant every i, amount in parcels {
      amount == sum_for(demand, groups, i, mode, each => received.up_to(done, each))
    }

    invariant parcels.sum() == sum_of_mode(demand, groups, mode, each => received.up_to(done, each))

    own = demand.group(group)
    prove received.by(group) > 0 and demand.has_need(group)
    prove every each in 0..groups {
      received.up_to(done + 1, each)
        == received.up_to(done, each) + if each == group { 1 << 32 } else { 0 }
    }

    prove every i in 0..neighborhoods {
      sum_for(demand, groups, i, mode, each => received.up_to(done + 1, each))
        == sum_for(demand, groups, i, mode, each => received.up_to(done, each))
          + if demand.is_group_of(group, i, mode) { 1 << 32 } else { 0 }
    } by {
      sum_differs_at(
        range_list(0, groups),
        group,
        each => if demand.is_group_of(each, i, mode) { received.up_to(done + 1, each) } else { 0 },
        each => if demand.is_group_of(each, i, mode) { received.up_to(done, each) } else { 0 },
      )
    }

    proof sum_differs_at(
      range_list(0, groups),
      group,
      each => if demand.is_in_crowd(each, mode) { received.up_to(done + 1, each) } else { 0 },
      each => if demand.is_in_crowd(each, mode) { received.up_to(done, each) } else { 0 },
    )
    if own.mode == mode { parcels[own.neighborhood] += 1 << 32 }
  }

  parcels
}

inline fn tally_of(home: Home, walked: Size, driven: Size) -> Tally {
  unmet_without_car = max(Int(home.walking) - walked, 0)
  Tally {
    need: home.need(),
    received: walked + driven,
    unmet: unmet_without_car + max(Int(home.driving) - driven, 0),
    unmet_without_car,
  }
}

pub inline fn Access.tally(self, homes: [Home], neighborhood: Int) -> Tally {
  claim result.received == @parcels(neighborhood, :walk) + @parcels(neighborhood, :drive)

  tally_of(homes[neighborhood], @walked[neighborhood], @driven[neighborhood])
}
