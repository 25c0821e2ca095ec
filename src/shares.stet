// Divides a pantry's supply into each group's whole parcels and a remainder.
//
// It usually goes by *weights*, which are the pulls as whole numbers, and so divide exactly. Where
// those would be unfair, which takes a very large supply or thousands of shares that are all nearly
// whole, it goes by the pulls themselves.
import masks
import cpu/simd512
import ./demand { Catchment, Demand }
import ./places { Parcels, Site }
import ./tile_masks { Mask, count_positions, size_of }
import ./vectors { Counts, Row, greater, lanes, lesser }

// Pulls are scaled until they add up to this, and rounded up to whole weights, so none is lost.
const weight_scale = 4_294_967_295.0

// The most that weights may move a share, in parcels.
const usual_tolerance = 0.001

// A remainder is stored less `bias`, as an i32 is the quickest to turn into a float.
pub const bias = 2_147_483_648.0

// The rare remainder that needs more than 32 bits is stored as zero, and listed separately.
// `bidder` is a position among the lanes of the pantry's tiles.
pub data Exception { bidder: Size, remainder: F64 }

// What the walkers or the drivers are due together is counted in billionths of a parcel.
pub const billion = 1_000_000_000

// What it takes to round a pantry's shares, apart from their remainders, which are in a `Shares`
// from `start` on. A group's share is its whole parcels plus its remainder over `divisor`, and
// `leftover` is the part of the supply that's in the remainders. `walkers_due` is the walkers' part
// of that. `bids` has the groups with a pull.
pub data Division {
  start: Size,
  walking_tiles: Size,
  divisor: F64,
  bids: List<Mask>,
  leftover: Size,
  walkers_due: Int,
  exceptions: List<Exception>,
}

fn Division.drivers_due(self) -> Int { @leftover * billion - @walkers_due }

pub type Remainders = [i32; lanes]

// The remainders of several divisions, end to end. `remainders` may be longer than `tiles`.
pub data Shares { tiles: List<u32> = [], remainders: List<Remainders> = [] }

pub fn Shares.clear(edit self) { @tiles.clear() }

// The walkers or the drivers of one division. Positions count from the first of their own tiles.
pub type Side {
  pub readonly tiles: [u32],
  pub readonly bids: [Mask],
  pub readonly bidders: Size,
  pub readonly due: Int where it >= 0,
  pub readonly remainders: [Remainders],
  pub readonly divisor: F64,
  pub readonly exceptions: List<Exception>,
}
  claim @bidders == count_positions(@bids)

// The walkers and the drivers of a division whose remainders are here.
pub fn Shares.sides(self, division: Division) -> (Side, Side) {
  claim result.0.bids + result.1.bids == division.bids
  claim result.0.bids.size == division.walking_tiles and result.0.due == division.walkers_due

  (
    @side(division, 0, division.walking_tiles, division.walkers_due),
    @side(division, division.walking_tiles, division.bids.size, division.drivers_due()),
  )
}

fn Shares.side(self, division: Division, first: Size, end: Size, due: Int) -> Side {
  Side {
    tiles: @tiles[division.start..][first..end],
    bids: division.bids[first..end],
    bidders: size_of(division.bids[first..end]),
    due,
    remainders: @remainders[division.start..][first..end],
    divisor: division.divisor,
    exceptions: division.exceptions
      .filter(one => first <= one.bidder / lanes < end)
      .map(one => Exception { ..one, bidder: one.bidder - first * lanes }),
  }
}

// The fraction of a parcel in one bidder's share.
pub inline fn Side.fraction(self, bidder: Size) -> F64 {
  at = @exceptions.partition_point(one => one.bidder < bidder)
  if @exceptions.get(at) is some(one) and one.bidder == bidder { return one.remainder / @divisor }
  (F64(@remainders[bidder / lanes][bidder % lanes]) + bias) / @divisor
}

// Divides whole numbers by multiplying. `high + low` has twice an F64's precision, and a quotient
// by a divisor of under 40 bits is never that close to halfway between two floats. So the result
// is the very float that `/` would give.
pub data Ratio { high: F64, low: F64 }

pub fn Ratio.new(numerator: F64, divisor: F64) -> Ratio {
  high = numerator / divisor
  Ratio { high, low: high.mul_add(-divisor, numerator) / divisor }
}

pub inline fn Ratio.times(self, whole: F64) -> F64 { whole.mul_add(@high, whole * @low) }

// The whole parcels of the groups in one tile. `at` is its place among the pantry's tiles.
pub data Wholes { at: Size, parcels: Counts }

// A pantry's allocation, but for who gets the leftover parcels of its division.
pub data Offer { tiles: List<u32>, wholes: List<Wholes>, division: Division, is_reachable: Bool }

pub spec fn count_wholes(wholes: [Wholes]) -> Int { wholes.sum(row => row.parcels.sum()) }

spec fn have_pull(wholes: [Wholes], pulls: [Row]) -> Bool {
  every row in wholes {
    row.at < pulls.size and every k in 0..lanes {
      if row.parcels[k] > 0 { pulls[row.at][k] > 0.0 }
    }
  }
}

spec fn are_bids(bids: [Mask], pulls: [Row]) -> Bool {
  bids.size == pulls.size and every i, row in pulls {
    every k in 0..lanes { has_bit(bids[i], k) == (row[k] > 0.0) }
  }
}

spec fn has_pull(pulls: [Row]) -> Bool {
  any i in 0..pulls.size {
    any k in 0..lanes { pulls[i][k] > 0.0 }
  }
}

// Whether this offers all that's due from the pantry, and only to groups that can reach it.
pub spec fn Offer.is_from(self, demand: Demand, pantry: Site) -> Bool {
  @tiles == demand.find_tiles(pantry)
    and @is_reachable == demand.is_reachable(pantry)
    and count_wholes(@wholes) + @division.leftover
      == (if @is_reachable { pantry.supply } else { 0 })
    and demand.all_can_reach(@tiles, @division.bids, pantry)
    and every row in @wholes {
      row.at < @tiles.size and every k in 0..lanes {
        if row.parcels[k] > 0 { demand.can_reach(@tiles[row.at] * lanes + k, pantry) }
      }
    }
}

// Weighs a pantry and adds its remainders. `catchment` is scratch space.
pub fn Shares.offer(edit self, demand: Demand, pantry: Site, edit catchment: Catchment) -> Offer {
  claim result.is_from(demand, pantry)

  demand.weigh(pantry, edit catchment)
  spec pulls = catchment.pulls[..catchment.tiles.size]

  // Somebody has a pull just when the pantry is reachable.
  prove if has_pull(pulls) { demand.is_reachable(pantry) }
  prove every group in 0..demand.tiles.size * lanes {
    if demand.can_reach(group, pantry) { has_pull(pulls) }
  }

  @divide(pantry.supply, catchment)
}

// Only a test sets `tolerance`, to have weights used whatever the supply.
pub fn Shares.divide(
  edit self,
  supply: Parcels,
  catchment: Catchment,
  tolerance: F64 = usual_tolerance,
) -> Offer {
  require catchment.tiles.size <= catchment.pulls.size
  spec in_use = catchment.pulls[..catchment.tiles.size]
  claim result.tiles == catchment.tiles and result.is_reachable == has_pull(in_use)
  claim count_wholes(result.wholes) + result.division.leftover
    == if result.is_reachable { supply } else { 0 }
  claim are_bids(result.division.bids, in_use) and have_pull(result.wholes, in_use)

  pulls = catchment.pulls[..catchment.tiles.size]
  start = @tiles.size
  @tiles.extend(catchment.tiles)
  @remainders.grow_to(@tiles.size, [0; lanes])
  edit remainders = @remainders[start..]
  var bids = List<Mask>.filled(pulls.size, 0)
  weights =
    store_remainders(pulls, weight_scale / catchment.pull, F64(supply), edit bids, edit remainders)
  is_reachable = weights.bidders > 0
  split = if is_reachable and supply > 0 {
    split_if_weights_are_fair(supply, catchment, weights, bids, tolerance, edit remainders)
      else split_without_weights(supply, catchment, edit remainders)
  } else {
    Split { divisor: weights.total }
  }

  Split { wholes, divisor, exceptions, leftover, walkers_due } = take split
  walking_tiles = catchment.walking_tiles
  division = Division { start, walking_tiles, divisor, bids, leftover, walkers_due, exceptions }
  Offer { tiles: catchment.tiles, wholes, division, is_reachable }
}

// The parts of an offer and its division that depend on which way the shares were split.
data Split {
  wholes: List<Wholes> = [],
  divisor: F64,
  exceptions: List<Exception> = [],
  leftover: Size = 0,
  walkers_due: Int = 0,
}

// Works out how many parcels `wholes` leave over, and how much of that the walkers are due.
fn Split.new(
  supply: Parcels,
  catchment: Catchment,
  take wholes: List<Wholes>,
  divisor: F64,
  take exceptions: List<Exception>,
) -> Split {
  claim result.wholes == old wholes and count_wholes(result.wholes) + result.leftover == supply

  walked = total_of(wholes[..wholes.partition_point(row => row.at < catchment.walking_tiles)])
  leftover = supply - total_of(wholes)
  walkers_due = walkers_share(supply, catchment) - walked * billion
  Split { wholes, divisor, exceptions, leftover, walkers_due }
}

// Whether the walkers and the drivers can each take what they're due, at a parcel for each bidder.
fn Split.can_be_rounded(self, walkers: [Mask], drivers: [Mask]) -> Bool {
  0 <= @walkers_due <= size_of(walkers) * billion
    and 0 <= @leftover * billion - @walkers_due <= size_of(drivers) * billion
}

// The usual way, which carries on from `store_remainders`. It's none if the weights would move a
// share by more than `tolerance`, or leave a side no way to get what it's due.
fn split_if_weights_are_fair(
  supply: Parcels,
  catchment: Catchment,
  weights: Weights,
  bids: [Mask],
  tolerance: F64,
  edit remainders: [Remainders],
) -> Split? {
  require catchment.tiles.size <= catchment.pulls.size
  claim if result is some(split) { split.is_of(supply, catchment) }

  if weights.most_error(supply) > tolerance { return none }
  var wholes = List<Wholes>(), exceptions = List<Exception>()
  if F64(supply) * weights.heaviest >= min(weights.total, 2.0 * bias) {
    pulls = catchment.pulls[..catchment.tiles.size]
    wholes = split_heavy_tiles(pulls, weights, supply, edit remainders, edit exceptions)
  }

  // Weights that move each share very little can still move the sum of thousands by parcels.
  split = Split(supply, catchment, wholes, weights.total, exceptions)
  (walkers, drivers) = (bids[..catchment.walking_tiles], bids[catchment.walking_tiles..])
  if split.can_be_rounded(walkers, drivers) { split } else { none }
}

// Whether it has all of the supply, and whole parcels only for those with a pull.
spec fn Split.is_of(self, supply: Parcels, catchment: Catchment) -> Bool {
  count_wholes(@wholes) + @leftover == supply
    and have_pull(@wholes, catchment.pulls.first_items(catchment.tiles.size))
}

// This is more than the relative error in adding up the pulls of ten million groups.
const sum_error = 1e-10

// The sum of the walkers' shares. If it may be whole but for rounding error, it's taken to be,
// since rounding it the other way could then miss by a full parcel.
simd fn walkers_share(supply: Parcels, catchment: Catchment) -> Int {
  simd512.enable()
  var pulls = [0.0; lanes]
  for row in catchment.pulls[..catchment.walking_tiles] {
    for k in 0..lanes { pulls[k] += row[k] }
  }

  share = F64(supply) * (pulls.sum() / catchment.pull)
  rest = share - share.round()
  billionths = if rest.abs() > F64(supply) * sum_error {
    (rest * F64(billion)).round()
  } else {
    0.0
  }

  whole_number(share.round()) * billion + whole_number(billionths)
}

simd fn total_of(wholes: [Wholes]) -> Int {
  claim result == count_wholes(wholes)

  simd512.enable()
  var total = 0
  for done, row in wholes {
    invariant total == count_wholes(wholes[..done])

    var in_row = 0
    for k in 0..lanes { in_row += row.parcels[k] }
    total += in_row
  }

  total
}

// Lists a tile's whole parcels, if it has any. A lane with no pull has none.
inline fn list_wholes(edit wholes: List<Wholes>, pulls: [Row], at: Size, parcels: Counts) {
  proved require have_pull(wholes, pulls)
  claim have_pull(wholes, pulls)

  row = pulls[at]
  var kept = [u32(0); lanes]
  for k in 0..lanes {
    kept[k] = if row[k] > 0.0 { parcels[k] } else { 0 }
  }

  if masks.bitmask_x16(k => kept[k] != 0) != 0 { wholes.push(Wholes { at, parcels: kept }) }
}

// A pull is multiplied by `scale` to make its weight.
data Weights { scale: F64, total: F64, heaviest: F64, bidders: Size }

// Rounding up adds at most 1 to each weight, and the heaviest pays most for what the others gain.
fn Weights.most_error(self, supply: Parcels) -> F64 {
  F64(supply) / weight_scale * max(F64(@bidders) * @heaviest / weight_scale, 1.0)
}

// More than a share that's under a parcel can differ from its pull's part of the supply.
pub fn small_share_error(supply: Parcels, bidders: Size) -> F64 {
  F64(supply + bidders + 16) / weight_scale
}

inline fn weights_of(pulls: Row, scale: F64) -> Row {
  var weights = [0.0; lanes]
  for k in 0..lanes {
    weights[k] = if pulls[k] > 0.0 { (pulls[k] * scale).floor() + 1.0 } else { 0.0 }
  }

  weights
}

// Adding this to a whole number leaves it in the float's last bits, which is quicker than
// converting.
const two_to_the_52 = 4_503_599_627_370_496.0

inline fn stored(remainder: F64) -> i32 { i32.wrap((remainder + (two_to_the_52 + bias)).bits()) }

inline fn is_exception(remainder: F64) -> Bool { remainder >= 2.0 * bias }

// Totals the weights, and stores the remainders that they leave if nobody's share is as much as a
// parcel. That's the usual case in a city.
simd fn store_remainders(
  pulls: [Row],
  scale: F64,
  supply: F64,
  edit bids: [Mask],
  edit remainders: [Remainders],
) -> Weights {
  require bids.size == pulls.size, remainders.size >= pulls.size
  claim are_bids(bids, pulls) and (result.bidders > 0) == has_pull(pulls)

  simd512.enable()
  var sums = [0.0; lanes], heaviest = [0.0; lanes], bidders = 0
  for i, row in pulls {
    invariant are_bids(bids[..i], pulls[..i])
    invariant bidders >= 0 and (bidders > 0) == has_pull(pulls[..i])

    remainders.prefetch(i + 64)  // The core that rounds had these last.
    bids[i] = masks.bitmask_x16(k => row[k] > 0.0)
    bidders += bids[i].count_ones()
    weights = weights_of(row, scale)
    var packed = [i32(0); lanes]
    for k in 0..lanes {
      sums[k] += weights[k]
      heaviest[k] = greater(heaviest[k], weights[k])
      packed[k] = stored(weights[k] * supply)
    }

    remainders[i] = packed
  }

  Weights { scale, total: sums.sum(), heaviest: heaviest.max() else 0.0, bidders }
}

// Splits the shares of the tiles where one may be as much as a parcel, with no rounding error.
simd fn split_heavy_tiles(
  pulls: [Row],
  weights: Weights,
  supply: Parcels,
  edit remainders: [Remainders],
  edit exceptions: List<Exception>,
) -> List<Wholes> {
  require remainders.size >= pulls.size
  claim have_pull(result, pulls)

  simd512.enable()
  (scale, divisor) = (weights.scale, weights.total)
  parcels_per_weight = Ratio(F64(supply), divisor)

  // Beyond this, an F64 can't tell a share that's just short of a whole number from that number.
  is_too_large = F64(supply) * divisor >= two_to_the_52

  // A lighter pull has less than a parcel, so `store_remainders` has already stored what it leaves.
  light_pull = (min(divisor, 2.0 * bias) / F64(supply) - 2.0) / scale
  var wholes = List<Wholes>()
  for i in 0..pulls.size {
    if masks.bitmask_x16(k => pulls[i][k] >= light_pull) == 0 { continue }
    row = weights_of(pulls[i], scale)
    var floors = [0.0; lanes], rests = [0.0; lanes]
    for k in 0..lanes {
      floors[k] = parcels_per_weight.times(row[k]).floor()
      rests[k] = floors[k].mul_add(-divisor, row[k] * F64(supply))
    }

    if is_too_large or masks.bitmask_x16(k => is_exception(rests[k])) != 0 {
      parcels = split_tile_too_large_for_floats(
        i,
        row,
        supply,
        whole_number(divisor),
        edit remainders[i],
        edit exceptions,
      )
      list_wholes(edit wholes, pulls, i, parcels)
      continue
    }

    var parcels = [u32(0); lanes], packed = [i32(0); lanes]
    for k in 0..lanes {
      parcels[k] = u32.wrap((floors[k] + two_to_the_52).bits())
      packed[k] = stored(rests[k])
    }

    remainders[i] = packed
    list_wholes(edit wholes, pulls, i, parcels)
  }

  wholes
}

// It uses integers, which are slower, but can handle any supply and any remainder.
fn split_tile_too_large_for_floats(
  i: Size,
  weights: Row,
  supply: Parcels,
  divisor: Int,
  edit remainders: Remainders,
  edit exceptions: List<Exception>,
) -> Counts {
  var parcels = [u32(0); lanes]
  for k, weight in weights {
    due = supply * whole_number(weight)
    parcels[k] = u32(due / divisor)
    remainder = F64(due % divisor)
    remainders[k] = stored(remainder)
    if is_exception(remainder) {
      exceptions.push(Exception { bidder: i * lanes + k, remainder })
      remainders[k] = stored(0.0)
    }
  }

  parcels
}

// This is more than the rounding error in a share, so together they never fall short of the supply.
const slightly_over_one = 1.0 + 16.0 * F64.epsilon()

// Splits the shares in proportion to the pulls, to within a hundred-thousandth of a parcel. It
// replaces every remainder with one that's out of 2³².
simd fn split_without_weights(
  supply: Parcels,
  catchment: Catchment,
  edit remainders: [Remainders],
) -> Split {
  require catchment.tiles.size <= catchment.pulls.size, catchment.tiles.size <= remainders.size
  claim result.is_of(supply, catchment)

  simd512.enable()
  pulls = catchment.pulls[..catchment.tiles.size]
  parcels_per_pull = F64(supply) / precise_total(pulls) * slightly_over_one
  var wholes = List<Wholes>()
  for i, row in pulls {
    var parcels = [u32(0); lanes], packed = [i32(0); lanes]
    for k in 0..lanes {
      share = row[k] * parcels_per_pull
      whole = share.floor()
      parcels[k] = u32.wrap((whole + two_to_the_52).bits())
      packed[k] = stored(((share - whole) * (2.0 * bias)).floor())
    }

    remainders[i] = packed
    list_wholes(edit wholes, pulls, i, parcels)
  }

  Split(supply, catchment, wholes, 2.0 * bias, [])
}

// Keeps what each addition rounds off, so that the error doesn't grow with the number of pulls.
simd fn precise_total(pulls: [Row]) -> F64 {
  simd512.enable()
  var sums = [0.0; lanes], lost = [0.0; lanes]
  for row in pulls {
    for k in 0..lanes {
      sum = sums[k] + row[k]
      lost[k] += greater(sums[k], row[k]) - sum + lesser(sums[k], row[k])
      sums[k] = sum
    }
  }

  sums.sum() + lost.sum()
}

fn whole_number(number: F64) -> Int { number.to_int() else panic("weights and shares are finite") }
