// Divides a pantry's supply into each group's whole parcels and a remainder.
import masks
import cpu/simd512
import ./box_tree { Row, greater, lanes, lesser }
import ./demand { Catchment, Counts }
import ./places { Parcels }
import ./tile_masks { Mask }

// Pulls are scaled until they add up to this, and rounded up to whole *weights*, so none is lost.
const weight_scale = 4_294_967_295.0

// The most that weights may move a share, in parcels. Beyond that, the pulls themselves are used.
const usual_tolerance = 0.001

// A remainder is stored less `bias`, as an i32 is the quickest to turn into a float.
pub const bias = 2_147_483_648.0

// The rare remainder that needs more than 32 bits is stored as zero, and listed separately.
// `bidder` is a position among the lanes of the pantry's tiles.
pub data Exception { bidder: Size, remainder: F64 }

// One pantry's part of a `Shares`. A group's share is its whole parcels plus its remainder over
// `divisor`, and `leftover` is the part of the supply that's in the remainders. `bids` has the
// groups with a pull, and `bidders` counts them.
pub data Division {
  start: Size,
  end: Size,
  divisor: F64,
  bids: List<Mask>,
  bidders: Size,
  leftover: Size,
  exceptions: List<Exception> = [],
}

pub type Remainders = [i32; lanes]

// The remainders of several pantries, end to end. `remainders` may be longer than `tiles`.
pub data Shares {
  divisions: List<Division> = [],
  tiles: List<u32> = [],
  remainders: List<Remainders> = [],
}

pub fn Shares.clear(edit self) {
  @divisions.clear()
  @tiles.clear()
}

// Divides whole numbers by multiplying. `high + low` has twice an F64's precision, and a quotient
// by a divisor of under 40 bits is never that close to halfway between two floats. So the result
// is the very float that `/` would give.
pub data Ratio { high: F64, low: F64 }

pub fn Ratio.new(numerator: F64, divisor: F64) -> Ratio {
  high = numerator / divisor
  Ratio { high, low: high.mul_add(-divisor, numerator) / divisor }
}

pub inline fn Ratio.times(self, whole: F64) -> F64 { whole.mul_add(@high, whole * @low) }

// Adds a pantry's remainders, and calls `give` with each tile's position, number and whole parcels.
pub fn Shares.divide(
  edit self,
  supply: Parcels,
  catchment: Catchment,
  give: fn(Int, u32, Counts),
  tolerance: F64 = usual_tolerance,
) {
  pulls = catchment.pulls[..catchment.tiles.size]
  (start, scale) = (@tiles.size, weight_scale / catchment.pull)
  @remainders.grow_to(start + pulls.size, [0; lanes])
  edit remainders = @remainders[start..]
  var bids = List<Mask>.filled(pulls.size, 0)
  totals = store_remainders(pulls, scale, F64(supply), edit bids, edit remainders)
  var division = Division {
    start,
    end: start,
    divisor: totals.weight,
    bids,
    bidders: totals.bidders,
    leftover: 0,
  }

  if totals.bidders > 0 and supply > 0 {
    @tiles.extend(catchment.tiles)
    (division.end, division.leftover) = (@tiles.size, supply)
    if totals.most_error(supply) > tolerance {
      division.split_finely(
        pulls,
        supply,
        edit remainders,
        (i, parcels) => give(i, catchment.tiles[i], parcels),
      )
    } else if F64(supply) * totals.heaviest >= min(totals.weight, 2.0 * bias) {
      division.split(
        pulls,
        scale,
        supply,
        edit remainders,
        (i, parcels) => give(i, catchment.tiles[i], parcels),
      )
    }
  }

  @divisions.push(division)
}

data Totals { weight: F64, heaviest: F64, bidders: Size }

// Rounding up adds at most 1 to each weight, and the heaviest pays most for what the others gain.
fn Totals.most_error(self, supply: Parcels) -> F64 {
  F64(supply) / weight_scale * max(F64(@bidders) * @heaviest / weight_scale, 1.0)
}

inline fn weights_of(pulls: Row, scale: F64) -> Row {
  var weights = [0.0; lanes]
  for k in 0..lanes {
    weights[k] = if pulls[k] > 0.0 { (pulls[k] * scale).floor() + 1.0 } else { 0.0 }
  }

  weights
}

// Adding this to a whole number leaves it in the float's last bits, which is quicker than
// converting.
const two_to_the_52 = 4_503_599_627_370_496.0

inline fn stored(remainder: F64) -> i32 { i32.wrap((remainder + (two_to_the_52 + bias)).bits()) }

inline fn is_exception(remainder: F64) -> Bool { remainder >= 2.0 * bias }

// Totals the weights, and stores the remainders that they leave if nobody's share is as much as a
// parcel. That's the usual case in a city.
simd fn store_remainders(
  pulls: [Row],
  scale: F64,
  supply: F64,
  edit bids: [Mask],
  edit remainders: [Remainders],
) -> Totals {
  require bids.size == pulls.size, remainders.size >= pulls.size

  simd512.enable()
  var sums = [0.0; lanes], heaviest = [0.0; lanes], bidders = 0
  for i, row in pulls {
    remainders.prefetch(i + 64)  // The core that rounds had these last.
    bids[i] = masks.bitmask_x16(k => row[k] > 0.0)
    bidders += bids[i].count_ones()
    weights = weights_of(row, scale)
    var packed = [i32(0); lanes]
    for k in 0..lanes {
      sums[k] += weights[k]
      heaviest[k] = greater(heaviest[k], weights[k])
      packed[k] = stored(weights[k] * supply)
    }

    remainders[i] = packed
  }

  Totals { weight: sums.sum(), heaviest: heaviest.max() else 0.0, bidders }
}

// Splits the shares in proportion to the weights, with no rounding error.
simd fn Division.split(
  edit self,
  pulls: [Row],
  scale: F64,
  supply: Parcels,
  edit remainders: [Remainders],
  give: fn(Int, Counts),
) {
  require remainders.size >= pulls.size

  simd512.enable()
  divisor = @divisor
  parcels_per_weight = Ratio(F64(supply), divisor)

  // Beyond this, an F64 can't tell a share that's just short of a whole number from that number.
  is_too_large = F64(supply) * divisor >= two_to_the_52
  var given = [0.0; lanes]
  for i in 0..pulls.size {
    row = weights_of(pulls[i], scale)
    var wholes = [0.0; lanes], rests = [0.0; lanes]
    for k in 0..lanes {
      wholes[k] = parcels_per_weight.times(row[k]).floor()
      rests[k] = wholes[k].mul_add(-divisor, row[k] * F64(supply))
    }

    if is_too_large or masks.bitmask_x16(k => is_exception(rests[k])) != 0 {
      give(i, @split_slowly(i, row, supply, edit remainders[i]))
      continue
    }

    var parcels = [u32(0); lanes], packed = [i32(0); lanes]
    for k in 0..lanes {
      parcels[k] = u32.wrap((wholes[k] + two_to_the_52).bits())
      packed[k] = stored(rests[k])
      given[k] += wholes[k]
    }

    remainders[i] = packed
    if masks.bitmask_x16(k => parcels[k] != 0) != 0 { give(i, parcels) }
  }

  @leftover -= whole_number(given.sum())
}

// Splits the shares of one tile in integers, which can handle any supply and any remainder.
fn Division.split_slowly(
  edit self,
  i: Size,
  weights: Row,
  supply: Parcels,
  edit remainders: Remainders,
) -> Counts {
  divisor = whole_number(@divisor)
  var parcels = [u32(0); lanes]
  for k, weight in weights {
    due = supply * whole_number(weight)
    parcels[k] = u32(due / divisor)
    remainder = F64(due % divisor)
    remainders[k] = stored(remainder)
    if is_exception(remainder) {
      @exceptions.push(Exception { bidder: i * lanes + k, remainder })
      remainders[k] = stored(0.0)
    }
  }

  @leftover -= parcels.sum()
  parcels
}

// This is more than the rounding error in a share, so together they never fall short of the supply.
const slightly_over_one = 1.0 + 16.0 * F64.epsilon()

// Splits the shares in proportion to the pulls, to within a hundred-thousandth of a parcel.
simd fn Division.split_finely(
  edit self,
  pulls: [Row],
  supply: Parcels,
  edit remainders: [Remainders],
  give: fn(Int, Counts),
) {
  require remainders.size >= pulls.size

  simd512.enable()
  @divisor = 2.0 * bias
  parcels_per_pull = F64(supply) / precise_total(pulls) * slightly_over_one
  var given = [0.0; lanes]
  for i, row in pulls {
    var parcels = [u32(0); lanes], packed = [i32(0); lanes]
    for k in 0..lanes {
      share = row[k] * parcels_per_pull
      whole = share.floor()
      parcels[k] = u32.wrap((whole + two_to_the_52).bits())
      packed[k] = stored(((share - whole) * (2.0 * bias)).floor())
      given[k] += whole
    }

    remainders[i] = packed
    if masks.bitmask_x16(k => parcels[k] != 0) != 0 { give(i, parcels) }
  }

  @leftover -= whole_number(given.sum())
}

// Keeps what each addition rounds off, so that the error doesn't grow with the number of pulls.
simd fn precise_total(pulls: [Row]) -> F64 {
  simd512.enable()
  var sums = [0.0; lanes], lost = [0.0; lanes]
  for row in pulls {
    for k in 0..lanes {
      sum = sums[k] + row[k]
      lost[k] += greater(sums[k], row[k]) - sum + lesser(sums[k], row[k])
      sums[k] = sum
    }
  }

  sums.sum() + lost.sum()
}

fn whole_number(number: F64) -> Int { number.to_int(0) else panic("a weight is a whole number") }
