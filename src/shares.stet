// Divides a pantry's supply into each group's whole parcels and a remainder, with no rounding
// error.
import masks
import cpu/simd512
import ./box_tree { Row, greater, lanes }
import ./demand { Catchment, Counts }
import ./places { Parcels }

// Pulls are scaled until they add up to this, and rounded up to whole *weights*, so none is lost.
const weight_scale = 4_294_967_295.0

// A remainder is stored less `bias`, as an i32 is the quickest to turn into a float.
pub const bias = 2_147_483_648.0

// A stored remainder of zero means that a group isn't bidding. So a bidder's remainder that really
// is zero is listed separately, as is the rare one that needs more than 32 bits. `bidder` is a
// position among the lanes of the pantry's tiles.
pub data Exception { bidder: Size, remainder: F64 }

// One pantry's part of a `Shares`. A group's share is its whole parcels plus its remainder over
// `divisor`, and `leftover` is the part of the supply that's in the remainders.
pub data Division {
  start: Size,
  end: Size,
  divisor: F64,
  bidders: Size,
  leftover: Size,
  exceptions: List<Exception> = [],
}

pub type Remainders = [i32; lanes]

// The remainders of several pantries, end to end. `remainders` may be longer than `tiles`.
pub data Shares {
  divisions: List<Division> = [],
  tiles: List<u32> = [],
  remainders: List<Remainders> = [],
}

pub fn Shares.clear(edit self) {
  @divisions.clear()
  @tiles.clear()
}

// Divides whole numbers by multiplying. `high + low` has twice an F64's precision, and a quotient
// by a divisor of under 40 bits is never that close to halfway between two floats. So the result
// is the very float that `/` would give.
pub data Ratio { high: F64, low: F64 }

pub fn Ratio.new(numerator: F64, divisor: F64) -> Ratio {
  high = numerator / divisor
  Ratio { high, low: high.mul_add(-divisor, numerator) / divisor }
}

pub inline fn Ratio.times(self, whole: F64) -> F64 { whole.mul_add(@high, whole * @low) }

// Adds a pantry's remainders, and calls `give` with each tile's position, number and whole parcels.
// The catchment's pulls are overwritten.
pub fn Shares.divide(
  edit self,
  supply: Parcels,
  edit catchment: Catchment,
  give: fn(Int, u32, Counts),
) {
  edit weights = catchment.pulls[..catchment.tiles.size]
  totals = make_weights(edit weights, weight_scale / catchment.pull)
  start = @tiles.size
  var division = Division {
    start,
    end: start,
    divisor: totals.weight,
    bidders: totals.bidders,
    leftover: 0,
  }

  if totals.bidders > 0 and supply > 0 {
    @tiles.extend(catchment.tiles)
    @remainders.grow_to(@tiles.size, [0; lanes])
    (division.end, division.leftover) = (@tiles.size, supply)
    edit remainders = @remainders[start..]
    if F64(supply) * totals.heaviest < min(totals.weight, 2.0 * bias) {
      store_remainders(weights, F64(supply), edit remainders)
    } else {
      division.split(
        weights,
        supply,
        edit remainders,
        (i, parcels) => give(i, catchment.tiles[i], parcels),
      )
    }
  }

  @divisions.push(division)
}

data Totals { weight: F64, heaviest: F64, bidders: Size }

simd fn make_weights(edit pulls: [Row], scale: F64) -> Totals {
  simd512.enable()
  var sums = [0.0; lanes], heaviest = [0.0; lanes], bidders = 0
  for edit row in pulls {
    var weights = row
    bidders += masks.bitmask_x16(k => weights[k] > 0.0).count_ones()
    for k in 0..lanes {
      weights[k] = if weights[k] > 0.0 { (weights[k] * scale).floor() + 1.0 } else { 0.0 }
      sums[k] += weights[k]
      heaviest[k] = greater(heaviest[k], weights[k])
    }

    row = weights
  }

  Totals { weight: sums.sum(), heaviest: heaviest.max() else 0.0, bidders }
}

// Adding this to a whole number leaves it in the float's last bits, which is quicker than
// converting.
const two_to_the_52 = 4_503_599_627_370_496.0

inline fn stored(remainder: F64) -> i32 { i32.wrap((remainder + (two_to_the_52 + bias)).bits()) }

inline fn is_exception(weight: F64, remainder: F64) -> Bool {
  (weight > 0.0) & ((remainder - bias).abs() >= bias)
}

// This is the usual case in a city, where nobody's share is as much as a parcel.
simd fn store_remainders(weights: [Row], supply: F64, edit remainders: [Remainders]) {
  require remainders.size >= weights.size

  simd512.enable()
  for i, row in weights {
    remainders.prefetch(i + 64)  // The core that rounds had these last.
    var packed = [i32(0); lanes]
    for k in 0..lanes { packed[k] = stored(row[k] * supply) }
    remainders[i] = packed
  }
}

simd fn Division.split(
  edit self,
  weights: [Row],
  supply: Parcels,
  edit remainders: [Remainders],
  give: fn(Int, Counts),
) {
  require remainders.size >= weights.size

  simd512.enable()
  divisor = @divisor
  parcels_per_weight = Ratio(F64(supply), divisor)

  // Beyond this, an F64 can't tell a share that's just short of a whole number from that number.
  is_too_large = F64(supply) * divisor >= two_to_the_52
  var given = [0.0; lanes]
  for i, row in weights {
    remainders.prefetch(i + 64)
    var wholes = [0.0; lanes], rests = [0.0; lanes]
    for k in 0..lanes {
      wholes[k] = parcels_per_weight.times(row[k]).floor()
      rests[k] = wholes[k].mul_add(-divisor, row[k] * F64(supply))
    }

    if is_too_large or masks.bitmask_x16(k => is_exception(row[k], rests[k])) != 0 {
      give(i, @split_slowly(i, row, supply, edit remainders[i]))
      continue
    }

    var parcels = [u32(0); lanes], packed = [i32(0); lanes]
    for k in 0..lanes {
      parcels[k] = u32.wrap((wholes[k] + two_to_the_52).bits())
      packed[k] = stored(rests[k])
      given[k] += wholes[k]
    }

    remainders[i] = packed
    if masks.bitmask_x16(k => parcels[k] != 0) != 0 { give(i, parcels) }
  }

  @leftover -= whole_number(given.sum())
}

// Splits the shares of one tile in integers, which can handle any supply and any remainder.
fn Division.split_slowly(
  edit self,
  i: Size,
  weights: Row,
  supply: Parcels,
  edit remainders: Remainders,
) -> Counts {
  divisor = whole_number(@divisor)
  var parcels = [u32(0); lanes]
  for k, weight in weights {
    due = supply * whole_number(weight)
    parcels[k] = u32(due / divisor)
    remainder = F64(due % divisor)
    remainders[k] = stored(remainder)
    if is_exception(weight, remainder) {
      @exceptions.push(Exception { bidder: i * lanes + k, remainder })
      remainders[k] = stored(0.0)
    }
  }

  @leftover -= parcels.sum()
  parcels
}

fn whole_number(number: F64) -> Int { number.to_int(0) else panic("a weight is a whole number") }
