// Splits a pantry's leftover parcels between its walkers and its drivers.
//
// Each side gets the whole parcels that it's due, and the odd one goes to the side that has lost
// more in such splits so far. That's kept for each group, so that one town never pays for another's
// rounding. It's kept apart from what a group has lost to others on its own side, which over
// thousands of groups would drown it out.
import masks
import cpu/simd512
import ./shares { Side, billion }
import ./vectors { lanes, zeros }

// What each group has lost to the other side, in billionths of a parcel.
pub type Balance { lost: List<[Int; lanes]> }

pub fn Balance.new(tiles: Size) -> Balance { Balance { lost: zeros(tiles, [0; lanes]) } }

// How many of the leftover parcels go to the walkers. They win a tie for the odd one.
pub fn Balance.walkers_part(self, walkers: Side, drivers: Side) -> Size {
  claim -billion < result * billion - walkers.due < billion

  (whole, fraction) = (walkers.due / billion, walkers.due % billion)
  if fraction == 0 { return whole }
  whole + Int(@lost_by(walkers) + fraction >= @lost_by(drivers) + billion - fraction)
}

simd fn Balance.lost_by(self, side: Side) -> Int {
  simd512.enable()
  var sums = [0; lanes]
  for i, tile in side.tiles {
    (row, bids) = (@lost[tile], side.bids[i])
    for k in 0..lanes {
      sums[k] += if (bids >> k) & 1 != 0 { row[k] } else { 0 }
    }
  }

  sums.sum()
}

// Records that a side got this many leftover parcels. Its bidders bear the loss or gain equally.
pub simd fn Balance.post(edit self, side: Side, parcels: Size) {
  simd512.enable()
  loss = side.due - parcels * billion
  if loss == 0 { return }
  each_loses = loss / side.bidders
  for i, tile in side.tiles {
    bids = side.bids[i]
    var row = @lost[tile]
    for k in 0..lanes {
      row[k] += if (bids >> k) & 1 != 0 { each_loses } else { 0 }
    }

    @lost[tile] = row
  }

  first = side.bids.find_where(bids => bids != 0) else panic("only a bidder is due anything")
  @lost[side.tiles[first]][masks.first_set_bit(u64(side.bids[first]))] += loss % side.bidders
}
