// Counts the parcels that each group has received, in 32-bit lanes and with no limit.
import masks
import cpu/simd512
import ./box_tree { for_each_lane, lanes }
import ./demand { Counts }
import ./tile_masks { Mask }

// A group has received its lane of `low_bits`, and 2³² more for each time that it's in `carries`.
pub data Received { low_bits: List<Counts>, carries: List<Size> = [] }

pub simd fn Received.add_winners(edit self, tiles: [u32], winners: [Mask]) {
  simd512.enable()
  for i, tile in tiles {
    winners.prefetch(i + 1024)
    tiles.prefetch(i + 1024)
    won = winners[i]
    var parcels = [u32(0); lanes]
    for k in 0..lanes {
      parcels[k] = if (won >> k) & 1 != 0 { 1 } else { 0 }
    }

    @add(tile, parcels)
  }
}

pub inline fn Received.add(edit self, tile: Int, parcels: Counts) {
  @low_bits.prefetch(tile + 8)
  var sums = @low_bits[tile]
  for k in 0..lanes { sums[k] = sums[k] +% parcels[k] }
  @low_bits[tile] = sums
  wrapped = masks.bitmask_x16(k => sums[k] < parcels[k])
  if wrapped != 0 { add_carries(edit @carries, tile, wrapped) }
}

fn add_carries(edit carries: List<Size>, tile: Int, wrapped: u16) {
  for_each_lane(wrapped, k => carries.push(tile * lanes + k))
}

pub simd fn total_of(take parts: List<Received>) -> Received {
  var total = parts.remove(0)
  for part in parts {
    total.carries.extend(part.carries)
    for tile, parcels in part.low_bits { total.add(tile, parcels) }
  }

  total
}
