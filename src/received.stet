// Counts the parcels that each group has received, in 32-bit lanes and with no limit.
import masks
import cpu/simd512
import ./tile_masks { Mask, count_positions }
import ./vectors { Counts, lanes, zeros }

// A group has received its lane of `low_bits`, and 2³² more for each time that it's in `carries`.
pub data Received { low_bits: List<Counts>, carries: List<Size> = [] }

pub spec fn Received.groups(self) -> Int { @low_bits.size * lanes }

pub spec fn Received.low(self, group: Int) -> Int {
  if 0 <= group < @groups() { @low_bits[group / lanes][group % lanes] } else { 0 }
}

pub spec fn Received.by(self, group: Int) -> Int {
  @low(group) + @carries.count(each => each == group) * (1 << 32)
}

// The same, with only the first `carries`.
pub spec fn Received.up_to(self, carries: Int, group: Int) -> Int {
  require 0 <= carries <= @carries.size

  @low(group) + @carries[..carries].count(each => each == group) * (1 << 32)
}

pub spec fn Received.total(self) -> Int { range_list(0, @groups()).sum(group => @by(group)) }

pub fn Received.new(tiles: Size) -> Received {
  claim result.low_bits.size == tiles and every group: Int { result.by(group) == 0 }

  Received { low_bits: zeros(tiles, [u32(0); lanes]) }
}

// Whether nobody has lost a parcel since `before`, and only these winners have gained any.
pub spec fn Received.only_won(self, before: Received, tiles: [u32], winners: [Mask]) -> Bool {
  @groups() == before.groups() and every group in 0..@groups() {
    @by(group) == before.by(group)
      or @by(group) > before.by(group) and any i in 0..min(tiles.size, winners.size) {
        tiles[i] == group / lanes and has_bit(winners[i], group % lanes)
      }
  }
}

pub simd fn Received.add_winners(edit self, tiles: [u32], winners: [Mask]) {
  require tiles.size == winners.size
  claim @total() == (old self).total() + count_positions(winners)
  claim @only_won(old self, tiles, winners)

  simd512.enable()
  for i, tile in tiles {
    invariant @total() == (old self).total() + count_positions(winners[..i])
    invariant @only_won(old self, tiles, winners)

    winners.prefetch(i + 1024)
    @add(tile, one_each(winners[i]))
  }
}

pub inline fn one_each(won: Mask) -> Counts {
  claim every k in 0..lanes { result[k] == Int(has_bit(won, k)) }
  claim result.sum() == won.count_ones()

  var parcels = [u32(0); lanes]
  for k in 0..lanes {
    parcels[k] = if (won >> k) & 1 != 0 { 1 } else { 0 }
  }

  parcels
}

spec fn in_lane(group: Int, tile: Int, parcels: Counts) -> Int {
  if tile * lanes <= group < tile * lanes + lanes { parcels[group - tile * lanes] } else { 0 }
}

pub inline fn Received.add(edit self, tile: Size, parcels: Counts) {
  claim @groups() == (old self).groups()
  claim every group in 0..@groups() {
    @by(group) == (old self).by(group) + in_lane(group, tile, parcels)
  }

  claim @total() == (old self).total() + parcels.sum()

  @low_bits.prefetch(tile + 8)
  var sums = @low_bits[tile]
  for k in 0..lanes { sums[k] = sums[k] +% parcels[k] }
  @low_bits[tile] = sums
  wrapped = masks.bitmask_x16(k => sums[k] < parcels[k])
  if wrapped != 0 { add_carries(edit @carries, tile, wrapped) }

  proof adds_to_total(self, old self, tile, parcels)
}

proof fn adds_to_total(after: Received, before: Received, tile: Int, parcels: Counts) {
  require after.groups() == before.groups(), 0 <= tile < after.low_bits.size
  require every group in 0..after.groups() {
    after.by(group) == before.by(group) + in_lane(group, tile, parcels)
  }

  claim after.total() == before.total() + parcels.sum()

  (first, end) = (tile * lanes, tile * lanes + lanes)
  prove range_list(first, end).sum(group => in_lane(group, tile, parcels)) == parcels.sum()
  prove range_list(end, after.groups()).sum(group => in_lane(group, tile, parcels)) == 0
  prove range_list(0, after.groups()).sum(group => in_lane(group, tile, parcels)) == parcels.sum()
}

fn add_carries(edit carries: List<Size>, tile: Size, wrapped: Mask) {
  claim every group: Int {
    carries.count(each => each == group)
      == (old carries).count(each => each == group) + Int(has_bit(wrapped, group - tile * lanes))
  }

  for k in 0..lanes {
    invariant every group: Int {
      carries.count(each => each == group)
        == (old carries).count(each => each == group)
          + Int(group < tile * lanes + k and has_bit(wrapped, group - tile * lanes))
    }

    if (wrapped >> k) & 1 != 0 { carries.push(tile * lanes + k) }
  }
}

pub simd fn Received.merge(edit self, other: Received) {
  require other.low_bits.size == @low_bits.size
  claim @groups() == (old self).groups()
  claim every group in 0..@groups() { @by(group) == (old self).by(group) + other.by(group) }

  @carries.extend(other.carries)
  for tile, parcels in other.low_bits { @add(tile, parcels) }
}
