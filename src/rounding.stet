// Gives out a pantry's leftover parcels. They're split between its walkers and its drivers, and on
// each side they go, one each, to the bidders who have lost most to rounding so far. Otherwise a
// small group whose share is a tenth of a parcel at fifty pantries would get none.
//
// This is the one step that can't be spread over the cores, so it touches as little memory as it
// can. It finds the cutoff among 16-bit *keys*, and compares exact amounts only close to it.
import masks
import sorted
import cpu/simd512
import ./balance { Balance }
import ./shares { Division, Ratio, Shares, Side, bias, billion }
import ./tile_masks { Mask, add_position, count_positions, has_position, is_subset, size_of }
import ./vectors { Row, lanes, zeros }

pub const keys_per_parcel = 16_384

// The key of a group that isn't bidding. Every bidder's is higher.
pub const lowest_key = -32_768
const highest_key = 32_767

// Who gets one pantry's leftover parcels.
pub type Award {
  pub readonly bids: List<Mask>,
  pub readonly leftover: Size,
  pub readonly winners: List<Mask>,
}
  // There's a winner for each parcel, and only a bidder can win.
  claim count_positions(@winners) == @leftover
  claim @winners.size == @bids.size and is_subset(@winners, @bids)

// A bidder, by its position among the lanes of its side's tiles.
data Waiting { bidder: Size, owed: F64 }

// `owed` is what each group has lost to rounding.
pub type Ledger { pub readonly owed: List<Row>, balance: Balance }

pub fn Ledger.new(tiles: Size) -> Ledger {
  Ledger { owed: zeros(tiles, [0.0; lanes]), balance: Balance(tiles) }
}

// Who would get the leftover parcels of a division, if it were rounded next.
pub fn Ledger.award(self, shares: Shares, division: Division) -> Award {
  claim result.bids == division.bids and result.leftover == division.leftover

  // Rule 3. The walkers win what they're due, to less than a parcel, and so the drivers do too.
  claim division.walking_tiles <= result.winners.size
    and (
      count_positions(result.winners[..division.walking_tiles]) * billion - division.walkers_due
    ).abs() < billion

  (walkers, drivers) = shares.sides(division)
  walked = @balance.walkers_part(walkers, drivers)
  winners = @choose(walkers, walked) + @choose(drivers, division.leftover - walked)
  Award { bids: division.bids, leftover: division.leftover, winners }
}

// Awards those parcels, and records what everyone lost or gained by it.
pub fn Ledger.round(edit self, shares: Shares, division: Division) -> Award {
  claim result.bids == division.bids and result.leftover == division.leftover

  award = @award(shares, division)
  if division.leftover > 0 {
    (walkers, drivers) = shares.sides(division)
    @post(walkers, award.winners[..division.walking_tiles])
    @post(drivers, award.winners[division.walking_tiles..])
  }

  award
}

simd fn Ledger.post(edit self, side: Side, winners: [Mask]) {
  simd512.enable()
  for one in side.exceptions {
    @owed[side.tiles[one.bidder / lanes]][one.bidder % lanes] += side.fraction(one.bidder)
  }

  inverse = Ratio(1.0, side.divisor)
  for i, tile in side.tiles {
    (stored, won) = (side.remainders[i], winners[i])
    var row = @owed[tile]
    for k in 0..lanes {
      owed = row[k] + inverse.times(F64(stored[k]) + bias)
      row[k] = if (won >> k) & 1 != 0 { owed - 1.0 } else { owed }
    }

    @owed[tile] = row
  }

  @balance.post(side, size_of(winners))
}

// The `parcels` bidders of one side who are owed most, counting their remainders at this pantry.
fn Ledger.choose(self, side: Side, parcels: Size) -> List<Mask> {
  require parcels <= side.bidders
  claim result.size == side.bids.size
  claim count_positions(result) == parcels and is_subset(result, side.bids)

  if parcels == side.bidders { return side.bids }

  // Keys are read two tiles at a time, so there may be a spare tile at the end.
  var winners = List<Mask>.filled(side.bids.size.round_up(2), 0)
  if parcels > 0 { mark_most_owed(side, @owed, parcels, edit winners) }
  prove if winners.size > side.bids.size { winners[side.bids.size] == 0 }

  winners.truncate(side.bids.size)
  winners
}

fn mark_most_owed(side: Side, owed: [Row], parcels: Size, edit winners: [Mask]) {
  proved require winners.size == side.bids.size.round_up(2)
  claim count_positions(winners) == parcels and is_subset(winners, side.bids)

  keys = keys_of(side, owed)

  // With a narrower band, another count would cost more than it saves.
  band = find_band(keys, side.bidders, parcels, 8 + keys.size / 1024)
  var close_calls = List.filled(winners.size / 2, CloseCall { pair: 0, bidders: 0 })
  (marked, calls) =
    mark_winners(keys, i16(band.low), i16(band.high), edit winners, edit close_calls)
  rest = Size(parcels - marked)
  if rest == 0 { return }

  // The last parcels go to those in the band who are owed most, unless there's a tie for the last.
  var queue = list_close_calls(close_calls[..calls], side, owed)
  serve(edit queue, rest, edit winners)
  if queue[..rest].all(winner => winner.owed > queue[rest].owed) { return }
  settle_tie(side, keys, owed, parcels, edit winners)
}

// A larger amount never has a smaller key. From 512 to 1,024, an F32's last bit is worth one key.
pub inline fn key_of(owed: F64) -> i32 {
  bits = i32.wrap((F32(owed) + 768.0).bits())
  bits.clamp(0x4440_0000 + lowest_key + 1, 0x4440_0000 + highest_key) - 0x4440_0000
}

// Whether only bidders have keys above the lowest.
spec fn are_keys_of(keys: [i16], bids: [Mask]) -> Bool {
  every position, key in keys { key == lowest_key or has_position(bids, position) }
}

// The keys of a side's tiles, and of a spare one if that makes their number even.
simd fn keys_of(side: Side, owed: [Row]) -> List<i16> {
  claim result.size == side.bids.size.round_up(2) * lanes and are_keys_of(result, side.bids)

  simd512.enable()
  var keys = List.filled(side.bids.size.round_up(2) * lanes, i16(lowest_key))
  (tiles, remainders) = (side.tiles, side.remainders)
  inverse = Ratio(1.0, side.divisor)
  for i, bids in side.bids {
    invariant are_keys_of(keys, side.bids)

    // Another core wrote these, and may be far away.
    remainders.prefetch(i + 64)
    tiles.prefetch(i + 256)
    if tiles.get(i + 12) is some(later) and owed.get(later) is some(later_row) {
      later_row.prefetch(0)
      later_row.prefetch(8)
    }

    (stored, row) = (remainders[i], owed[tiles[i]])
    var new_keys = [i16(0); lanes]
    for k in 0..lanes {
      key = key_of(row[k] + inverse.times(F64(stored[k]) + bias))
      new_keys[k] = i16(if (bids >> k) & 1 != 0 { key } else { lowest_key })
    }

    edit place = keys.chunk(i, lanes)
    for k in 0..lanes { place[k] = new_keys[k] }
  }

  for one in side.exceptions {
    if keys[one.bidder] == lowest_key { panic("only a bidder has a remainder") }
    keys[one.bidder] = i16(key_of(waiting(one.bidder, side, owed).owed))
  }

  keys
}

// Two keys with the cutoff between them, and how many bidders are above each.
data Band { low: Int, high: Int, above_low: Size, above_high: Size }

// Narrows the band by the secant method, until it has at most `few` bidders, or only one key.
fn find_band(keys: [i16], bidders: Size, leftover: Size, few: Size) -> Band {
  var band = Band { low: lowest_key, high: highest_key, above_low: bidders, above_high: 0 }
  var aim = F64(keys_per_parcel / 2), bidders_per_key = F64(bidders) / F64(keys_per_parcel)
  var last_key = 0, last_count = 0, tries = 0
  while band.above_low - band.above_high > few and band.high - band.low > 1 {
    // Halving the band now and then limits the tries, however the keys are spread.
    if tries >= 8 and tries % 2 == 0 or not (F64(band.low) <= aim <= F64(band.high)) {
      aim = F64(band.low + band.high) / 2.0
    }

    key = aim.round().to_int_clamped(band.low + 1, band.high - 1)
    count = count_above(keys, i16(key))
    if count >= leftover { (band.low, band.above_low) = (key, count) }
    if count <= leftover { (band.high, band.above_high) = (key, count) }
    if tries > 0 {
      slope = F64(last_count - count) / F64(key - last_key)
      bidders_per_key = if slope > 0.0 { slope } else { bidders_per_key / 4.0 }
    }

    // It aims a little past the cutoff, toward the end of the band that's farther from it.
    past = if band.above_low - leftover > leftover - band.above_high { few / 3 } else { -few / 3 }
    aim = F64(key) + F64(count - leftover - past) / bidders_per_key
    (last_key, last_count, tries) = (key, count, tries + 1)
  }

  band
}

// A key that has as many of these above it as can be, up to `most`.
pub fn cutoff_for(keys: [i16], most: Size) -> i16 { i16(find_band(keys, keys.size, most, 0).high) }

pub simd fn count_above(keys: [i16], cutoff: i16) -> Size {
  simd512.enable()
  var count = 0, at: Size = 0
  while at + 64 <= keys.size {
    count += masks.bitmask_x64(k => keys[at + k] > cutoff).count_ones()
    at += 64
  }

  if at + 32 <= keys.size {
    count += masks.bitmask_x32(k => keys[at + k] > cutoff).count_ones()
  }

  count
}

// The bidders in a pair of tiles whose keys are inside the band.
data CloseCall { pair: u32, bidders: u32 }

// Whether the calls are in order, and have only bidders whose keys aren't above `high`.
spec fn are_close_calls(calls: [CloseCall], keys: [i16], high: i16) -> Bool {
  (every i in 1..calls.size { calls[i - 1].pair < calls[i].pair }) and every call in calls {
    every k in 0..32 {
      if has_bit(call.bidders, k) {
        call.pair * 32 + k < keys.size and lowest_key < keys[call.pair * 32 + k] <= high
      }
    }
  }
}

// Marks the bidders above the band and lists the close calls. Returns how many there are of each.
simd fn mark_winners(
  keys: [i16],
  low: i16,
  high: i16,
  edit winners: [Mask],
  edit close_calls: [CloseCall],
) -> (Size, Size) {
  require keys.size == winners.size * lanes, winners.size % 2 == 0
  claim every position, key in keys { has_position(winners, position) == (key > high) }
  claim result.0 == count_positions(winners)
  claim result.1 <= close_calls.size and are_close_calls(close_calls[..result.1], keys, high)

  simd512.enable()
  var marked = 0, count = 0
  for pair in 0..winners.size / 2 {
    invariant every position in 0..pair * 32 {
      has_position(winners, position) == (keys[position] > high)
    }

    invariant marked == count_positions(winners[..2 * pair])
    invariant count == 0 or close_calls[count - 1].pair < pair

    sure = masks.bitmask_x32(k => keys[pair * 32 + k] > high)
    bidders = but_not(masks.bitmask_x32(k => keys[pair * 32 + k] > low), sure)
    (first, second) = halves(sure)
    (winners[2 * pair], winners[2 * pair + 1]) = (first, second)
    marked += sure.count_ones()
    close_calls[count] = CloseCall { pair: u32(pair), bidders }
    count += Int(bidders != 0)
  }

  (marked, count)
}

inline fn but_not(mask: u32, other: u32) -> u32 {
  claim every k in 0..32 {
    has_bit(result, k) == (has_bit(mask, k) and not has_bit(other, k))
  }

  mask & ~other
}

inline fn halves(mask: u32) -> (Mask, Mask) {
  claim every k in 0..lanes {
    has_bit(result.0, k) == has_bit(mask, k) and has_bit(result.1, k) == has_bit(mask, k + lanes)
  }

  claim result.0.count_ones() + result.1.count_ones() == mask.count_ones()

  (u16(mask & 0xffff), u16(mask >> 16))
}

spec fn is_in_order(queue: [Waiting]) -> Bool {
  every j in 0..queue.size {
    every i in 0..j { queue[i].bidder < queue[j].bidder }
  }
}

fn list_close_calls(calls: [CloseCall], side: Side, owed: [Row]) -> List<Waiting> {
  proved require every i in 1..calls.size { calls[i - 1].pair < calls[i].pair }
  claim is_in_order(result)
  claim every entry in result {
    any call in calls { has_bit(call.bidders, entry.bidder - call.pair * 32) }
  }

  var queue = List<Waiting>()
  for done, call in calls {
    // The queue stays in order because all of its bidders come before those of this call.
    invariant every entry in queue { done > 0 and entry.bidder < calls[done - 1].pair * 32 + 32 }
    invariant every entry in queue {
      any other in calls { has_bit(other.bidders, entry.bidder - other.pair * 32) }
    }

    var bidders = u64(call.bidders)
    spec var from = 0
    while bidders != 0 {
      invariant 0 <= from <= 32 and is_in_order(queue)
      invariant every k in 0..64 {
        if has_bit(bidders, k) { k >= from and has_bit(call.bidders, k) }
      }

      invariant every entry in queue { entry.bidder < call.pair * 32 + from }

      k = masks.first_set_bit(bidders)
      queue.push(waiting(Int(call.pair) * 32 + k, side, owed))
      bidders = masks.clear_first_set_bit(bidders)
      spec from = k + 1
    }
  }

  queue
}

// A tie goes whichever way `select_nth` takes it, given all of the bidders in order.
fn settle_tie(side: Side, keys: [i16], owed: [Row], parcels: Size, edit winners: [Mask]) {
  claim count_positions(winners) == parcels
  claim every position in 0..winners.size * lanes {
    if has_position(winners, position) { position < keys.size and keys[position] != lowest_key }
  }

  var queue = List<Waiting>()
  queue.reserve_exact(side.bidders)
  for bidder, key in keys {
    if key != lowest_key { queue.push(waiting(bidder, side, owed)) }
  }

  winners.fill(0)
  serve(edit queue, parcels, edit winners)
}

inline fn waiting(bidder: Size, side: Side, owed: [Row]) -> Waiting {
  Waiting { bidder, owed: owed[side.tiles[bidder / lanes]][bidder % lanes] + side.fraction(bidder) }
}

// Gives a parcel each to those in the queue who are owed most.
fn serve(edit queue: [Waiting], parcels: Size, edit winners: [Mask]) {
  proved require is_in_order(queue)
  proved require every entry in queue { not has_position(winners, entry.bidder) }
  claim count_positions(winners) == count_positions(old winners) + parcels
  claim every position in 0..winners.size * lanes {
    if has_position(winners, position) {
      has_position(old winners, position) or any entry in old queue { entry.bidder == position }
    }
  }

  sorted.select_nth(edit queue, parcels, (a, b) => a.owed > b.owed)

  for served in 0..parcels {
    // Nobody is in the queue twice, so each parcel sets a new bit.
    invariant count_positions(winners) == count_positions(old winners) + served
    invariant every i in served..queue.size { not has_position(winners, queue[i].bidder) }

    add_position(edit winners, queue[served].bidder)
  }
}
