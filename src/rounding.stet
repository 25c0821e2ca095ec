// Gives a pantry's leftover parcels, one each, to the bidders who have lost most to rounding so
// far. Otherwise a small group whose share is a tenth of a parcel at fifty pantries would get none.
//
// This is the one step that can't be spread over the cores, so it touches as little memory as it
// can. It finds the cutoff among 16-bit *keys*, and compares exact amounts only close to it.
import masks
import sorted
import cpu/simd512
import ./box_tree { Row, lanes }
import ./received { zeros }
import ./shares { Division, Ratio, Shares, bias }
import ./tile_masks { Mask, add_position, count_positions, has_position, is_subset }

const keys_per_parcel = 16_384

// The key of a group that isn't bidding. Every bidder's is higher.
const lowest_key = -32_768
const highest_key = 32_767

// Who gets one pantry's leftover parcels.
pub type Award {
  pub readonly bids: List<Mask>,
  pub readonly leftover: Size,
  pub readonly winners: List<Mask>,
}
  // There's a winner for each parcel, and only a bidder can win.
  claim count_positions(@winners) == @leftover
  claim @winners.size == @bids.size and is_subset(@winners, @bids)

// A bidder, by its position among the lanes of the pantry's tiles.
data Waiting { bidder: Size, owed: F64 }

pub type Ledger {
  owed: List<Row>,       // what each group has lost to rounding
  unposted: List<Mask>,  // each tile's last winners, whose parcels are yet to come off `owed`
  cutoffs: List<i16>,    // the last cutoff near each tile, which is a good guess at the next
  keys: List<i16> = [],
  close_calls: List<CloseCall> = [],
  queue: List<Waiting> = [],
}

const tiles_per_cutoff = 256

pub fn Ledger.new(tiles: Size) -> Ledger {
  Ledger {
    owed: zeros(tiles, [0.0; lanes]),
    unposted: List.filled(tiles, 0),
    cutoffs: List.filled(tiles.ceil_div(tiles_per_cutoff), 0),
  }
}

// Awards the leftover parcels of one of `shares.divisions`.
pub fn Ledger.round(edit self, shares: Shares, division: Division) -> Award {
  claim result.bids == division.bids and result.leftover == division.leftover

  // Keys are read two tiles at a time, so there may be a spare tile at the end.
  var winners = List<Mask>.filled(division.bids.size.round_up(2), 0)
  if division.leftover > 0 {
    tiles = shares.tiles[division.start..division.end]
    @add(shares, division)
    @choose(division, tiles, edit winners)
    for i, tile in tiles { @unposted[tile] = winners[i] }
  }

  prove if winners.size > division.bids.size { winners[division.bids.size] == 0 }

  winners.truncate(division.bids.size)
  Award { bids: division.bids, leftover: division.leftover, winners }
}

// Whether only bidders have keys, in these tiles and in a spare one after them.
spec fn are_keys_of(keys: [i16], bids: [Mask]) -> Bool {
  keys.size >= (bids.size + 1) * lanes and every position in 0..(bids.size + 1) * lanes {
    keys[position] == lowest_key or has_position(bids, position)
  }
}

// Adds a pantry's remainders to what's owed, and sets `keys`.
fn Ledger.add(edit self, shares: Shares, division: Division) {
  claim are_keys_of(@keys, division.bids)

  tiles = shares.tiles[division.start..division.end]
  @keys.grow_to((division.bids.size + 1) * lanes, 0)
  add_remainders(shares, division, @unposted, edit @owed, edit @keys)
  for k in 0..lanes { @keys[division.bids.size * lanes + k] = lowest_key }
  for exception in division.exceptions {
    if @keys[exception.bidder] == lowest_key { panic("only a bidder has a remainder") }
    edit owed = @owed[tiles[exception.bidder / lanes]][exception.bidder % lanes]
    owed += exception.remainder / division.divisor
    @keys[exception.bidder] = i16(key_of(owed))
  }
}

fn Ledger.choose(edit self, division: Division, tiles: [u32], edit winners: [Mask]) {
  proved require are_keys_of(@keys, division.bids)
    and winners.size == division.bids.size.round_up(2)
  claim count_positions(winners) == division.leftover and is_subset(winners, division.bids)

  keys = @keys[..winners.size * lanes]
  edit guess = @cutoffs[tiles[tiles.size / 2] / tiles_per_cutoff]
  band = find_band(keys, division.bidders, division.leftover, guess)
  guess = i16(band.low)
  (low, high) = (i16(band.low), i16(band.high))
  @close_calls.grow_to(winners.size / 2, CloseCall { pair: 0, bidders: 0 })
  (marked, calls) = mark_winners(keys, low, high, edit winners, edit @close_calls)
  parcels = Size(division.leftover - marked)
  if parcels == 0 { return }

  // The last parcels go to those in the band who are owed most, unless there's a tie for the last.
  list_close_calls(@close_calls[..calls], tiles, @owed, edit @queue)
  serve(edit @queue, parcels, edit winners)
  if @queue[..parcels].all(winner => winner.owed > @queue[parcels].owed) { return }
  settle_tie(division, keys, tiles, @owed, edit winners)
}

// A larger amount never has a smaller key. From 512 to 1,024, an F32's last bit is worth one key.
inline fn key_of(owed: F64) -> i32 {
  bits = i32.wrap((F32(owed) + 768.0).bits())
  bits.clamp(0x4440_0000 + lowest_key + 1, 0x4440_0000 + highest_key) - 0x4440_0000
}

simd fn add_remainders(
  shares: Shares,
  division: Division,
  unposted: [Mask],
  edit owed: [Row],
  edit keys: [i16],
) {
  require unposted.size == owed.size
  claim every position in 0..division.bids.size * lanes {
    position < keys.size and (keys[position] == lowest_key or has_position(division.bids, position))
  }

  simd512.enable()
  (tiles, remainders) = (shares.tiles[division.start..], shares.remainders[division.start..])
  inverse = Ratio(1.0, division.divisor)
  for i, bids in division.bids {
    // So far, only a bidder has a key above the lowest.
    invariant every position in 0..i * lanes {
      position < keys.size
        and (keys[position] == lowest_key or has_position(division.bids, position))
    }

    // Another core wrote these, and may be far away.
    remainders.prefetch(i + 64)
    tiles.prefetch(i + 256)
    if tiles.get(i + 12) is some(later) and owed.get(later) is some(later_row) {
      later_row.prefetch(0)
      later_row.prefetch(8)
    }

    tile = tiles[i]
    (stored, winners) = (remainders[i], unposted[tile])
    var row = owed[tile], new_keys = [i16(0); lanes]
    for k in 0..lanes {
      invariant every j in 0..k { new_keys[j] == lowest_key or has_bit(bids, j) }

      before = if (winners >> k) & 1 != 0 { row[k] - 1.0 } else { row[k] }
      row[k] = before + inverse.times(F64(stored[k]) + bias)
      new_keys[k] = i16(if (bids >> k) & 1 != 0 { key_of(row[k]) } else { lowest_key })
    }

    owed[tile] = row
    edit place = keys.chunk(i, lanes)
    for k in 0..lanes { place[k] = new_keys[k] }
  }
}

// Two keys with the cutoff between them, and how many bidders are above each.
data Band { low: Int, high: Int, above_low: Size, above_high: Size }

// Narrows the band by the secant method, until another count would cost more than it saves.
fn find_band(keys: [i16], bidders: Size, leftover: Size, guess: Int) -> Band {
  var band = Band { low: lowest_key, high: highest_key, above_low: bidders, above_high: 0 }
  few = 8 + keys.size / 1024
  var aim = F64(guess), bidders_per_key = F64(bidders) / F64(keys_per_parcel)
  var last_key = 0, last_count = 0, tries = 0
  while band.above_low - band.above_high > few and band.high - band.low > 1 {
    // Halving the band now and then limits the tries, however the keys are spread.
    if tries >= 8 and tries % 2 == 0 or not (F64(band.low) <= aim <= F64(band.high)) {
      aim = F64(band.low + band.high) / 2.0
    }

    key = aim.round().to_int_clamped(band.low + 1, band.high - 1)
    count = count_above(keys, i16(key))
    if count >= leftover { (band.low, band.above_low) = (key, count) }
    if count <= leftover { (band.high, band.above_high) = (key, count) }
    if tries > 0 {
      slope = F64(last_count - count) / F64(key - last_key)
      bidders_per_key = if slope > 0.0 { slope } else { bidders_per_key / 4.0 }
    }

    // It aims a little past the cutoff, toward the end of the band that's farther from it.
    past = if band.above_low - leftover > leftover - band.above_high { few / 3 } else { -few / 3 }
    aim = F64(key) + F64(count - leftover - past) / bidders_per_key
    (last_key, last_count, tries) = (key, count, tries + 1)
  }

  band
}

simd fn count_above(keys: [i16], cutoff: i16) -> Size {
  simd512.enable()
  var count = 0, at: Size = 0
  while at + 64 <= keys.size {
    count += masks.bitmask_x64(k => keys[at + k] > cutoff).count_ones()
    at += 64
  }

  if at + 32 <= keys.size {
    count += masks.bitmask_x32(k => keys[at + k] > cutoff).count_ones()
  }

  count
}

// The bidders in a pair of tiles whose keys are inside the band.
data CloseCall { pair: u32, bidders: u32 }

// Whether the calls are in order, and have only bidders whose keys aren't above `high`.
spec fn are_close_calls(calls: [CloseCall], keys: [i16], high: i16) -> Bool {
  (every i in 1..calls.size { calls[i - 1].pair < calls[i].pair }) and every call in calls {
    every k in 0..32 {
      if has_bit(call.bidders, k) {
        call.pair * 32 + k < keys.size and lowest_key < keys[call.pair * 32 + k] <= high
      }
    }
  }
}

// Marks the bidders above the band and lists the close calls. Returns how many there are of each.
simd fn mark_winners(
  keys: [i16],
  low: i16,
  high: i16,
  edit winners: [Mask],
  edit close_calls: [CloseCall],
) -> (Size, Size) {
  require keys.size == winners.size * lanes, winners.size % 2 == 0
  claim every position, key in keys { has_position(winners, position) == (key > high) }
  claim result.0 == count_positions(winners)
  claim result.1 <= close_calls.size and are_close_calls(close_calls[..result.1], keys, high)

  simd512.enable()
  var marked = 0, count = 0
  for pair in 0..winners.size / 2 {
    invariant every position in 0..pair * 32 {
      has_position(winners, position) == (keys[position] > high)
    }

    invariant marked == count_positions(winners[..2 * pair])
    invariant count == 0 or close_calls[count - 1].pair < pair

    sure = masks.bitmask_x32(k => keys[pair * 32 + k] > high)
    bidders = but_not(masks.bitmask_x32(k => keys[pair * 32 + k] > low), sure)
    (first, second) = halves(sure)
    (winners[2 * pair], winners[2 * pair + 1]) = (first, second)
    marked += sure.count_ones()
    close_calls[count] = CloseCall { pair: u32(pair), bidders }
    count += Int(bidders != 0)
  }

  (marked, count)
}

inline fn but_not(mask: u32, other: u32) -> u32 {
  claim every k in 0..32 {
    has_bit(result, k) == (has_bit(mask, k) and not has_bit(other, k))
  }

  mask & ~other
}

inline fn halves(mask: u32) -> (Mask, Mask) {
  claim every k in 0..lanes {
    has_bit(result.0, k) == has_bit(mask, k) and has_bit(result.1, k) == has_bit(mask, k + lanes)
  }

  claim result.0.count_ones() + result.1.count_ones() == mask.count_ones()

  (u16(mask & 0xffff), u16(mask >> 16))
}

spec fn is_in_order(queue: [Waiting]) -> Bool {
  every j in 0..queue.size {
    every i in 0..j { queue[i].bidder < queue[j].bidder }
  }
}

fn list_close_calls(calls: [CloseCall], tiles: [u32], owed: [Row], edit queue: List<Waiting>) {
  proved require every i in 1..calls.size { calls[i - 1].pair < calls[i].pair }
  claim is_in_order(queue)
  claim every entry in queue {
    any call in calls { has_bit(call.bidders, entry.bidder - call.pair * 32) }
  }

  queue.clear()
  for done, call in calls {
    // The queue stays in order because all of its bidders come before those of this call.
    invariant every entry in queue { done > 0 and entry.bidder < calls[done - 1].pair * 32 + 32 }
    invariant every entry in queue {
      any other in calls { has_bit(other.bidders, entry.bidder - other.pair * 32) }
    }

    var bidders = u64(call.bidders)
    spec var from = 0
    while bidders != 0 {
      invariant 0 <= from <= 32 and is_in_order(queue)
      invariant every k in 0..64 {
        if has_bit(bidders, k) { k >= from and has_bit(call.bidders, k) }
      }

      invariant every entry in queue { entry.bidder < call.pair * 32 + from }

      k = masks.first_set_bit(bidders)
      queue.push(waiting(Int(call.pair) * 32 + k, tiles, owed))
      bidders = masks.clear_first_set_bit(bidders)
      spec from = k + 1
    }
  }
}

// A tie goes whichever way `select_nth` takes it, given all of the bidders in order.
fn settle_tie(division: Division, keys: [i16], tiles: [u32], owed: [Row], edit winners: [Mask]) {
  claim count_positions(winners) == division.leftover
  claim every position in 0..winners.size * lanes {
    if has_position(winners, position) { position < keys.size and keys[position] != lowest_key }
  }

  var queue = List<Waiting>()
  queue.reserve_exact(division.bidders)
  for bidder, key in keys {
    if key != lowest_key { queue.push(waiting(bidder, tiles, owed)) }
  }

  winners.fill(0)
  serve(edit queue, division.leftover, edit winners)
}

inline fn waiting(bidder: Size, tiles: [u32], owed: [Row]) -> Waiting {
  Waiting { bidder, owed: owed[tiles[bidder / lanes]][bidder % lanes] }
}

// Gives a parcel each to those in the queue who are owed most.
fn serve(edit queue: [Waiting], parcels: Size, edit winners: [Mask]) {
  proved require is_in_order(queue)
  proved require every entry in queue { not has_position(winners, entry.bidder) }
  claim count_positions(winners) == count_positions(old winners) + parcels
  claim every position in 0..winners.size * lanes {
    if has_position(winners, position) {
      has_position(old winners, position) or any entry in old queue { entry.bidder == position }
    }
  }

  sorted.select_nth(edit queue, parcels, (a, b) => a.owed > b.owed)

  for served in 0..parcels {
    // Nobody is in the queue twice, so each parcel sets a new bit.
    invariant count_positions(winners) == count_positions(old winners) + served
    invariant every i in served..queue.size { not has_position(winners, queue[i].bidder) }

    add_position(edit winners, queue[served].bidder)
  }
}
