// Gives a pantry's leftover parcels, one each, to the bidders who have lost most to rounding so
// far. Otherwise a small group whose share is a tenth of a parcel at fifty pantries would get none.
//
// This is the one step that can't be spread over the cores, so it touches as little memory as it
// can. It finds the cutoff among 16-bit *keys*, and compares exact amounts only close to it.
import masks
import sorted
import cpu/simd512
import ./box_tree { Row, lanes }
import ./shares { Division, Ratio, Shares, bias }

const keys_per_parcel = 16_384

// The key of a group that isn't bidding. Every bidder's is higher.
const lowest_key = -32_768
const highest_key = 32_767

// A bit for each lane of a tile.
pub type Winners = u16

// A bidder, by its position among the lanes of the pantry's tiles.
data Waiting { bidder: Size, owed: F64 }

pub type Ledger {
  owed: List<Row>,          // what each group has lost to rounding
  unposted: List<Winners>,  // each tile's last winners, whose parcels are yet to come off `owed`
  cutoffs: List<i16>,       // the last cutoff near each tile, which is a good guess at the next
  keys: List<i16> = [],
  close_calls: List<CloseCall> = [],
  queue: List<Waiting> = [],
}

const tiles_per_cutoff = 256

// The system lends untouched zeros as one shared page, and adding to those interrupts every core.
// Writing them first doesn't.
pub fn zeros<T: Plain>(count: Size, zero: T) -> List<T> {
  var list = List<T>()
  list.reserve_exact(count)
  for _ in 0..count { list.push(zero) }
  list
}

pub fn Ledger.new(tiles: Size) -> Ledger {
  Ledger {
    owed: zeros(tiles, [0.0; lanes]),
    unposted: List.filled(tiles, 0),
    cutoffs: List.filled(tiles.ceil_div(tiles_per_cutoff), 0),
  }
}

// Sets `winners` to those who get a leftover parcel in each of `shares.tiles`.
pub fn Ledger.round(edit self, shares: Shares, edit winners: List<Winners>) {
  // Keys are read two tiles at a time, so there's a spare tile at the end. Clearing them all at
  // once is the quickest way to get their memory from the core that had it.
  winners.clear()
  winners.grow_to(shares.tiles.size + 1, 0)
  for division in shares.divisions {
    tiles = shares.tiles[division.start..division.end]
    if tiles.is_empty() { continue }
    @add(shares, division)
    edit won = winners[division.start..][..tiles.size.round_up(2)]
    @choose(division, tiles, edit won)
    for i, tile in tiles { @unposted[tile] = won[i] }
  }
}

// Adds a pantry's remainders to what's owed, and sets `keys`.
fn Ledger.add(edit self, shares: Shares, division: Division) {
  tiles = shares.tiles[division.start..division.end]
  @keys.grow_to((tiles.size + 1) * lanes, 0)
  @keys.chunk(tiles.size, lanes).fill(lowest_key)
  add_remainders(shares, division, @unposted, edit @owed, edit @keys)
  for exception in division.exceptions {
    edit owed = @owed[tiles[exception.bidder / lanes]][exception.bidder % lanes]
    owed += exception.remainder / division.divisor
    @keys[exception.bidder] = i16(key_of(owed))
  }
}

fn Ledger.choose(edit self, division: Division, tiles: [u32], edit winners: [Winners]) {
  keys = @keys[..winners.size * lanes]
  edit guess = @cutoffs[tiles[tiles.size / 2] / tiles_per_cutoff]
  band = find_band(keys, division.bidders, division.leftover, guess)
  guess = i16(band.low)
  @close_calls.grow_to(winners.size / 2, CloseCall { pair: 0, bidders: 0 })
  calls = mark_winners(keys, band, edit winners, edit @close_calls)
  if not @settle_close_calls(tiles, calls, division.leftover - band.above_high, edit winners) {
    @settle_tie(tiles, division, edit winners)
  }
}

// A larger amount never has a smaller key. From 512 to 1,024, an F32's last bit is worth one key.
inline fn key_of(owed: F64) -> i32 {
  bits = i32.wrap((F32(owed) + 768.0).bits())
  bits.clamp(0x4440_0000 + lowest_key + 1, 0x4440_0000 + highest_key) - 0x4440_0000
}

simd fn add_remainders(
  shares: Shares,
  division: Division,
  unposted: [Winners],
  edit owed: [Row],
  edit keys: [i16],
) {
  require unposted.size == owed.size

  simd512.enable()
  (tiles, remainders) = (shares.tiles[division.start..], shares.remainders[division.start..])
  inverse = Ratio(1.0, division.divisor)
  for i, tile in tiles[..division.end - division.start] {
    // Another core wrote these, and may be far away.
    remainders.prefetch(i + 64)
    tiles.prefetch(i + 256)
    if tiles.get(i + 12) is some(later) and owed.get(later) is some(later_row) {
      later_row.prefetch(0)
      later_row.prefetch(8)
    }

    (stored, winners) = (remainders[i], unposted[tile])
    var row = owed[tile], new_keys = [i16(0); lanes]
    for k in 0..lanes {
      before = if (winners >> k) & 1 != 0 { row[k] - 1.0 } else { row[k] }
      row[k] = before + inverse.times(F64(stored[k]) + bias)
      new_keys[k] = i16(if stored[k] != i32.min_value() { key_of(row[k]) } else { lowest_key })
    }

    owed[tile] = row
    edit place = keys.chunk(i, lanes)
    for k in 0..lanes { place[k] = new_keys[k] }
  }
}

// Two keys with the cutoff between them, and how many bidders are above each.
data Band { low: Int, high: Int, above_low: Size, above_high: Size }

// Narrows the band by the secant method, until another count would cost more than it saves.
fn find_band(keys: [i16], bidders: Size, leftover: Size, guess: Int) -> Band {
  var band = Band { low: lowest_key, high: highest_key, above_low: bidders, above_high: 0 }
  few = 8 + keys.size / 1024
  var aim = F64(guess), bidders_per_key = F64(bidders) / F64(keys_per_parcel)
  var last_key = 0, last_count = 0, tries = 0
  while band.above_low - band.above_high > few and band.high - band.low > 1 {
    // Halving the band now and then limits the tries, however the keys are spread.
    if tries >= 8 and tries % 2 == 0 or not (F64(band.low) <= aim <= F64(band.high)) {
      aim = F64(band.low + band.high) / 2.0
    }

    key = aim.round().to_int_clamped(band.low + 1, band.high - 1)
    count = count_above(keys, i16(key))
    if count >= leftover { (band.low, band.above_low) = (key, count) }
    if count <= leftover { (band.high, band.above_high) = (key, count) }
    if tries > 0 {
      slope = F64(last_count - count) / F64(key - last_key)
      bidders_per_key = if slope > 0.0 { slope } else { bidders_per_key / 4.0 }
    }

    // It aims a little past the cutoff, toward the end of the band that's farther from it.
    past = if band.above_low - leftover > leftover - band.above_high { few / 3 } else { -few / 3 }
    aim = F64(key) + F64(count - leftover - past) / bidders_per_key
    (last_key, last_count, tries) = (key, count, tries + 1)
  }

  band
}

simd fn count_above(keys: [i16], cutoff: i16) -> Size {
  simd512.enable()
  var count = 0, at: Size = 0
  while at + 64 <= keys.size {
    count += masks.bitmask_x64(k => keys[at + k] > cutoff).count_ones()
    at += 64
  }

  if at + 32 <= keys.size {
    count += masks.bitmask_x32(k => keys[at + k] > cutoff).count_ones()
  }

  count
}

// The bidders in a pair of tiles whose keys are inside the band.
data CloseCall { pair: u32, bidders: u32 }

// Marks the bidders above the band, lists the close calls, and returns how many of those there are.
simd fn mark_winners(
  keys: [i16],
  band: Band,
  edit winners: [Winners],
  edit close_calls: [CloseCall],
) -> Size {
  require keys.size == winners.size * lanes

  simd512.enable()
  (low, high) = (i16(band.low), i16(band.high))
  var count = 0
  for pair in 0..winners.size / 2 {
    sure = masks.bitmask_x32(k => keys[pair * 32 + k] > high)
    bidders = masks.bitmask_x32(k => keys[pair * 32 + k] > low) ^ sure
    (winners[2 * pair], winners[2 * pair + 1]) = (u16(sure & 0xffff), u16(sure >> 16))
    close_calls[count] = CloseCall { pair: u32(pair), bidders }
    count += Int(bidders != 0)
  }

  count
}

// Gives the last parcels to those in the band who are owed most, unless there's a tie for the last.
fn Ledger.settle_close_calls(
  edit self,
  tiles: [u32],
  calls: Size,
  parcels: Size,
  edit winners: [Winners],
) -> Bool {
  if parcels == 0 { return true }
  @queue.clear()
  for call in @close_calls[..calls] {
    var bidders = u64(call.bidders)
    while bidders != 0 {
      bidder = Int(call.pair) * 32 + masks.first_set_bit(bidders)
      @queue.push(waiting(bidder, tiles, @owed))
      bidders = masks.clear_first_set_bit(bidders)
    }
  }

  serve(edit @queue, parcels, edit winners)
  @queue[..parcels].all(winner => winner.owed > @queue[parcels].owed)
}

// A tie goes whichever way `select_nth` takes it, given all of the bidders in order.
fn Ledger.settle_tie(edit self, tiles: [u32], division: Division, edit winners: [Winners]) {
  var queue = List<Waiting>()
  queue.reserve_exact(division.bidders)
  for bidder, key in @keys[..tiles.size * lanes] {
    if key != lowest_key { queue.push(waiting(bidder, tiles, @owed)) }
  }

  winners.fill(0)
  serve(edit queue, division.leftover, edit winners)
}

inline fn waiting(bidder: Size, tiles: [u32], owed: [Row]) -> Waiting {
  Waiting { bidder, owed: owed[tiles[bidder / lanes]][bidder % lanes] }
}

fn serve(edit queue: [Waiting], parcels: Size, edit winners: [Winners]) {
  sorted.select_nth(edit queue, parcels, (a, b) => a.owed > b.owed)
  for winner in queue[..parcels] {
    winners[winner.bidder / lanes] |= u16(1) << (winner.bidder % lanes)
  }
}
