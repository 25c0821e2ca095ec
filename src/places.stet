// The neighborhoods, pantries and proposed stops that the food bank supplies.
import ./buffer { Buffer }
import ./globe { Latitude, Longitude, Point }
import ./travel { Mode, Travel }

// Parcels a week. The limit keeps the exact arithmetic of dividing a supply within 64 bits.
pub type Parcels = Int where 0 <= it <= 1_000_000_000, "must be from 0 to 1,000,000,000"
pub type Percent = F64 where 0.0 <= it <= 100.0, "must be from 0 to 100"

// A neighborhood without its name, and with its need split between those who walk and drive.
pub data Home { latitude: Latitude, longitude: Longitude, walking: u32, driving: u32 }

// A pantry, or a proposed mobile stop.
pub data Site {
  latitude: Latitude,
  longitude: Longitude,
  supply: Parcels,
  is_walk_up: Bool = false,
}

// A row's exact walking need is cut to a whole number of these parts. Millionths would be too
// coarse, as a few million rows could lose a parcel between them.
const parts_per_parcel = 1_000_000_000_000_000_000

type Parts = Int where 0 <= it < parts_per_parcel

// A neighborhood before its need is split, which depends on the rows above it. Its exact walking
// need is `whole` parcels and `parts` of another.
pub type UnsplitHome {
  latitude: Latitude,
  longitude: Longitude,
  need: u32,
  whole: u32,
  parts: Parts,
} where whole < need or whole == need and parts == 0

pub inline fn UnsplitHome.new(
  latitude: Latitude,
  longitude: Longitude,
  need: Parcels,
  cars: Percent,
) -> UnsplitHome {
  claim result.need == need

  walking = i128(need) * parts_per_parcel - driving_parts(need, cars)
  whole = walking / parts_per_parcel
  parts = walking - whole * parts_per_parcel
  UnsplitHome { latitude, longitude, need: u32(need), whole: u32(whole), parts: Int(parts) }
}

// No float is exactly 64.4, so this goes by the percentage's digits. It rounds up.
inline fn driving_parts(need: Parcels, cars: Percent) -> i128 {
  (digits, exponent) = digits_of(cars)
  scale = exponent + 16  // One percent of a parcel is 10^16 parts.
  var parts = i128(need) * (digits * 10.pow(max(scale, 0)))
  for _ in scale..0 { parts = (parts + 9) / 10 }
  parts
}

// Most percentages have six places or fewer, and those are quick to find.
inline fn digits_of(percent: Percent) -> (Int, Int) {
  millionths = (percent * 1e6).round_half_even()
  if millionths / 1e6 == percent and millionths.to_int() is some(digits) { return (digits, -6) }
  percent.decimal_digits() else panic("a percentage is finite")
}

spec fn UnsplitHome.exact_walking(self) -> Int { @whole * parts_per_parcel + @parts }

// Splits each row's need in whole parcels, and carries what's left of a parcel on to the next row.
pub fn split_needs(rows: [UnsplitHome]) -> List<Home> {
  claim result.size == rows.size

  // The walkers of the rows so far have their exact need to the nearest parcel, and get a half.
  claim every count in 0..=rows.size {
    result[..count].sum(home => home.walking)
      == (rows[..count].sum(row => row.exact_walking()) + parts_per_parcel / 2) / parts_per_parcel
  }

  // No row pays for the others: its walkers are less than a parcel from their own exact need.
  claim every i, row in rows {
    -parts_per_parcel
      < result[i].walking * parts_per_parcel - row.exact_walking()
      < parts_per_parcel
  }

  claim every i, row in rows {
    result[i].walking + result[i].driving == row.need
      and identical(result[i].latitude, row.latitude)
      and identical(result[i].longitude, row.longitude)
  }

  var homes = List<Home>(), carried = parts_per_parcel / 2
  homes.reserve_exact(rows.size)
  for at, row in rows {
    invariant homes.size == at and 0 <= carried < parts_per_parcel
    invariant homes.sum(home => home.walking) * parts_per_parcel + carried
      == rows[..at].sum(each => each.exact_walking()) + parts_per_parcel / 2

    carried += row.parts
    extra = Int(carried >= parts_per_parcel)
    carried -= extra * parts_per_parcel
    walking = row.whole + u32(extra)
    homes.push(Home {
      latitude: row.latitude,
      longitude: row.longitude,
      walking,
      driving: row.need - walking,
    })
  }

  homes
}

pub fn Home.point(self) -> Point { Point.at(@latitude, @longitude) }
pub fn Site.point(self) -> Point { Point.at(@latitude, @longitude) }

// Rule 2. A walk-up site is only for households without a car.
pub inline fn Site.serves(self, mode: Mode) -> Bool { mode is :walk or not @is_walk_up }

pub fn Home.need(self) -> Int { Int(@walking) + Int(@driving) }

pub fn Home.need_of(self, mode: Mode) -> u32 {
  match mode {
    :walk => @walking
    :drive => @driving
  }
}

// Whether some of these households have need, and the site serves them and is within their limit.
pub spec fn Home.can_reach(self, mode: Mode, site: Site, limits: Travel) -> Bool {
  @need_of(mode) > 0
    and site.serves(mode)
    and @point().chord_squared(site.point()) < limits.range_squared(mode)
}

pub spec fn anyone_can_reach(homes: [Home], site: Site, limits: Travel) -> Bool {
  any home in homes {
    home.can_reach(:walk, site, limits) or home.can_reach(:drive, site, limits)
  }
}

// The rows of a file. Their names are kept end to end, which saves an allocation for each.
pub type Places<T: Plain> {
  pub readonly rows: List<T> = [],
  names: List<u8> = [],
  name_ends: List<Size> = [],
}

pub fn Places.new<T: Plain>() -> Places<T> { Places {} }

pub fn Places.name<T: Plain>(self, row: Int) -> Str {
  @name_bytes(row).utf8() else panic("a name is UTF-8")
}

inline fn Places.name_start<T: Plain>(self, row: Int) -> Size {
  if row == 0 { 0 } else { @name_ends[row - 1] }
}

pub inline fn Places.name_bytes<T: Plain>(self, row: Int) -> [u8] {
  @names[@name_start(row)..@name_ends[row]]
}

pub inline fn Places.add_name<T: Plain>(self, row: Int, edit out: Buffer) {
  start = @name_start(row)
  out.add_first(@names[start..], @name_ends[row] - start)
}

// To read names in no order without waiting for memory, call these two in turn, well ahead.
pub inline fn Places.prefetch_offset<T: Plain>(self, row: Int) { @name_ends.prefetch(row) }

pub inline fn Places.prefetch_name<T: Plain>(self, row: Int) {
  @names.prefetch(@name_start(row))
  @names.prefetch(@name_start(row) + 31)
}

const simple_characters = ascii_set_where(c => c is 'a'..='z' | 'A'..='Z' | '0'..='9' | ' ')

// Whether a name is just letters and digits, with any spaces between them.
pub fn is_simple(name: [u8]) -> Bool {
  name.skip(0, simple_characters) == name.size and name.first() != ' ' and name.last() != ' '
}

pub inline fn Places.push<T: Plain>(edit self, name: Str, row: T) {
  @rows.push(row)
  @names.extend(name)
  @name_ends.push(@names.size)
}

pub fn Places.reserve<T: Plain>(edit self, rows: Int, name_bytes: Int) {
  @rows.reserve_exact(rows)
  @names.reserve_exact(name_bytes)
  @name_ends.reserve_exact(rows)
}

pub fn Places.extend<T: Plain>(edit self, more: Places<T>) {
  for end in more.name_ends { @name_ends.push(@names.size + end) }
  @rows.extend(more.rows)
  @names.extend(more.names)
}

pub fn into_homes(take unsplit: Places<UnsplitHome>) -> Places<Home> {
  Places {
    rows: split_needs(unsplit.rows),
    names: take unsplit.names,
    name_ends: take unsplit.name_ends,
  }
}
