// The neighborhoods, pantries and proposed stops that the food bank supplies.
import ./buffer { Buffer }
import ./globe { Latitude, Longitude, Point }
import ./travel { Mode, Travel }

// Parcels a week. The limit keeps the exact arithmetic of dividing a supply within 64 bits.
pub type Parcels = Int where 0 <= it <= 1_000_000_000, "must be from 0 to 1,000,000,000"

// A neighborhood without its name, and with its need split between those who walk and drive.
pub data Home { latitude: Latitude, longitude: Longitude, walking: u32, driving: u32 }

// A pantry, or a proposed mobile stop.
pub data Site {
  latitude: Latitude,
  longitude: Longitude,
  supply: Parcels,
  is_walk_up: Bool = false,
}

pub fn Home.point(self) -> Point { Point.at(@latitude, @longitude) }
pub fn Site.point(self) -> Point { Point.at(@latitude, @longitude) }

// Rule 2. A walk-up site is only for households without a car.
pub inline fn Site.serves(self, mode: Mode) -> Bool { mode is :walk or not @is_walk_up }

pub fn Home.need(self) -> Int { Int(@walking) + Int(@driving) }

pub fn Home.need_of(self, mode: Mode) -> u32 {
  match mode {
    :walk => @walking
    :drive => @driving
  }
}

// Whether some of these households have need, and the site serves them and is within their limit.
pub spec fn Home.can_reach(self, mode: Mode, site: Site, limits: Travel) -> Bool {
  @need_of(mode) > 0
    and site.serves(mode)
    and @point().chord_squared(site.point()) < limits.range_squared(mode)
}

pub spec fn anyone_can_reach(homes: [Home], site: Site, limits: Travel) -> Bool {
  any home in homes {
    home.can_reach(:walk, site, limits) or home.can_reach(:drive, site, limits)
  }
}

// The rows of a file. Their names are kept end to end, which saves an allocation for each.
pub type Places<T: Plain> {
  pub readonly rows: List<T> = [],
  names: List<u8> = [],
  name_ends: List<Size> = [],
}

pub fn Places.new<T: Plain>() -> Places<T> { Places {} }

pub fn Places.name<T: Plain>(self, row: Int) -> Str {
  @name_bytes(row).utf8() else panic("a name is UTF-8")
}

inline fn Places.name_start<T: Plain>(self, row: Int) -> Size {
  if row == 0 { 0 } else { @name_ends[row - 1] }
}

pub inline fn Places.name_bytes<T: Plain>(self, row: Int) -> [u8] {
  @names[@name_start(row)..@name_ends[row]]
}

pub inline fn Places.add_name<T: Plain>(self, row: Int, edit out: Buffer) {
  start = @name_start(row)
  out.add_first(@names[start..], @name_ends[row] - start)
}

// To read names in no order without waiting for memory, call these two in turn, well ahead.
pub inline fn Places.prefetch_offset<T: Plain>(self, row: Int) { @name_ends.prefetch(row) }

pub inline fn Places.prefetch_name<T: Plain>(self, row: Int) {
  @names.prefetch(@name_start(row))
  @names.prefetch(@name_start(row) + 31)
}

const simple_characters = ascii_set_where(c => c is 'a'..='z' | 'A'..='Z' | '0'..='9' | ' ')

// Whether a name is just letters and digits, with any spaces between them.
pub fn is_simple(name: [u8]) -> Bool {
  name.skip(0, simple_characters) == name.size and name.first() != ' ' and name.last() != ' '
}

pub inline fn Places.push<T: Plain>(edit self, name: Str, row: T) {
  @rows.push(row)
  @names.extend(name)
  @name_ends.push(@names.size)
}

pub fn Places.reserve<T: Plain>(edit self, rows: Int, name_bytes: Int) {
  @rows.reserve_exact(rows)
  @names.reserve_exact(name_bytes)
  @name_ends.reserve_exact(rows)
}

pub fn Places.extend<T: Plain>(edit self, more: Places<T>) {
  for end in more.name_ends { @name_ends.push(@names.size + end) }
  @rows.extend(more.rows)
  @names.extend(more.names)
}

// The same places, with other rows.
pub fn Places.with_rows<T: Plain, U: Plain>(take self, take rows: List<U>) -> Places<U> {
  require rows.size == @rows.size

  Places { rows, names: take @names, name_ends: take @name_ends }
}
