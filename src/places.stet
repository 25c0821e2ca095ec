// The neighborhoods, pantries and proposed stops that the food bank supplies.
import ./globe { Latitude, Longitude, Point }
import ./names { Names }
import ./travel { Mode, Travel }

// Parcels a week. The limit keeps the exact arithmetic of dividing a supply within 64 bits.
pub type Parcels = Int where 0 <= it <= 1_000_000_000, "must be from 0 to 1,000,000,000"

// A neighborhood without its name, and with its need split between those who walk and drive.
pub data Home { latitude: Latitude, longitude: Longitude, walking: u32, driving: u32 }

// A pantry, or a proposed mobile stop.
pub data Site {
  latitude: Latitude,
  longitude: Longitude,
  supply: Parcels,
  is_walk_up: Bool = false,
}

pub fn Home.point(self) -> Point { Point.at(@latitude, @longitude) }
pub fn Site.point(self) -> Point { Point.at(@latitude, @longitude) }

// Rule 2. A walk-up site is only for households without a car.
pub inline fn Site.serves(self, mode: Mode) -> Bool { mode is :walk or not @is_walk_up }

pub fn Home.need(self) -> Int { Int(@walking) + Int(@driving) }

pub fn Home.need_of(self, mode: Mode) -> u32 {
  match mode {
    :walk => @walking
    :drive => @driving
  }
}

// Whether some of these households have need, and the site serves them and is within their limit.
pub spec fn Home.can_reach(self, mode: Mode, site: Site, limits: Travel) -> Bool {
  @need_of(mode) > 0
    and site.serves(mode)
    and @point().chord_squared(site.point()) < limits.range_squared(mode)
}

pub spec fn anyone_can_reach(homes: [Home], site: Site, limits: Travel) -> Bool {
  any home in homes {
    home.can_reach(:walk, site, limits) or home.can_reach(:drive, site, limits)
  }
}

// The rows of a file, and the name of each.
pub type Places<T: Plain> { pub readonly rows: List<T> = [], pub readonly names: Names }

pub fn Places.new<T: Plain>() -> Places<T> { Places { names: Names() } }

pub fn Places.name<T: Plain>(self, row: Int) -> Str { @names.text(row) }

pub inline fn Places.push<T: Plain>(edit self, name: Str, row: T) {
  @rows.push(row)
  @names.push(name)
}

pub fn Places.reserve<T: Plain>(edit self, rows: Int, name_bytes: Int) {
  @rows.reserve_exact(rows)
  @names.reserve(rows, name_bytes)
}

pub fn Places.extend<T: Plain>(edit self, more: Places<T>) {
  @rows.extend(more.rows)
  @names.extend(more.names)
}

// The same names, with other rows.
pub fn Places.with_rows<T: Plain, U: Plain>(take self, take rows: List<U>) -> Places<U> {
  require rows.size == @rows.size

  Places { rows, names: take @names }
}
