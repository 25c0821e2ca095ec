// The neighborhoods, pantries and proposed stops that the food bank supplies, as CSV.
import csv
import ./buffer { Buffer }
import ./globe { Latitude, Longitude, Point }
import ./travel { Mode, Travel }

// Parcels a week. The limit keeps the exact arithmetic of dividing a supply within 64 bits.
pub type Parcels = Int where 0 <= it <= 1_000_000_000, "must be from 0 to 1,000,000,000"
pub type Percent = F64 where 0.0 <= it <= 100.0, "must be from 0 to 100"
pub type Name = Text where not it.is_blank(), "can't be blank"

pub data Neighborhood {
  name: Name,
  latitude: Latitude,
  longitude: Longitude,
  need: Parcels,
  car_percent: Percent,
}

pub data NamedSite { name: Name, latitude: Latitude, longitude: Longitude, supply: Parcels }

pub Neighborhood is csv.Csv
pub NamedSite is csv.Csv

// A neighborhood without its name, and with its need split between those who walk and drive.
pub data Home { latitude: Latitude, longitude: Longitude, walking: u32, driving: u32 }

// A pantry, or a proposed mobile stop.
pub data Site { latitude: Latitude, longitude: Longitude, supply: Parcels }

// Half a parcel goes to those who walk.
pub inline fn Home.new(
  latitude: Latitude,
  longitude: Longitude,
  need: Parcels,
  cars: Percent,
) -> Home {
  claim Int(result.walking) + Int(result.driving) == need

  rough = F64(need) * cars * 0.01
  nearest = rough.round_half_even()
  driving = if (rough - nearest).abs() < 0.499_9 {
    nearest.to_int(0, need) else panic("a percentage of the need is no more than the need")
  } else {
    exact_driving(need, cars)
  }

  Home { latitude, longitude, walking: u32(need - driving), driving: u32(driving) }
}

// No float is exactly 64.4, so close to half a parcel this goes by the percentage's digits.
fn exact_driving(need: Parcels, cars: Percent) -> Int {
  (digits, exponent) = cars.decimal_digits() else panic("a percentage is finite")
  var hundred = i128(1)
  for _ in exponent..2 { hundred *= 10 }
  Int((2 * i128(need) * i128(digits) + hundred - 1) / (2 * hundred))
}

pub fn Neighborhood.home(self) -> Home { Home(@latitude, @longitude, @need, @car_percent) }

pub fn Home.point(self) -> Point { Point.at(@latitude, @longitude) }
pub fn Site.point(self) -> Point { Point.at(@latitude, @longitude) }

pub fn Home.need(self) -> Int { Int(@walking) + Int(@driving) }

pub fn Home.need_of(self, mode: Mode) -> u32 {
  match mode {
    :walk => @walking
    :drive => @driving
  }
}

// Whether some of these households have need, and the site is within their travel limit.
pub spec fn Home.can_reach(self, mode: Mode, site: Site, limits: Travel) -> Bool {
  @need_of(mode) > 0 and @point().chord_squared(site.point()) < limits.range_squared(mode)
}

pub spec fn anyone_can_reach(homes: [Home], site: Site, limits: Travel) -> Bool {
  any home in homes {
    home.can_reach(:walk, site, limits) or home.can_reach(:drive, site, limits)
  }
}

// The rows of a file. Their names are kept end to end, which saves an allocation for each.
pub type Places<T: Plain> {
  pub readonly rows: List<T> = [],
  names: List<u8> = [],
  name_ends: List<Size> = [],
}

pub fn Places.new<T: Plain>() -> Places<T> { Places {} }

pub fn Places.name<T: Plain>(self, row: Int) -> Str {
  @name_bytes(row).utf8() else panic("a name is UTF-8")
}

inline fn Places.name_start<T: Plain>(self, row: Int) -> Size {
  if row == 0 { 0 } else { @name_ends[row - 1] }
}

pub inline fn Places.name_bytes<T: Plain>(self, row: Int) -> [u8] {
  @names[@name_start(row)..@name_ends[row]]
}

pub inline fn Places.add_name<T: Plain>(self, row: Int, edit out: Buffer) {
  start = @name_start(row)
  out.add_first(@names[start..], @name_ends[row] - start)
}

// To read names in no order without waiting for memory, call these two in turn, well ahead.
pub inline fn Places.prefetch_offset<T: Plain>(self, row: Int) { @name_ends.prefetch(row) }

pub inline fn Places.prefetch_name<T: Plain>(self, row: Int) {
  @names.prefetch(@name_start(row))
  @names.prefetch(@name_start(row) + 31)
}

const simple_characters = ascii_set_where(c => c is 'a'..='z' | 'A'..='Z' | '0'..='9' | ' ')

// Whether a name is just letters and digits, with any spaces between them.
pub fn is_simple(name: [u8]) -> Bool {
  name.skip(0, simple_characters) == name.size and name.first() != ' ' and name.last() != ' '
}

pub inline fn Places.push<T: Plain>(edit self, name: Str, row: T) {
  @rows.push(row)
  @names.extend(name)
  @name_ends.push(@names.size)
}

pub fn Places.reserve<T: Plain>(edit self, rows: Int, name_bytes: Int) {
  @rows.reserve_exact(rows)
  @names.reserve_exact(name_bytes)
  @name_ends.reserve_exact(rows)
}

pub fn Places.extend<T: Plain>(edit self, more: Places<T>) {
  for end in more.name_ends { @name_ends.push(@names.size + end) }
  @rows.extend(more.rows)
  @names.extend(more.names)
}

pub data MissingColumn { name: Text }

pub MissingColumn is Shown {
  fn text(self) -> LogLine { "the header has no column called {@name}" }
}

fn column_name(heading: Str) -> Text { heading.trim().lower_ascii() }

// Reads the header. Columns are found by name, and any others are ignored.
pub fn reader<T: csv.Csv>(text: Str) -> csv.Reader {
  var rows = csv.named_reader(text, ',')
  rows.rename_columns(column_name)

  // Without this, an empty file or a lone wrong header would pass for a list of no places.
  for name in csv.column_names<T>() {
    if not rows.names.has(name) { fail MissingColumn { name } }
  }

  rows
}

// The library refuses any heading that's repeated. If one is, this numbers those that aren't
// needed. It keeps their line breaks, so that every row stays on its line.
fn with_distinct_headings<T: csv.Csv>(text: Str) -> Text? {
  var header = csv.reader(text, ',')
  if not header.next() or Set.of(header.row.map(column_name)).size == header.row.size {
    return none
  }

  var changes = List<csv.Change>()
  for i, heading in header.row {
    if csv.column_names<T>().has(column_name(heading)) { continue }
    changes.push(:set(header.row_number, i, "{i} {heading}"))
  }

  csv.with_changes(text, csv.Writer.for_programs(','), changes) catch csv.MissingRow(_) {
    panic("the header is one of the rows")
  }
}

fn for_each_row<T: csv.Csv + Owned>(text: Str, handle: fn(T)) {
  mended = with_distinct_headings<T>(text)
  var rows = reader<T>(if mended is some(distinct) { distinct } else { text })
  while rows.next() {
    handle(rows.decode<T>(csv.RecordOptions { trim_cells: true }))
  }
}

pub fn parse_homes(text: Str) -> Places<Home> {
  var homes = Places<Home>()
  for_each_row<Neighborhood>(text, row => homes.push(row.name, row.home()))
  homes
}

pub fn parse_sites(text: Str) -> Places<Site> {
  var sites = Places<Site>()
  for_each_row<NamedSite>(text, row => {
    sites.push(row.name, Site {
      latitude: row.latitude,
      longitude: row.longitude,
      supply: row.supply,
    })
  })

  sites
}
