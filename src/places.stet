// The neighborhoods, pantries and proposed stops that the food bank supplies, as CSV.
import csv
import unicode
import ./buffer { Buffer }
import ./globe { Latitude, Longitude, Point }
import ./travel { Mode, Travel }

// Parcels a week. The limit keeps the exact arithmetic of dividing a supply within 64 bits.
pub type Parcels = Int where 0 <= it <= 1_000_000_000, "must be from 0 to 1,000,000,000"
pub type Percent = F64 where 0.0 <= it <= 100.0, "must be from 0 to 100"
pub type Name = Text where not it.is_blank(), "can't be blank"
pub type YesOrNo = Text where yes_or_no(it) is not none, "must be yes or no"

pub data Neighborhood {
  name: Name,
  latitude: Latitude,
  longitude: Longitude,
  need: Parcels,
  car_percent: Percent,
}

// A row of the pantries file or the stops file. Rule 8 needs a row to mean the same in both.
pub data NamedSite {
  name: Name,
  latitude: Latitude,
  longitude: Longitude,
  supply: Parcels,
  walk_up: YesOrNo = "",
}

pub Neighborhood is csv.Csv
pub NamedSite is csv.Csv

const optional_columns: List<Str> = ["walk_up"]

// An empty cell means no. This is none for a cell that's neither.
pub fn yes_or_no(cell: Str) -> Bool? {
  word = unicode.trim(cell)
  if word.equals_no_case_ascii("yes") { return true }
  if word.is_empty() or word.equals_no_case_ascii("no") { false } else { none }
}

// A neighborhood without its name, and with its need split between those who walk and drive.
pub data Home { latitude: Latitude, longitude: Longitude, walking: u32, driving: u32 }

// A pantry, or a proposed mobile stop.
pub data Site {
  latitude: Latitude,
  longitude: Longitude,
  supply: Parcels,
  is_walk_up: Bool = false,
}

// A row's exact walking need is cut to a whole number of these parts. Millionths would be too
// coarse, as a few million rows could lose a parcel between them.
const parts_per_parcel = 1_000_000_000_000_000_000

type Parts = Int where 0 <= it < parts_per_parcel

// A neighborhood before its need is split, which depends on the rows above it. Its exact walking
// need is `whole` parcels and `parts` of another.
pub type UnsplitHome {
  latitude: Latitude,
  longitude: Longitude,
  need: u32,
  whole: u32,
  parts: Parts,
} where whole < need or whole == need and parts == 0

pub inline fn UnsplitHome.new(
  latitude: Latitude,
  longitude: Longitude,
  need: Parcels,
  cars: Percent,
) -> UnsplitHome {
  claim result.need == need

  walking = i128(need) * parts_per_parcel - driving_parts(need, cars)
  whole = walking / parts_per_parcel
  parts = walking - whole * parts_per_parcel
  UnsplitHome { latitude, longitude, need: u32(need), whole: u32(whole), parts: Int(parts) }
}

// No float is exactly 64.4, so this goes by the percentage's digits. It rounds up.
inline fn driving_parts(need: Parcels, cars: Percent) -> i128 {
  (digits, exponent) = digits_of(cars)
  scale = exponent + 16  // One percent of a parcel is 10^16 parts.
  var parts = i128(need) * (digits * 10.pow(max(scale, 0)))
  for _ in scale..0 { parts = (parts + 9) / 10 }
  parts
}

// Most percentages have six places or fewer, and those are quick to find.
inline fn digits_of(percent: Percent) -> (Int, Int) {
  millionths = (percent * 1e6).round_half_even()
  if millionths / 1e6 == percent and millionths.to_int() is some(digits) { return (digits, -6) }
  percent.decimal_digits() else panic("a percentage is finite")
}

pub fn Neighborhood.unsplit(self) -> UnsplitHome {
  UnsplitHome(@latitude, @longitude, @need, @car_percent)
}

spec fn UnsplitHome.exact_walking(self) -> Int { @whole * parts_per_parcel + @parts }

// Splits each row's need in whole parcels, and carries what's left of a parcel on to the next row.
pub fn split_needs(rows: [UnsplitHome]) -> List<Home> {
  claim result.size == rows.size

  // The walkers of the rows so far have their exact need to the nearest parcel, and get a half.
  claim every count in 0..=rows.size {
    result[..count].sum(home => home.walking)
      == (rows[..count].sum(row => row.exact_walking()) + parts_per_parcel / 2) / parts_per_parcel
  }

  // No row pays for the others: its walkers are less than a parcel from their own exact need.
  claim every i, row in rows {
    -parts_per_parcel
      < result[i].walking * parts_per_parcel - row.exact_walking()
      < parts_per_parcel
  }

  claim every i, row in rows {
    result[i].walking + result[i].driving == row.need
      and identical(result[i].latitude, row.latitude)
      and identical(result[i].longitude, row.longitude)
  }

  var homes = List<Home>(), carried = parts_per_parcel / 2
  homes.reserve_exact(rows.size)
  for at, row in rows {
    invariant homes.size == at and 0 <= carried < parts_per_parcel
    invariant homes.sum(home => home.walking) * parts_per_parcel + carried
      == rows[..at].sum(each => each.exact_walking()) + parts_per_parcel / 2

    carried += row.parts
    extra = Int(carried >= parts_per_parcel)
    carried -= extra * parts_per_parcel
    walking = row.whole + u32(extra)
    homes.push(Home {
      latitude: row.latitude,
      longitude: row.longitude,
      walking,
      driving: row.need - walking,
    })
  }

  homes
}

pub fn Home.point(self) -> Point { Point.at(@latitude, @longitude) }
pub fn Site.point(self) -> Point { Point.at(@latitude, @longitude) }

// Rule 2. A walk-up site is only for households without a car.
pub inline fn Site.serves(self, mode: Mode) -> Bool { mode is :walk or not @is_walk_up }

pub fn Home.need(self) -> Int { Int(@walking) + Int(@driving) }

pub fn Home.need_of(self, mode: Mode) -> u32 {
  match mode {
    :walk => @walking
    :drive => @driving
  }
}

// Whether some of these households have need, and the site serves them and is within their limit.
pub spec fn Home.can_reach(self, mode: Mode, site: Site, limits: Travel) -> Bool {
  @need_of(mode) > 0
    and site.serves(mode)
    and @point().chord_squared(site.point()) < limits.range_squared(mode)
}

pub spec fn anyone_can_reach(homes: [Home], site: Site, limits: Travel) -> Bool {
  any home in homes {
    home.can_reach(:walk, site, limits) or home.can_reach(:drive, site, limits)
  }
}

// The rows of a file. Their names are kept end to end, which saves an allocation for each.
pub type Places<T: Plain> {
  pub readonly rows: List<T> = [],
  names: List<u8> = [],
  name_ends: List<Size> = [],
}

pub fn Places.new<T: Plain>() -> Places<T> { Places {} }

pub fn Places.name<T: Plain>(self, row: Int) -> Str {
  @name_bytes(row).utf8() else panic("a name is UTF-8")
}

inline fn Places.name_start<T: Plain>(self, row: Int) -> Size {
  if row == 0 { 0 } else { @name_ends[row - 1] }
}

pub inline fn Places.name_bytes<T: Plain>(self, row: Int) -> [u8] {
  @names[@name_start(row)..@name_ends[row]]
}

pub inline fn Places.add_name<T: Plain>(self, row: Int, edit out: Buffer) {
  start = @name_start(row)
  out.add_first(@names[start..], @name_ends[row] - start)
}

// To read names in no order without waiting for memory, call these two in turn, well ahead.
pub inline fn Places.prefetch_offset<T: Plain>(self, row: Int) { @name_ends.prefetch(row) }

pub inline fn Places.prefetch_name<T: Plain>(self, row: Int) {
  @names.prefetch(@name_start(row))
  @names.prefetch(@name_start(row) + 31)
}

const simple_characters = ascii_set_where(c => c is 'a'..='z' | 'A'..='Z' | '0'..='9' | ' ')

// Whether a name is just letters and digits, with any spaces between them.
pub fn is_simple(name: [u8]) -> Bool {
  name.skip(0, simple_characters) == name.size and name.first() != ' ' and name.last() != ' '
}

pub inline fn Places.push<T: Plain>(edit self, name: Str, row: T) {
  @rows.push(row)
  @names.extend(name)
  @name_ends.push(@names.size)
}

pub fn Places.reserve<T: Plain>(edit self, rows: Int, name_bytes: Int) {
  @rows.reserve_exact(rows)
  @names.reserve_exact(name_bytes)
  @name_ends.reserve_exact(rows)
}

pub fn Places.extend<T: Plain>(edit self, more: Places<T>) {
  for end in more.name_ends { @name_ends.push(@names.size + end) }
  @rows.extend(more.rows)
  @names.extend(more.names)
}

pub fn into_homes(take unsplit: Places<UnsplitHome>) -> Places<Home> {
  Places {
    rows: split_needs(unsplit.rows),
    names: take unsplit.names,
    name_ends: take unsplit.name_ends,
  }
}

pub data MissingColumn { name: Text }

pub MissingColumn is Shown {
  fn text(self) -> LogLine { "the header has no column called {@name}" }
}

// The hyphens are ASCII's, Unicode's, the no-break one and the soft one.
fn is_separator(c: Char) -> Bool {
  c is '-' | '\u{2010}' | '\u{2011}' | '\u{ad}' | '_' or "{c}".is_blank()
}

// walk_up may be spelled loosely. It's optional, so nothing would say that it wasn't found.
fn column_name(heading: Str) -> Text {
  var letters = ""
  for c in heading.chars {
    if not is_separator(c) { letters.push_char(c) }
  }

  if letters.equals_no_case_ascii("walkup") { "walk_up" } else { heading.trim().lower_ascii() }
}

// Reads the header. Columns are found by name, and any others are ignored.
pub fn reader<T: csv.Csv>(text: Str) -> csv.Reader {
  var rows = csv.named_reader(text, ',')
  rows.rename_columns(column_name)

  // Without this, an empty file or a lone wrong header would pass for a list of no places.
  for name in csv.column_names<T>() {
    if not rows.names.has(name) and not optional_columns.has(name) { fail MissingColumn { name } }
  }

  rows
}

// The library refuses any heading that's repeated. If one is, this numbers those that aren't
// needed. It keeps their line breaks, so that every row stays on its line.
fn with_distinct_headings<T: csv.Csv>(text: Str) -> Text? {
  var header = csv.reader(text, ',')
  if not header.next() or Set.of(header.row.map(column_name)).size == header.row.size {
    return none
  }

  var changes = List<csv.Change>()
  for i, heading in header.row {
    if csv.column_names<T>().has(column_name(heading)) { continue }
    changes.push(:set(header.row_number, i, "{i} {heading}"))
  }

  csv.with_changes(text, csv.Writer.for_programs(','), changes) catch csv.MissingRow(_) {
    panic("the header is one of the rows")
  }
}

// Whether a row, as it's written, has only blank cells. Spreadsheets leave such rows behind.
pub fn is_empty_row(row: Str) -> Bool {
  // Every place has a digit, so this saves parsing it twice.
  if row.bytes.any(byte => byte.is_digit()) { return false }
  rows = csv.rows(row, ',') catch _ { return false }
  rows.all(cells => cells.all(cell => cell.is_blank()))
}

// The first row as it's written, which ends at a line break that isn't inside quotes.
fn first_row(text: Str) -> Str {
  var is_quoted = false
  for at, byte in text.bytes {
    if byte == '"' { is_quoted = not is_quoted }
    if byte == '\n' and not is_quoted { return text.first_bytes(at + 1) }
  }

  text
}

// The library refuses a row of the wrong length, even if it's empty, but skips blank lines. This
// leaves just the line breaks of each empty row below the header, so every row stays on its line.
fn without_empty_rows(text: Str) -> Text {
  var kept = "", rest = text, is_below_header = false
  kept.reserve(text.size)
  while not rest.is_empty() {
    row = first_row(rest)
    is_empty = is_empty_row(row)
    if is_empty and is_below_header {
      kept.add("\n".repeat(row.count("\n")))
    } else {
      kept.add(row)
    }

    is_below_header = is_below_header or not is_empty
    rest = rest.last_bytes(rest.size - row.size)
  }

  kept
}

fn for_each_row<T: csv.Csv + Owned>(text: Str, handle: fn(T)) {
  filled = without_empty_rows(text)
  mended = with_distinct_headings<T>(filled)
  var rows = reader<T>(if mended is some(distinct) { distinct } else { filled })
  while rows.next() {
    handle(rows.decode<T>(csv.RecordOptions { allow_missing: optional_columns, trim_cells: true }))
  }
}

pub fn parse_homes(text: Str) -> Places<Home> {
  var unsplit = Places<UnsplitHome>()
  for_each_row<Neighborhood>(text, row => unsplit.push(row.name, row.unsplit()))
  into_homes(unsplit)
}

pub fn parse_sites(text: Str) -> Places<Site> {
  var sites = Places<Site>()
  for_each_row<NamedSite>(text, row => {
    sites.push(row.name, Site {
      latitude: row.latitude,
      longitude: row.longitude,
      supply: row.supply,
      is_walk_up: yes_or_no(row.walk_up) == true,
    })
  })

  sites
}
