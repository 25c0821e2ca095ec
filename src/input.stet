// Reads the files of places. This module says what a file may hold, and gives every message about
// one that's wrong. It reads with the CSV library, after mending two things that the library
// wouldn't accept: empty rows, and repeated headings that aren't needed.
//
// That's slow, so quick_csv.stet has the first try. It gives the same places, or else gives up.
import csv
import io
import unicode
import ./globe { Latitude, Longitude }
import ./needs { Percent, UnsplitHome }
import ./places { Home, Parcels, Places, Site }
import ./quick_csv

pub type Name = Text where not it.is_blank(), "can't be blank"
pub type YesOrNo = Text where yes_or_no(it) is not none, "must be yes or no"

pub data Neighborhood {
  name: Name,
  latitude: Latitude,
  longitude: Longitude,
  need: Parcels,
  car_percent: Percent,
}

// A row of the pantries file or the stops file. Rule 8 needs a row to mean the same in both.
pub data NamedSite {
  name: Name,
  latitude: Latitude,
  longitude: Longitude,
  supply: Parcels,
  walk_up: YesOrNo = "",
}

pub Neighborhood is csv.Csv
pub NamedSite is csv.Csv

const optional_columns: List<Str> = ["walk_up"]

pub fn read_homes(path: Path) -> Places<Home> {
  quick_csv.read_homes(path) else parse_homes(read_text(path))
}

pub fn read_sites(path: Path) -> Places<Site> {
  quick_csv.read_sites(path) else parse_sites(read_text(path))
}

// Unlike `io.read_text`, this says which line isn't UTF-8.
fn read_text(path: Path) -> Text {
  bytes = io.read(path)
  if bytes.find_invalid_utf8() is some(at) {
    fail csv.ParseError { line: 1 + bytes[..at].count(byte => byte == '\n'), kind: :invalid_utf8 }
  }

  bytes.into_text() else panic("no byte is invalid")
}

pub fn parse_homes(text: Str) -> Places<Home> {
  var unsplit = Places<UnsplitHome>()
  for_each_row<Neighborhood>(text, row => unsplit.push(row.name, row.unsplit()))
  needs.into_homes(unsplit)
}

pub fn parse_sites(text: Str) -> Places<Site> {
  var sites = Places<Site>()
  for_each_row<NamedSite>(text, row => {
    sites.push(row.name, Site {
      latitude: row.latitude,
      longitude: row.longitude,
      supply: row.supply,
      is_walk_up: yes_or_no(row.walk_up) == true,
    })
  })

  sites
}

pub fn Neighborhood.unsplit(self) -> UnsplitHome {
  UnsplitHome(@latitude, @longitude, @need, @car_percent)
}

// An empty cell means no. This is none for a cell that's neither.
pub fn yes_or_no(cell: Str) -> Bool? {
  word = unicode.trim(cell)
  if word.equals_no_case_ascii("yes") { return true }
  if word.is_empty() or word.equals_no_case_ascii("no") { false } else { none }
}

fn for_each_row<T: csv.Csv + Owned>(text: Str, handle: fn(T)) {
  filled = without_empty_rows(text)
  mended = with_distinct_headings<T>(filled)
  var rows = read_header<T>(if mended is some(distinct) { distinct } else { filled })
  while rows.next() {
    handle(rows.decode<T>(csv.RecordOptions { allow_missing: optional_columns, trim_cells: true }))
  }
}

pub data MissingColumn { name: Text }

pub MissingColumn is Shown {
  fn text(self) -> LogLine { "the header has no column called {@name}" }
}

// The hyphens are ASCII's, Unicode's, the no-break one and the soft one.
fn is_separator(c: Char) -> Bool {
  c is '-' | '\u{2010}' | '\u{2011}' | '\u{ad}' | '_' or "{c}".is_blank()
}

// walk_up may be spelled loosely. It's optional, so nothing would say that it wasn't found.
fn column_name(heading: Str) -> Text {
  var letters = ""
  for c in heading.chars {
    if not is_separator(c) { letters.push_char(c) }
  }

  if letters.equals_no_case_ascii("walkup") { "walk_up" } else { heading.trim().lower_ascii() }
}

// Columns are found by name, and any others are ignored.
pub fn read_header<T: csv.Csv>(text: Str) -> csv.Reader {
  var rows = csv.named_reader(text, ',')
  rows.rename_columns(column_name)

  // Without this, an empty file or a lone wrong header would pass for a list of no places.
  for name in csv.column_names<T>() {
    if not rows.names.has(name) and not optional_columns.has(name) { fail MissingColumn { name } }
  }

  rows
}

// The library refuses any heading that's repeated. If one is, this numbers those that aren't
// needed. It keeps their line breaks, so that every row stays on its line.
fn with_distinct_headings<T: csv.Csv>(text: Str) -> Text? {
  var header = csv.reader(text, ',')
  if not header.next() or Set.of(header.row.map(column_name)).size == header.row.size {
    return none
  }

  var changes = List<csv.Change>()
  for i, heading in header.row {
    if csv.column_names<T>().has(column_name(heading)) { continue }
    changes.push(:set(header.row_number, i, "{i} {heading}"))
  }

  csv.with_changes(text, csv.Writer.for_programs(','), changes) catch csv.MissingRow(_) {
    panic("the header is one of the rows")
  }
}

// Whether a row, as it's written, has only blank cells. Spreadsheets leave such rows behind.
pub fn is_empty_row(row: Str) -> Bool {
  // Every place has a digit, so this saves parsing it twice.
  if row.bytes.any(byte => byte.is_digit()) { return false }
  rows = csv.rows(row, ',') catch _ { return false }
  rows.all(cells => cells.all(cell => cell.is_blank()))
}

// The first row as it's written, which ends at a line break that isn't inside quotes.
fn first_row(text: Str) -> Str {
  var is_quoted = false
  for at, byte in text.bytes {
    if byte == '"' { is_quoted = not is_quoted }
    if byte == '\n' and not is_quoted { return text.first_bytes(at + 1) }
  }

  text
}

// The library refuses a row of the wrong length, even if it's empty, but skips blank lines. This
// leaves just the line breaks of each empty row below the header, so every row stays on its line.
fn without_empty_rows(text: Str) -> Text {
  var kept = "", rest = text, is_below_header = false
  kept.reserve(text.size)
  while not rest.is_empty() {
    row = first_row(rest)
    is_empty = is_empty_row(row)
    if is_empty and is_below_header {
      kept.add("\n".repeat(row.count("\n")))
    } else {
      kept.add(row)
    }

    is_below_header = is_below_header or not is_empty
    rest = rest.last_bytes(rest.size - row.size)
  }

  kept
}
