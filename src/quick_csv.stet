// A shortcut for input.stet, for the usual kind of file: a row on each line, with numbers written
// as plain decimals. Each core takes a piece of the file at a time, so it's never all in memory. It
// gives up on anything unusual, including every mistake.
import cores
import csv
import io
import ./globe { Latitude, Longitude }
import ./input { NamedSite, Neighborhood }
import ./needs { Percent, UnsplitHome }
import ./places { Home, Parcels, Places, Site }

const usual_piece_size = 128 * 1024

// A piece is read with this much more, to finish its last line.
const overlap = 4096

pub fn read_homes(path: Path) -> Places<Home>? {
  needs.into_homes(try read_file<Neighborhood, UnsplitHome>(path, usual_piece_size, Numbers.home))
}

pub fn read_sites(path: Path) -> Places<Site>? {
  read_file<NamedSite, Site>(path, usual_piece_size, Numbers.site)
}

// A failure is left for the second reading to report. A pipe can't be read twice, so it's not
// opened.
fn read_file<Record: csv.Csv, T: Plain>(
  path: Path,
  piece_size: Size,
  row_of: pure fn(Numbers) -> T,
) -> Places<T>? {
  {
    if (try io.stat(path)).kind is not :file { return none }
    file = io.open(path)
    file.fail_if_changed(() => read_pieces<Record, T>(file, piece_size, row_of))
  } catch _ {
    none
  }
}

data Unusual {}

fn read_pieces<Record: csv.Csv, T: Plain>(
  file: io.File,
  piece_size: Size,
  row_of: pure fn(Numbers) -> T,
) -> Places<T> {
  size = file.size()
  top = file.read_exact(0, min(size, overlap)) else fail Unusual {}
  header_end = top.find('\n') else fail Unusual {}
  columns = columns_of<Record>(top[..header_end + 1]) else fail Unusual {}
  starts =
    List.filled_by((size - header_end).ceil_div(piece_size), i => header_end + i * piece_size)

  // These sizes are guesses, which only save the lists from growing.
  var found = Places<T>()
  found.reserve(size / 32, size / 2)
  cores.fold(
    starts,
    :in_order,
    found,
    start => {
      bytes = file.read_exact(start, min(piece_size + overlap, size - start)) else fail Unusual {}
      lines = whole_lines(bytes, piece_size, start + bytes.size == size) else fail Unusual {}
      parse(lines, columns, row_of) else fail Unusual {}
    },
    (edit all, take piece) => all.extend(piece),
  )
}

// The lines that follow each line break in the first `piece_size` bytes.
fn whole_lines(bytes: [u8], piece_size: Size, ends_file: Bool) -> [u8]? {
  own = bytes.first_items(piece_size)
  first_break = own.find('\n') else return bytes[..0]
  end = own.size + bytes[own.size..].find_or_end('\n') + 1
  if end > bytes.size and not ends_file { return none }
  bytes[first_break + 1..min(end, bytes.size)]
}

// These are named after the fields of the files' records.
type Column = name | latitude | longitude | need | supply | car_percent | walk_up | ignored

fn columns_of<T: csv.Csv>(header: [u8]) -> List<Column>? {
  reader = input.read_header<T>(try header.utf8()) catch _ { return none }
  fields = csv.column_names<T>()
  reader.names.map(name => if fields.has(name) {
    Column.from_name(name) else panic("each field has a column")
  } else {
    :ignored
  })
}

data Numbers {
  latitude: Latitude = 0.0,
  longitude: Longitude = 0.0,
  parcels: Parcels = 0,
  car_percent: Percent = 0.0,
  is_walk_up: Bool = false,
}

fn Numbers.home(self) -> UnsplitHome { UnsplitHome(@latitude, @longitude, @parcels, @car_percent) }

fn Numbers.site(self) -> Site {
  Site { latitude: @latitude, longitude: @longitude, supply: @parcels, is_walk_up: @is_walk_up }
}

// `lines` has whole lines, with no header.
fn parse<T: Plain>(lines: [u8], columns: [Column], row_of: fn(Numbers) -> T) -> Places<T>? {
  text = try lines.utf8()
  var cursor = Cursor { bytes: lines }, found = Places<T>()
  found.reserve(lines.size / 32, lines.size / 2)
  while cursor.at < lines.size {
    if cursor.skip_line_end() { continue }
    start = cursor.at
    if cursor.row(text, columns) is some((name, numbers)) {
      found.push(name, row_of(numbers))
    } else {
      cursor.at = min(start + lines[start..].find_or_end('\n') + 1, lines.size)
      if not input.is_empty_row(try text.slice(start, cursor.at)) { return none }
    }
  }

  found
}

data Cursor { bytes: [u8], at: Size = 0 }

// Reads a place's name and numbers, and the end of its line. `text` is the cursor's bytes.
inline fn Cursor.row(edit self, text: Str, columns: [Column]) -> (Str, Numbers)? {
  from text

  var name = (0, 0), numbers = Numbers {}
  for i, column in columns {
    if i > 0 and not @skip(',') { return none }
    is_quoted = @skip('"')
    @skip_spaces()
    match column {
      :name => name = @words(is_quoted)
      :latitude => numbers.latitude = try Latitude.of(try @decimal())
      :longitude => numbers.longitude = try Longitude.of(try @decimal())
      :need | :supply => numbers.parcels = try Parcels.of(try @digits(0))
      :car_percent => numbers.car_percent = try Percent.of(try @decimal())
      :walk_up => {
        (start, end) = @words(is_quoted)
        numbers.is_walk_up = try input.yes_or_no(try text.slice(start, end))
      }
      :ignored => _ = @words(is_quoted)
    }

    @skip_spaces()
    if is_quoted and not @skip('"') { return none }
  }

  if @at < @bytes.size and not @skip_line_end() { return none }
  name_text = try text.slice(name.0, name.1)
  if name_text.is_blank() { none } else { (name_text, numbers) }
}

inline fn Cursor.skip(edit self, byte: u8) -> Bool {
  if @at >= @bytes.size or @bytes[@at] != byte { return false }
  @at += 1
  true
}

inline fn Cursor.skip_spaces(edit self) {
  while @skip(' ') {}
}

inline fn Cursor.skip_line_end(edit self) -> Bool {
  if @bytes.get(@at) == '\r' and @bytes.get(@at + 1) == '\n' { @at += 1 }
  @skip('\n')
}

const ends_bare_cell = ascii_set(",\"\r\n\t")
const ends_quoted_cell = ascii_set("\"\r\n\t")

// Where a cell's text starts and ends, without any spaces after it.
inline fn Cursor.words(edit self, is_quoted: Bool) -> (Int, Int) {
  start = @at
  rest = @bytes[start..]
  @at += if is_quoted {
    rest.find_in_or_end(ends_quoted_cell)
  } else {
    rest.find_in_or_end(ends_bare_cell)
  }

  var end = @at
  while end > start and @bytes[end - 1] == ' ' { end -= 1 }
  (start, end)
}

// Appends one or more digits to `leading`. It gives up on a number of more than 18 digits.
inline fn Cursor.digits(edit self, leading: Int) -> Int? {
  require leading >= 0

  start = @at
  var number = leading
  while @at < @bytes.size and @bytes[@at].is_digit() {
    if number >= 100_000_000_000_000_000 { return none }
    number = number * 10 + Int(@bytes[@at] - '0')
    @at += 1
  }

  if @at > start { number } else { none }
}

inline fn Cursor.decimal(edit self) -> F64? {
  is_negative = @skip('-')
  var number = try @digits(0), exponent = 0
  if @skip('.') {
    point = @at
    number = try @digits(number)
    exponent = point - @at
  }

  magnitude = F64.from_decimal(number, exponent)
  if is_negative { -magnitude } else { magnitude }
}
