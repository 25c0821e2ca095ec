// Reads the files of places. Each core takes a piece of a file at a time, so it's never all in
// memory. If that meets anything unusual, the file is read again, whole, by the CSV library.
import cores
import csv
import io
import ./places { Home, NamedSite, Neighborhood, Places, Site, UnsplitHome }
import ./quick_csv { Numbers }

const usual_piece_size = 128 * 1024

// A piece is read with this much more, to finish its last line.
const overlap = 4096

pub fn read_homes(path: Path) -> Places<Home> {
  unsplit = read_quickly<Neighborhood, UnsplitHome>(path, usual_piece_size, Numbers.home)
    else return places.parse_homes(read_text(path))
  places.into_homes(unsplit)
}

pub fn read_sites(path: Path) -> Places<Site> {
  read_quickly<NamedSite, Site>(path, usual_piece_size, Numbers.site)
    else places.parse_sites(read_text(path))
}

// Unlike `io.read_text`, this says which line isn't UTF-8.
fn read_text(path: Path) -> Text {
  bytes = io.read(path)
  if bytes.find_invalid_utf8() is some(at) {
    fail csv.ParseError { line: 1 + bytes[..at].count(byte => byte == '\n'), kind: :invalid_utf8 }
  }

  bytes.into_text() else panic("no byte is invalid")
}

// A failure is left for the second reading to report. A pipe can't be read twice, so it's not
// opened.
fn read_quickly<Record: csv.Csv, T: Plain>(
  path: Path,
  piece_size: Size,
  row_of: pure fn(Numbers) -> T,
) -> Places<T>? {
  {
    if (try io.stat(path)).kind is not :file { return none }
    file = io.open(path)
    file.fail_if_changed(() => read_pieces<Record, T>(file, piece_size, row_of))
  } catch _ {
    none
  }
}

data Unusual {}

fn read_pieces<Record: csv.Csv, T: Plain>(
  file: io.File,
  piece_size: Size,
  row_of: pure fn(Numbers) -> T,
) -> Places<T> {
  size = file.size()
  top = file.read_exact(0, min(size, overlap)) else fail Unusual {}
  header_end = top.find('\n') else fail Unusual {}
  columns = quick_csv.columns_of<Record>(top[..header_end + 1]) else fail Unusual {}
  starts =
    List.filled_by((size - header_end).ceil_div(piece_size), i => header_end + i * piece_size)

  // These sizes are guesses, which only save the lists from growing.
  var found = Places<T>()
  found.reserve(size / 32, size / 2)
  cores.fold(
    starts,
    :in_order,
    found,
    start => {
      bytes = file.read_exact(start, min(piece_size + overlap, size - start)) else fail Unusual {}
      lines = whole_lines(bytes, piece_size, start + bytes.size == size) else fail Unusual {}
      quick_csv.parse(lines, columns, row_of) else fail Unusual {}
    },
    (edit all, take piece) => all.extend(piece),
  )
}

// The lines that follow each line break in the first `piece_size` bytes.
fn whole_lines(bytes: [u8], piece_size: Size, ends_file: Bool) -> [u8]? {
  own = bytes.first_items(piece_size)
  first_break = own.find('\n') else return bytes[..0]
  end = own.size + bytes[own.size..].find_or_end('\n') + 1
  if end > bytes.size and not ends_file { return none }
  bytes[first_break + 1..min(end, bytes.size)]
}
