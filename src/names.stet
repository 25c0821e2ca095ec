// The names of a file's rows. They're kept end to end, which saves an allocation for each.
import ./buffer { Buffer }

pub type Names { joined: List<u8> = [], ends: List<Size> = [] }

pub fn Names.new() -> Names { Names {} }

pub fn Names.reserve(edit self, rows: Int, bytes: Int) {
  @joined.reserve_exact(bytes)
  @ends.reserve_exact(rows)
}

pub inline fn Names.push(edit self, name: Str) {
  @joined.extend(name)
  @ends.push(@joined.size)
}

pub fn Names.extend(edit self, more: Names) {
  for end in more.ends { @ends.push(@joined.size + end) }
  @joined.extend(more.joined)
}

inline fn Names.start(self, row: Int) -> Size {
  if row == 0 { 0 } else { @ends[row - 1] }
}

pub inline fn Names.bytes(self, row: Int) -> [u8] { @joined[@start(row)..@ends[row]] }

pub fn Names.text(self, row: Int) -> Str { @bytes(row).utf8() else panic("a name is UTF-8") }

pub inline fn Names.write(self, row: Int, edit out: Buffer) {
  start = @start(row)
  out.add_first(@joined[start..], @ends[row] - start)
}

// To read names in no order without waiting for memory, call these two in turn, well ahead.
pub inline fn Names.prefetch_offset(self, row: Int) { @ends.prefetch(row) }

pub inline fn Names.prefetch_name(self, row: Int) {
  @joined.prefetch(@start(row))
  @joined.prefetch(@start(row) + 31)
}

const simple_characters = ascii_set_where(c => c is 'a'..='z' | 'A'..='Z' | '0'..='9' | ' ')

// Whether a name is just letters and digits, with any spaces between them.
pub fn is_simple(name: [u8]) -> Bool {
  name.skip(0, simple_characters) == name.size and name.first() != ' ' and name.last() != ' '
}
