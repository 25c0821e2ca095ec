// Bytes for a file, added a few at a time.

// A short text is copied as one block of this size, whatever its own.
const block = 32

// What's in `bytes` from `size` on is junk.
pub type Buffer { bytes: List<u8>, size: Size = 0 }

pub fn Buffer.new(expected_size: Size) -> Buffer {
  Buffer { bytes: List.filled(expected_size + block, 0) }
}

pub fn Buffer.into_bytes(take self) -> List<u8> {
  @bytes.truncate(@size)
  take @bytes
}

pub inline fn Buffer.add(edit self, text: [u8]) { @add_first(text, text.size) }

// Adds the first `count` bytes of the text. That's quickest if the text goes on for a whole block.
pub inline fn Buffer.add_first(edit self, text: [u8], count: Size) {
  at = @size
  if at + count + block > @bytes.size { @bytes.grow_to(2 * (at + count + block), 0) }
  if count <= block and text.size >= block {
    @bytes[at..at + block].copy_from(text[..block])
  } else {
    @bytes[at..at + count].copy_from(text[..count])
  }

  @size = at + count
}

// A text that's added often, padded to make that quick.
pub type Snippet { padded: List<u8>, size: Size }

pub fn Snippet.new(text: [u8]) -> Snippet {
  Snippet { padded: concat([text, [0; block]]), size: text.size }
}

pub inline fn Buffer.add_snippet(edit self, snippet: Snippet) {
  @add_first(snippet.padded, snippet.size)
}

// The digits of a number below 100 million, with the first in the lowest byte. Each step splits
// every part in two at once, and divides by multiplying.
inline fn eight_digits(number: Int) -> u64 {
  fours = u64(number / 10_000) | (u64(number % 10_000) << 32)
  hundreds = ((fours * 10_486) >> 20) & 0x7f_0000_007f
  twos = hundreds | ((fours - hundreds * 100) << 16)
  tens = ((twos * 103) >> 10) & 0xf_000f_000f_000f
  tens | ((twos - tens * 10) << 8)
}

inline fn Buffer.add_digits(edit self, digits: u64, count: Size) {
  if @size + block > @bytes.size { @bytes.grow_to(2 * (@size + block), 0) }
  @bytes.store_le64(@size, digits | 0x3030_3030_3030_3030)
  @size += count
}

pub inline fn Buffer.add_int(edit self, number: Int) {
  if 0 <= number < 10 { return @add_digits(u64(number), 1) }
  if not (0 <= number < 100_000_000) { return @add("{number}") }
  digits = eight_digits(number)
  zeros = min(digits.trailing_zeros() / 8, 7)
  @add_digits(digits >> (8 * zeros), 8 - zeros)
}

// Adds `"{number}"`. If a short decimal reads back as the number, that's the one that is printed.
pub fn Buffer.add_float(edit self, number: F64) {
  units = (number.abs() * 1e8 + 0.5).to_int_clamped(0, 100_000_000_000_000)
  if units < 100 or F64(units) / 1e8 != number.abs() { return @add("{number}") }
  if number < 0.0 { @add("-") }
  @add_int(units / 100_000_000)
  fraction = eight_digits(units % 100_000_000)
  if fraction == 0 { return }
  @add(".")
  @add_digits(fraction, 8 - fraction.leading_zeros() / 8)
}
