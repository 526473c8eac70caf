// Writes and reads the numbers of a saved log, with claims that tie the two together.

import cursor { Cursor }
import leb128

// The most bytes that a number takes.
pub const max_size = 9

pub type Wide = Int where it >= 0

pub spec fn encoded(number: Wide) -> [u8] { leb128.encoding(number) }

pub spec fn encoded_pair(number: u16) -> [u8] { [u8.wrap(number), u8.wrap(number >> 8)] }

// Whether reading has taken just these bytes.
pub spec fn has_read(before: Cursor, bytes: [u8], after: Cursor) -> Bool {
  before.rest == bytes + after.rest
}

pub inline fn put(edit output: List<u8>, number: Wide) {
  claim output == old output + encoded(number)

  leb128.put(edit output, u64(number))
}

pub inline fn read(edit input: Cursor) -> Size {
  claim every number: Size {
    if encoded(number).is_prefix_of(old input.rest) {
      succeeds and result == number and has_read(old input, encoded(number), input)
    }
  }

  input.varint_size()
}

// Reads a number that may be too large for a Size. Returns none if it's too large for an Int.
pub inline fn read_wide(edit input: Cursor) -> Wide? {
  claim every number: Wide {
    if encoded(number).is_prefix_of(old input.rest) {
      succeeds and result == number and has_read(old input, encoded(number), input)
    }
  }

  Wide.of(try Int.of(input.varint()))
}

// Reads a number that always takes two bytes.
pub inline fn read_pair(edit input: Cursor) -> u16 {
  claim every number: u16 {
    if encoded_pair(number).is_prefix_of(old input.rest) {
      succeeds and result == number and has_read(old input, encoded_pair(number), input)
    }
  }

  input.le16()
}

pub spec fn encoded_strain(strain: i16) -> [u8] { encoded_pair(u16.wrap(strain)) }

pub inline fn put_strain(edit output: List<u8>, strain: i16) { output.put_le16(u16.wrap(strain)) }

pub inline fn read_strain(edit input: Cursor) -> i16 {
  claim every strain: i16 {
    if encoded_strain(strain).is_prefix_of(old input.rest) {
      succeeds and result == strain and has_read(old input, encoded_strain(strain), input)
    }
  }

  i16.wrap(read_pair(edit input))
}
