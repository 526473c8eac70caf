// Writes and reads the numbers of a saved log, with claims that tie the two together.

import cursor { Cursor }
import leb128

// The most bytes that a Size takes.
pub const max_size = 9

pub spec fn encoded(number: Size) -> [u8] { leb128.encoding(number) }

pub spec fn encoded_pair(number: u16) -> [u8] { [u8.wrap(number), u8.wrap(number >> 8)] }

// Whether reading has taken just these bytes.
pub spec fn has_read(before: Cursor, bytes: [u8], after: Cursor) -> Bool {
  before.rest == bytes + after.rest
}

pub inline fn put(edit output: List<u8>, number: Size) {
  claim output == old output + encoded(number)

  leb128.put(edit output, u64(number))
}

pub inline fn read(edit input: Cursor) -> Size {
  claim every number: Size {
    if encoded(number).is_prefix_of(old input.rest) {
      succeeds and result == number and has_read(old input, encoded(number), input)
    }
  }

  input.varint_size()
}

// Reads a number that always takes two bytes.
pub inline fn read_pair(edit input: Cursor) -> u16 {
  claim every number: u16 {
    if encoded_pair(number).is_prefix_of(old input.rest) {
      succeeds and result == number and has_read(old input, encoded_pair(number), input)
    }
  }

  input.le16()
}
