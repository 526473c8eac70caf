// Lemmas that tie words and fields to their bits.

part of fields

proof fn same_bits_are_equal(a: u64, b: u64) {
  require every k in 0..64 { has_bit(a, k) == has_bit(b, k) }

  claim a == b by bits
}

proof fn word_has_bits(memory: [u8], at: Int) {
  require 0 <= at <= memory.size - 8

  claim every k in 0..64 {
    has_bit(memory.load_le64(at), k) == is_set(memory, 8 * at + k)
  }

  claim every bit in 8 * at..8 * at + 64 {
    is_set(memory, bit) == has_bit(memory.load_le64(at), bit - 8 * at)
  }
}

pub proof fn same_bits_same_value(a: [u8], b: [u8], bit: Int, width: Width) {
  require is_readable(a, bit), is_readable(b, bit), has_same_bits(a, b, bit, bit + width)

  claim value_at(a, bit, width) == value_at(b, bit, width)
}

pub proof fn same_bits_same_byte(a: [u8], b: [u8], at: Int) {
  require 0 <= at < min(a.size, b.size), has_same_bits(a, b, 8 * at, 8 * at + 8)

  claim a[at] == b[at]
}

// Two fields side by side can be read or written as one.
pub proof fn field_splits(memory: [u8], bit: Int, low: Width, high: Width) {
  require 0 <= bit, is_readable(memory, bit + low), low + high <= max_width

  spec whole = value_at(memory, bit, low + high)

  claim value_at(memory, bit, low) == whole & ones(low)
  claim value_at(memory, bit + low, high) == whole >> low

  same_bits_are_equal(value_at(memory, bit + low, high), whole >> low)
}

pub proof fn fields_join(low: Size, low_width: Width, high: Size, high_width: Width) {
  require low <= ones(low_width), high <= ones(high_width), low_width + high_width <= max_width

  spec whole = low | (high << low_width)

  claim 0 <= whole <= ones(low_width + high_width) and high << low_width <= ones(max_width)
  claim u64(whole) & ones(low_width) == low and u64(whole) >> low_width == high
}
