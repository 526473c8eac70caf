// What a block of memory stands for, and which changes to it leave that alone.

part of packed

spec fn header_at(memory: [u8], index: Int) -> u8 {
  if 0 <= index < memory.size { memory[memory.size - 1 - index] } else { 0 }
}

spec fn bits_before(memory: [u8], index: Int) -> Int {
  decreases index

  claim result >= 0

  if index <= 0 {
    0
  } else {
    bits_before(memory, index - 1) + body_bits(header_at(memory, index - 1))
  }
}

spec fn has_body(memory: [u8], bit: Int, header: u8) -> Bool {
  0 <= bit
    and tick_bits(header) <= fields.max_width
    and is_readable(memory, bit + body_bits(header))
}

spec fn swing_in(memory: [u8], bit: Int, header: u8) -> Swing {
  opaque

  width = range_bits(header)
  Swing {
    range: (1 << width) + Int(value_at(memory, bit, width)),
    ticks: Int(value_at(memory, bit + width, min(tick_bits(header), fields.max_width))),
  }
}

spec fn swings_in(memory: [u8], count: Int) -> [Swing] {
  opaque

  require count >= 0

  claim result.size == count
  claim every i in 0..count {
    result[i] == swing_in(memory, bits_before(memory, i), header_at(memory, i))
  }

  range_list(0, count).map(i => swing_in(memory, bits_before(memory, i), header_at(memory, i)))
}

proof fn bits_grow(memory: [u8], early: Int, late: Int) {
  require 0 <= early <= late
  decreases late

  claim bits_before(memory, early) <= bits_before(memory, late)

  if early < late { bits_grow(memory, early, late - 1) }
}

proof fn header_is_smallest(memory: [u8], bit: Int, header: u8) {
  require tick_bits(header) <= fields.max_width

  spec swing = swing_in(memory, bit, header)

  claim body_bits(header_of(swing)) <= body_bits(header)
  claim if swing.ticks >= (1 << tick_bits(header)) / 16 { header_of(swing) == header }

  width_of_range(swing.range, range_bits(header))
}

proof fn width_of_range(range: StrainRange, width: Int) {
  require 0 <= width < 16, 0 <= range - (1 << width) <= ones(width)

  claim range.bit_width() == width + 1
}

proof fn same_headers(a: [u8], b: [u8], start: Int, end: Int) {
  require 0 <= start <= end <= a.size, a.size == b.size
  require has_same_bits(a, b, 8 * (a.size - end), 8 * (a.size - start))

  claim every i in start..end { header_at(a, i) == header_at(b, i) } by {
    fields.same_bits_same_byte(a, b, a.size - 1 - i)
  }
}

proof fn same_body(a: [u8], b: [u8], bit: Int, header: u8) {
  require has_body(a, bit, header), has_body(b, bit, header)
  require has_same_bits(a, b, bit, bit + body_bits(header))

  claim swing_in(a, bit, header) == swing_in(b, bit, header)

  unfold swing_in(b, bit, header)
  fields.same_bits_same_value(a, b, bit, range_bits(header))
}

proof fn same_start(a: [u8], b: [u8], count: Int) {
  require count >= 0
  require every i in 0..count { header_at(a, i) == header_at(b, i) }
  require every i in 0..count { tick_bits(header_at(a, i)) <= fields.max_width }
  require is_readable(a, bits_before(a, count)), is_readable(b, bits_before(a, count))
  require has_same_bits(a, b, 0, bits_before(a, count))
  decreases count

  claim bits_before(a, count) == bits_before(b, count)
    and swings_in(a, count) == swings_in(b, count)

  if count == 0 { return }
  same_start(a, b, count - 1)
  same_body(a, b, bits_before(a, count - 1), header_at(a, count - 1))
}

proof fn bits_in_headers(memory: [u8], headers: [u8], count: Int) {
  require 0 <= count <= headers.size
  require every i in 0..count { header_at(memory, i) == headers[headers.size - 1 - i] }
  decreases count

  claim bits_before(memory, count) == headers[headers.size - count..].sum(each => body_bits(each))

  if count == 0 { return }
  bits_in_headers(memory, headers, count - 1)
}
