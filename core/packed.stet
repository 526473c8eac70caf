// A bit-packed stack of swings in one block of memory, which can also be read from its start.
//
// Each swing has a one-byte header and a body. Bodies grow up from the start of the block, and
// headers grow down from its end, so a body's size can be found from either side of it.
//
//   header, low 4 bits    r, the number of bits in the range after its leading 1
//   header, high 4 bits   t, the number of hex digits in the ticks
//   body                  those r bits, and then the ticks in 4t bits, lowest bit first

import cursor { Cursor }
import ./histogram { Histogram }
import ./rainflow { Strain, StrainRange, Time, closed_range, distance, max_range, max_time }

// With these, even the last field can be reached by a single 64-bit load.
const spare_bytes = 8

// A header, 15 bits of range and 56 of ticks.
const max_swing_bytes = 10

// A swing over n readings in a row has a header, 15 bits of range and at most n hex digits of
// ticks.
pub const max_bits_per_reading = 27

// The move from one reversal to the next. Swings rise and fall in turn, so no sign is stored.
pub data Swing { range: StrainRange, ticks: Time } where range > 0

// A place between two swings, given by what comes before it.
pub data Position { swings: Size = 0, bits: Size = 0 }

// Returns the size of the smallest block that holds all that comes before this position.
pub fn Position.bytes_needed(self) -> Int {
  if @swings == 0 { 0 } else { @bits.ceil_div(8) + spare_bytes + @swings }
}

pub inline fn Position.after(self, swing: Swing) -> Position {
  Position { swings: @swings + 1, bits: @bits + body_bits(header_of(swing)) }
}

pub type PackedSwings { memory: List<u8>, pub readonly end: Position = Position {} }

const max_field_width = 56

type FieldWidth = Int where 0 <= it <= max_field_width

// Returns enough bytes for this many swings of any size.
pub fn room_for(swings: Size) -> Size { spare_bytes + swings * max_swing_bytes }

pub fn PackedSwings.new(bytes: Size) -> PackedSwings {
  PackedSwings { memory: List.filled(bytes, u8(0)) }
}

pub fn PackedSwings.capacity(self) -> Size { @memory.size }

pub fn PackedSwings.count(self) -> Size { @end.swings }

// Returns false, and changes nothing, if the swing doesn't fit.
pub inline fn PackedSwings.push(edit self, swing: Swing) -> Bool {
  header = header_of(swing)
  end = @end.after(swing)
  if end.bytes_needed() > @memory.size { return false }

  @memory[@memory.size - end.swings] = header
  @write_body(@end.bits, header, swing)
  @end = end
  true
}

pub inline fn PackedSwings.pop(edit self) -> Swing {
  require @count() > 0

  var end = @end
  swing = @read_back(edit end)
  @end = end
  swing
}

// Returns the swing that starts at a position, and moves the position past it.
pub inline fn PackedSwings.read(self, edit at: Position) -> Swing {
  header = @memory[@memory.size - 1 - at.swings]
  swing = @read_body(at.bits, header)
  at = Position { swings: at.swings + 1, bits: at.bits + body_bits(header) }
  swing
}

// Returns the swing that ends at a position, and moves the position before it.
pub inline fn PackedSwings.read_back(self, edit at: Position) -> Swing {
  header = @memory[@memory.size - at.swings]
  at = Position { swings: at.swings - 1, bits: at.bits - body_bits(header) }
  @read_body(at.bits, header)
}

// Copies the swings before `end` to a new block of this size.
pub fn PackedSwings.prefix(self, end: Position, bytes: Size) -> PackedSwings {
  require end.bytes_needed() <= bytes

  var memory = lay_out(@memory[..end.bits.ceil_div(8)], @memory.last_items(end.swings), bytes)
  if end.bits % 8 != 0 { memory[end.bits / 8] &= u8(ones(end.bits % 8)) }
  PackedSwings { memory, end }
}

// Makes a block of this size in one allocation, since a list that grew would take up to twice that.
fn lay_out(bodies: [u8], headers: [u8], bytes: Size) -> List<u8> {
  var memory = List<u8>()
  memory.reserve(bytes)
  memory.extend(bodies)
  memory.grow_to(bytes - headers.size, 0)
  memory.extend(headers)
  memory
}

pub inline fn PackedSwings.each_range(self, visit: fn(StrainRange)) {
  var bit: Size = 0
  for header in reverse @memory.last_items(@count()) {
    visit(@read_range(bit, header))
    bit += body_bits(header)
  }
}

pub inline fn PackedSwings.each_range_back(self, visit: fn(StrainRange)) {
  var bit: Size = @end.bits
  for header in @memory.last_items(@count()) {
    bit -= body_bits(header)
    visit(@read_range(bit, header))
  }
}

// Moves every closed cycle up to a range of `limit` to `tally`, by running the stack through
// itself. Returns the range of the smallest closed cycle that's left.
pub simd fn PackedSwings.remove_cycles(
  edit self,
  limit: StrainRange,
  edit tally: Histogram,
) -> StrainRange? {
  claim @count() + 2 * tally.counts.sum() == (old self).count() + 2 * (old tally).counts.sum()

  count = @count()
  @rewind()

  // These are the ranges of the top two swings. While there aren't two, `under` is less than `top`.
  var under = -1, top = 0
  var at = Position {}, smallest = max_range + 1
  for index in 0..count {
    var swing = @read(edit at)
    while top <= min(min(under, swing.range), limit) {
      invariant @count() + 2 * tally.counts.sum() == index + 2 * (old tally).counts.sum()
      decreases @count()

      tally.add(top)
      ticks = @pop().ticks + @pop().ticks
      swing = Swing { range: under - top + swing.range, ticks: ticks + swing.ticks }
      (under, top) = @top_ranges()
    }

    smallest = min(smallest, closed_range(under, top, swing.range))
    if not @push(swing) { panic("swings that were packed before no longer fit") }
    (under, top) = (top, swing.range)
  }

  StrainRange.of(smallest)
}

// Empties the stack, but leaves its swings readable until pushes overwrite them. So a caller can
// rewrite them in place, provided that it never pushes more bits or swings than it has read.
fn PackedSwings.rewind(edit self) { @end = Position {} }

inline fn PackedSwings.top_ranges(self) -> (Int, Int) {
  if @count() == 0 { return (-1, 0) }
  header = @memory[@memory.size - @count()]
  bit = @end.bits - body_bits(header)
  top = @read_range(bit, header)
  if @count() == 1 { return (0, top) }
  under = @memory[@memory.size - @count() + 1]
  (@read_range(bit - body_bits(under), under), top)
}

// Writes the count, the headers and the bodies, without the free space between them.
pub fn PackedSwings.encode(self, edit output: List<u8>) {
  cursor.put_length_prefixed(edit output, @memory.last_items(@end.swings))
  output.extend(@memory[..@end.bits.ceil_div(8)])
}

// Returns none if a header is impossible.
pub simd fn PackedSwings.decode(edit input: Cursor) -> PackedSwings? {
  headers = input.length_prefixed()
  var largest: u8 = 0, bits = 0
  for header in headers {
    largest = max(largest, header)
    bits += header % 16 + 4 * (header / 16)
  }

  if tick_bits(largest) > max_field_width { return none }
  bodies = input.bytes(bits.ceil_div(8))
  PackedSwings {
    memory: lay_out(bodies, headers, bodies.size + spare_bytes + headers.size),
    end: Position { swings: headers.size, bits },
  }
}

// What a run of swings adds up to.
pub data Survey {
  ticks: Time = 0,
  last_strain: Strain = 0,

  // The smallest cycle that's closed without the last swing, which ends at the newest reading.
  smallest_closed: StrainRange? = none,

  // Whether some ticks have a leading zero, which `push` never writes.
  is_padded: Bool = false,
}

// Follows the swings from a strain. Returns none if they lead out of the range of a strain or a
// time.
pub simd fn PackedSwings.survey(self, first: Strain, starts_rising: Bool) -> Survey? {
  // This is how far the next swing can go. Measuring it from each end in turn needs no sign.
  var room = if starts_rising { distance(first, highest) } else { distance(first, lowest) }
  var bit: Size = 0, ticks: Time = 0, padding = 0
  var under = -1, top = 0, closed = max_range + 1, smallest = max_range + 1
  for header in reverse @memory.last_items(@count()) {
    swing = @read_body(bit, header)
    if swing.range > room or ticks + swing.ticks > max_time { return none }
    room = max_range - (room - swing.range)
    ticks += swing.ticks
    bit += body_bits(header)
    padding |= swing.ticks - (1 << tick_bits(header)) / 16
    smallest = min(smallest, closed)
    closed = closed_range(under, top, swing.range)
    (under, top) = (top, swing.range)
  }

  rises_next = starts_rising == (@count() % 2 == 0)
  Survey {
    ticks,
    last_strain: i16(if rises_next { highest - room } else { lowest + room }),
    smallest_closed: StrainRange.of(smallest),
    is_padded: padding < 0,
  }
}

const lowest = i16.min_value()
const highest = i16.max_value()

// Removing a closed cycle joins three swings into one. That one never takes more bits than the
// three did, which is why cycles can be removed in place.
pub proof fn joining_needs_no_more_room(before: Swing, cycle: Swing, after: Swing, joined: Swing) {
  require cycle.range <= before.range, cycle.range <= after.range
  require joined.range == before.range - cycle.range + after.range
  require joined.ticks == before.ticks + cycle.ticks + after.ticks

  claim body_bits(header_of(joined))
    <= body_bits(header_of(before)) + body_bits(header_of(cycle)) + body_bits(header_of(after))
}

fn header_of(swing: Swing) -> u8 {
  u8(swing.range.bit_width() - 1 + 16 * ((swing.ticks.bit_width() + 3) / 4))
}

fn range_bits(header: u8) -> Int { Int(header) % 16 }

fn tick_bits(header: u8) -> Int { 4 * (Int(header) / 16) }

fn body_bits(header: u8) -> Int { range_bits(header) + tick_bits(header) }

inline fn PackedSwings.read_range(self, bit: Size, header: u8) -> StrainRange {
  (1 << range_bits(header)) + @read_field(bit, range_bits(header))
}

// A body is one field, unless its swing took more than 2^40 ticks.
inline fn PackedSwings.read_body(self, bit: Size, header: u8) -> Swing {
  width = range_bits(header)
  if body_bits(header) <= max_field_width {
    body = @read_field(bit, body_bits(header))
    Swing { range: (1 << width) + (body & Int(ones(width))), ticks: body >> width }
  } else {
    Swing { range: @read_range(bit, header), ticks: @read_field(bit + width, tick_bits(header)) }
  }
}

inline fn PackedSwings.write_body(edit self, bit: Size, header: u8, swing: Swing) {
  width = range_bits(header)
  low_bits = swing.range - (1 << width)
  if body_bits(header) <= max_field_width {
    @write_field(bit, body_bits(header), low_bits | (swing.ticks << width))
  } else {
    @write_field(bit, width, low_bits)
    @write_field(bit + width, tick_bits(header), swing.ticks)
  }
}

fn PackedSwings.read_field(self, bit: Size, width: FieldWidth) -> Int {
  Int((@memory.load_le64(bit / 8) >> (bit % 8)) & ones(width))
}

// This leaves the bits after the field alone, since a rewrite may not have read them yet.
fn PackedSwings.write_field(edit self, bit: Size, width: FieldWidth, value: Size) {
  others = @memory.load_le64(bit / 8) & ~(ones(width) << (bit % 8))
  @memory.store_le64(bit / 8, others | (u64(value) << (bit % 8)))
}

fn ones(width: FieldWidth) -> u64 { (u64(1) << width) - 1 }
