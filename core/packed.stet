// A bit-packed stack of swings in one block of memory, which can also be read from its start.
//
// Each swing has a one-byte header and a body. Bodies grow up from the start of the block, and
// headers grow down from its end, so a body's size can be found from either side of it.
//
//   header, low 4 bits    r, the number of bits in the range after its leading 1
//   header, high 4 bits   t, the number of hex digits in the ticks
//   body                  those r bits, and then the ticks in 4t bits, lowest bit first

part proofs/packed, proofs/paths

import cursor { Cursor }
import ./archive { Tick, can_recount, recounted, recounted_path }
import ./fields { has_same_bits, is_readable, ones, value_at }
import ./histogram { Histogram }
import ./pile { Pile, can_follow, is_course, smallest_cycle, strains_of, top_cycle }
import ./rainflow {
  Point, Strain, StrainRange, Time, closed_range, distance, max_range, max_time, no_cycle,
}
import ./thinning
import ./varints

// With these, even the last field can be reached by a single 64-bit load.
const slack_bytes = 8

// A header, 15 bits of range and 56 of ticks.
const max_swing_bytes = 10

// A swing over n readings in a row has a header, 15 bits of range and at most n hex digits of
// ticks.
pub const max_bits_per_reading = 27

// The move from one reversal to the next. Swings rise and fall in turn, so no sign is stored.
pub data Swing { range: StrainRange, ticks: Time } where range > 0

// A place between two swings, given by what comes before it.
pub data Position { swings: Size = 0, bits: Size = 0 }

// Returns the size of the smallest block that holds all that comes before this position.
pub fn Position.bytes_needed(self) -> Int {
  if @swings == 0 { 0 } else { @bits.ceil_div(8) + slack_bytes + @swings }
}

pub inline fn Position.after(self, swing: Swing) -> Position {
  proved require @swings < 1 << 55, @bits < 1 << 55

  Position { swings: @swings + 1, bits: @bits + body_bits(header_of(swing)) }
}

// Returns where this position would be if a swing before it were removed.
pub fn Position.without(self, swing: Swing) -> Position {
  proved require @swings > 0, @bits >= bits_for_range(swing.range) + bits_for_ticks(swing.ticks)

  claim result.swings == @swings - 1
    and result.bits == @bits - bits_for_range(swing.range) - bits_for_ticks(swing.ticks)

  Position { swings: @swings - 1, bits: @bits - body_bits(header_of(swing)) }
}

pub type PackedSwings { memory: List<u8>, pub readonly end: Position = Position {} }
  claim @end.bytes_needed() <= @memory.size and @end.bits == bits_before(@memory, @end.swings)
  claim every i in 0..@end.swings { tick_bits(header_at(@memory, i)) <= fields.max_width }

// The swings that the memory stands for, oldest first.
pub spec fn PackedSwings.items(self) -> [Swing] { swings_in(@memory, @end.swings) }

// Whether a position is at the start of a swing, or at the end of the last.
pub spec fn PackedSwings.has_position(self, at: Position) -> Bool {
  at.swings <= @end.swings and at.bits == bits_before(@memory, at.swings)
}

// Whether no swing takes more bits than it needs. Only a forged save has one that does.
pub spec fn PackedSwings.is_tight(self) -> Bool {
  every i in 0..@end.swings { header_at(@memory, i) == header_of(@items()[i]) }
}

// Returns enough bytes for this many swings of any size.
pub fn room_for(swings: Size) -> Size {
  proved require swings <= 1 << 50

  slack_bytes + swings * max_swing_bytes
}

pub fn PackedSwings.new(bytes: Size) -> PackedSwings {
  claim result.count() == 0 and result.capacity() == bytes

  PackedSwings { memory: List.filled(bytes, u8(0)) }
}

pub fn PackedSwings.capacity(self) -> Size { @memory.size }

pub fn PackedSwings.count(self) -> Size { @end.swings }

// Returns false, and changes nothing, if the swing doesn't fit.
pub inline fn PackedSwings.push(edit self, swing: Swing) -> Bool {
  claim result == ((old @end).after(swing).bytes_needed() <= @capacity())
  claim if result {
    @items() == (old self).items() + [swing] and @end == (old @end).after(swing)
  } else {
    identical(self, old self)
  }

  claim @capacity() == (old self).capacity() and (@is_tight() or not (old self).is_tight())

  // The free space is left alone.
  claim has_same_bits(old @memory, @memory, @end.bits, 8 * (@memory.size - @end.swings))

  if @end.after(swing).bytes_needed() > @memory.size { return false }
  @push_into_room(swing)
  true
}

inline fn PackedSwings.push_into_room(edit self, swing: Swing) {
  proved require @end.after(swing).bytes_needed() <= @capacity()

  claim @items() == (old self).items() + [swing] and @end == (old @end).after(swing)
  claim @capacity() == (old self).capacity() and (@is_tight() or not (old self).is_tight())
  claim has_same_bits(old @memory, @memory, @end.bits, 8 * (@memory.size - @end.swings))

  header = header_of(swing)
  end = @end.after(swing)
  @memory[@memory.size - end.swings] = header
  spec with_header = @memory
  write_body(edit @memory, @end.bits, header, swing)
  proof {
    fields.same_bits_same_byte(with_header, @memory, @memory.size - end.swings)
    same_start(old @memory, @memory, @end.swings)
  }

  @end = end
}

pub inline fn PackedSwings.pop(edit self) -> Swing {
  require @count() > 0

  claim (old self).items() == @items() + [result] and @count() == (old self).count() - 1
  claim @memory == old @memory and (@is_tight() or not (old self).is_tight())
  claim @end.after(result).bits <= old @end.bits

  var end = @end
  swing = @read_back(edit end)
  proof header_is_smallest(@memory, end.bits, header_at(@memory, end.swings))
  @end = end
  swing
}

// Returns the swing that starts at a position, and moves the position past it.
pub inline fn PackedSwings.read(self, edit at: Position) -> Swing {
  proved require @has_position(at), at.swings < @count()

  claim result == @items()[old at.swings] and at.swings == old at.swings + 1 and @has_position(at)

  read_next(@memory, edit at)
}

inline fn read_next(memory: [u8], edit at: Position) -> Swing {
  spec next_header = header_at(memory, old at.swings)

  proved require at.swings < memory.size, has_body(memory, at.bits, next_header)

  claim result == swing_in(memory, old at.bits, next_header)
  claim at.swings == old at.swings + 1 and at.bits == old at.bits + body_bits(next_header)

  header = memory[memory.size - 1 - at.swings]
  swing = read_body(memory, at.bits, header)
  at = Position { swings: at.swings + 1, bits: at.bits + body_bits(header) }
  swing
}

// Returns the swing that ends at a position, and moves the position before it.
pub inline fn PackedSwings.read_back(self, edit at: Position) -> Swing {
  proved require @has_position(at), at.swings > 0

  claim at.swings == old at.swings - 1 and result == @items()[at.swings] and @has_position(at)

  header = @memory[@memory.size - at.swings]
  at = Position { swings: at.swings - 1, bits: at.bits - body_bits(header) }
  read_body(@memory, at.bits, header)
}

// Copies the swings before `end` to a new block of this size.
pub fn PackedSwings.prefix(self, end: Position, bytes: Size) -> PackedSwings {
  require end.bytes_needed() <= bytes
  proved require @has_position(end)

  claim result.items() == @items()[..end.swings] and result.end == end
  claim result.capacity() == bytes and (result.is_tight() or not @is_tight())

  var memory = lay_out(@memory[..end.bits.ceil_div(8)], @memory.last_items(end.swings), bytes)
  if end.bits % 8 != 0 { memory[end.bits / 8] &= u8(ones(end.bits % 8)) }
  proof {
    if end.swings > 0 { same_start(@memory, memory, end.swings) }
  }

  PackedSwings { memory, end }
}

// Makes a block of this size in one allocation, since a list that grew would take up to twice that.
// It takes none if `memory` has the room.
fn lay_out(bodies: [u8], headers: [u8], bytes: Size, take memory: List<u8> = []) -> List<u8> {
  proved require bodies.size + headers.size <= bytes

  claim result.size == bytes
  claim every i in 0..bodies.size { result[i] == bodies[i] }
  claim every i in bytes - headers.size..bytes { result[i] == headers[i - (bytes - headers.size)] }

  memory.clear()
  memory.reserve(bytes)
  memory.extend(bodies)
  memory.grow_to(bytes - headers.size, 0)
  memory.extend(headers)
  memory
}

pub inline fn PackedSwings.each_range(self, visit: fn(Int, StrainRange)) {
  var bit: Size = 0
  headers = @memory.last_items(@count())
  for index in 0..headers.size {
    invariant bit == bits_before(@memory, index)

    header = headers[headers.size - 1 - index]
    proof bits_grow(@memory, index + 1, @count())
    visit(index, read_range(@memory, bit, header))
    bit += body_bits(header)
  }
}

// Visits the ranges newest first, each with how many came before it in that order.
pub inline fn PackedSwings.each_range_back(self, visit: fn(Int, StrainRange)) {
  var bit: Size = @end.bits
  for later, header in @memory.last_items(@count()) {
    invariant bit == bits_before(@memory, @count() - later)

    proof bits_grow(@memory, @count() - later, @count())
    bit -= body_bits(header)
    visit(later, read_range(@memory, bit, header))
  }
}

// How far a rewrite in place has read. It reads each of the original swings in turn, and writes
// what should replace it lower down in the same memory.
data Rewrite { at: Position, original: ProofOnly<PackedSwings> }

// Whether writing hasn't got ahead of reading, so that the swings still to be read are intact.
spec fn PackedSwings.is_behind(self, rewrite: Rewrite) -> Bool {
  (at, original) = (rewrite.at, rewrite.original)
  original.has_position(at)
    and @count() <= at.swings
    and @end.bits <= at.bits
    and @memory.size == original.memory.size
    and has_same_bits(original.memory, @memory, at.bits, 8 * (@memory.size - at.swings))
}

// Whether writing would still be behind after this swing.
spec fn PackedSwings.stays_behind(self, rewrite: Rewrite, swing: Swing) -> Bool {
  @count() < rewrite.at.swings and @end.bits + body_bits(header_of(swing)) <= rewrite.at.bits
}

// Empties the stack, and starts to rewrite the swings that it had from `start` on.
inline fn PackedSwings.rewind(edit self, start: Position) -> Rewrite {
  proved require @has_position(start)

  claim @count() == 0 and @is_behind(result)
  claim result.at == start and identical(result.original, old self)

  rewrite = Rewrite { at: start, original: proof_only(self) }
  @end = Position {}
  rewrite
}

// Returns the next of the original swings, which leaves room to write one that's no larger.
inline fn PackedSwings.read_original(self, edit rewrite: Rewrite) -> Swing {
  spec index = old rewrite.at.swings
  spec original = old rewrite.original

  proved require @is_behind(rewrite), rewrite.at.swings < rewrite.original.count()

  claim result == original.items()[index] and rewrite.at.swings == index + 1
  claim @is_behind(rewrite) and @stays_behind(rewrite, result)
  claim identical(rewrite.original, original)

  proof {
    bits_grow(original.memory, index + 1, original.count())
    same_headers(original.memory, @memory, index, index + 1)
    same_body(original.memory, @memory, rewrite.at.bits, header_at(@memory, index))
  }

  read_next(@memory, edit rewrite.at)
}

// Pushes a swing into the room that reading has left.
inline fn PackedSwings.write_behind(edit self, rewrite: Rewrite, swing: Swing) {
  proved require @is_behind(rewrite), @stays_behind(rewrite, swing)

  claim @items() == (old self).items() + [swing] and @is_behind(rewrite)
  claim @is_tight() or not (old self).is_tight()

  @push_into_room(swing)
}

// Moves every closed cycle up to a range of `limit` to `tally`, by running the stack through
// itself. Returns the range of the smallest closed cycle that's left.
pub simd fn PackedSwings.remove_cycles(
  edit self,
  limit: StrainRange,
  edit tally: Histogram,
  path: ProofOnly<List<Point>>,
) -> StrainRange? {
  spec empty = Pile { points: [], tallied: (old tally).cycles(), cutoff: old tally.largest }
  spec left = empty.stacked_all(path, limit)

  proved require spans(@items(), path), is_course(path), path.size + 2 * tally.cycles() <= max_time

  claim spans(@items(), left.points)
    and tally.cycles() == left.tallied
    and tally.largest == left.cutoff
  claim (result else no_cycle) == smallest_cycle(strains_of(left.points))
    and (result else no_cycle) > limit
  claim @is_tight() and @capacity() == (old self).capacity()

  count = @count()
  var rewrite = @rewind(Position {})

  // `under` and `top` are the top two swings' ranges. Until there are two, `under` is the lower.
  var under = -1, top = 0, smallest = no_cycle
  proof pile.stacking_goes_on(empty, path, 0, limit)
  proof unfold empty.stacked(path[0], limit)
  for index in 0..count {
    spec done = empty.stacked_all(path[..index + 1], limit)

    invariant spans(@items(), done.points)
      and tally.cycles() == done.tallied
      and tally.largest == done.cutoff
    invariant @has_on_top(under, top) and @is_tight()
    invariant smallest == smallest_cycle(strains_of(done.points)) and smallest > limit
    invariant @is_behind(rewrite) and rewrite.at.swings == index

    proof {
      pile.stacking_all_thins(empty, path, index + 1, limit)
      pile.stacking_goes_on(empty, path, index + 1, limit)
      pile.smallest_after_stacking(done, path[index + 1], limit)
    }

    swing = @read_original(edit rewrite)
    joined = @pop_cycles(
      swing,
      limit,
      edit tally,
      edit under,
      edit top,
      proof_only(done),
      proof_only(path[index + 1]),
    )
    smallest = min(smallest, closed_range(under, top, joined.range))
    @write_behind(rewrite, joined)
    (under, top) = (top, joined.range)
  }

  prove path[..count + 1] == path
  StrainRange.of(smallest)
}

// Removes the swings before `start`, and moves the others down in place.
pub fn PackedSwings.remove_before(edit self, start: Position) {
  proved require @has_position(start)

  claim @items() == (old self).items()[start.swings..]
  claim @is_tight() and @capacity() == (old self).capacity()

  count = @count()
  var rewrite = @rewind(start)
  for index in start.swings..count {
    // The swings that have been read are now at the bottom.
    invariant @items() == (old self).items()[start.swings..index] and @is_tight()

    // Writing never gets ahead of reading.
    invariant @is_behind(rewrite) and rewrite.at.swings == index

    swing = @read_original(edit rewrite)
    @write_behind(rewrite, swing)
  }
}

// Counts the swings in ticks of another length, in place. The first swing begins at `start`. It's
// the points that are rounded, since the errors of rounded swings would add up.
pub inline fn PackedSwings.recount(
  edit self,
  start: Time,
  from: Tick,
  to: Tick,
  path: ProofOnly<List<Point>>,
) {
  spec after = recounted_path(path, from, to)

  proved require spans(@items(), path), start == path[0].ticks, can_recount(path, from, to)

  claim spans(@items(), after)

  count = @count()
  var rewrite = @rewind(Position {}), ticks = start, new_ticks = recounted(start, from, to)
  for index in 0..count {
    invariant @count() == index and spans(@items(), after[..index + 1])
    invariant ticks == path[index].ticks and new_ticks == after[index].ticks
    invariant @is_behind(rewrite) and rewrite.at.swings == index

    swing = @read_original(edit rewrite)
    ticks += swing.ticks
    next = recounted(ticks, from, to)
    rounded = Swing { range: swing.range, ticks: next - new_ticks }
    proof fewer_ticks_need_no_more_room(swing, rounded)
    @write_behind(rewrite, rounded)
    new_ticks = next
  }
}

// Pops and tallies the cycles that a swing closes, and returns the swing that replaces them all.
inline fn PackedSwings.pop_cycles(
  edit self,
  swing: Swing,
  limit: StrainRange,
  edit tally: Histogram,
  edit under: Int,
  edit top: Int,
  before: ProofOnly<Pile>,
  point: ProofOnly<Point>,
) -> Swing {
  spec points = before.points
  spec after = before.stacked(point, limit)

  proved require spans(@items(), points), joins(swing, points[@count()], point)
  proved require is_course(points), can_follow(points, point), @has_on_top(under, top), @is_tight()
  proved require tally.cycles() == before.tallied, tally.largest == before.cutoff
  proved require points.size + 2 * before.tallied <= max_time

  claim spans(@items() + [result], after.points)
  claim tally.cycles() == after.tallied and tally.largest == after.cutoff
  claim @has_on_top(under, top) and @is_tight() and @memory == old @memory
  claim @end.after(result).bits <= (old @end).after(swing).bits
  claim min(closed_range(under, top, result.range), no_cycle)
    == top_cycle(strains_of(points[..@count() + 1]), point.strain)

  var joined = swing
  proof top_by_swings(@items(), joined, points, point)
  while top <= min(min(under, joined.range), limit) {
    spec now = Pile {
      points: points[..@count() + 1],
      tallied: tally.cycles(),
      cutoff: tally.largest,
    }

    invariant spans(@items(), now.points) and joins(joined, points[@count()], point)
    invariant is_course(now.points)
      and can_follow(now.points, point)
      and now.stacked(point, limit) == after
    invariant @has_on_top(under, top) and @is_tight() and @memory == old @memory
    invariant @end.after(joined).bits <= (old @end).after(swing).bits
    invariant min(closed_range(under, top, joined.range), no_cycle)
      == top_cycle(strains_of(now.points), point.strain)
    decreases @count()

    spec stack = points[..@count() + 1]
    proof pile.course_pops(stack, point)
    tally.add(top)
    (cycle, earlier) = (@pop(), @pop())
    spec later = joined
    joined = Swing {
      range: under - top + joined.range,
      ticks: earlier.ticks + cycle.ticks + joined.ticks,
    }

    (under, top) = @top_ranges()
    proof {
      joining_needs_no_more_room(earlier, cycle, later, joined)
      prove stack[..stack.size - 2] == points[..@count() + 1]
      top_by_swings(@items(), joined, points[..@count() + 1], point)
    }
  }

  joined
}

spec fn PackedSwings.has_on_top(self, under: Int, top: Int) -> Bool {
  (count, items) = (@end.swings, @items())
  top == (if count > 0 { items[count - 1].range } else { 0 })
    and under == if count > 1 { items[count - 2].range } else { count - 1 }
}

inline fn PackedSwings.top_ranges(self) -> (Int, Int) {
  claim @has_on_top(result.0, result.1)

  if @count() == 0 { return (-1, 0) }
  header = @memory[@memory.size - @count()]
  bit = @end.bits - body_bits(header)
  top = read_range(@memory, bit, header)
  if @count() == 1 { return (0, top) }
  under = @memory[@memory.size - @count() + 1]
  (read_range(@memory, bit - body_bits(under), under), top)
}

spec fn PackedSwings.headers(self) -> [u8] { @memory[@memory.size - @end.swings..] }

spec fn PackedSwings.bodies(self) -> [u8] { @memory[..(@end.bits + 7) / 8] }

pub spec fn PackedSwings.encoded(self) -> [u8] {
  opaque

  varints.encoded(@end.swings) + @headers() + @bodies()
}

// Writes the count, the headers and the bodies, without the free space between them.
pub fn PackedSwings.encode(self, edit output: List<u8>) {
  claim output == old output + @encoded()

  varints.put(edit output, @end.swings)
  output.extend(@memory.last_items(@end.swings))
  output.extend(@memory[..@end.bits.ceil_div(8)])
}

// Returns an empty list that has this block's room, for `decode` to use again.
pub fn PackedSwings.into_memory(take self) -> List<u8> {
  claim result == []

  var memory = take @memory
  memory.clear()
  memory
}

// Returns none if a header is impossible. The swings go in `reused`, if it has the room.
pub simd fn PackedSwings.decode(edit input: Cursor, take reused: List<u8>) -> PackedSwings? {
  claim every original: PackedSwings {
    if old input.rest == original.encoded() {
      succeeds
        and result is some(decoded)
        and decoded.items() == original.items()
        and input.rest.size == 0
    }
  }

  prove every original: PackedSwings {
    if input.rest == original.encoded() {
      varints.encoded(original.end.swings).is_prefix_of(input.rest)
        and input.rest[varints.encoded(original.end.swings).size..]
          == original.headers() + original.bodies()
    }
  }

  count = varints.read(edit input)
  headers = input.bytes(count)
  prove every original: PackedSwings {
    if old input.rest == original.encoded() {
      headers == original.headers() and input.rest == original.bodies()
    }
  }

  var largest: u8 = 0, bits = 0
  for index, header in headers {
    invariant every i in 0..index { headers[i] <= largest }
    invariant largest == 0 or headers.has(largest)

    largest = max(largest, header)
    bits += header % 16 + 4 * (header / 16)
  }

  prove every original: PackedSwings {
    if old input.rest == original.encoded() {
      bits == original.end.bits and tick_bits(largest) <= fields.max_width
    }
  } by {
    bits_in_headers(original.memory, headers, headers.size)
  }

  if tick_bits(largest) > fields.max_width { return none }
  bodies = input.bytes(bits.ceil_div(8))
  memory = lay_out(bodies, headers, bodies.size + slack_bytes + headers.size, reused)
  proof bits_in_headers(memory, headers, headers.size)
  prove every original: PackedSwings {
    if old input.rest == original.encoded() { swings_in(memory, headers.size) == original.items() }
  } by {
    if headers.size > 0 { same_start(original.memory, memory, headers.size) }
  }

  PackedSwings { memory, end: Position { swings: headers.size, bits } }
}

// What a run of swings adds up to.
pub data Survey {
  last: Point = Point {},

  // The smallest cycle that's closed without the newest swing.
  smallest_closed: StrainRange? = none,

  // Whether some ticks have a leading zero, which `push` never writes.
  is_padded: Bool = false,
}

// Follows the swings from a point. Returns none if they lead out of the range of a strain or a
// time.
pub simd fn PackedSwings.survey(self, first: Point, starts_rising: Bool) -> Survey? {
  spec path = path_from(first, starts_rising, @items())

  claim (result is not none) == spans(@items(), path)
  claim if result is some(survey) {
    survey.last == path[@count()]
      and (survey.is_padded or @is_tight())
      and (survey.smallest_closed else no_cycle)
        == smallest_cycle(strains_of(path[..max(path.size - 1, 1)]))
  }

  // This is how far the next swing can go. Measuring it from each end in turn needs no sign.
  var room = distance(first.strain, if starts_rising { highest } else { lowest })
  var bit: Size = 0, ticks = first.ticks, padding = 0
  var under = -1, top = 0, smallest = no_cycle
  for later, header in reverse @memory.last_items(@count()) {
    spec done = @count() - later

    invariant bit == bits_before(@memory, done) and ticks == path[done].ticks
    invariant room == distance(
      path[done].strain,
      if starts_rising == (done % 2 == 0) { highest } else { lowest },
    )
    invariant every i in 0..done { joins(@items()[i], path[i], path[i + 1]) }
    invariant top == (if done > 0 { @items()[done - 1].range } else { 0 })
    invariant under == if done > 1 { @items()[done - 2].range } else { done - 1 }
    invariant smallest == smallest_cycle(strains_of(path[..max(path.size - max(later, 1), 1)]))

    spec index = @count() - 1 - later
    prove header == header_at(@memory, index)
    proof bits_grow(@memory, index + 1, @count())
    swing = read_body(@memory, bit, header)
    proof path_goes_on(first, starts_rising, @items(), index)
    if swing.range > room or ticks + swing.ticks > max_time { return none }
    proof header_is_smallest(@memory, bit, header)
    proof smallest_on_path(first, starts_rising, @items(), index)
    room = max_range - (room - swing.range)
    ticks += swing.ticks
    bit += body_bits(header)
    padding = min(padding, swing.ticks - (1 << tick_bits(header)) / 16)
    if later > 0 {
      smallest = min(smallest, closed_range(under, top, swing.range))
    }

    (under, top) = (top, swing.range)
  }

  rises_next = starts_rising == (@count() % 2 == 0)
  Survey {
    last: Point { ticks, strain: i16(if rises_next { highest - room } else { lowest + room }) },
    smallest_closed: StrainRange.of(smallest),
    is_padded: padding < 0,
  }
}

const lowest = i16.min_value()
const highest = i16.max_value()

// Removing a closed cycle joins three swings into one. That one never takes more bits than the
// three did, which is why cycles can be removed in place.
pub proof fn joining_needs_no_more_room(before: Swing, cycle: Swing, after: Swing, joined: Swing) {
  require cycle.range <= before.range, cycle.range <= after.range
  require joined.range == before.range - cycle.range + after.range
  require joined.ticks == before.ticks + cycle.ticks + after.ticks

  claim body_bits(header_of(joined))
    <= body_bits(header_of(before)) + body_bits(header_of(cycle)) + body_bits(header_of(after))
}

proof fn fewer_ticks_need_no_more_room(swing: Swing, rounded: Swing) {
  require rounded.range == swing.range, rounded.ticks <= swing.ticks

  claim body_bits(header_of(rounded)) <= body_bits(header_of(swing))
}

fn header_of(swing: Swing) -> u8 {
  claim range_bits(result) == swing.range.bit_width() - 1
  claim tick_bits(result) == 4 * ((swing.ticks.bit_width() + 3) / 4)
  claim tick_bits(result) <= fields.max_width

  u8(swing.range.bit_width() - 1 + 16 * ((swing.ticks.bit_width() + 3) / 4))
}

fn range_bits(header: u8) -> Int { Int(header) % 16 }

fn tick_bits(header: u8) -> Int { 4 * (Int(header) / 16) }

fn body_bits(header: u8) -> Int { range_bits(header) + tick_bits(header) }

inline fn read_range(memory: [u8], bit: Size, header: u8) -> StrainRange {
  proved require has_body(memory, bit, header)

  claim result == swing_in(memory, bit, header).range

  (1 << range_bits(header)) + fields.read(memory, bit, range_bits(header))
}

// A body is one field, unless its swing took more than 2^40 ticks.
inline fn read_body(memory: [u8], bit: Size, header: u8) -> Swing {
  proved require has_body(memory, bit, header)

  claim result == swing_in(memory, bit, header)

  width = range_bits(header)
  if body_bits(header) <= fields.max_width {
    body = fields.read(memory, bit, body_bits(header))
    proof fields.field_splits(memory, bit, width, tick_bits(header))
    Swing { range: (1 << width) + (body & Int(ones(width))), ticks: body >> width }
  } else {
    Swing {
      range: read_range(memory, bit, header),
      ticks: fields.read(memory, bit + width, tick_bits(header)),
    }
  }
}

inline fn write_body(edit memory: [u8], bit: Size, header: u8, swing: Swing) {
  proved require header == header_of(swing), has_body(memory, bit, header)

  claim swing_in(memory, bit, header) == swing
  claim has_same_bits(old memory, memory, 0, bit)
  claim has_same_bits(old memory, memory, bit + body_bits(header), 8 * memory.size)

  width = range_bits(header)
  low_bits = swing.range - (1 << width)
  if body_bits(header) <= fields.max_width {
    proof fields.fields_join(low_bits, width, swing.ticks, tick_bits(header))
    fields.write(edit memory, bit, body_bits(header), low_bits | (swing.ticks << width))
    proof fields.field_splits(memory, bit, width, tick_bits(header))
  } else {
    fields.write(edit memory, bit, width, low_bits)
    spec halfway = memory
    fields.write(edit memory, bit + width, tick_bits(header), swing.ticks)
    proof fields.same_bits_same_value(halfway, memory, bit, width)
  }
}
