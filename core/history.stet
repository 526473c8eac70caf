// The reversals that survive, in their original order, and a tally of the cycles that didn't.
//
// The history is its own rainflow stack. A cycle that closes on top of it is popped and tallied if
// its range is at most the cutoff, and is otherwise left where it is. That hides no small cycle,
// since a cycle only ever waits for those inside it, which are no larger. So open swings need no
// second stack, and share the memory with the cycles that are kept.
//
// If open swings fill the memory, the oldest are tallied as half cycles, as core/halves.stet says.
//
// Most cycles close within a few reversals, so the top of the stack is kept unpacked.

part proofs/history

import ./archive { Archive, Bookmark, Tick, can_shed, in_ticks }
import ./burden as burdens { bits_per_reversal, burden }
import ./histogram { Histogram }
import ./packed { bytes_for }
import ./pile { Pile, can_follow, is_course, smallest_cycle, strains_of, top_cycle }
import ./promises { closed_cycles }
import ./rainflow {
  Point, Reversal, Strain, StrainRange, Time, distance, is_closed, max_range, max_time, no_cycle,
}
import ./reach
import ./thinning { Summary, sheds_to, thins_to, turns_to }

pub const recent_size = 32

pub type History {
  pub readonly size: Size = 0,

  // The whole cycles and the half cycles that were removed. `tally.largest` is the cutoff of both.
  pub readonly tally: Histogram = Histogram.new(),
  pub readonly halves: Histogram = Histogram.new(),

  // The range of the smallest closed cycle that's still here.
  smallest_closed: StrainRange? = none,

  // At least this many reversals are in closed cycles. The other is the size at the last count.
  known_closed: Size = 0,
  size_when_counted: Size = 0,

  pub readonly older: Archive,

  // A ring of the reversals from `older.size` on. One slot is free unless the history is full.
  recent: [Reversal; recent_size] = [Reversal { time: 0, strain: 0 }; recent_size],
}

// The reversals, packed and unpacked, oldest first.
pub spec fn History.points(self) -> [Point] { points_in(@older, @recent, @size) }

pub spec fn History.strains(self) -> [Strain] { strains_of(@points()) }

pub spec fn History.pile(self) -> Pile {
  Pile { points: @points(), tallied: @tally.cycles(), cutoff: @tally.largest }
}

// Every reversal is either kept, one of the two in a tallied cycle, or the start of a tallied half.
pub spec fn History.reversals_seen(self) -> Int { @size + 2 * @tally.cycles() + @halves.cycles() }

// What holds between calls.
pub spec fn History.is_sound(self) -> Bool {
  @is_stack()
    and @knows_smallest(@tally.largest)
    and @known_closed <= 2 * closed_cycles(@strains()).size
    and (@has_free_slot() or (@smallest_closed is none and @is_out_of_room()))
}

// What holds during a call too.
pub spec fn History.is_stack(self) -> Bool {
  @has_shape() and (@size - @older.size >= 3 or @older.size == 0)
}

spec fn History.has_shape(self) -> Bool {
  0 <= @size - @older.size <= recent_size
    and @older.is_tight()
    and is_course(@points())
    and @reversals_seen() <= max_time
    and @halves.largest <= @tally.largest
}

pub spec fn History.smallest(self) -> Int { @smallest_closed else no_cycle }

spec fn History.knows_smallest(self, limit: Int) -> Bool {
  @smallest() == smallest_cycle(@strains()) and @smallest() > limit
}

pub spec fn History.has_free_slot(self) -> Bool { @size - @older.size < recent_size }

spec fn History.is_out_of_room(self) -> Bool {
  @older.size < @size and bytes_for(@points()[..@older.size + 1]) > @older.capacity()
}

pub spec fn History.has_memory_of(self, other: History) -> Bool {
  @older.tick == other.older.tick and @older.capacity() == other.older.capacity()
}

// Whether the two differ only in which reversals are packed.
spec fn History.is_repacked(self, other: History) -> Bool {
  @points() == other.points()
    and @has_memory_of(other)
    and identical(self, History { ..other, older: @older, recent: @recent })
}

// The times of some readings that have to be accepted: those after `since`, up to `until`.
pub data Guarantee { since: Time, until: Time }

// Whether the history has room for a reversal at each time that's left of a guarantee.
pub spec fn History.is_sure(self, guarantee: Guarantee, next: Int) -> Bool {
  guarantee.since <= next
    and burden(@points(), @tick_at(guarantee.since))
        + bits_per_reversal * (guarantee.until - next)
        + 4 * (guarantee.until - guarantee.since)
      <= 8 * @older.capacity()
}

pub spec fn History.tick_at(self, time: Time) -> Time {
  in_ticks(Reversal { time, strain: 0 }, @older.tick).ticks
}

pub fn History.new(bytes: Size, tick: Tick) -> History {
  claim result.is_sound() and result.pile() == Pile { points: [], tallied: 0, cutoff: 0 }
  claim result.halves.cycles() == 0
  claim result.older.tick == tick and result.older.capacity() == bytes

  History { older: Archive.new(bytes, tick) }
}

// Starts a history of this size with the reversals before a bookmark. It has already lost the
// cycles in `tally` and `halves`.
pub fn History.resume(
  source: Archive,
  end: Bookmark,
  bytes: Size,
  tally: Histogram,
  halves: Histogram,
  smallest_closed: StrainRange?,
) -> History {
  spec points = source.points()[..end.index]

  proved require source.is_tight(), source.has_bookmark(end)
  proved require end.index + 2 * tally.cycles() + halves.cycles() <= max_time,
    halves.largest <= tally.largest
  proved require (smallest_closed else no_cycle) == smallest_cycle(strains_of(points))
  proved require (smallest_closed else no_cycle) > tally.largest
  proved require can_hold(points, bytes)

  claim result.is_sound()
    and result.points() == points
    and result.tally == tally
    and result.halves == halves
  claim result.older.tick == source.tick and result.older.capacity() == bytes

  var packed_end = end, recent = [Reversal { time: 0, strain: 0 }; recent_size]
  while packed_end.index > max(end.index - (recent_size - 1), 0)
      or packed_end.bytes_needed() > bytes {
    invariant source.has_bookmark(packed_end) and 0 <= end.index - packed_end.index <= recent_size
    invariant every i in packed_end.index..end.index {
      in_ticks(recent[i % recent_size], source.tick) == points[i]
    }

    invariant end.index - packed_end.index < recent_size
      or bytes_for(points[..packed_end.index + 1]) > bytes
    decreases packed_end.index

    proof archive.tight_start(source, packed_end)
    reversal = source.read_back(edit packed_end)
    recent[packed_end.index % recent_size] = reversal
  }

  proof pile.course_starts(source.points(), end.index)
  History {
    size: end.index,
    tally,
    halves,
    smallest_closed,
    older: source.prefix(packed_end, bytes),
    recent,
  }
}

// Whether a history of this size can have these reversals. It only fills its last slot if it has no
// closed cycle to remove.
pub spec fn can_hold(points: [Point], bytes: Int) -> Bool {
  unpacked = if smallest_cycle(strains_of(points)) == no_cycle {
    recent_size
  } else {
    recent_size - 1
  }

  bytes_for(points[..max(points.size - unpacked, 0)]) <= bytes
}

// Packs every reversal into a new archive, which has room for `extra` more.
pub fn History.archived(self, extra: Size) -> Archive {
  proved require @is_sound(), extra <= recent_size

  claim result.points() == @points() and result.tick == @older.tick and result.is_tight()
  claim result.capacity()
    >= bytes_for(@points()[..@older.size]) + packed.room_for(recent_size + extra)

  proof archive.tight_size(@older)
  end = @older.end()
  var all = @older.prefix(end, end.bytes_needed() + packed.room_for(recent_size + extra))
  for index in @older.size..@size {
    invariant all.points() == @points()[..index] and all.tick == @older.tick and all.is_tight()
    invariant all.capacity() == end.bytes_needed() + packed.room_for(recent_size + extra)

    proof next_point(@points(), index)
    proof packed.bytes_grow(@points(), @older.size, index + 1)
    all.push_into_room(@recent[index % recent_size])
  }

  all
}

pub fn History.tick(self) -> Tick { @older.tick }

// Returns the range of the largest cycle or half cycle that has been removed.
pub fn History.cutoff(self) -> StrainRange { @tally.largest }

// Adds a reversal, given the reading that followed it. Returns false, and changes nothing, if
// there's no room, no closed cycle to remove, and too few half cycles.
pub fn History.push(edit self, reversal: Reversal, next: Strain) -> Bool {
  spec point = in_ticks(reversal, old @older.tick)

  proved require @is_sound(), @reversals_seen() < max_time, @can_take(point, next)

  claim never panics
  claim @is_sound() and @has_memory_of(old self)
  claim if result { (old self).takes(point, next, self) } else { identical(self, old self) }

  claim result or @refuses(reversal.strain, next)

  // A guarantee is never broken.
  claim every guarantee: Guarantee {
    if (old self).is_sure(guarantee, reversal.time) and reversal.time < guarantee.until {
      result and @is_sure(guarantee, reversal.time + 1)
    }
  }

  if @is_ring_full() {
    prove every guarantee: Guarantee {
      not @is_sure(guarantee, reversal.time) or reversal.time >= guarantee.until
    } by {
      full_is_never_sure(self, guarantee, reversal)
    }

    return @push_when_full(reversal, next)
  }

  @push_into_slot(reversal, proof_only(next))
  true
}

inline fn History.push_into_slot(edit self, reversal: Reversal, next: ProofOnly<Strain>) {
  spec point = in_ticks(reversal, old @older.tick)

  proved require @is_sound(), @has_free_slot(), @reversals_seen() < max_time, @can_take(point, next)

  claim @is_sound() and @has_memory_of(old self) and (old self).takes(point, next, self)
  claim every guarantee: Guarantee {
    if (old self).is_sure(guarantee, reversal.time) { @is_sure(guarantee, reversal.time + 1) }
  }

  @place(reversal, @cutoff())
  spec placed = self
  proof placing_is_taking(old self, point, next, self)
  if @is_ring_full() { @make_room() }
  proof taking_then_thinning(old self, point, next, placed, self)
  prove every guarantee: Guarantee {
    if (old self).is_sure(guarantee, reversal.time) { @is_sure(guarantee, reversal.time + 1) }
  } by {
    placing_keeps_guarantee(old self, reversal, placed, guarantee)
  }
}

// Whether a point can go on top, and the strain turns there to reach `next`.
pub spec fn History.can_take(self, point: Point, next: Strain) -> Bool {
  can_follow(@points(), point) and turns_to(@strains() + [point.strain], next)
}

// Whether there's no room even without the growing swings, and `next` is within the newest swing.
pub spec fn History.refuses(self, strain: Strain, next: Strain) -> Bool {
  @size - @older.size == recent_size
    and not can_shed(@points(), @older.size + 1, @older.capacity())
    and min(@strains()[@size - 1], strain) < next < max(@strains()[@size - 1], strain)
}

// Whether `after` is this history with one more point, and with only small cycles tallied.
pub spec fn History.takes(self, point: Point, next: Strain, after: History) -> Bool {
  sheds_to(
    @strains() + [point.strain] + [next],
    after.strains() + [next],
    after.halves.cycles() - @halves.cycles(),
    after.tally.largest,
  )
    and after.reversals_seen() == @reversals_seen() + 1
    and after.tally.largest >= @tally.largest
    and after.size > 0
    and after.points()[after.size - 1].ticks <= point.ticks
}

// Tallies a cycle that never reached the stack.
pub fn History.count_removed(edit self, range: StrainRange) {
  proved require @is_sound(), 0 < range <= @tally.largest, @reversals_seen() + 2 <= max_time

  claim @is_sound() and @has_memory_of(old self) and @points() == (old self).points()
  claim @older.size == old @older.size
  claim @tally.cycles() == (old @tally).cycles() + 1 and @tally.largest == old @tally.largest

  @tally.add(range)
}

pub fn History.unpacked_size(self) -> Size {
  proved require @older.size <= @size

  @size - @older.size
}

pub fn History.unpacked(self, index: Size) -> Reversal {
  claim @older.size + index >= @size
    or in_ticks(result, @older.tick) == @points()[@older.size + index]

  @recent[(@older.size + index) % recent_size]
}

// Whether the history could keep `kept` of its unpacked reversals, and grow from there by any
// swings until those and the new ones came to `size`, without running out of space.
pub inline fn History.has_room(self, size: Size, kept: Size) -> Bool {
  proved require @is_sound(), @older.size + kept <= @size, size <= 1 << 32

  claim not result or @has_room_for(size, kept)

  to_pack = size - (recent_size - 1)
  proof archive.tight_size(@older)
  to_pack <= 0
    or @older.end().bytes_needed() + packed.room_for(to_pack) <= @older.capacity()
    or (to_pack <= kept
      and @older.would_fit(to_pack, index => @unpacked(index), proof_only(@points())))
}

pub spec fn History.has_room_for(self, size: Int, kept: Int) -> Bool {
  to_pack = size - (recent_size - 1)
  to_pack <= 0
    or bytes_for(@older.points()) + 8 + 10 * to_pack <= @older.capacity()
    or (to_pack <= kept <= @size - @older.size
      and bytes_for(@points()[..@older.size + to_pack]) <= @older.capacity())
}

// Drops all but `kept` of the unpacked reversals, given a tally that accounts for the others.
pub fn History.cut_back(edit self, kept: Size, tally: Histogram) {
  require @older.size + kept <= @size, kept >= 3 or @older.size == 0
  proved require @is_stack(), @older.size + kept + 2 * tally.cycles() + @halves.cycles() <= max_time
  proved require tally.largest >= @tally.largest

  claim identical(self, History { ..old self, size: @older.size + kept, tally })
  claim @points() == (old self).points()[..@size] and @is_stack()

  proof pile.course_starts(@points(), @older.size + kept)
  (@size, @tally) = (@older.size + kept, tally)
}

// Adds a reversal that closes no small cycle, and that the caller has found room for.
pub fn History.push_into_room(edit self, reversal: Reversal) {
  spec point = in_ticks(reversal, old @older.tick)
  spec all = (old self).points() + [point]

  proved require @is_stack(),
    @has_free_slot(),
    @reversals_seen() < max_time,
    can_follow(@points(), point)
  proved require top_cycle(@strains(), point.strain) > @tally.largest
  proved require bytes_for(all[..max(all.size - (recent_size - 1), 0)]) <= @older.capacity()

  claim @is_stack() and @has_free_slot() and @has_memory_of(old self)
  claim @pile() == Pile { ..(old self).pile(), points: all } and @known_closed == old @known_closed
  claim @smallest() == min((old self).smallest(), top_cycle((old self).strains(), point.strain))

  @place(reversal, @cutoff())
  if not @free_slot() { panic("a history that had room is full") }
}

// Returns how many more readings in a row are sure to be accepted, up to `wanted`.
pub fn History.guarantee(edit self, wanted: Size) -> Size {
  proved require @is_sound()

  claim @is_sound()
    and @pile() == (old self).pile()
    and @has_memory_of(old self)
    and result <= wanted
  claim result == 0 or @is_sure_of(result)

  // A count reads the whole archive, so it waits for the history to grow by a share of its size.
  if @sure_readings() < wanted and @size > @size_when_counted + @size / 64 + recent_size {
    (@known_closed, @size_when_counted) = (@older.count_closed(), @size)
    proof pile.strains_start(@points(), @older.size)
    proof promises.closed_cycles_stay(@strains(), @older.size)
  }

  @sure_readings().clamp(0, wanted)
}

pub spec fn History.is_sure_of(self, readings: Int) -> Bool {
  every since: Time {
    burden(@points(), since) + packed.max_bits_per_reading * readings <= 8 * @older.capacity()
  }
}

// A reading is only refused once open swings fill the archive. This supposes that every new reading
// adds one, and that each is as large as can be.
fn History.sure_readings(self) -> Int {
  proved require @is_sound()

  claim result <= 0 or @is_sure_of(result)

  proof {
    archive.tight_size(@older)
    packed.bytes_grow(@points(), @older.size, @size)
    prove @points()[..@size] == @points()
    promises.all_are_closed_or_open(@strains())
  }

  // Removing a reversal frees its header, at least.
  by_removal = @older.end().bytes_needed() + packed.room_for(recent_size) - @known_closed
  open_bytes = min(by_removal, packed.room_for(@size - @known_closed))
  prove every since: Time { burden(@points(), since) <= 8 * open_bytes } by {
    burdens.burden_is_limited(@points(), since)
  }

  8 * (@older.capacity() - open_bytes) / packed.max_bits_per_reading
}

// A full history has no closed cycles, so the only way in is to close one, or else to shed halves.
fn History.push_when_full(edit self, reversal: Reversal, next: Strain) -> Bool {
  spec point = in_ticks(reversal, old @older.tick)

  proved require @is_sound(),
    not @has_free_slot(),
    @reversals_seen() < max_time,
    @can_take(point, next)

  claim @is_sound() and @has_memory_of(old self)
  claim if result { (old self).takes(point, next, self) } else { identical(self, old self) }
  claim result or @refuses(reversal.strain, next)

  prove @known_closed == 0 by { burdens.all_are_open(@strains(), @size) }

  if @range_closed_by(reversal) is some(range) {
    proof pile.smallest_after_stacking(@pile(), point, max(@tally.largest, range))
    proof pile.stacking_thins(@pile(), point, max(@tally.largest, range))
    @place(reversal, max(@cutoff(), range))
    return true
  }

  // The reversal's own cycle would usually wait for the next turn. Here that would refuse `next`,
  // even if it were the highest strain yet.
  if is_closed(@from_top(2), @from_top(1), reversal.strain, next) {
    @tally.add(distance(@from_top(1), reversal.strain))
    @size -= 1
    proof {
      prove @points() == (old self).points()[..@size]
      own_cycle_can_go((old self).points(), point, next, @tally.largest)
    }

    return true
  }

  if not @shed() {
    proof refusal_is_no_extreme(self, point, next)
    return false
  }

  spec shed = self
  @push_into_slot(reversal, proof_only(next))
  proof shedding_then_taking(old self, shed, point, next, self)
  true
}

// Frees a slot by tallying half cycles. Returns false, and changes nothing, if there are too few.
fn History.shed(edit self) -> Bool {
  spec all = (old self).points()

  proved require @is_sound(), not @has_free_slot(), @known_closed == 0

  claim if result {
    @is_sound() and @has_free_slot() and (old self).sheds_to(self)
  } else {
    identical(self, old self) and not can_shed(all, @older.size + 1, @older.capacity())
  }

  newer = [@unpacked(0), @unpacked(1)]
  if not @older.shed_for(newer, edit @halves, proof_only(@points())) { return false }
  @tally.raise_to(@halves.largest)

  // A reversal's slot goes by its index, and every index has come down.
  (count, recent) = (@size - recent_size - @older.size, @recent)
  for slot in 0..recent_size { @recent[slot] = recent[(slot + count) % recent_size] }

  @size -= count
  proof {
    prove every i in @older.size..@size {
      @recent[i % recent_size] == recent[(i + count) % recent_size]
    }

    prove @points() == all[count..]
    pile.course_ends(all, count)
    pile.end_has_no_cycle(all, count)
    thinning.growing_swings_can_go(strains_of(all), count, @tally.largest)
  }

  if not @free_slot() { panic("tallying half cycles made too little room") }
  true
}

// Puts a reversal on top, after removing the cycles that it closes, up to a range of `limit`.
inline fn History.place(edit self, reversal: Reversal, limit: StrainRange) {
  spec point = in_ticks(reversal, old @older.tick)
  spec goal = (old self).pile().stacked(point, limit)

  proved require @is_stack(), can_follow(@points(), point), @reversals_seen() < max_time
  proved require @has_free_slot() or top_cycle(@strains(), point.strain) <= limit

  claim @pile() == goal
    and @is_stack()
    and @has_memory_of(old self)
    and @known_closed == old @known_closed
  claim @has_free_slot() or @size == old @size + 1
  claim @smallest() == min(
    (old self).smallest(),
    top_cycle(strains_of((old self).points()[..goal.points.size - 1]), point.strain),
  )

  prove @points()[..@size] == @points()
  while @range_closed_by(reversal) is some(range) {
    invariant @is_stack() and can_follow(@points(), point) and @pile().stacked(point, limit) == goal
    invariant @size <= old @size and @points() == (old self).points()[..@size]
    invariant @has_free_slot() or top_cycle(@strains(), point.strain) <= limit
    decreases @size

    if range > limit {
      @smallest_closed = min(range, @smallest_closed else range)
      break
    }

    spec stack = @points()
    proof pile.course_pops(stack, point)
    @tally.add(range)
    @size -= 2
    prove @points() == stack[..@size]
    @unpack_top_three()
  }

  spec below = @points()
  proof pile.course_grows(below, point)
  @recent[@size % recent_size] = reversal
  @size += 1
  prove @points() == below + [point]
}

fn History.range_closed_by(self, reversal: Reversal) -> StrainRange? {
  proved require @is_stack(), can_follow(@points(), in_ticks(reversal, @older.tick))

  claim (result else no_cycle) == top_cycle(@strains(), reversal.strain)

  if @size < 3 { return none }
  (a, b, c) = (@from_top(3), @from_top(2), @from_top(1))
  if is_closed(a, b, c, reversal.strain) { distance(b, c) } else { none }
}

fn History.from_top(self, depth: Size) -> Strain {
  proved require 0 < depth <= @size - @older.size

  claim result == @strains()[@size - depth]

  @strain_at(@size - depth)
}

fn History.strain_at(self, index: Size) -> Strain { @recent[index % recent_size].strain }

fn History.is_ring_full(self) -> Bool { @size - @older.size == recent_size }

inline fn History.unpack_top_three(edit self) {
  proved require @has_shape()

  claim @is_stack()
    and @is_repacked(old self)
    and @size - @older.size <= max(@size - old @older.size, 3)

  while @size - @older.size < 3 and @older.size > 0 {
    decreases @older.size

    @unpack_one()
  }
}

fn History.unpack_one(edit self) {
  proved require @has_shape(), @has_free_slot(), @older.size > 0

  claim @has_shape() and @is_repacked(old self) and @older.size == old @older.size - 1

  reversal = @older.pop()
  @recent[@older.size % recent_size] = reversal
}

// Packs the ring's oldest reversal if its slot is needed. Returns whether a slot is now free.
fn History.free_slot(edit self) -> Bool {
  proved require @is_stack()

  claim @is_stack()
    and @is_repacked(old self)
    and result == @has_free_slot()
    and (result or @is_out_of_room())

  if not @is_ring_full() { return true }
  proof next_point(@points(), @older.size)
  is_packed = @older.push(@recent[@older.size % recent_size])
  is_packed
}

fn History.make_room(edit self) {
  proved require @is_stack(),
    @knows_smallest(@tally.largest),
    @known_closed <= 2 * closed_cycles(@strains()).size

  claim @is_sound() and (old self).thins_to(self)

  while not @free_slot() {
    invariant @is_stack() and @knows_smallest(@tally.largest) and (old self).thins_to(self)
    invariant @known_closed <= 2 * closed_cycles(@strains()).size
    decreases @size

    smallest = @smallest_closed else return
    (size_before, limit) = (@size, @thinning_limit(smallest))
    spec before = self
    @thin(limit)
    proof {
      restacking_thins(before.pile(), limit)
      thinning.thins_twice(
        (old self).strains(),
        before.strains(),
        @strains(),
        before.tally.largest,
        @tally.largest,
      )
    }

    if @size >= size_before { panic("thinning didn't find the smallest closed cycle") }
  }
}

// Removes every closed cycle up to a range of `limit`.
fn History.thin(edit self, limit: StrainRange) {
  require @older.size <= @size

  spec all = (old self).points()
  spec empty = Pile { ..(old self).pile(), points: [] }

  proved require @is_stack(), @older.size > 0

  claim @pile() == empty.stacked_all(all, limit) and @is_stack() and @knows_smallest(limit)
  claim @has_memory_of(old self)
    and @known_closed == max(old @known_closed - (old @size - @size), 0)

  (size, older_size, recent) = (@size, @older.size, @recent)
  @smallest_closed = @older.remove_cycles(limit, edit @tally)
  @size = @older.size
  spec repacked = @older.points()
  proof archive.tight_size(@older)
  @unpack_top_three()

  for index in older_size..size {
    invariant @pile() == empty.stacked_all(all[..index], limit)
      and @is_stack()
      and @knows_smallest(limit)

    // Only reversals that were packed a moment ago can need packing again.
    invariant @size - (index - older_size) <= repacked.size
    invariant every i in 0..@size - (index - older_size) { @points()[i] == repacked[i] }

    proof {
      pile.stacking_all_thins(empty, all, index, limit)
      pile.stacking_goes_on(empty, all, index, limit)
      pile.smallest_after_stacking(@pile(), all[index], limit)
      if @size >= recent_size {
        packed.bytes_grow(repacked, @size - (recent_size - 1), repacked.size)
      }
    }

    if not @free_slot() { panic("reversals that were packed before no longer fit") }
    @place(recent[index % recent_size], limit)
  }

  prove all[..size] == all
  (@known_closed, @size_when_counted) = (max(@known_closed - (size - @size), 0), 0)
}

fn History.thinning_limit(self, smallest: StrainRange) -> StrainRange {
  proved require @is_stack(), @older.size > 0

  claim result >= smallest

  var newer = [i16(0); recent_size]
  for index in 0..@unpacked_size() { newer[index] = @unpacked(index).strain }
  reach.thinning_limit(@older, newer[..@unpacked_size()], smallest)
}
