// Stores reversals as packed swings, with exact strains and with times rounded down to a tick.

part halves, ticks, proofs/ticks

import cursor
import ./extremes { Extremes }
import ./histogram { Histogram }
import ./packed { PackedSwings, Position, Survey, Swing, bits_for, bytes_for, path_from, spans }
import ./pile { Pile, can_follow, is_course, smallest_cycle, strains_of }
import ./promises { closed_cycles }
import ./rainflow { Point, Reversal, Strain, StrainRange, Time, distance, max_time, no_cycle }
import ./thinning { growing_swings, range_at }
import ./varints

// The number of sample periods in a tick.
pub type Tick = Int where 1 <= it <= max_time

pub type Archive {
  pub readonly tick: Tick,
  pub readonly size: Size = 0,
  first: Point = Point {},
  last: Point = Point {},
  starts_rising: Bool = false,
  swings: PackedSwings,
}
  claim @swings.count() == max(@size - 1, 0)
  claim @size == 0
    or (spans(@swings.items(), path_from(@first, @starts_rising, @swings.items()))
      and @last == path_from(@first, @starts_rising, @swings.items())[@size - 1]
      and @last.ticks <= max_time / @tick)

// The reversals that the packed bytes stand for, oldest first.
pub spec fn Archive.points(self) -> [Point] {
  claim result.size == @size and is_course(result) and @size <= 1 << 48

  if @size == 0 { return [] }
  path = path_from(@first, @starts_rising, @swings.items())
  packed.path_is_course(@first, @starts_rising, @swings.items(), @size - 1)
  prove path[..@size] == path
  path
}

pub spec fn Archive.is_tight(self) -> Bool { @swings.is_tight() }

pub spec fn Archive.has_bookmark(self, bookmark: Bookmark) -> Bool {
  bookmark.index <= @size
    and @swings.has_position(bookmark.position)
    and bookmark.position.swings == max(bookmark.index - 1, 0)
    and (bookmark.index == 0 or bookmark.previous == @points()[bookmark.index - 1])
}

pub proof fn tight_size(archive: Archive) {
  require archive.is_tight()

  claim archive.end().bytes_needed() == bytes_for(archive.points())
  claim bytes_for(archive.points()) <= archive.capacity()

  if archive.size > 0 { packed.tight_size(archive.swings, archive.points()) }
}

pub proof fn tight_start(archive: Archive, end: Bookmark) {
  require archive.is_tight(), archive.has_bookmark(end)

  claim end.bytes_needed() == bytes_for(archive.points()[..end.index])

  if end.index > 0 {
    packed.tight_size_up_to(archive.swings, archive.points(), end.index - 1)
  }
}

pub spec fn in_ticks(reversal: Reversal, tick: Tick) -> Point {
  opaque

  claim result.strain == reversal.strain and result.ticks * tick <= reversal.time

  Point { ticks: reversal.time / tick, strain: reversal.strain }
}

pub proof fn ticks_keep_pace(early: Reversal, late: Reversal, tick: Tick) {
  require early.time <= late.time

  claim 0 <= in_ticks(late, tick).ticks - in_ticks(early, tick).ticks <= late.time - early.time
}

// Whether a reversal is what a point reads back as.
pub spec fn stands_for(reversal: Reversal, point: Point, tick: Tick) -> Bool {
  in_ticks(reversal, tick) == point and reversal.time == point.ticks * tick
}

// Where a pass over an archive has got to.
pub type Bookmark {
  pub readonly index: Size = 0,
  previous: Point = Point {},
  position: Position = Position {},
}

pub fn Bookmark.new() -> Bookmark { Bookmark {} }

// Returns the size of the smallest archive that holds the reversals before this bookmark.
pub fn Bookmark.bytes_needed(self) -> Int { @position.bytes_needed() }

pub fn Archive.new(bytes: Size, tick: Tick) -> Archive {
  claim result.size == 0
    and result.tick == tick
    and result.capacity() == bytes
    and result.is_tight()

  Archive { tick, swings: PackedSwings.new(bytes) }
}

// Returns false, and changes nothing, if the reversal doesn't fit. Peaks and valleys have to come
// in turn, and in order of time.
pub fn Archive.push(edit self, reversal: Reversal) -> Bool {
  spec before = (old self).points()
  spec all = before + [in_ticks(reversal, old @tick)]

  proved require can_follow(before, in_ticks(reversal, @tick)), @is_tight()

  claim result == (bytes_for(all) <= @capacity())
  claim if result { @points() == all } else { identical(self, old self) }
  claim @tick == old @tick and @capacity() == (old self).capacity() and @is_tight()

  point = @point_of(reversal)
  proof {
    pile.course_grows(before, point)
    if @size > 0 {
      packed.tight_size(@swings, before)
      packed.size_of_swing(@swings.end, swing_between(@last, point))
    }
  }

  if @size == 0 {
    @first = point
  } else {
    if not @swings.push(swing_between(@last, point)) { return false }
    if @size == 1 { @starts_rising = point.strain > @first.strain }
  }

  @last = point
  @size += 1

  proof if before.size > 1 {
    packed.path_goes_on(@first, @starts_rising, (old @swings).items(), 0)
  }

  proof packed.path_is_unique(all, @starts_rising, @swings.items())
  true
}

// Whether this many more reversals could be pushed.
pub fn Archive.would_fit(
  self,
  count: Size,
  reversal_at: fn(Size) -> Reversal,
  all: ProofOnly<List<Point>>,
) -> Bool {
  proved require @is_tight(),
    is_course(all),
    @size + count <= all.size <= 1 << 49,
    all[..@size] == @points()
  proved require every i in 0..count { in_ticks(reversal_at(i), @tick) == all[@size + i] }
  proved require count <= 1 << 32

  claim result == (bytes_for(all[..@size + count]) <= @capacity())

  proof if @size > 0 { packed.tight_size(@swings, @points()) }
  var end = @swings.end, last = @last
  for index in 0..count {
    invariant end.swings == max(@size + index - 1, 0) and end.bits == bits_for(all[..@size + index])
    invariant @size + index == 0 or last == all[@size + index - 1]

    point = @point_of(reversal_at(index))
    proof {
      if @size + index > 0 { packed.size_of_swing(end, swing_between(last, point)) }
    }

    if @size + index > 0 { end = end.after(swing_between(last, point)) }
    last = point
  }

  end.bytes_needed() <= @capacity()
}

// Pushes a reversal that the caller has left room for.
pub fn Archive.push_into_room(edit self, reversal: Reversal) {
  spec all = (old self).points() + [in_ticks(reversal, old @tick)]

  proved require can_follow(@points(), in_ticks(reversal, @tick)),
    @is_tight(),
    bytes_for(all) <= @capacity()

  claim @points() == all
    and @tick == old @tick
    and @capacity() == (old self).capacity()
    and @is_tight()

  if not @push(reversal) { panic("a swing took more than its largest size") }
}

pub fn Archive.pop(edit self) -> Reversal {
  require @size > 0

  spec before = (old self).points()

  claim @size == old @size - 1
  claim @points() == before[..@size] and stands_for(result, before[@size], @tick)
  claim @tick == old @tick
    and @capacity() == (old self).capacity()
    and (@is_tight() or not (old self).is_tight())

  var end = @end()
  popped = @read_back(edit end)
  if end.index > 0 { _ = @swings.pop() }
  (@size, @last) = (end.index, end.previous)
  proof if @size > 0 {
    pile.course_starts(before, @size)
    packed.path_goes_on(@first, @starts_rising, (old @swings).items(), 0)
    packed.path_is_unique(before[..@size], @starts_rising, @swings.items())
  }

  popped
}

// Returns a bookmark that's past the last reversal.
pub fn Archive.end(self) -> Bookmark {
  claim @has_bookmark(result)
    and result.index == @size
    and 0 <= result.bytes_needed() <= @capacity()

  Bookmark { index: @size, previous: @last, position: @swings.end }
}

// Returns a bookmark that's before this many of the newest reversals, or all if there are fewer.
pub fn Archive.before_newest(self, count: Size) -> Bookmark {
  claim @has_bookmark(result) and result.index == max(@size - count, 0)

  var bookmark = @end()
  for passed in 0..min(count, @size) {
    invariant @has_bookmark(bookmark) and bookmark.index == @size - passed

    _ = @read_back(edit bookmark)
  }

  bookmark
}

// Returns the reversal at a bookmark, and moves the bookmark past it.
pub fn Archive.read(self, edit bookmark: Bookmark) -> Reversal {
  proved require @has_bookmark(bookmark), bookmark.index < @size

  claim stands_for(result, @points()[old bookmark.index], @tick)
  claim bookmark.index == old bookmark.index + 1 and @has_bookmark(bookmark)

  @reversal_at(@read_point(edit bookmark))
}

// Returns the reversal before a bookmark, and moves the bookmark back to it.
pub fn Archive.read_back(self, edit bookmark: Bookmark) -> Reversal {
  proved require @has_bookmark(bookmark), bookmark.index > 0

  claim bookmark.index == old bookmark.index - 1 and @has_bookmark(bookmark)
  claim stands_for(result, @points()[bookmark.index], @tick)

  reversal = @reversal_at(bookmark.previous)
  bookmark.index -= 1
  if bookmark.index > 0 {
    proof packed.path_goes_on(@first, @starts_rising, @swings.items(), bookmark.index - 1)
    swing = @swings.read_back(edit bookmark.position)
    bookmark.previous.ticks -= swing.ticks
    bookmark.previous.strain = i16(bookmark.previous.strain - @change(swing, bookmark.index))
  }

  reversal
}

// Copies the reversals before a bookmark to a new archive of this size.
pub fn Archive.prefix(self, end: Bookmark, bytes: Size) -> Archive {
  proved require @has_bookmark(end), end.bytes_needed() <= bytes

  claim result.points() == @points()[..end.index] and result.tick == @tick
  claim result.capacity() == bytes and (result.is_tight() or not @is_tight())

  proof if end.index > 0 {
    pile.course_starts(@points(), end.index)
    if @size > 1 {
      packed.path_goes_on(@first, @starts_rising, @swings.items(), 0)
    }

    packed.path_is_unique(
      @points()[..end.index],
      @starts_rising and end.index > 1,
      @swings.items()[..end.index - 1],
    )
  }

  Archive {
    tick: @tick,
    size: end.index,
    first: @first,
    last: end.previous,
    starts_rising: @starts_rising and end.index > 1,
    swings: @swings.prefix(end.position, bytes),
  }
}

// Returns a reversal as it would read back, with its time rounded down to a tick.
pub fn Archive.rounded(self, reversal: Reversal) -> Reversal {
  claim stands_for(result, in_ticks(reversal, @tick), @tick)

  @reversal_at(@point_of(reversal))
}

pub fn Archive.last_strain(self) -> Strain {
  claim @size == 0 or result == @points()[@size - 1].strain

  @last.strain
}

// Visits the range of each swing, oldest first. That's quicker than reading the reversals.
pub inline fn Archive.each_range(self, visit: fn(Int, StrainRange)) { @swings.each_range(visit) }

pub inline fn Archive.each_strain(self, visit: fn(Int, Strain)) {
  if @size == 0 { return }
  var strain = @first.strain, sign = if @starts_rising { 1 } else { -1 }
  visit(0, strain)
  @swings.each_range((index, range) => {
    invariant strain == @points()[index].strain
    invariant sign == if (index % 2 == 0) == @starts_rising { 1 } else { -1 }

    proof packed.path_goes_on(@first, @starts_rising, @swings.items(), index)
    prove range == @swings.items()[index].range
    prove strain + sign * range == @points()[index + 1].strain by { cases sign == 1 }
    strain = i16(strain + sign * range)
    sign = -sign
    visit(index + 1, strain)
  })
}

pub fn Archive.capacity(self) -> Size { @swings.capacity() }

// Returns a number of reversals that surely belong to closed cycles, and is at most two too low.
//
// The others are the ends, and the new extremes that lead up from each end to the largest swing.
pub simd fn Archive.count_closed(self) -> Size {
  spec strains = strains_of(@points())

  claim result <= 2 * closed_cycles(strains).size

  if @size == 0 { return 0 }
  proof extremes.open_reversals_are_extremes(strains)
  in_order: ProofOnly<List<Strain>> = proof_only(strains)
  in_reverse: ProofOnly<List<Strain>> = proof_only(strains.reversed())
  var forward = Extremes.new(), backward = Extremes.new()
  @swings.each_range((done, range) => {
    invariant forward.has_followed(strains, done)

    forward.follow(range, in_order, done)
  })

  @swings.each_range_back((done, range) => {
    invariant backward.has_followed(strains.reversed(), done)

    backward.follow(range, in_reverse, done)
  })

  max(@size - 2 - forward.count - backward.count, 0)
}

// Moves every closed cycle up to a range of `limit` to `tally`. Returns the smallest that's left.
pub fn Archive.remove_cycles(edit self, limit: StrainRange, edit tally: Histogram) -> StrainRange? {
  spec before = (old self).points()
  spec empty = Pile { points: [], tallied: (old tally).cycles(), cutoff: old tally.largest }
  spec left = empty.stacked_all(before, limit)

  proved require @size > 0, @size + 2 * tally.cycles() <= max_time

  claim @points() == left.points and tally.cycles() == left.tallied and tally.largest == left.cutoff
  claim (result else no_cycle) == smallest_cycle(strains_of(left.points))
    and (result else no_cycle) > limit
  claim @tick == old @tick and @capacity() == (old self).capacity() and @is_tight()

  count_before = @swings.count()
  smallest = @swings.remove_cycles(limit, edit tally, proof_only(before))
  @size -= count_before - @swings.count()
  proof {
    pile.stacking_all_thins(empty, before, before.size, limit)
    thinning.thinning_keeps_shape(strains_of(before), strains_of(left.points), left.cutoff)
    if before.size > 1 {
      packed.path_goes_on(@first, @starts_rising, (old @swings).items(), 0)
    }

    packed.path_is_unique(left.points, @starts_rising, @swings.items())
  }

  smallest
}

// Removes this many of the oldest reversals.
pub fn Archive.remove_oldest(edit self, count: Size) {
  spec before = (old self).points()

  proved require count <= @size

  claim @points() == before[count..]
  claim @tick == old @tick and @capacity() == (old self).capacity() and @is_tight()

  // This goes past the new first reversal too, since that needs no swing to lead to it.
  var start = Bookmark.new()
  for passed in 0..min(count + 1, @size) {
    invariant @has_bookmark(start) and start.index == passed

    _ = @read_point(edit start)
  }

  starts_rising = @starts_rising == (count % 2 == 0)
  proof if count + 1 < @size {
    packed.path_goes_on(@first, @starts_rising, @swings.items(), count)
  }

  @swings.remove_before(start.position)
  (@size, @first, @starts_rising) = (@size - count, start.previous, starts_rising)
  proof if @size > 0 {
    pile.course_ends(before, count)
    packed.path_is_unique(before[count..], @starts_rising, @swings.items())
  }
}

// The swings come after three varints and three other bytes.
pub fn Archive.max_encoded_size(self) -> Int { 3 * 8 + 3 + @end().bytes_needed() }

pub spec fn Archive.encoded(self) -> [u8] {
  opaque

  varints.encoded(@tick) + @encoded_points()
}

spec fn Archive.encoded_points(self) -> [u8] {
  if @size == 0 { return [0] }
  [u8(if @starts_rising { 1 } else { 2 })]
    + varints.encoded(@first.ticks)
    + varints.encoded_pair(u16.wrap(@first.strain))
    + @swings.encoded()
}

pub fn Archive.encode(self, edit output: List<u8>) {
  claim output == old output + @encoded()

  varints.put(edit output, @tick)
  output.push(if @size == 0 { 0 } else if @starts_rising { 1 } else { 2 })
  if @size == 0 { return }

  varints.put(edit output, @first.ticks)
  output.put_le16(u16.wrap(@first.strain))
  @swings.encode(edit output)
}

// Whether a survey is of these reversals. It leaves out any cycle that only the last has closed.
pub spec fn Archive.is_surveyed(self, survey: Survey) -> Bool {
  (survey.is_padded or @is_tight())
    and (survey.smallest_closed else no_cycle)
      == smallest_cycle(strains_of(@points()[..max(@size - 1, 0)]))
}

pub fn Archive.survey(self) -> Survey {
  proved require @size > 0

  claim @is_surveyed(result)

  @swings.survey(@first, @starts_rising) else panic("an archive's swings lead out of range")
}

pub fn Archive.into_memory(take self) -> List<u8> { (take @swings).into_memory() }

// Returns none if a field is impossible, there are bytes left over, or the swings lead out of the
// range of a strain or a time. The swings go in `reused`, if it has the room.
pub fn Archive.decode(encoded: [u8], take reused: List<u8> = []) -> (Archive, Survey)? {
  claim never panics
  claim terminates
  claim if succeeds and result is some((decoded, survey)) { decoded.is_surveyed(survey) }
  claim every original: Archive {
    if encoded == original.encoded() {
      succeeds
        and result is some((decoded, _))
        and decoded.points() == original.points()
        and decoded.tick == original.tick
    }
  }

  var input = cursor.new(encoded)
  prove every original: Archive {
    if input.rest == original.encoded() {
      varints.encoded(original.tick).is_prefix_of(input.rest)
        and input.rest[varints.encoded(original.tick).size..] == original.encoded_points()
    }
  }

  tick = try Tick.of(varints.read(edit input))

  starts_rising = match input.u8() {
    0 => return if input.is_at_end() { (Archive.new(0, tick), Survey {}) } else { none }
    1 => true
    2 => false
    else => return none
  }

  ticks = try Time.of(varints.read(edit input))

  first = Point { ticks, strain: i16.wrap(varints.read_pair(edit input)) }
  prove every original: Archive {
    if encoded == original.encoded() {
      first == original.first and input.rest == original.swings.encoded()
    }
  }

  swings = try PackedSwings.decode(edit input, reused)
  survey = try swings.survey(first, starts_rising)
  last = survey.last
  if last.ticks > max_time / tick or not input.is_at_end() { return none }
  (Archive { tick, size: swings.count() + 1, first, last, starts_rising, swings }, survey)
}

fn Archive.read_point(self, edit bookmark: Bookmark) -> Point {
  proved require @has_bookmark(bookmark), bookmark.index < @size

  claim result == @points()[old bookmark.index]
  claim bookmark.index == old bookmark.index + 1 and @has_bookmark(bookmark)

  if bookmark.index == 0 {
    bookmark.previous = @first
  } else {
    proof packed.path_goes_on(@first, @starts_rising, @swings.items(), bookmark.index - 1)
    swing = @swings.read(edit bookmark.position)
    bookmark.previous.ticks += swing.ticks
    bookmark.previous.strain = i16(bookmark.previous.strain + @change(swing, bookmark.index))
  }

  bookmark.index += 1
  bookmark.previous
}

// Returns the change in strain over a swing that ends at the reversal with this index.
fn Archive.change(self, swing: Swing, index: Size) -> Int {
  if (index % 2 == 1) == @starts_rising { swing.range } else { -swing.range }
}

fn Archive.reversal_at(self, point: Point) -> Reversal {
  proved require point.ticks <= max_time / @tick

  claim stands_for(result, point, @tick)

  Reversal { time: point.ticks * @tick, strain: point.strain }
}

fn Archive.point_of(self, reversal: Reversal) -> Point {
  claim result == in_ticks(reversal, @tick) and result.ticks <= max_time / @tick

  Point { ticks: reversal.time / @tick, strain: reversal.strain }
}

fn swing_between(a: Point, b: Point) -> Swing {
  proved require a.strain != b.strain, a.ticks <= b.ticks

  Swing { range: distance(a.strain, b.strain), ticks: b.ticks - a.ticks }
}
