// Stores reversals as packed swings, with exact strains and with times rounded down to a tick.

import cursor { Cursor }
import leb128
import ./histogram { Histogram }
import ./packed { PackedSwings, Position, Survey, Swing }
import ./rainflow { Reversal, Strain, StrainRange, max_time }

// The number of sample periods in a tick.
pub type Tick = Int where 1 <= it <= max_time

// A reversal whose time is in ticks.
type Point { ticks: Int = 0, strain: Int = 0 }

pub type Archive {
  pub readonly tick: Tick,
  pub readonly size: Size = 0,
  first: Point = Point {},
  last: Point = Point {},
  starts_rising: Bool = false,
  swings: PackedSwings,
}

// Where a pass over an archive has got to.
pub type Bookmark {
  pub readonly index: Size = 0,
  previous: Point = Point {},
  position: Position = Position {},
}

pub fn Bookmark.new() -> Bookmark { Bookmark {} }

// Returns the size of the smallest archive that holds the reversals before this bookmark.
pub fn Bookmark.bytes_needed(self) -> Int { @position.bytes_needed() }

pub fn Archive.new(bytes: Size, tick: Tick) -> Archive {
  Archive { tick, swings: PackedSwings.new(bytes) }
}

// Returns false, and changes nothing, if the reversal doesn't fit. Peaks and valleys have to come
// in turn, and in order of time.
pub fn Archive.push(edit self, reversal: Reversal) -> Bool {
  point = @point_of(reversal)
  if @size == 0 {
    @first = point
  } else {
    if not @swings.push(swing_between(@last, point)) { return false }
    if @size == 1 { @starts_rising = point.strain > @first.strain }
  }

  @last = point
  @size += 1
  true
}

// Whether this many more reversals could be pushed.
pub fn Archive.would_fit(self, count: Size, reversal_at: fn(Size) -> Reversal) -> Bool {
  var end = @swings.end, last = @last
  for index in 0..count {
    point = @point_of(reversal_at(index))
    if @size + index > 0 { end = end.after(swing_between(last, point)) }
    last = point
  }

  end.bytes_needed() <= @capacity()
}

// Pushes a reversal that the caller has left room for.
pub fn Archive.push_into_room(edit self, reversal: Reversal) {
  if not @push(reversal) { panic("a swing took more than its largest size") }
}

pub fn Archive.pop(edit self) -> Reversal {
  require @size > 0

  claim @size == old @size - 1

  var end = @end()
  popped = @read_back(edit end)
  if end.index > 0 { _ = @swings.pop() }
  (@size, @last) = (end.index, end.previous)
  popped
}

// Returns a bookmark that's past the last reversal.
pub fn Archive.end(self) -> Bookmark {
  Bookmark { index: @size, previous: @last, position: @swings.end }
}

// Returns the reversal at a bookmark, and moves the bookmark past it.
pub fn Archive.read(self, edit bookmark: Bookmark) -> Reversal {
  @reversal_at(@read_point(edit bookmark))
}

// Returns the reversal before a bookmark, and moves the bookmark back to it.
pub fn Archive.read_back(self, edit bookmark: Bookmark) -> Reversal {
  reversal = @reversal_at(bookmark.previous)
  bookmark.index -= 1
  if bookmark.index > 0 {
    swing = @swings.read_back(edit bookmark.position)
    bookmark.previous.ticks -= swing.ticks
    bookmark.previous.strain -= @change(swing, bookmark.index)
  }

  reversal
}

// Copies the reversals before a bookmark to a new archive of this size.
pub fn Archive.prefix(self, end: Bookmark, bytes: Size) -> Archive {
  Archive {
    tick: @tick,
    size: end.index,
    first: @first,
    last: end.previous,
    starts_rising: @starts_rising and end.index > 1,
    swings: @swings.prefix(end.position, bytes),
  }
}

pub fn Archive.last_strain(self) -> Strain { i16(@last.strain) }

// Visits the range of each swing, oldest first. That's quicker than reading the reversals.
pub inline fn Archive.each_range(self, visit: fn(StrainRange)) { @swings.each_range(visit) }

pub inline fn Archive.each_strain(self, visit: fn(Strain)) {
  if @size == 0 { return }
  var strain = i16(@first.strain), sign = if @starts_rising { 1 } else { -1 }
  visit(strain)
  @each_range(range => {
    strain = i16(strain + sign * range)
    sign = -sign
    visit(strain)
  })
}

pub fn Archive.capacity(self) -> Size { @swings.capacity() }

// Returns a number of reversals that surely belong to closed cycles, and is at most two too low.
//
// The others are the ends, and the new extremes that lead up from each end to the largest swing.
pub simd fn Archive.count_closed(self) -> Size {
  var forward = Extremes {}, backward = Extremes {}
  @swings.each_range(range => forward.follow(range))
  @swings.each_range_back(range => backward.follow(range))
  max(@size - 2 - forward.count - backward.count, 0)
}

// Counts the times that a new high follows a new low, or a new low follows a new high.
type Extremes {
  count: Size = 0,

  // The distances to the extreme that the next swing heads for, and to the other.
  ahead: Int = 0,
  behind: Int = 0,

  is_newest_ahead: Bool = false,
}

inline fn Extremes.follow(edit self, range: StrainRange) {
  if range > @ahead {
    @count += Int(not @is_newest_ahead)
    (@ahead, @is_newest_ahead) = (range, true)
  }

  (@ahead, @behind, @is_newest_ahead) = (@behind + range, @ahead - range, not @is_newest_ahead)
}

// Moves every closed cycle up to a range of `limit` to `tally`. Returns the smallest that's left.
pub fn Archive.remove_cycles(edit self, limit: StrainRange, edit tally: Histogram) -> StrainRange? {
  claim @size + 2 * tally.counts.sum() == old @size + 2 * (old tally).counts.sum()

  count_before = @swings.count()
  smallest = @swings.remove_cycles(limit, edit tally)
  @size -= count_before - @swings.count()
  smallest
}

// The swings come after three varints and three other bytes.
pub fn Archive.max_encoded_size(self) -> Int { 3 * 8 + 3 + @end().bytes_needed() }

pub fn Archive.encode(self, edit output: List<u8>) {
  leb128.put(edit output, u64(@tick))
  output.push(if @size == 0 { 0 } else if @starts_rising { 1 } else { 2 })
  if @size == 0 { return }

  leb128.put(edit output, u64(@first.ticks))
  output.put_le16(u16.wrap(@first.strain))
  @swings.encode(edit output)
}

// Returns none if a field is impossible, or the swings lead out of the range of a strain or a time.
pub fn Archive.decode(edit input: Cursor) -> (Archive, Survey)? {
  tick = try Tick.of(input.varint_size())
  starts_rising = match input.u8() {
    0 => return (Archive.new(0, tick), Survey {})
    1 => true
    2 => false
    else => return none
  }

  first = Point { ticks: input.varint_size(), strain: i16.wrap(input.le16()) }
  swings = try PackedSwings.decode(edit input)
  survey = try swings.survey(i16(first.strain), starts_rising)
  last = Point { ticks: first.ticks + survey.ticks, strain: survey.last_strain }
  if last.ticks > max_time / tick { return none }
  (Archive { tick, size: swings.count() + 1, first, last, starts_rising, swings }, survey)
}

fn Archive.read_point(self, edit bookmark: Bookmark) -> Point {
  if bookmark.index == 0 {
    bookmark.previous = @first
  } else {
    swing = @swings.read(edit bookmark.position)
    bookmark.previous.ticks += swing.ticks
    bookmark.previous.strain += @change(swing, bookmark.index)
  }

  bookmark.index += 1
  bookmark.previous
}

// Returns the change in strain over a swing that ends at the reversal with this index.
fn Archive.change(self, swing: Swing, index: Size) -> Int {
  if (index % 2 == 1) == @starts_rising { swing.range } else { -swing.range }
}

fn Archive.reversal_at(self, point: Point) -> Reversal {
  Reversal { time: point.ticks * @tick, strain: i16(point.strain) }
}

fn Archive.point_of(self, reversal: Reversal) -> Point {
  Point { ticks: reversal.time / @tick, strain: reversal.strain }
}

fn swing_between(a: Point, b: Point) -> Swing {
  Swing { range: (b.strain - a.strain).abs(), ticks: b.ticks - a.ticks }
}
