// Stores reversals as packed swings, with exact strains and with times rounded down to a tick.

import cursor { Cursor }
import leb128
import ./histogram { Histogram }
import ./packed { PackedSwings, Position, Swing }
import ./rainflow { Reversal, Strain, StrainRange, max_time }

// The number of sample periods in a tick.
pub type Tick = Int where 1 <= it <= max_time

// A reversal whose time is in ticks.
type Point { ticks: Int = 0, strain: Int = 0 }

pub type Archive {
  pub readonly tick: Tick,
  pub readonly size: Size = 0,
  first: Point = Point {},
  last: Point = Point {},
  starts_rising: Bool = false,
  swings: PackedSwings,
}

// Where a pass over an archive has got to.
pub type Bookmark {
  pub readonly index: Size = 0,
  previous: Point = Point {},
  position: Position = Position {},
}

pub fn Bookmark.new() -> Bookmark { Bookmark {} }

pub fn Archive.new(bytes: Size, tick: Tick) -> Archive {
  Archive { tick, swings: PackedSwings.new(bytes) }
}

// Returns false, and changes nothing, if the reversal doesn't fit. Peaks and valleys have to come
// in turn, and in order of time.
pub fn Archive.push(edit self, reversal: Reversal) -> Bool {
  point = Point { ticks: reversal.time / @tick, strain: reversal.strain }
  if @size == 0 {
    @first = point
  } else {
    range = (point.strain - @last.strain).abs()
    if not @swings.push(Swing { range, ticks: point.ticks - @last.ticks }) { return false }
    if @size == 1 { @starts_rising = point.strain > @first.strain }
  }

  @last = point
  @size += 1
  true
}

pub fn Archive.pop(edit self) -> Reversal {
  require @size > 0

  claim @size == old @size - 1

  popped = @reversal_at(@last)
  @size -= 1
  if @size > 0 {
    swing = @swings.pop()
    @last.ticks -= swing.ticks
    @last.strain -= @change(swing, @size)
  }

  popped
}

// Returns the reversal at a bookmark, and moves the bookmark past it.
pub fn Archive.read(self, edit bookmark: Bookmark) -> Reversal {
  @reversal_at(@read_point(edit bookmark))
}

pub fn Archive.last_strain(self) -> Strain { i16(@last.strain) }

// Visits the range of each swing, oldest first. That's quicker than reading the reversals.
pub inline fn Archive.each_range(self, visit: fn(StrainRange)) { @swings.each_range(visit) }

// Moves every closed cycle up to a range of `limit` to `tally`. Returns the smallest that's left.
pub fn Archive.remove_cycles(edit self, limit: StrainRange, edit tally: Histogram) -> StrainRange? {
  claim @size + 2 * tally.counts.sum() == old @size + 2 * (old tally).counts.sum()

  count_before = @swings.count()
  smallest = @swings.remove_cycles(limit, edit tally)
  @size -= count_before - @swings.count()
  smallest
}

pub fn Archive.encode(self, edit output: List<u8>) {
  leb128.put(edit output, u64(@tick))
  output.push(if @size == 0 { 0 } else if @starts_rising { 1 } else { 2 })
  if @size == 0 { return }

  leb128.put(edit output, u64(@first.ticks))
  output.put_le16(u16.wrap(@first.strain))
  @swings.encode(edit output)
}

// Returns none if a field is impossible, or the swings lead out of the range of a strain or a time.
pub fn Archive.decode(edit input: Cursor) -> Archive? {
  tick = try Tick.of(input.varint_size())
  starts_rising = match input.u8() {
    0 => return Archive.new(0, tick)
    1 => true
    2 => false
    else => return none
  }

  first = Point { ticks: input.varint_size(), strain: i16.wrap(input.le16()) }
  swings = try PackedSwings.decode(edit input)
  var archive = Archive { tick, size: swings.count() + 1, first, starts_rising, swings }
  var bookmark = Bookmark.new()
  for _ in 0..archive.size {
    point = archive.read_point(edit bookmark)
    if point.ticks > max_time / tick or i16.of(point.strain) is none { return none }
  }

  archive.last = bookmark.previous
  archive
}

fn Archive.read_point(self, edit bookmark: Bookmark) -> Point {
  if bookmark.index == 0 {
    bookmark.previous = @first
  } else {
    swing = @swings.read(edit bookmark.position)
    bookmark.previous.ticks += swing.ticks
    bookmark.previous.strain += @change(swing, bookmark.index)
  }

  bookmark.index += 1
  bookmark.previous
}

// Returns the change in strain over a swing that ends at the reversal with this index.
fn Archive.change(self, swing: Swing, index: Size) -> Int {
  if (index % 2 == 1) == @starts_rising { swing.range } else { -swing.range }
}

fn Archive.reversal_at(self, point: Point) -> Reversal {
  Reversal { time: point.ticks * @tick, strain: i16(point.strain) }
}
