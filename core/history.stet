// The reversals that survive, in their original order, and a tally of the cycles that didn't.
//
// The history is its own rainflow stack. A cycle that closes on top of it is popped and tallied if
// its range is at most the cutoff, and is otherwise left where it is. That hides no small cycle,
// since a cycle only ever waits for those inside it, which are no larger. So open swings need no
// second stack, and share the memory with the cycles that are kept.
//
// Most cycles close within a few reversals, so the top of the stack is kept unpacked.

import ./archive { Archive, Tick }
import ./histogram { Histogram }
import ./packed
import ./rainflow { Reversal, Strain, StrainRange, distance, is_closed }

pub const recent_size = 32

// Each thinning reaches the smallest eighth of the swings that could go.
const thinning_divisor = 8

const radix = 256

type Shift = Int where 0 <= it <= 8

pub type History {
  pub readonly size: Size = 0,
  pub readonly tally: Histogram = Histogram {},

  // The range of the smallest closed cycle that's still here.
  smallest_closed: StrainRange? = none,

  // At least this many reversals are in closed cycles. The other is the size at the last count.
  known_closed: Size = 0,
  size_when_counted: Size = 0,

  pub readonly older: Archive,

  // A ring of the reversals from `older.size` on. One slot is free unless the history is full.
  recent: [Reversal; recent_size] = [Reversal { time: 0, strain: 0 }; recent_size],
}

pub fn History.new(bytes: Size, tick: Tick) -> History {
  History { older: Archive.new(bytes, tick) }
}

// Starts a history that has already lost the cycles in `tally`, and has the reversals in `older`.
pub fn History.resume(
  tally: Histogram,
  take older: Archive,
  smallest_closed: StrainRange?,
) -> History {
  var history = History { size: older.size, tally, smallest_closed, older }
  history.unpack_top_three()
  history
}

// Packs every reversal into a new archive, which has room for `extra` more.
pub fn History.archived(self, extra: Size) -> Archive {
  end = @older.end()
  var all = @older.prefix(end, end.bytes_needed() + packed.room_for(recent_size + extra))
  for index in @older.size..@size { all.push_into_room(@recent[index % recent_size]) }
  all
}

pub fn History.tick(self) -> Tick { @older.tick }

// Returns the range of the largest cycle that has been removed.
pub fn History.cutoff(self) -> StrainRange { @tally.largest }

// Every reversal is either kept, or is one of the two in a tallied cycle.
spec fn History.reversals_seen(self) -> Int { @size + 2 * @tally.counts.sum() }

// Adds a reversal, given the reading that followed it. Returns false, and changes nothing, if
// there's no room and no closed cycle to remove.
pub fn History.push(edit self, reversal: Reversal, next: Strain) -> Bool {
  claim if result {
    @reversals_seen() == (old self).reversals_seen() + 1
  } else {
    identical(self, old self)
  }

  if @is_ring_full() { return @push_when_full(reversal, next) }
  @place(reversal, @cutoff())
  if @is_ring_full() { @make_room() }
  true
}

pub fn History.count_removed(edit self, range: StrainRange) { @tally.add(range) }

pub fn History.unpacked_size(self) -> Size { @size - @older.size }

pub fn History.unpacked(self, index: Size) -> Reversal {
  @recent[(@older.size + index) % recent_size]
}

// Whether the history could keep `kept` of its unpacked reversals, and grow from there by any
// swings until those and the new ones came to `size`, without running out of space.
pub inline fn History.has_room(self, size: Size, kept: Size) -> Bool {
  to_pack = size - (recent_size - 1)
  to_pack <= 0
    or @older.end().bytes_needed() + packed.room_for(to_pack) <= @older.capacity()
    or (to_pack <= kept and @older.would_fit(to_pack, index => @unpacked(index), proof_only([])))
}

// Drops all but `kept` of the unpacked reversals, given a tally that accounts for the others.
pub fn History.cut_back(edit self, kept: Size, tally: Histogram) {
  require kept <= @unpacked_size(), kept >= 3 or @older.size == 0

  (@size, @tally) = (@older.size + kept, tally)
}

// Returns how many more readings in a row are sure to be accepted, up to `wanted`.
pub fn History.promise(edit self, wanted: Size) -> Size {
  // A count reads the whole archive, so it waits for the history to grow by a share of its size.
  if @sure_readings() < wanted and @size > @size_when_counted + @size / 64 + recent_size {
    (@known_closed, @size_when_counted) = (@older.count_closed(), @size)
  }

  @sure_readings().clamp(0, wanted)
}

// A reading is only refused once open swings fill the archive. This supposes that every new reading
// adds one, and that each is as large as can be.
fn History.sure_readings(self) -> Int {
  // Removing a reversal frees its header, at least.
  by_removal = @older.end().bytes_needed() + packed.room_for(recent_size) - @known_closed
  open_bytes = min(by_removal, packed.room_for(@size - @known_closed))
  8 * (@older.capacity() - open_bytes) / packed.max_bits_per_reading
}

// A full history has no closed cycles, so the only way in is to close one.
fn History.push_when_full(edit self, reversal: Reversal, next: Strain) -> Bool {
  if @range_closed_by(reversal.strain) is some(range) {
    @place(reversal, max(@cutoff(), range))
    return true
  }

  // The reversal's own cycle would usually wait for the next turn. Here that would refuse `next`,
  // even if it were the highest strain yet.
  if not is_closed(@from_top(2), @from_top(1), reversal.strain, next) { return false }
  @count_removed(distance(@from_top(1), reversal.strain))
  @size -= 1
  true
}

// Puts a reversal on top, after removing the cycles that it closes, up to a range of `limit`.
inline fn History.place(edit self, reversal: Reversal, limit: StrainRange) {
  claim @reversals_seen() == (old self).reversals_seen() + 1

  while @range_closed_by(reversal.strain) is some(range) {
    invariant @reversals_seen() == (old self).reversals_seen()

    if range > limit {
      @smallest_closed = min(range, @smallest_closed else range)
      break
    }

    @count_removed(range)
    @size -= 2
    @unpack_top_three()
  }

  @recent[@size % recent_size] = reversal
  @size += 1
}

fn History.range_closed_by(self, strain: Strain) -> StrainRange? {
  if @size < 3 { return none }
  (a, b, c) = (@from_top(3), @from_top(2), @from_top(1))
  if is_closed(a, b, c, strain) { distance(b, c) } else { none }
}

fn History.from_top(self, depth: Size) -> Strain { @strain_at(@size - depth) }

fn History.strain_at(self, index: Size) -> Strain { @recent[index % recent_size].strain }

fn History.is_ring_full(self) -> Bool { @size - @older.size == recent_size }

inline fn History.unpack_top_three(edit self) {
  while @size - @older.size < 3 and @older.size > 0 { @unpack_one() }
}

fn History.unpack_one(edit self) {
  reversal = @older.pop()
  @recent[@older.size % recent_size] = reversal
}

// Packs the ring's oldest reversal if its slot is needed. Returns whether a slot is now free.
fn History.free_slot(edit self) -> Bool {
  not @is_ring_full() or @older.push(@recent[@older.size % recent_size])
}

fn History.make_room(edit self) {
  while not @free_slot() {
    smallest = @smallest_closed else return
    size_before = @size
    @thin(@thinning_limit(smallest))
    if @size >= size_before { panic("thinning didn't find the smallest closed cycle") }
  }
}

// Removes every closed cycle up to a range of `limit`.
fn History.thin(edit self, limit: StrainRange) {
  require @older.size <= @size

  claim @reversals_seen() == (old self).reversals_seen()

  (size, older_size, recent) = (@size, @older.size, @recent)
  @smallest_closed = @older.remove_cycles(limit, edit @tally)
  @size = @older.size
  @unpack_top_three()

  for index in older_size..size {
    invariant @reversals_seen() + size - index == (old self).reversals_seen()

    if not @free_slot() { panic("reversals that were packed before no longer fit") }
    @place(recent[index % recent_size], limit)
  }

  (@known_closed, @size_when_counted) = (max(@known_closed - (size - @size), 0), 0)
}

// Returns the range that's an eighth of the way up the swings that are at least `smallest`. Going
// by rank frees a similar share of the memory whether the ranges are bunched or spread out.
//
// It's a radix selection of two bytes. The high one is usually 0, which takes only one pass.
fn History.thinning_limit(self, smallest: StrainRange) -> StrainRange {
  var counts = [0; radix + 1]
  @count_swings(smallest, 0, edit counts)
  var rank = counts.sum().ceil_div(thinning_divisor), low = smallest
  if counts[..radix].sum() < rank {
    @count_swings(smallest, 8, edit counts)
    low += radix * bucket_of(edit rank, counts)
    @count_swings(low, 0, edit counts)
  }

  low + bucket_of(edit rank, counts)
}

// Counts the ranges from `low` up, in buckets of 2^`shift`. The last bucket takes all the rest.
fn History.count_swings(self, low: StrainRange, shift: Shift, edit counts: [Int; radix + 1]) {
  counts.fill(0)
  @each_range(range => {
    if range >= low { counts[min((range - low) >> shift, radix)] += 1 }
  })
}

// Returns the bucket that has the item of this rank, and leaves its rank within the bucket.
fn bucket_of(edit rank: Int, counts: [Int]) -> Size {
  var bucket = 0
  while counts[bucket] < rank {
    rank -= counts[bucket]
    bucket += 1
  }

  bucket
}

inline fn History.each_range(self, visit: fn(StrainRange)) {
  @older.each_range(visit)
  var previous = if @older.size > 0 { @older.last_strain() } else { @strain_at(0) }
  for index in max(@older.size, 1)..@size {
    visit(distance(previous, @strain_at(index)))
    previous = @strain_at(index)
  }
}
