// A whole log, written plainly, that gives exactly the package's answers: when space runs low, what
// is refused, and which of two equal strains a batch keeps. It calls none of the package's
// functions.

import crc
import leb128
import ../core/rainflow { Reversal }

// This many of the newest reversals take up none of the log's bytes.
const unpacked = 31

pub type Full {}

// `bits` is the size of the bodies of all the swings up to this reversal.
type Entry { reversal: Reversal, bits: Int }

pub type PlainLog {
  pub bytes: Int,
  pub tick: Int,
  pub now: Int = 0,
  pub cutoff: Int = 0,
  pub tallied: Int = 0,
  counts: List<Int> = List.filled(112, 0),
  pub half_ranges: List<Int> = [],
  trend: Int = 0,
  latest: Reversal? = none,
  stack: List<Entry> = [],
}

pub fn PlainLog.new(bytes: Int, tick: Int) -> PlainLog { PlainLog { bytes, tick } }

pub fn PlainLog.add(edit self, strain: i16) fails Full {
  if @latest is some(latest) and latest.strain != strain {
    trend = (Int(strain) - latest.strain).sign()
    if trend != @trend and not @push(latest, strain) { fail Full {} }
    @trend = trend
  }

  @latest = Reversal { time: @now, strain }
  @now += 1
}

pub fn PlainLog.add_all(edit self, readings: [i16]) fails Full {
  var at = 0
  while at < readings.size {
    run_size = min(readings.size - at, 512) / 32 * 32
    if at > 0 and run_size > 0 and @trend != 0 {
      @add_run(readings[at - 1..at + run_size])
      at += run_size
    } else {
      @add(readings[at])
      at += 1
    }
  }
}

pub fn PlainLog.replay(self) -> List<Reversal> {
  var kept = @stack.map(entry => entry.reversal)
  if @latest is some(latest) { kept.push(latest) }
  kept.map(reversal => Reversal { ..reversal, time: reversal.time / @tick * @tick })
}

// Whether every time that a reversal could have had is in the same tick of this length.
pub fn PlainLog.can_take(self, tick: Int) -> Bool {
  @replay().all(reversal => {
    next_tick = reversal.time - reversal.time % tick + tick
    next_tick >= reversal.time + @tick or next_tick >= @now
  })
}

pub fn PlainLog.restored(self, bytes: Int, tick: Int) -> PlainLog fails Full {
  // Until it fits, the newest reading is on the stack with the rest.
  var log = PlainLog { ..self, bytes, tick, stack: [] }
  for reversal in @replay() { log.place(reversal, 0) }
  if not log.fits_without_top() { log.thin(log.cutoff) }
  while not log.fits_without_top() and log.smallest_closed() is some(range) { log.thin(range) }
  if not log.fits_without_top() { log = log.with_fewest_halves() else fail Full {} }
  _ = log.stack.pop()
  log
}

fn PlainLog.with_fewest_halves(self) -> PlainLog? {
  counts = List.filled_by(@growing_swings() + 1, count => count)
  fewest = counts.partition_point(count => not @without_halves(count).fits_without_top())
  @without_halves(try counts.get(fewest))
}

fn PlainLog.fits_without_top(self) -> Bool {
  var log = copy self
  _ = log.stack.pop()
  if not log.is_full() { return true }
  has_no_cycle = log.smallest_closed() is none
  _ = log.stack.pop()
  has_no_cycle and not log.is_full()
}

pub fn PlainLog.save(self) -> List<u8> {
  var output = copy "SLG2".bytes
  leb128.put(edit output, u64(@bytes))
  largest_half = @half_ranges.max() else 0
  output.put_le16(u16(largest_half))
  half_bins = @half_ranges.map(bin_of)
  for bin in 1..=bin_of(largest_half) {
    leb128.put(edit output, u64(half_bins.count(each => each == bin)))
  }

  leb128.put(edit output, u64(@now))
  output.put_le16(u16(@cutoff))
  for bin in 1..=bin_of(@cutoff) { leb128.put(edit output, u64(@counts[bin])) }
  leb128.put(edit output, u64(@tick))
  output.extend(encoded(@replay(), @tick))
  output.put_le32(crc.crc32(0, output))
  output
}

fn encoded(kept: [Reversal], tick: Int) -> List<u8> {
  if kept.is_empty() { return [0] }
  var output: List<u8> = [if kept is [a, b, ..] and a.strain < b.strain { 1 } else { 2 }]
  leb128.put(edit output, u64(kept[0].time / tick))
  output.put_le16(u16.wrap(kept[0].strain))
  leb128.put(edit output, u64(kept.size - 1))

  var headers = List<u8>(), bits = List<Int>()
  for i in 1..kept.size {
    (range, ticks) = (span(kept[i - 1], kept[i]), (kept[i].time - kept[i - 1].time) / tick)
    headers.push(u8(range.bit_width() - 1 + 16 * hex_digits(ticks)))
    for k in 0..range.bit_width() - 1 { bits.push((range >> k) % 2) }
    for k in 0..4 * hex_digits(ticks) { bits.push((ticks >> k) % 2) }
  }

  output.extend(headers.reversed())
  for i, bit in bits {
    if i % 8 == 0 { output.push(0) }
    output[output.size - 1] += u8(bit << (i % 8))
  }

  output
}

fn PlainLog.add_run(edit self, window: [i16]) fails Full {
  start = @now - 1
  var found = List<Reversal>(), cycles = List<(Reversal, Reversal)>(), trend = @trend
  for offset in 0..window.size - 1 {
    if (Int(window[offset + 1]) - window[offset]).sign() != -trend { continue }
    found.push(Reversal { time: start + offset, strain: window[offset] })
    trend = -trend
  }

  for _ in 0..4 {
    for k in reverse sieved(found, @cutoff) {
      cycles.push((found[k + 1], found[k + 2]))
      found.remove_range(k + 1, k + 3)
    }
  }

  var taken = window.size - 1
  for reversal in found {
    if not @push(reversal, window[reversal.time - start + 1]) {
      taken = reversal.time - start
      break
    }

    @trend = -@trend
  }

  for (b, c) in cycles {
    if b.time < start + taken { @count(span(b, c)) }
  }

  @now += taken
  @latest = Reversal { time: @now - 1, strain: window[taken] }
  if taken < window.size - 1 { fail Full {} }
}

// Returns each k for which one pass removes reversals k + 1 and k + 2. Of two that overlap, an
// earlier block of 32 wins, and then an even k.
fn sieved(found: [Reversal], cutoff: Int) -> List<Int> {
  can_go = List.filled_by(found.size, k => {
    k + 4 <= found.size and closed_range(found[k..k + 4]) is some(range) and range <= cutoff
  })

  var picked = List<Int>()
  for k in 0..found.size {
    if not can_go[k] or picked.last() == k - 1 { continue }
    if k % 2 == 0 or k % 32 == 31 or not can_go[k + 1] { picked.push(k) }
  }

  picked
}

fn PlainLog.push(edit self, reversal: Reversal, next: i16) -> Bool {
  if not @is_full() {
    @place(reversal, @cutoff)
    while @is_full() and @thinning_limit() is some(limit) { @thin(limit) }
  } else if closed_range([@top(3), @top(2), @top(1), reversal]) is some(range) {
    @place(reversal, max(@cutoff, range))
  } else {
    following = Reversal { time: 0, strain: next }
    if closed_range([@top(2), @top(1), reversal, following]) is some(range) {
      @count(range)
      _ = @stack.pop()
    } else {
      return @make_room_by_halves() and @push(reversal, next)
    }
  }

  true
}

// Takes the half cycles that it needs, and then an eighth as many as there were packed reversals.
fn PlainLog.make_room_by_halves(edit self) -> Bool {
  (growing, packed) = (@growing_swings(), @stack.size - unpacked - 1)
  for needed in 1..=growing {
    if @without_halves(needed).is_full() { continue }
    self = @without_halves(min(needed + packed / 8, min(growing, packed)))
    return true
  }

  false
}

// Returns how many of the oldest swings are each smaller than the next.
fn PlainLog.growing_swings(self) -> Int {
  var count = 0
  while count + 2 < @stack.size and @range(count) < @range(count + 1) { count += 1 }
  count
}

fn PlainLog.without_halves(self, count: Int) -> PlainLog {
  var log = PlainLog { ..self, stack: [] }
  for entry in @stack[count..] { log.place(entry.reversal, 0) }
  for swing in 0..count {
    log.half_ranges.push(@range(swing))
    log.cutoff = max(log.cutoff, @range(swing))
  }

  log
}

fn PlainLog.range(self, swing: Int) -> Int {
  span(@stack[swing].reversal, @stack[swing + 1].reversal)
}

fn PlainLog.thin(edit self, limit: Int) {
  for entry in replace(edit @stack, []) { @place(entry.reversal, limit) }
}

fn PlainLog.place(edit self, reversal: Reversal, limit: Int) {
  while @stack.size >= 3 and closed_range([@top(3), @top(2), @top(1), reversal]) is some(range) {
    if range > limit { break }
    @count(range)
    @stack.truncate(@stack.size - 2)
  }

  var bits = 0
  if @stack.last() is some(last) {
    ticks = reversal.time / @tick - last.reversal.time / @tick
    bits = last.bits + span(last.reversal, reversal).bit_width() - 1 + 4 * hex_digits(ticks)
  }

  @stack.push(Entry { reversal, bits })
}

fn PlainLog.is_full(self) -> Bool {
  swings = @stack.size - unpacked - 1
  swings > 0 and 8 + swings + @stack[swings].bits.ceil_div(8) > @bytes
}

fn PlainLog.smallest_closed(self) -> Int? {
  kept = @stack.map(entry => entry.reversal)
  closed = List.filled_by(kept.size - 3, i => closed_range(kept[i..i + 4]))
  closed.filter_map(range => range).min()
}

fn PlainLog.thinning_limit(self) -> Int? {
  smallest = try @smallest_closed()
  ranges = List.filled_by(@stack.size - 1, swing => @range(swing))
  candidates = ranges.filter(range => range >= smallest).sorted()
  candidates[(candidates.size - 1) / 8]
}

fn PlainLog.top(self, depth: Int) -> Reversal { @stack[@stack.size - depth].reversal }

fn PlainLog.count(edit self, range: Int) {
  @counts[bin_of(range)] += 1
  @tallied += 1
  @cutoff = max(@cutoff, range)
}

fn closed_range(four: [Reversal]) -> Int? {
  range = span(four[1], four[2])
  if range <= span(four[0], four[1]) and range <= span(four[2], four[3]) { range } else { none }
}

fn span(a: Reversal, b: Reversal) -> Int { (Int(a.strain) - b.strain).abs() }

fn bin_of(range: Int) -> Int {
  if range < 16 { range } else { 8 + bin_of(range / 2) }
}

fn hex_digits(number: Int) -> Int { number.bit_width().ceil_div(4) }
