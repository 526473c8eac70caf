// Words for the items that vector code picks out by masks. None of this is compiled.

pub spec fn is_marked(marks: [Bool], at: Int) -> Bool { 0 <= at < marks.size and marks[at] }

// Returns how many marks come before a place.
pub spec fn rank(marks: [Bool], at: Int) -> Int {
  opaque

  decreases at

  claim 0 <= result <= max(at, 0)

  if at <= 0 { 0 } else { rank(marks, at - 1) + Int(is_marked(marks, at - 1)) }
}

// Returns where the mark with this rank is.
pub spec fn place(marks: [Bool], index: Int) -> Int {
  opaque

  claim result >= 0

  place_before(marks, index, marks.size)
}

spec fn place_before(marks: [Bool], index: Int, end: Int) -> Int {
  decreases end

  claim result >= 0
  claim if 0 <= index < rank(marks, end) {
    is_marked(marks, result) and rank(marks, result) == index
  }

  if end <= 0 { return 0 }
  unfold rank(marks, end)
  if rank(marks, end - 1) <= index { end - 1 } else { place_before(marks, index, end - 1) }
}

// Returns the marked items before `end`.
pub spec fn selected<T: Exact>(items: [T], marks: [Bool], end: Int) -> [T] {
  opaque

  require 0 <= end <= items.size

  claim result.size == rank(marks, end)
  claim every i in 0..result.size {
    place(marks, i) < end and result[i] == items[place(marks, i)]
  }

  prove every i in 0..rank(marks, end) { place(marks, i) < end } by {
    place_is_marked(marks, i, end)
  }

  range_list(0, rank(marks, end)).map(i => items[place(marks, i)])
}

// Whether the first `count` marked items have been moved to the front, and the rest left alone.
pub spec fn has_moved_up<T: Exact>(before: [T], after: [T], marks: [Bool], count: Int) -> Bool {
  before.size == after.size and every i in 0..after.size {
    if i < count {
      place(marks, i) < before.size and identical(after[i], before[place(marks, i)])
    } else {
      identical(after[i], before[i])
    }
  }
}

pub spec fn bits_of(mask: u64) -> [Bool] {
  opaque

  claim result.size == 64 and every k in 0..64 { result[k] == has_bit(mask, k) }

  range_list(0, 64).map(k => has_bit(mask, k))
}

// Whether a mask has just the marks from `start` up to `end`.
pub spec fn is_mask_of(mask: u64, marks: [Bool], start: Int, end: Int) -> Bool {
  every k in 0..64 {
    has_bit(mask, k) == (start + k < end and is_marked(marks, start + k))
  }
}

pub proof fn rank_goes_on(marks: [Bool], at: Int) {
  claim rank(marks, at + 1) == rank(marks, at) + Int(is_marked(marks, at))
}

pub proof fn rank_grows(marks: [Bool], start: Int, end: Int) {
  require start <= end
  decreases end - start

  claim 0 <= rank(marks, end) - rank(marks, start) <= end - start
  claim if every i in start..end { not is_marked(marks, i) } {
    rank(marks, end) == rank(marks, start)
  }

  claim if every i in start..end { is_marked(marks, i) } {
    rank(marks, end) == rank(marks, start) + end - start
  }

  if start == end { return }
  rank_grows(marks, start, end - 1)
}

pub proof fn place_is_marked(marks: [Bool], index: Int, end: Int) {
  require 0 <= index < rank(marks, end)

  spec at = place(marks, index)

  claim at < end
    and is_marked(marks, at)
    and rank(marks, at) == index
    and rank(marks, at + 1) == index + 1
}

pub proof fn places_grow(marks: [Bool], early: Int, late: Int, end: Int) {
  require 0 <= early < late < rank(marks, end)

  claim place(marks, early) < place(marks, late) < end
}

pub proof fn place_of_mark(marks: [Bool], at: Int) {
  require is_marked(marks, at)

  claim place(marks, rank(marks, at)) == at
}

pub proof fn selection_goes_on<T: Exact>(items: [T], marks: [Bool], at: Int) {
  require 0 <= at < items.size

  claim identical(
    selected(items, marks, at + 1),
    if is_marked(marks, at) {
      selected(items, marks, at) + [items[at]]
    } else {
      selected(items, marks, at)
    },
  )
}

proof fn rank_in_mask(mask: u64, marks: [Bool], start: Int, end: Int, lane: Int) {
  require is_mask_of(mask, marks, start, end), 0 <= lane <= 64, start <= end
  decreases lane

  claim rank(marks, min(start + lane, end)) == rank(marks, start) + rank(bits_of(mask), lane)

  if lane == 0 { return }
  rank_in_mask(mask, marks, start, end, lane - 1)
}

pub proof fn places_in_mask(mask: u64, marks: [Bool], start: Int, end: Int) {
  require is_mask_of(mask, marks, start, end), start <= end <= start + 64

  spec lanes = bits_of(mask)

  claim rank(marks, end) == rank(marks, start) + rank(lanes, 64)
  claim every i in 0..rank(lanes, 64) {
    place(marks, rank(marks, start) + i) == start + place(lanes, i)
      and start + place(lanes, i) < end
  } by {
    rank_in_mask(mask, marks, start, end, place(lanes, i))
    place_of_mark(marks, start + place(lanes, i))
  }
}

pub proof fn next_set_bit(mask: u64, from: Int, lane: Int) {
  require 0 <= from <= lane <= 64, lane == 64 or has_bit(mask, lane)
  require every k in from..lane { not has_bit(mask, k) }

  spec lanes = bits_of(mask)
  spec done = rank(lanes, from)

  claim if lane == 64 {
    done == rank(lanes, 64)
  } else {
    place(lanes, done) == lane and rank(lanes, lane + 1) == done + 1 and done < rank(lanes, 64)
  }

  rank_grows(lanes, from, lane)
  if lane == 64 { return }
  place_of_mark(lanes, lane)
}

pub proof fn place_is_before(marks: [Bool], index: Int, end: Int, limit: Int) {
  require 0 <= index < rank(marks, end)

  claim (place(marks, index) < limit) == (index < rank(marks, limit))
}

pub proof fn ones_are_marks(mask: u64) {
  claim mask.count_ones() == rank(bits_of(mask), 64)

  ones_are_marks_below(mask, 64)
}

proof fn ones_are_marks_below(mask: u64, lane: Int) {
  require 0 <= lane <= 64
  decreases lane

  claim count_ones(mask, lane) == rank(bits_of(mask), lane)

  if lane == 0 { return }
  ones_are_marks_below(mask, lane - 1)
}

pub proof fn rank_splits(all: [Bool], some_of: [Bool], others: [Bool], end: Int) {
  require every i in 0..end {
    Int(is_marked(all, i)) == Int(is_marked(some_of, i)) + Int(is_marked(others, i))
  }

  decreases end

  claim rank(all, end) == rank(some_of, end) + rank(others, end)

  if end <= 0 { return }
  rank_splits(all, some_of, others, end - 1)
}

pub proof fn no_bits_no_marks(mask: u64, marks: [Bool], start: Int, from: Int, to: Int) {
  require from <= to,
    every k in from..to { not has_bit(mask, k) and not is_marked(marks, start + k) }

  claim rank(marks, start + from) == rank(marks, start + to)
}
