// Finds where the strain turns in a block of readings, with vector compares and no branches.

part proofs/turns

import masks
import ./marks { bits_of, is_mask_of, rank, selected }
import ./rainflow { Strain }
import ./thinning { followed_by, turns_to, zigzags }

pub const block_size = 32
pub const row_size = 64

// `window` is a block, with the reading before it in front. Bit k of the result is set if window[k]
// is a peak or a valley.
pub inline fn find(window: [Strain], was_rising: Bool) -> u32 {
  require window.size == block_size + 1

  claim is_mask_of(result, turns_in(window, was_rising), 0, block_size)

  rises = masks.bitmask_x32(k => window[k + 1] > window[k])
  falls = masks.bitmask_x32(k => window[k + 1] < window[k])
  rising = rising_before(rises, falls, was_rising)
  proof trend_is_followed(rising, window, was_rising)
  against_trend(rising, rises, falls)
}

inline fn against_trend(rising: u32, rises: u32, falls: u32) -> u32 {
  claim every k in 0..64 {
    has_bit(result, k) == if has_bit(rising, k) { has_bit(falls, k) } else { has_bit(rises, k) }
  } by bits

  (rising & falls) | (~rising & rises)
}

// Does the same for a row, and leaves the trend at its end in `is_rising`.
pub inline fn find_in_row(window: [Strain], edit is_rising: Bool) -> u64 {
  require window.size == row_size + 1

  claim is_mask_of(result, turns_in(window, old is_rising), 0, row_size)
  claim is_rising == rises_at(window, old is_rising, row_size)

  rises = masks.bitmask_x64(k => window[k + 1] > window[k])
  holds = masks.bitmask_x64(k => window[k + 1] >= window[k])
  (before, after) = row_trends(rises, holds, is_rising)
  proof row_trends_by_lane(rises, holds, is_rising, before, after)
  proof trend_is_followed(before, window, is_rising)
  is_rising = after >> 63 == 1
  before ^ after
}

// Bit k of the two results says whether the trend is a rise before step k, and after it. `holds`
// has the steps that don't fall.
inline fn row_trends(rises: u64, holds: u64, was_rising: Bool) -> (u64, u64) {
  claim if rises & ~holds == 0 {
    result.0 == ((result.1 <<% 1) | u64(Int(was_rising)))
      and result.1 == (rises | (holds & result.0))
  } by bits

  before = (rises +% holds +% u64(Int(was_rising))) ^ rises ^ holds
  (before, rises | (holds & before))
}

// Bit k of the result says whether the last move before step k was a rise.
//
// A trend carries across equal readings just as a carry ripples through an adder. A rise starts it
// and a fall stops it, so one addition works out all 32 steps.
inline fn rising_before(rises: u32, falls: u32, was_rising: Bool) -> u32 {
  claim has_bit(result, 0) == was_rising by bits
  claim if rises & falls == 0 {
    every k in 0..31 {
      has_bit(result, k + 1)
        == (has_bit(rises, k) or (has_bit(result, k) and not has_bit(falls, k)))
    }
  } by bits

  (rises +% ~falls +% u32(Int(was_rising))) ^ rises ^ ~falls
}

// Visits the lanes whose bits are set, each with how many came before it.
pub inline fn each_set_bit(mask: u64, visit: fn(Int, masks.Lane64)) {
  var remaining = mask, done = 0
  spec var from = 0
  while remaining != 0 {
    invariant 0 <= from <= 64 and done == rank(bits_of(mask), from)
    invariant every k in 0..64 { has_bit(remaining, k) == (k >= from and has_bit(mask, k)) }

    lane = masks.first_set_bit(remaining)
    proof marks.next_set_bit(mask, from, lane)
    visit(done, lane)
    remaining = masks.clear_first_set_bit(remaining)
    done +%= 1
    spec from = lane + 1
  }

  proof marks.next_set_bit(mask, from, 64)
}
