// Finds where the strain turns in a block of readings, with vector compares and no branches.

import masks
import ./rainflow { Strain }

pub const block_size = 32
pub const row_size = 64

// `window` is a block, with the reading before it in front. Bit k of the result is set if window[k]
// is a peak or a valley.
pub inline fn find(window: [Strain], was_rising: Bool) -> u32 {
  require window.size == block_size + 1

  rises = masks.bitmask_x32(k => window[k + 1] > window[k])
  falls = masks.bitmask_x32(k => window[k + 1] < window[k])
  rising = rising_before(rises, falls, was_rising)
  (rising & falls) | (~rising & rises)
}

// Does the same for a row, and leaves the trend at its end in `is_rising`.
pub inline fn find_in_row(window: [Strain], edit is_rising: Bool) -> u64 {
  require window.size == row_size + 1

  rises = masks.bitmask_x64(k => window[k + 1] > window[k])
  holds = masks.bitmask_x64(k => window[k + 1] >= window[k])
  (before, after) = row_trends(rises, holds, is_rising)
  is_rising = after >> 63 == 1
  before ^ after
}

// Bit k of the two results says whether the trend is a rise before step k, and after it. `holds`
// has the steps that don't fall.
inline fn row_trends(rises: u64, holds: u64, was_rising: Bool) -> (u64, u64) {
  claim if rises & ~holds == 0 {
    result.0 == ((result.1 <<% 1) | u64(Int(was_rising)))
      and result.1 == (rises | (holds & result.0))
  } by bits

  before = (rises +% holds +% u64(Int(was_rising))) ^ rises ^ holds
  (before, rises | (holds & before))
}

// Bit k of the result says whether the last move before step k was a rise.
//
// A trend carries across equal readings just as a carry ripples through an adder. A rise starts it
// and a fall stops it, so one addition works out all 32 steps.
inline fn rising_before(rises: u32, falls: u32, was_rising: Bool) -> u32 {
  claim has_bit(result, 0) == was_rising by bits
  claim if rises & falls == 0 {
    every k in 0..31 {
      has_bit(result, k + 1)
        == (has_bit(rises, k) or (has_bit(result, k) and not has_bit(falls, k)))
    }
  } by bits

  (rises +% ~falls +% u32(Int(was_rising))) ^ rises ^ ~falls
}

spec fn has_bit(mask: u32, k: masks.Lane32) -> Bool { (mask >> k) & 1 == 1 }

pub inline fn each_set_bit(mask: u64, visit: fn(masks.Lane64)) {
  var remaining = mask
  while remaining != 0 {
    visit(masks.first_set_bit(remaining))
    remaining = masks.clear_first_set_bit(remaining)
  }
}
