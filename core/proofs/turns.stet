// The turns in a window are the reversals that its readings add to a history.

part of turns

// Whether the last move up to a place was a rise.
pub spec fn rises_at(window: [Strain], was_rising: Bool, at: Int) -> Bool {
  decreases at

  if at <= 0 or at >= window.size { return was_rising }
  if window[at] == window[at - 1] {
    rises_at(window, was_rising, at - 1)
  } else {
    window[at] > window[at - 1]
  }
}

// Marks the peaks and the valleys.
pub spec fn turns_in(window: [Strain], was_rising: Bool) -> [Bool] {
  opaque

  claim result.size == max(window.size - 1, 0)
  claim every i in 0..result.size {
    result[i] == (rises_at(window, was_rising, i) != rises_at(window, was_rising, i + 1))
  }

  range_list(0, window.size - 1)
    .map(i => rises_at(window, was_rising, i) != rises_at(window, was_rising, i + 1))
}

pub spec fn reversals_in(window: [Strain], was_rising: Bool, end: Int) -> [Strain] {
  require 0 <= end <= window.size

  selected(window, turns_in(window, was_rising), end)
}

// Whether the strain has moved in this direction since the last of some reversals.
pub spec fn heads_for(reversals: [Strain], strain: Strain, is_rising: Bool) -> Bool {
  reversals.size > 0
    and turns_to(reversals, strain)
    and is_rising == (reversals[reversals.size - 1] < strain)
}

pub proof fn turns_are_reversals(before: [Strain], window: [Strain], was_rising: Bool, end: Int) {
  require 0 <= end < window.size, heads_for(before, window[0], was_rising)
  decreases end

  spec all = before + reversals_in(window, was_rising, end)

  claim followed_by(before + [window[0]], window[1..end + 1]) == all + [window[end]]
  claim heads_for(all, window[end], rises_at(window, was_rising, end))

  if end == 0 { return }
  turns_are_reversals(before, window, was_rising, end - 1)
  marks.selection_goes_on(window, turns_in(window, was_rising), end - 1)
}

pub proof fn turns_zigzag(window: [Strain], was_rising: Bool, end: Int) {
  require 0 <= end < window.size
  decreases end

  spec found = reversals_in(window, was_rising, end)

  claim zigzags(found)
    and rises_at(window, was_rising, end) == (was_rising == (found.size % 2 == 0))
  claim found.size == 0 or heads_for(found, window[end], rises_at(window, was_rising, end))

  if end == 0 { return }

  turns_zigzag(window, was_rising, end - 1)
  marks.selection_goes_on(window, turns_in(window, was_rising), end - 1)
}

// A part of a window has the same turns by itself, if it's told the trend.
pub proof fn turns_in_part(window: [Strain], was_rising: Bool, start: Int, end: Int, mask: u64) {
  require 0 <= start <= end < window.size

  spec part = window[start..end + 1]
  spec trend = rises_at(window, was_rising, start)

  require is_mask_of(mask, turns_in(part, trend), 0, end - start)

  claim is_mask_of(mask, turns_in(window, was_rising), start, end)
  claim rises_at(part, trend, end - start) == rises_at(window, was_rising, end)

  prove every i in 0..end - start + 1 {
    rises_at(part, trend, i) == rises_at(window, was_rising, start + i)
  }
}

// Whether bit k of a mask is the trend before step k.
spec fn follows_trend(trends: u64, window: [Strain], was_rising: Bool) -> Bool {
  has_bit(trends, 0) == was_rising and every k in 1..window.size - 1 {
    has_bit(trends, k)
      == (window[k] > window[k - 1] or (window[k] == window[k - 1] and has_bit(trends, k - 1)))
  }
}

proof fn trend_is_followed(trends: u64, window: [Strain], was_rising: Bool) {
  require follows_trend(trends, window, was_rising)

  claim every k in 0..window.size - 1 { has_bit(trends, k) == rises_at(window, was_rising, k) }
}

proof fn row_trends_by_lane(rises: u64, holds: u64, was_rising: Bool, before: u64, after: u64) {
  require every k in 0..64 { has_bit(holds, k) or not has_bit(rises, k) }
  require (before, after) == row_trends(rises, holds, was_rising)

  claim has_bit(before, 0) == was_rising and (after >> 63 == 1) == has_bit(after, 63) by bits
  claim every k in 1..64 { has_bit(before, k) == has_bit(after, k - 1) } by bits
  claim every k in 0..64 {
    has_bit(after, k) == (has_bit(rises, k) or (has_bit(holds, k) and has_bit(before, k)))
  } by bits

  claim every k in 0..64 {
    has_bit(before ^ after, k) == (has_bit(before, k) != has_bit(after, k))
  } by bits
}

pub proof fn trend_goes_on(window: [Strain], was_rising: Bool, start: Int, end: Int) {
  require 0 <= start <= end < window.size
  require rank(turns_in(window, was_rising), start) == rank(turns_in(window, was_rising), end)
  decreases end

  claim rises_at(window, was_rising, end) == rises_at(window, was_rising, start)
  claim if rises_at(window, was_rising, start) {
    window[start] <= window[end]
  } else {
    window[start] >= window[end]
  }

  if start == end { return }
  trend_goes_on(window, was_rising, start, end - 1)
}

pub proof fn no_turn_adds_nothing(
  before: [Strain],
  window: [Strain],
  was_rising: Bool,
  start: Int,
  end: Int,
) {
  require 0 <= start <= end < window.size,
    heads_for(before, window[start], rises_at(window, was_rising, start))
  require rank(turns_in(window, was_rising), start) == rank(turns_in(window, was_rising), end)
  decreases end

  claim followed_by(before + [window[start]], window[start + 1..end + 1]) == before + [window[end]]

  if start == end { return }
  no_turn_adds_nothing(before, window, was_rising, start, end - 1)
  trend_goes_on(window, was_rising, start, end - 1)
}
