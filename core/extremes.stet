// Counts the times that a new high follows a new low, or a new low follows a new high.

must not panic

part proofs/extremes

import ./pile { smallest_cycle }
import ./promises
import ./rainflow { Cycle, Strain, StrainRange, distance, no_cycle }
import ./thinning { is_small_cycle, range_at, without_cycle, zigzags }

pub type Extremes {
  pub readonly count: Size = 0,

  // The distances to the extreme that the next swing heads for, and to the other.
  ahead: Int = 0,
  behind: Int = 0,

  is_newest_ahead: Bool = false,
}

pub fn Extremes.new() -> Extremes { Extremes {} }

// Takes the range of the swing after the `done` that it has followed.
pub inline fn Extremes.follow(
  edit self,
  range: StrainRange,
  strains: ProofOnly<List<Strain>>,
  done: Size,
) {
  proved require zigzags(strains), done + 1 < strains.size <= 1 << 48, @has_followed(strains, done)
  proved require range == range_at(strains, done)

  claim @has_followed(strains, done + 1)

  proof extremes_are_strains(strains, done)
  if range > @ahead {
    @count += Int(not @is_newest_ahead)
    (@ahead, @is_newest_ahead) = (range, true)
  }

  (@ahead, @behind, @is_newest_ahead) = (@behind + range, @ahead - range, not @is_newest_ahead)
}

pub spec fn Extremes.has_followed(self, strains: [Strain], swings: Int) -> Bool {
  walk(strains, swings)
    == Walk { count: @count, ahead: @ahead, behind: @behind, is_newest_ahead: @is_newest_ahead }
}
