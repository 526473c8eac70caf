// Makes the readings that tests log.

import random

// Returns readings that swing across zero with these amplitudes. Every second one is negated.
pub fn swinging(size: Size, amplitude: fn(Int) -> Int) -> List<i16> {
  List.filled_by(size, i => i16(amplitude(i) * (1 - 2 * (i % 2))))
}

// Returns shrinking swings, such as 1100, -1099, 1098 and so on. None of them closes.
pub fn ring_down(from: Int, size: Size) -> List<i16> { swinging(size, i => from - i) }

// Returns growing swings, such as 1000, -1001, 1002 and so on. None of them can ever close.
pub fn ramp(from: Int, size: Size) -> List<i16> { swinging(size, i => from + i) }

pub type Shape =
  | noise
  | ties
  | growing_noise
  | drift
  | ring_downs
  | beats
  | full_scale
  | bounce
  | ramps

// Returns a history that can be long enough to fill a small log many times over.
pub fn readings(shape: Shape, seed: u32, size: Size) -> List<i16> {
  var rng = random.new(seed), level = 0, output = List<i16>()
  period = 20 + rng.below(200)
  for i in 0..size {
    sign = 1 - 2 * (i % 2)
    level = match shape {
      :noise => rng.below(2001) - 1000
      :ties => rng.below(6)
      :growing_noise => rng.below(2 + i)
      :drift => level + rng.below(7) - 3
      :ring_downs => if level.abs() < 5 { rng.below(3000) } else { -level * 14 / 15 }
      :beats => sign * (i % period - period / 2).abs() * (1 + i / period)
      :full_scale => sign * (32767 - rng.below(4)) - rng.below(2)
      :bounce => ((i % 50 - 25).abs() - 12) * (i / period * 7 % 23) / 8 + rng.below(3)
      :ramps => sign * (i - 2 * max(i % (3 * period) - 2 * period, 0)) + rng.below(20) / 19 * 3
    }

    output.push(i16(level))
  }

  output
}
