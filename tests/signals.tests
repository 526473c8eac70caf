// Makes histories that are long enough to fill a small log many times over.

import random

pub type Shape =
  | noise
  | ties
  | growing_noise
  | drift
  | ring_downs
  | beats
  | full_scale
  | bounce
  | ramps

pub fn readings(shape: Shape, seed: u32, size: Size) -> List<i16> {
  var rng = random.new(seed), level = 0, output = List<i16>()
  period = 20 + rng.below(200)
  for i in 0..size {
    sign = 1 - 2 * (i % 2)
    level = match shape {
      :noise => rng.below(2001) - 1000
      :ties => rng.below(6)
      :growing_noise => rng.below(2 + i)
      :drift => level + rng.below(7) - 3
      :ring_downs => if level.abs() < 5 { rng.below(3000) } else { -level * 14 / 15 }
      :beats => sign * (i % period - period / 2).abs() * (1 + i / period)
      :full_scale => sign * (32767 - rng.below(4)) - rng.below(2)
      :bounce => ((i % 50 - 25).abs() - 12) * (i / period * 7 % 23) / 8 + rng.below(3)
      :ramps => sign * (i - 2 * max(i % (3 * period) - 2 * period, 0)) + rng.below(20) / 19 * 3
    }

    output.push(i16(level))
  }

  output
}
