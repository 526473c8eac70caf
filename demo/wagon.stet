// Simulates a strain gauge on a wagon's underframe, in microstrain.
//
// Each day the wagon is loaded, runs for six hours, is unloaded and runs back. While it moves, its
// body bounces on its springs, and now and then it hits a fault in the track.

import random
import strainlog { Strain }

pub const readings_per_second = 100
pub const readings_per_hour = 3600 * readings_per_second

pub type Wagon {
  rng: random.Rng,
  hour: Int = 0,
  payload: F64 = 0.0,
  bounce: F64 = 0.0,
  velocity: F64 = 0.0,
}

pub fn Wagon.new(hour: Size = 0) -> Wagon { Wagon { rng: random.new(1), hour } }

pub fn Wagon.next_hour(edit self) -> List<Strain> {
  hour_of_day = @hour % 24
  @hour += 1

  start = @payload
  if hour_of_day == 4 { @payload = 350.0 + 150.0 * @rng.float() }
  if hour_of_day == 13 { @payload = 0.0 }

  is_moving = hour_of_day is 6..=11 | 15..=20
  List.filled_by(readings_per_hour, i => {
    if is_moving { @velocity += @jolt() }
    load = start + (@payload - start) * F64(i) / F64(readings_per_hour)
    noise = 3.0 * @rng.float()
    i16((120.0 + load + @next_bounce() + noise).to_int_clamped(-32768, 32767))
  })
}

fn Wagon.jolt(edit self) -> F64 {
  roughness = if @rng.below(100_000) == 0 { 8.0 } else { 0.25 }
  @rng.normal() * roughness * (1.0 + @payload / 400.0)
}

// Advances a damped spring of about 2 Hz.
fn Wagon.next_bounce(edit self) -> F64 {
  if @bounce.abs() + @velocity.abs() < 0.001 { return 0.0 }
  @velocity -= 0.016 * @bounce + 0.02 * @velocity
  @bounce += @velocity
  @bounce
}
