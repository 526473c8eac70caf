// How swings stand for the points between them.

part of packed

pub spec fn joins(swing: Swing, from: Point, to: Point) -> Bool {
  swing.range == distance(from.strain, to.strain) and swing.ticks == to.ticks - from.ticks
}

// Whether these are the swings from each point to the next.
pub spec fn spans(swings: [Swing], points: [Point]) -> Bool {
  points.size == swings.size + 1
    and every i in 0..swings.size { joins(swings[i], points[i], points[i + 1]) }
}

// This stops at the limits of a strain or a time, and then the swing doesn't join the two points.
spec fn moved(from: Point, swing: Swing, rises: Bool) -> Point {
  strain = if rises { Int(from.strain) + swing.range } else { Int(from.strain) - swing.range }
  Point {
    ticks: min(from.ticks + swing.ticks, max_time),
    strain: i16(max(min(strain, highest), lowest)),
  }
}

spec fn point_after(first: Point, starts_rising: Bool, swings: [Swing], count: Int) -> Point {
  opaque

  decreases count

  claim count > 0 or result == first

  if count <= 0 or count > swings.size { return first }
  moved(
    point_after(first, starts_rising, swings, count - 1),
    swings[count - 1],
    (count % 2 == 1) == starts_rising,
  )
}

// Returns the points that some swings lead through.
pub spec fn path_from(first: Point, starts_rising: Bool, swings: [Swing]) -> [Point] {
  opaque

  claim result.size == swings.size + 1 and result[0] == first

  range_list(0, swings.size + 1).map(i => point_after(first, starts_rising, swings, i))
}

pub proof fn path_goes_on(first: Point, starts_rising: Bool, swings: [Swing], at: Int) {
  require 0 <= at < swings.size

  spec path = path_from(first, starts_rising, swings)

  claim path[at + 1] == moved(path[at], swings[at], (at % 2 == 0) == starts_rising)
}

pub proof fn path_is_course(first: Point, starts_rising: Bool, swings: [Swing], count: Int) {
  spec path = path_from(first, starts_rising, swings)

  require 0 <= count <= swings.size
  require every i in 0..count { joins(swings[i], path[i], path[i + 1]) }
  decreases count

  claim is_course(path[..count + 1])

  if count == 0 { return }
  path_is_course(first, starts_rising, swings, count - 1)
}

// Swings have no signs, and yet they lead back to the very points that they came from.
pub proof fn path_is_unique(points: [Point], starts_rising: Bool, swings: [Swing]) {
  require spans(swings, points), is_course(points)
  require swings.size == 0 or starts_rising == (points[0].strain < points[1].strain)

  claim path_from(points[0], starts_rising, swings) == points

  path_is_unique_up_to(points, starts_rising, swings, swings.size)
}

proof fn path_is_unique_up_to(points: [Point], starts_rising: Bool, swings: [Swing], count: Int) {
  require spans(swings, points), is_course(points), 0 <= count <= swings.size
  require swings.size == 0 or starts_rising == (points[0].strain < points[1].strain)
  decreases count

  claim every i in 0..count + 1 { path_from(points[0], starts_rising, swings)[i] == points[i] }

  if count == 0 { return }
  path_is_unique_up_to(points, starts_rising, swings, count - 1)
}

proof fn top_by_swings(swings: [Swing], swing: Swing, points: [Point], point: Point) {
  require spans(swings, points), joins(swing, points[swings.size], point)
  require is_course(points), can_follow(points, point)

  spec count = swings.size

  claim top_cycle(strains_of(points), point.strain)
    == if count < 2 {
      no_cycle
    } else {
      min(closed_range(swings[count - 2].range, swings[count - 1].range, swing.range), no_cycle)
    }
}

proof fn smallest_on_path(first: Point, starts_rising: Bool, swings: [Swing], at: Int) {
  spec path = path_from(first, starts_rising, swings)

  require 0 <= at < swings.size
  require every i in 0..at + 1 { joins(swings[i], path[i], path[i + 1]) }

  claim smallest_cycle(strains_of(path[..at + 2]))
    == if at < 2 {
      no_cycle
    } else {
      min(
        smallest_cycle(strains_of(path[..at + 1])),
        closed_range(swings[at - 2].range, swings[at - 1].range, swings[at].range),
      )
    }

  path_is_course(first, starts_rising, swings, at + 1)
}

pub spec fn bits_for_range(range: StrainRange) -> Int {
  opaque

  claim 0 <= result <= 15

  max(range.bit_width() - 1, 0)
}

pub spec fn bits_for_ticks(ticks: Int) -> Int {
  opaque

  claim 0 <= result <= min(fields.max_width, 4 * max(ticks, 0))

  4 * ((min(max(ticks, 0), max_time).bit_width() + 3) / 4)
}

// Returns the size of the bodies of the swings between some points.
pub spec fn bits_for(points: [Point]) -> Int {
  claim 0 <= result <= 71 * max(points.size - 1, 0)

  if points.size < 2 { return 0 }
  (from, to) = (points[points.size - 2], points[points.size - 1])
  bits_for(points[..points.size - 1])
    + bits_for_range(distance(from.strain, to.strain))
    + bits_for_ticks(to.ticks - from.ticks)
}

// Returns the size of the smallest block that holds the swings between some points.
pub spec fn bytes_for(points: [Point]) -> Int {
  if points.size < 2 { 0 } else { (bits_for(points) + 7) / 8 + slack_bytes + points.size - 1 }
}

pub proof fn size_of_swing(at: Position, swing: Swing) {
  require at.swings < 1 << 55, at.bits < 1 << 55

  claim at.after(swing).bits == at.bits + bits_for_range(swing.range) + bits_for_ticks(swing.ticks)
}

pub proof fn tight_size(swings: PackedSwings, points: [Point]) {
  require swings.is_tight(), spans(swings.items(), points)

  claim swings.end.bits == bits_for(points)

  tight_size_up_to(swings, points, swings.count())
}

pub proof fn tight_size_up_to(swings: PackedSwings, points: [Point], count: Int) {
  require swings.is_tight(), spans(swings.items(), points), 0 <= count <= swings.count()
  decreases count

  claim bits_before(swings.memory, count) == bits_for(points[..count + 1])

  if count == 0 { return }
  tight_size_up_to(swings, points, count - 1)
}

pub proof fn bytes_grow(points: [Point], early: Int, late: Int) {
  require 0 <= early <= late <= points.size
  decreases late

  claim 0 <= bits_for(points[..late]) - bits_for(points[..early]) <= 71 * (late - early)
  claim 0
    <= bytes_for(points[..late]) - bytes_for(points[..early])
    <= slack_bytes + max_swing_bytes * (late - early)

  if early == late { return }
  bytes_grow(points, early, late - 1)
}

pub proof fn bits_after_first(points: [Point]) {
  require points.size >= 2
  decreases points.size

  claim bits_for(points)
    == bits_for(points[1..])
      + bits_for_range(distance(points[0].strain, points[1].strain))
      + bits_for_ticks(points[1].ticks - points[0].ticks)

  if points.size == 2 { return }
  bits_after_first(points[..points.size - 1])
}
