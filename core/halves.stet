// Makes room in an archive that has no closed cycle, by tallying its oldest swings as half cycles.
//
// The oldest swing can never close if it's smaller than the next. Its first reversal then lies
// between the two that follow, so it's no extreme, and no other cycle needs it in order to close.

part of archive

// Making room moves the whole archive, so it takes this share of the reversals more than it needs.
const spare_divisor = 8

// Tallies half cycles until `newer[0]` can be pushed. Returns false, and changes nothing, if too
// few swings are growing. `all` is these reversals, then `newer`, and then any others.
pub fn Archive.shed_for(
  edit self,
  newer: [Reversal; 2],
  edit halves: Histogram,
  all: ProofOnly<List<Point>>,
) -> Bool {
  proved require @is_tight(), @size > 0, @starts(all, newer), halves.cycles() + @size <= max_time

  claim if result {
    (old self).sheds_to(self, old halves, halves, all)
      and bytes_for(all[old @size - @size..old @size + 1]) <= @capacity()
  } else {
    identical(self, old self) and halves == old halves and not can_shed(all, @size + 1, @capacity())
  }

  swing = swing_between(@last, @point_of(newer[0]))
  proof packed.tight_size(@swings, @points())
  proof packed.size_of_swing(@swings.end, swing)
  @shed(newer, @swings.end.after(swing), @capacity(), @size / spare_divisor, edit halves, all)
}

// Tallies half cycles until the reversals that are left before a bookmark fit in `bytes`. Returns
// false, and changes nothing, if too few swings are growing.
pub fn Archive.shed_to_fit(edit self, end: Bookmark, bytes: Size, edit halves: Histogram) -> Bool {
  spec all = (old self).points()

  proved require @is_tight(), @has_bookmark(end), 0 < end.index < @size
  proved require halves.cycles() + @size <= max_time

  claim if result {
    (old self).sheds_to(self, old halves, halves, all)
      and old @size - @size < end.index
      and bytes_for(all[old @size - @size..end.index]) <= bytes
  } else {
    identical(self, old self) and halves == old halves and not can_shed(all, end.index, bytes)
  }

  proof packed.tight_size_up_to(@swings, all, end.index - 1)
  @shed([], end.position, bytes, 0, edit halves, proof_only(all))
}

// `end` is the room that the first reversals take, and has to come down to `bytes`. Once it has,
// this takes up to `spare` more.
fn Archive.shed(
  edit self,
  newer: [Reversal],
  end: Position,
  bytes: Size,
  spare: Size,
  edit halves: Histogram,
  all: ProofOnly<List<Point>>,
) -> Bool {
  spec strains = strains_of(all)

  proved require @starts(all, newer), end.swings <= @size, end.swings + 2 <= @size + newer.size
  proved require end.bits == bits_for(all[..end.swings + 1]),
    halves.cycles() + end.swings <= max_time

  claim if result {
    (old self).sheds_to(self, old halves, halves, all)
      and old @size - @size <= end.swings
      and bytes_for(all[old @size - @size..end.swings + 1]) <= bytes
  } else {
    identical(self, old self) and halves == old halves and not can_shed(all, end.swings + 1, bytes)
  }

  var bookmark = Bookmark.new(), counted = halves, left = end, spare_left = spare
  var first = @read_on(newer, 0, edit bookmark), second = @read_on(newer, 1, edit bookmark)
  while left.swings > 0 {
    spec done = end.swings - left.swings

    invariant 0 <= done <= growing_swings(strains)
      and left.bits == bits_for(all[done..end.swings + 1])
    invariant first == all[done] and second == all[done + 1]
    invariant counted.cycles() == halves.cycles() + done
    invariant every i in 0..done { range_at(strains, i) <= counted.largest }
    decreases left.swings

    count = end.swings - left.swings
    if left.bytes_needed() <= bytes {
      if spare_left == 0 { break }
      spare_left -= 1
    }

    third = @read_on(newer, count + 2, edit bookmark)
    if not lies_between(first.strain, second.strain, third.strain) { break }
    prove thinning.is_outgrown(strains, count)
    proof pile.time_goes_on(all, count, count + 1)
    proof packed.bits_after_first(all[count..end.swings + 1])
    swing = swing_between(first, second)
    counted.add(swing.range)
    (first, second, left) = (second, third, left.without(swing))
  }

  if left.bytes_needed() > bytes { return false }
  @remove_oldest(end.swings - left.swings)
  halves = counted
  true
}

// Reads the reversal at this index, in a pass that goes on from the archive to `newer`.
fn Archive.read_on(self, newer: [Reversal], index: Size, edit bookmark: Bookmark) -> Point {
  proved require @has_bookmark(bookmark), bookmark.index == min(index, @size)
  proved require index < @size + newer.size

  claim @has_bookmark(bookmark) and bookmark.index == min(index + 1, @size)
  claim result
    == if index < @size { @points()[index] } else { in_ticks(newer[index - @size], @tick) }

  if index < @size { @read_point(edit bookmark) } else { @point_of(newer[index - @size]) }
}

fn lies_between(strain: Strain, a: Strain, b: Strain) -> Bool { min(a, b) < strain < max(a, b) }

// Whether some points start with this archive's, and then those of `newer`.
pub spec fn Archive.starts(self, all: [Point], newer: [Reversal]) -> Bool {
  is_course(all)
    and @size + newer.size <= all.size
    and all[..@size] == @points()
    and every i in 0..newer.size { all[@size + i] == in_ticks(newer[i], @tick) }
}

// Whether `after` lacks just some of the oldest reversals, and each has been tallied as a half.
pub spec fn Archive.sheds_to(
  self,
  after: Archive,
  halves: Histogram,
  halves_after: Histogram,
  all: [Point],
) -> Bool {
  count = @size - after.size
  0 <= count <= growing_swings(strains_of(all))
    and after.points() == @points()[count..]
    and after.is_tight()
    and after.tick == @tick
    and after.capacity() == @capacity()
    and halves_after.cycles() == halves.cycles() + count
    and every i in 0..count { range_at(strains_of(all), i) <= halves_after.largest }
}

// Whether the first `end` points fit in `bytes`, once the growing swings among them have gone.
pub spec fn can_shed(points: [Point], end: Int, bytes: Int) -> Bool {
  require 0 <= end <= points.size

  bytes_for(points[min(growing_swings(strains_of(points)), end)..end]) <= bytes
}
