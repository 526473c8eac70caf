// What a log would hold if its backlog were settled. Queries can't change the log, so they use
// this.

import ./archive { Archive, Bookmark, in_ticks }
import ./backlog { Backlog }
import ./funnel { Count }
import ./histogram { Histogram }
import ./history as histories
import ./packed { bytes_for }
import ./pile { is_course, strains_of }
import ./promises { is_count_of }
import ./rainflow { CycleCounter, Cycles, Point, Reversal, Strain }
import ./recorder { Recorder, points_are_summary }
import ./shortcut { Outcome }
import ./thinning { Summary, zigzags }

// The reversals are those of the log's own archive up to `shared`, and then those of `rest`.
pub data Snapshot { older: read Archive, shared: Bookmark, rest: Archive }

pub spec fn Snapshot.points(self) -> [Point] {
  if @shared.index == 0 { @rest.points() } else { @older.points() + @rest.points() }
}

pub spec fn Snapshot.is_sound(self) -> Bool {
  @older.has_bookmark(@shared)
    and (@shared.index == 0 or @shared == @older.end())
    and is_course(@points())
    and @rest.tick == @older.tick
    and @older.is_tight()
}

pub fn Snapshot.of(recorder: Recorder, backlog: Backlog, count: Count) -> Snapshot {
  from recorder

  spec removed = tally(recorder, backlog, count)

  proved require backlog.waits_for(recorder, count)

  claim never panics
  claim result.is_sound() and result.older.tick == recorder.history.older.tick
  claim result.points().last()
    == if count == 0 {
      recorder.points().last()
    } else {
      in_ticks(backlog.reading(count), result.older.tick)
    }

  claim recorder.summary().leads_to(backlog.window[1..count + 1], Summary {
    strains: strains_of(result.points()),
    tallied: removed.cycles(),
    cutoff: removed.largest,
  })

  older = recorder.history.older
  if count == 0 {
    proof points_are_summary(recorder)
    return Snapshot { older, shared: older.end(), rest: unpacked(recorder) }
  }

  if Outcome.of(backlog, count, recorder) is some(outcome) {
    proof pile.course_grows(
      outcome.points(backlog, recorder.history),
      in_ticks(backlog.reading(count), older.tick),
    )
    return Snapshot {
      older,
      shared: older.end(),
      rest: unpacked_after(outcome, recorder, backlog, count),
    }
  }

  duplicate = settled(recorder, backlog, count)
  Snapshot { older, shared: Bookmark.new(), rest: duplicate.archived() }
}

// Packs the reversals that a recorder hasn't, and its latest reading.
fn unpacked(recorder: Recorder) -> Archive {
  spec older = recorder.history.older

  proved require recorder.is_sound()

  claim never panics
  claim older.points() + result.points() == recorder.points() and result.tick == older.tick

  history = recorder.history
  newer: ProofOnly<List<Point>> = proof_only(recorder.points()[older.size..])
  proof points_are_summary(recorder)
  proof pile.course_ends(recorder.points(), older.size)
  var rest = Archive.new(packed.room_for(history.unpacked_size()), history.tick())
  for index in 0..history.unpacked_size() { push_next(edit rest, history.unpacked(index), newer) }

  if recorder.trend is not :no_readings { push_next(edit rest, recorder.latest, newer) }
  rest
}

// Does the same for a recorder as it would be after a backlog.
fn unpacked_after(outcome: Outcome, recorder: Recorder, backlog: Backlog, count: Count) -> Archive {
  spec older = recorder.history.older
  spec all =
    outcome.points(backlog, recorder.history) + [in_ticks(backlog.reading(count), older.tick)]

  proved require backlog.waits_for(recorder, count),
    count > 0,
    outcome.is_of(backlog, count, recorder),
    is_course(all)

  claim never panics
  claim older.points() + result.points() == all and result.tick == older.tick

  newer: ProofOnly<List<Point>> = proof_only(all[older.size..])
  proof pile.course_ends(all, older.size)
  var rest = Archive.new(packed.room_for(outcome.size), recorder.history.tick())
  for index in 0..outcome.size {
    invariant has_start_of(rest, newer) and rest.size == index and rest.tick == older.tick

    push_next(edit rest, outcome.reversal(index, backlog, recorder), newer)
  }

  push_next(edit rest, backlog.reading(count), newer)
  rest
}

// Whether an archive has the first of some points, and room for the others.
spec fn has_start_of(target: Archive, points: [Point]) -> Bool {
  target.size <= points.size
    and target.points() == points[..target.size]
    and is_course(points)
    and target.capacity() >= bytes_for(points)
    and target.is_tight()
}

inline fn push_next(edit target: Archive, reversal: Reversal, points: ProofOnly<List<Point>>) {
  proved require has_start_of(target, points),
    points.get(target.size) == in_ticks(reversal, target.tick)

  claim has_start_of(target, points)
    and target.size == old target.size + 1
    and target.tick == old target.tick

  proof histories.next_point(points, target.size)
  proof packed.bytes_grow(points, target.size + 1, points.size)
  target.push_into_room(reversal)
}

pub fn tally(recorder: Recorder, backlog: Backlog, count: Count) -> Histogram {
  proved require backlog.waits_for(recorder, count)

  claim never panics

  if count == 0 { return recorder.history.tally }
  if Outcome.of(backlog, count, recorder) is some(outcome) { return outcome.tally }
  settled(recorder, backlog, count).history.tally
}

fn settled(recorder: Recorder, backlog: Backlog, count: Count) -> Recorder {
  proved require backlog.waits_for(recorder, count), count > 0

  claim never panics
  claim recorder.advances_to(result, backlog.window, count)

  var duplicate = copy recorder
  backlog.settle(count, edit duplicate)
  duplicate
}

pub fn Snapshot.size(self) -> Int { @shared.index + @rest.size }

// Returns the rainflow count of the reversals.
pub inline fn Snapshot.cycles(self) -> Cycles {
  proved require @is_sound()

  claim is_count_of(result, strains_of(@points()))

  all: ProofOnly<List<Strain>> = proof_only(strains_of(@points()))
  var counter = CycleCounter.new(@size())
  if @shared.index > 0 { count_strains(@older, 0, edit counter, all) }
  count_strains(@rest, @shared.index, edit counter, all)
  counter.finish()
}

inline fn count_strains(
  source: Archive,
  first: Size,
  edit counter: CycleCounter,
  all: ProofOnly<List<Strain>>,
) {
  proved require zigzags(all), first + source.size <= all.size, counter.has_counted(all[..first])
  proved require every i in 0..source.size { all[first + i] == source.points()[i].strain }

  claim never panics
  claim counter.has_counted(all[..first + source.size])

  source.each_strain((index, strain) => {
    invariant 0 <= index <= source.size and counter.has_counted(all[..first + index])

    prove strain == all[first + index]
    proof promises.count_goes_on(all, first + index)
    proof promises.stack_zigzags(all, first + index)
    counter.push(strain)
  })
}

// Packs all the reversals into one archive.
pub fn Snapshot.joined(take self) -> Archive {
  proved require @is_sound()

  claim never panics
  claim result.points() == @points() and result.tick == @older.tick

  if @shared.index == 0 { return @rest }
  points: ProofOnly<List<Point>> = proof_only(@points())
  proof {
    archive.tight_size(@older)
    packed.bytes_grow(points, @older.size, points.size)
  }

  var all = @older.prefix(@shared, @shared.bytes_needed() + packed.room_for(@rest.size))
  var bookmark = Bookmark.new()
  for index in 0..@rest.size {
    invariant has_start_of(all, points)
      and all.size == @older.size + index
      and all.tick == @older.tick

    push_next(edit all, @rest.read(edit bookmark), points)
  }

  all
}
