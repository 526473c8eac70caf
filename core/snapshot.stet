// What a log would hold if its backlog were settled. Queries can't change the log, so they use
// this.

import ./archive { Archive, Bookmark }
import ./backlog { Backlog }
import ./funnel { Count }
import ./histogram { Histogram }
import ./packed
import ./rainflow { Strain }
import ./recorder { Recorder }
import ./shortcut { Outcome }

// The reversals are those of the log's own archive up to `shared`, and then those of `rest`.
pub data Snapshot { older: read Archive, shared: Bookmark, rest: Archive }

pub fn Snapshot.of(recorder: Recorder, backlog: Backlog, count: Count) -> Snapshot {
  from recorder

  older = recorder.history.older
  if count == 0 {
    return Snapshot { older, shared: older.end(), rest: unpacked(recorder) }
  }

  outcome = Outcome.of(backlog, count, recorder) else return Snapshot {
    older,
    shared: Bookmark.new(),
    rest: settled(recorder, backlog, count).archived(),
  }

  var rest = Archive.new(packed.room_for(outcome.size), older.tick)
  for index in 0..outcome.size {
    rest.push_into_room(outcome.reversal(index, backlog, recorder))
  }

  rest.push_into_room(backlog.reading(count))
  Snapshot { older, shared: older.end(), rest }
}

// Packs the reversals that a recorder hasn't, and its latest reading.
fn unpacked(recorder: Recorder) -> Archive {
  history = recorder.history
  var rest = Archive.new(packed.room_for(history.unpacked_size()), history.tick())
  for index in 0..history.unpacked_size() { rest.push_into_room(history.unpacked(index)) }
  if recorder.trend is not :no_readings { rest.push_into_room(recorder.latest) }
  rest
}

pub fn tally(recorder: Recorder, backlog: Backlog, count: Count) -> Histogram {
  if count == 0 { return recorder.history.tally }
  if Outcome.of(backlog, count, recorder) is some(outcome) { return outcome.tally }
  settled(recorder, backlog, count).history.tally
}

fn settled(recorder: Recorder, backlog: Backlog, count: Count) -> Recorder {
  var duplicate = copy recorder
  if count > 0 { backlog.settle(count, edit duplicate) }
  duplicate
}

pub fn Snapshot.size(self) -> Int { @shared.index + @rest.size }

pub inline fn Snapshot.each_strain(self, visit: fn(Strain)) {
  if @shared.index > 0 { @older.each_strain((_, strain) => visit(strain)) }
  @rest.each_strain((_, strain) => visit(strain))
}

// Packs all the reversals into one archive.
pub fn Snapshot.joined(take self) -> Archive {
  if @shared.index == 0 { return @rest }
  var all = @older.prefix(@shared, @shared.bytes_needed() + packed.room_for(@rest.size))
  var bookmark = Bookmark.new()
  for _ in 0..@rest.size { all.push_into_room(@rest.read(edit bookmark)) }
  all
}
