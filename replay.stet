// The iterator that `StrainLog.replay` lends.

part of strainlog

pub type Replay { source: read Recorder, in_older: Bookmark = Bookmark.new(), in_rest: Size = 0 }
  claim @source.is_sound() and @source.history.older.has_bookmark(@in_older)
  claim @in_rest <= @source.unpacked_size()
    and (@in_older.index == @source.history.older.size or @in_rest == 0)

fn Replay.of(source: Recorder) -> Replay {
  proved require source.is_sound()

  claim never allocates
  claim never panics
  claim terminates
  claim result.points() == source.points() and result.tick() == source.history.older.tick
  claim strains_of(result.points()) == source.summary().strains

  Replay { source }
}

spec fn Replay.index(self) -> Int { @in_older.index + @in_rest }

// The reversals that are still to come, with their times in ticks.
internal spec fn Replay.points(self) -> [Point] { @source.points()[@index()..] }

internal spec fn Replay.tick(self) -> Tick { @source.history.older.tick }

pub Replay is Iterator {
  inline fn next(edit self) -> Reversal? {
    spec remaining = (old self).points()

    claim never allocates
    claim never panics
    claim terminates
    claim result is none or (old self).index() < @index() <= @source.size()
    claim @tick() == (old self).tick()
    claim if result is some(reversal) {
      remaining.size > 0
        and stands_for(reversal, remaining[0], @tick())
        and @points() == remaining[1..]
    } else {
      remaining.size == 0 and @points().size == 0
    }

    older = @source.history.older
    if @in_older.index < older.size { return older.read(edit @in_older) }
    if @in_rest == @source.unpacked_size() { return none }
    @in_rest += 1
    older.rounded(@source.unpacked(@in_rest - 1))
  }
}
