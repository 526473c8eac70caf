// A log as bytes, for downloading it or for carrying on after a power cut.
//
//   4 bytes   "SLG1"
//   varint    the time of the next reading
//   2 bytes   the cutoff
//   varints   the histogram's counts, from range 1 to the cutoff's bin
//   varint    the tick
//   1 byte    0 if there are no reversals, 1 if the first swing rises, and otherwise 2
//   varint    the first reversal's time, in ticks    (these five are left out after a 0)
//   2 bytes   its strain
//   varint    the number of swings
//   bytes     their headers, last first, as in core/packed.stet
//   bytes     their bodies, padded to a whole byte
//   4 bytes   the CRC-32 of all the above
//
// Varints are LEB128, and other numbers are little-endian.

part of strainlog

const magic = "SLG1"
const checksum_size = 4

pub type RestoreError = not_a_log | damaged | no_room

RestoreError is Shown {
  fn text(self) -> Text {
    match self {
      :not_a_log => "these bytes aren't a strain log"
      :damaged => "the saved log is damaged"
      :no_room => "the saved log's open swings don't fit in the memory given"
    }
  }
}

type Saved { now: Time, tally: Histogram, reversals: Archive, survey: Survey }
  claim @reversals.size + 2 * @tally.cycles() <= @now
    and @reversals.is_surveyed(@survey, recent_size)

// The tally, and the first `count` reversals.
spec fn Saved.summary(self, count: Size) -> Summary {
  require count <= @reversals.size

  Summary {
    strains: strains_of(@reversals.points()[..count]),
    tallied: @tally.cycles(),
    cutoff: @tally.largest,
  }
}

// Whether a recorder has had the reversals before a bookmark.
spec fn Saved.is_resumed(self, resumed: Recorder, rest: Bookmark) -> Bool {
  @reversals.has_bookmark(rest)
    and resumed.is_sound()
    and resumed.history.older.tick == @reversals.tick
    and @summary(rest.index).leads_to([], resumed.summary())
    and resumed.reversals_seen() <= rest.index + 2 * @tally.cycles()
    and if rest.index == 0 {
      resumed.trend is :no_readings
    } else {
      resumed.latest.time < @now
        and stands_for(resumed.latest, @reversals.points()[rest.index - 1], @reversals.tick)
    }
}

spec fn Saved.has(self, now: Time, tally: Histogram, reversals: Archive) -> Bool {
  @now == now
    and @tally == tally
    and @reversals.points() == reversals.points()
    and @reversals.tick == reversals.tick
}

spec fn Saved.open_swings(self) -> Int {
  promises.left_open(strains_of(@reversals.points())).size - 1
}

spec fn Saved.is_in_the_past(self) -> Bool {
  @reversals.size == 0 or @reversals.points()[@reversals.size - 1].ticks * @reversals.tick < @now
}

spec fn fields_of(now: Time, tally: Histogram, reversals: Archive) -> [u8] {
  opaque

  varints.encoded(now) + tally.encoded() + reversals.encoded()
}

pub fn StrainLog.save(self) -> List<u8> {
  claim never panics
  claim terminates

  // The bytes read back as the same clock, the same histogram and the same replay.
  claim Saved.decode(result) returns saved
    and saved.now == @now
    and saved.tally == @tally()
    and saved.reversals.points() == @replay().points()
    and saved.reversals.tick == @replay().tick()
    and saved.is_in_the_past()

  encode(@now, @tally(), @snapshot().joined())
}

fn encode(now: Time, tally: Histogram, reversals: Archive) -> List<u8> {
  proved require reversals.size + 2 * tally.cycles() <= now

  claim never panics
  claim Saved.decode(result) returns saved and saved.has(now, tally, reversals)

  var output = copy magic.bytes
  varints.put(edit output, now)
  tally.encode(edit output)
  output.reserve(reversals.max_encoded_size() + checksum_size)
  reversals.encode(edit output)
  spec contents = output

  output.put_le32(crc.crc32(0, output))
  prove output[magic.size..contents.size] == fields_of(now, tally, reversals)
  output
}

// Reads a saved log. To carry on logging, pass the same `bytes` as it was made with. With fewer, it
// may remove more cycles to fit. With none, it takes about as much room as the saved log needs.
pub fn StrainLog.restore(input: [u8], bytes: Size? = none) -> StrainLog fails RestoreError {
  claim never panics
  claim terminates
  claim if succeeds {
    Saved.decode(input) returns saved
      and saved.summary(saved.reversals.size).leads_to([], result.summary())
      and result.now == saved.now
      and result.bytes() == (bytes else input.size)
  }

  // So a log's own save is never refused as damaged.
  claim if Saved.decode(input) returns saved and saved.is_in_the_past() {
    succeeds or fails :no_room
  }

  // Only open swings can leave it short of room, and none of those takes more than ten bytes.
  claim if fails :no_room {
    Saved.decode(input) returns saved
      and saved.open_swings() > recent_size + (bytes else input.size) / 10
  }

  saved = Saved.decode(input)
  size = bytes else input.size
  var bookmark = Bookmark.new()
  var resumed = saved.head_start(size, edit bookmark)

  // The rest is logged again, so no input can put the stack in an impossible state.
  for index in bookmark.index..saved.reversals.size {
    invariant saved.is_resumed(resumed, bookmark) and bookmark.index == index
    invariant resumed.history.older.capacity() == size

    spec before = resumed.summary()
    proof pile.course_starts(saved.reversals.points(), index)
    reversal = saved.reversals.read(edit bookmark)
    proof pile.time_goes_on(saved.reversals.points(), index, saved.reversals.size - 1)
    if reversal.time >= saved.now { fail :damaged }
    if not resumed.add(reversal) { fail :no_room }
    proof resuming_goes_on(saved, index, before, resumed.summary())
  }

  StrainLog { now: saved.now, backlog: Backlog.new(size, start: saved.now), recorder: resumed }
}

// Returns a recorder with all but the last few reversals copied into it, if logging them again
// would have left them as they are, and otherwise an empty one. It moves `rest` past those that it
// took.
fn Saved.head_start(self, bytes: Size, edit rest: Bookmark) -> Recorder {
  proved require rest == Bookmark.new()

  claim never panics
  claim @is_resumed(result, rest) and result.history.older.capacity() == bytes

  has_small_cycle = @survey.smallest_closed is some(range) and range <= @tally.largest
  if @reversals.size > 2 * recent_size and not has_small_cycle and not @survey.is_padded {
    var end = @reversals.end()
    for passed in 0..recent_size - 1 {
      invariant @reversals.has_bookmark(end) and end.index == @reversals.size - passed

      _ = @reversals.read_back(edit end)
    }

    after_latest = end
    latest = @reversals.read_back(edit end)
    if latest.time < @now and end.bytes_needed() <= bytes {
      older = @reversals.prefix(end, bytes)
      trend = if latest.strain > older.last_strain() { Trend.rising } else { :falling }
      history = History.resume(@tally, older, @survey.smallest_closed)
      rest = after_latest
      proof pile.course_starts(@reversals.points(), end.index)
      prove @summary(rest.index).strains == history.strains() + [latest.strain]
      proof thinning.leads_to_itself(@summary(rest.index))
      return Recorder { trend, latest, history }
    }
  }

  Recorder { history: History.resume(@tally, Archive.new(bytes, @reversals.tick), none) }
}

fn Saved.decode(input: [u8]) -> Saved fails RestoreError {
  claim never panics
  claim terminates

  if not input.starts_with(magic) { fail :not_a_log }
  end = input.size - checksum_size
  if end < magic.size or input.le32(end) != crc.crc32(0, input[..end]) { fail :damaged }

  saved = Saved.decode_fields(input[magic.size..end]) catch cursor.Error(_) { fail :damaged }
  saved else fail :damaged
}

fn Saved.decode_fields(fields: [u8]) -> Saved? {
  claim every time: Time {
    every counts: Histogram {
      every kept: Archive {
        if fields == fields_of(time, counts, kept) and kept.size + 2 * counts.cycles() <= time {
          succeeds and result is some(saved) and saved.has(time, counts, kept)
        }
      }
    }
  }

  var input = cursor.new(fields)
  now = try Time.of(varints.read(edit input))
  tally = Histogram.decode(edit input)
  (reversals, survey) = try Archive.decode(edit input, newest: recent_size)

  // Each reversal took a reading, and each cycle took two.
  if reversals.size > now or tally.total() > (now - reversals.size) / 2 or not input.is_at_end() {
    return none
  }

  Saved { now, tally, reversals, survey }
}
