// Writes a log as bytes, for downloading it or for carrying on after a power cut, and reads those
// back. core/format.stet has their layout, and restore.stet makes a log of what was read.

part of strainlog

const checksum_size = 4

// Enough for all but the intake, the histograms and the reversals.
const max_frame_size = magic_size + 2 * varints.max_size + checksum_size

pub type RestoreError = not_a_log | damaged | no_room | uncertain_times

RestoreError is Shown {
  fn text(self) -> Text {
    match self {
      :not_a_log => "these bytes aren't a strain log"
      :damaged => "the saved log is damaged"
      :no_room => "the saved log's open swings don't fit in the memory given"
      :uncertain_times => "the saved times are too rough for that tick; use a multiple of the log's"
    }
  }
}

type Saved {
  bytes: Size?,
  now: Time,
  tally: Histogram,
  halves: Histogram,
  reversals: Archive,
  survey: Survey,
  intake: Intake,

  // Where the reversals are in the caller's bytes, so that they can be read again, and what those
  // bytes hold.
  encoded_reversals: [u8],
  as_read: ProofOnly<Archive>,
}
  claim can_add_up(@now, @tally, @halves, @reversals) and @reversals.is_surveyed(@survey)
  claim @intake.is_possible_at(@now)

  // Reading them again gives the same. With no `if`, each proof would assume that the call returns.
  claim if Archive.decode(@encoded_reversals) returns decoded {
    decoded is some((first, _)) and identical(first, @as_read)
  }
  claim if Archive.decode(@encoded_reversals) fails _ { false }

// Each reversal and each half cycle took a reading, and each whole cycle took two.
spec fn can_add_up(now: Time, tally: Histogram, halves: Histogram, reversals: Archive) -> Bool {
  reversals.size + 2 * tally.cycles() + halves.cycles() <= now and halves.largest <= tally.largest
}

spec fn Saved.has(
  self,
  bytes: Size,
  now: Time,
  tally: Histogram,
  halves: Histogram,
  reversals: Archive,
) -> Bool {
  @bytes == bytes
    and @now == now
    and @tally == tally
    and @halves == halves
    and @reversals.points() == reversals.points()
    and @reversals.tick == reversals.tick
}

spec fn Saved.is_in_the_past(self) -> Bool {
  @reversals.size == 0 or @reversals.points()[@reversals.size - 1].ticks * @reversals.tick < @now
}

spec fn fields_of(
  bytes: Size,
  now: Time,
  tally: Histogram,
  halves: Histogram,
  reversals: Archive,
) -> [u8] {
  opaque

  varints.encoded(bytes)
    + halves.encoded()
    + varints.encoded(now)
    + tally.encoded()
    + reversals.encoded()
}

// Whether some bytes read back as this log's size, clock, histograms, replay and intake.
pub spec fn StrainLog.is_saved_as(self, output: [u8]) -> Bool {
  @now == @backlog.start
    and output.size <= 1 << 48
    and Saved.decode(output) returns saved
    and saved.bytes == @bytes()
    and saved.now == @now
    and saved.intake == @intake
    and saved.tally == @recorder.history.tally
    and saved.halves == @recorder.history.halves
    and saved.reversals.points() == @recorder.points()
    and saved.reversals.tick == @recorder.history.older.tick
    and saved.is_in_the_past()
}

pub fn StrainLog.save(edit self) -> List<u8> {
  claim never panics
  claim terminates
  claim (old self).catches_up_to(self) and @is_saved_as(result)

  @catch_up()
  kept = @recorder.history
  encode(kept.older.capacity(), @now, kept.tally, kept.halves, @recorder.archived(), @intake)
}

fn encode(
  bytes: Size,
  now: Time,
  tally: Histogram,
  halves: Histogram,
  reversals: Archive,
  intake: Intake,
) -> List<u8> {
  proved require can_add_up(now, tally, halves, reversals), intake.is_possible_at(now)

  claim never panics
  claim Saved.decode(result) returns saved
    and saved.has(bytes, now, tally, halves, reversals)
    and saved.intake == intake

  // A list that grew would ask the heap for more than twice its size.
  var output = List<u8>()
  output.reserve(
    max_frame_size
      + intake.max_encoded_size()
      + tally.max_encoded_size()
      + halves.max_encoded_size()
      + reversals.max_encoded_size()
  )
  format = intake.format()
  output.extend(format.magic)
  intake.encode(format, edit output)

  spec start = output.size
  varints.put(edit output, bytes)
  halves.encode(edit output)
  varints.put(edit output, now)
  tally.encode(edit output)
  reversals.encode(edit output)
  spec contents = output

  output.put_le32(crc.crc32(0, output))
  prove output[start..contents.size] == fields_of(bytes, now, tally, halves, reversals)
  prove Format.at_start_of(output) == format
  prove output[magic_size..contents.size] == intake.encoded() + output[start..contents.size]
  output
}

fn Saved.decode(input: [u8]) -> Saved fails RestoreError {
  claim never panics
  claim terminates
  claim if succeeds { identical(result.reversals, result.as_read) }

  format = Format.at_start_of(input) else fail :not_a_log
  end = input.size - checksum_size
  if end < magic_size or input.le32(end) != crc.crc32(0, input[..end]) { fail :damaged }

  var fields = cursor.new(input[magic_size..end])
  intake = (Intake.decode(edit fields, format) catch cursor.Error(_) { none }) else fail :damaged
  saved = Saved.decode_fields(fields.rest, format, intake) catch cursor.Error(_) { none }
  saved else fail :damaged
}

// Reads the fields that follow the intake's. Returns none if they're impossible.
inline fn Saved.decode_fields(fields: [u8], format: Format, intake: Intake) -> Saved? {
  claim if succeeds and result is some(saved) { identical(saved.reversals, saved.as_read) }
  claim every size: Size {
    every time: Time {
      every counts: Histogram {
        every half_counts: Histogram {
          every kept: Archive {
            if format.has_bytes_and_halves
                and fields == fields_of(size, time, counts, half_counts, kept)
                and can_add_up(time, counts, half_counts, kept)
                and intake.is_possible_at(time) {
              succeeds
                and result is some(saved)
                and saved.has(size, time, counts, half_counts, kept)
                and saved.intake == intake
            }
          }
        }
      }
    }
  }

  var input = cursor.new(fields)
  bytes: Size? = if format.has_bytes_and_halves { varints.read(edit input) } else { none }
  halves = if format.has_bytes_and_halves { Histogram.decode(edit input) } else { Histogram.new() }
  now = try Time.of(varints.read(edit input))
  tally = Histogram.decode(edit input)
  encoded_reversals = input.rest
  (reversals, survey) = try Archive.decode(encoded_reversals)

  if halves.largest > tally.largest or not intake.is_possible_at(now) { return none }

  // These are the readings that the tallied cycles can have taken.
  tallied_readings = now - reversals.size
  if halves.total() > tallied_readings or tally.total() > (tallied_readings - halves.total()) / 2 {
    return none
  }

  as_read: ProofOnly<Archive> = proof_only(reversals)
  Saved { bytes, now, tally, halves, reversals, survey, intake, encoded_reversals, as_read }
}
