// A log as bytes, for downloading it or for carrying on after a power cut.
//
//   4 bytes   "SLG2"
//   varint    the log's bytes
//   2 bytes   the largest range of a tallied half cycle
//   varints   the half cycles' counts, from range 1 to that range's bin
//   varint    the time of the next reading
//   2 bytes   the cutoff
//   varints   the whole cycles' counts, from range 1 to the cutoff's bin
//   varint    the tick
//   1 byte    0 if there are no reversals, 1 if the first swing rises, and otherwise 2
//   varint    the first reversal's time, in ticks    (these five are left out after a 0)
//   2 bytes   its strain
//   varint    the number of swings
//   bytes     their headers, last first, as in core/packed.stet
//   bytes     their bodies, padded to a whole byte
//   4 bytes   the CRC-32 of all the above
//
// Varints are LEB128, and other numbers are little-endian. An older save starts with "SLG1", and
// goes straight on to the time.
//
// If the log has a screen or an outage, its save starts with "SLG3", and has these before its
// bytes:
//
//   1 byte    1 if there's a screen, and otherwise 0
//   6 bytes   its lowest strain, its highest and its step    (these five are left out after a 0)
//   varint    its wait
//   varint    when it was set, or the last skip ended
//   2 bytes   the last reading
//   varint    the first time after the latest wait
//   varint    the number of outages
//   varint    the time at which a screened reading would join the newest one
//   each      its first time, last time and count as varints, and its lowest and highest strain
//
// If the log has a loss, its save starts with "SLG4", and has the fields of "SLG3". The loss comes
// after the outages, and is written like one.

part of strainlog

const magic = "SLG2"
const screened_magic = "SLG3"
const lossy_magic = "SLG4"
const old_magic = "SLG1"
const checksum_size = 4

// Enough for all but the intake, the histograms and the reversals.
const max_frame_size = magic.size + 2 * varints.max_size + checksum_size

pub type RestoreError = not_a_log | damaged | no_room | uncertain_times

RestoreError is Shown {
  fn text(self) -> Text {
    match self {
      :not_a_log => "these bytes aren't a strain log"
      :damaged => "the saved log is damaged"
      :no_room => "the saved log's open swings don't fit in the memory given"
      :uncertain_times => "the saved times are too rough for that tick; use a multiple of the log's"
    }
  }
}

type Saved {
  bytes: Size?,
  now: Time,
  tally: Histogram,
  halves: Histogram,
  reversals: Archive,
  survey: Survey,
  intake: Intake,
}
  claim can_add_up(@now, @tally, @halves, @reversals) and @reversals.is_surveyed(@survey)
  claim @intake.is_possible_at(@now)

// Each reversal and each half cycle took a reading, and each whole cycle took two.
spec fn can_add_up(now: Time, tally: Histogram, halves: Histogram, reversals: Archive) -> Bool {
  reversals.size + 2 * tally.cycles() + halves.cycles() <= now and halves.largest <= tally.largest
}

spec fn Saved.has(
  self,
  bytes: Size,
  now: Time,
  tally: Histogram,
  halves: Histogram,
  reversals: Archive,
) -> Bool {
  @bytes == bytes
    and @now == now
    and @tally == tally
    and @halves == halves
    and @reversals.points() == reversals.points()
    and @reversals.tick == reversals.tick
}

spec fn Saved.is_in_the_past(self) -> Bool {
  @reversals.size == 0 or @reversals.points()[@reversals.size - 1].ticks * @reversals.tick < @now
}

spec fn fields_of(
  bytes: Size,
  now: Time,
  tally: Histogram,
  halves: Histogram,
  reversals: Archive,
) -> [u8] {
  opaque

  varints.encoded(bytes)
    + halves.encoded()
    + varints.encoded(now)
    + tally.encoded()
    + reversals.encoded()
}

// Whether some bytes read back as this log's size, clock, histograms, replay and intake.
pub spec fn StrainLog.is_saved_as(self, output: [u8]) -> Bool {
  @now == @backlog.start
    and output.size <= 1 << 48
    and Saved.decode(output) returns saved
    and saved.bytes == @bytes()
    and saved.now == @now
    and saved.intake == @intake
    and saved.tally == @recorder.history.tally
    and saved.halves == @recorder.history.halves
    and saved.reversals.points() == @recorder.points()
    and saved.reversals.tick == @recorder.history.older.tick
    and saved.is_in_the_past()
}

pub fn StrainLog.save(edit self) -> List<u8> {
  claim never panics
  claim terminates
  claim (old self).catches_up_to(self) and @is_saved_as(result)

  @catch_up()
  kept = @recorder.history
  encode(kept.older.capacity(), @now, kept.tally, kept.halves, @recorder.archived(), @intake)
}

fn encode(
  bytes: Size,
  now: Time,
  tally: Histogram,
  halves: Histogram,
  reversals: Archive,
  intake: Intake,
) -> List<u8> {
  proved require can_add_up(now, tally, halves, reversals), intake.is_possible_at(now)

  claim never panics
  claim Saved.decode(result) returns saved
    and saved.has(bytes, now, tally, halves, reversals)
    and saved.intake == intake

  // A list that grew would ask the heap for more than twice its size.
  var output = List<u8>()
  output.reserve(
    max_frame_size
      + intake.max_encoded_size()
      + tally.max_encoded_size()
      + halves.max_encoded_size()
      + reversals.max_encoded_size()
  )
  if intake == Intake.new() {
    output.extend(magic)
  } else {
    output.extend(if intake.loss is none { screened_magic } else { lossy_magic })
    intake.encode(edit output)
  }

  spec start = output.size
  varints.put(edit output, bytes)
  halves.encode(edit output)
  varints.put(edit output, now)
  tally.encode(edit output)
  reversals.encode(edit output)
  spec contents = output

  output.put_le32(crc.crc32(0, output))
  prove output[start..contents.size] == fields_of(bytes, now, tally, halves, reversals)
  prove if intake == Intake.new() {
    output.starts_with(magic) and start == magic.size
  } else {
    output.starts_with(if intake.loss is none { screened_magic } else { lossy_magic })
      and output[magic.size..contents.size] == intake.encoded() + output[start..contents.size]
  }

  output
}

// The reversals go in `spare`, if it has the room.
fn Saved.decode(input: [u8], take spare: List<u8> = []) -> Saved fails RestoreError {
  claim never panics
  claim terminates

  is_old = input.starts_with(old_magic)
  has_loss = input.starts_with(lossy_magic)
  has_screening = has_loss or input.starts_with(screened_magic)
  if not is_old and not has_screening and not input.starts_with(magic) { fail :not_a_log }
  end = input.size - checksum_size
  if end < magic.size or input.le32(end) != crc.crc32(0, input[..end]) { fail :damaged }

  var fields = cursor.new(input[magic.size..end])
  intake = if has_screening {
    (Intake.decode(edit fields, has_loss) catch cursor.Error(_) { none }) else fail :damaged
  } else {
    Intake.new()
  }

  saved = Saved.decode_fields(fields.rest, is_old, intake, spare) catch cursor.Error(_) { none }
  saved else fail :damaged
}

fn Saved.decode_fields(fields: [u8], is_old: Bool, intake: Intake, take spare: List<u8>) -> Saved? {
  claim every size: Size {
    every time: Time {
      every counts: Histogram {
        every half_counts: Histogram {
          every kept: Archive {
            if not is_old
                and fields == fields_of(size, time, counts, half_counts, kept)
                and can_add_up(time, counts, half_counts, kept)
                and intake.is_possible_at(time) {
              succeeds
                and result is some(saved)
                and saved.has(size, time, counts, half_counts, kept)
                and saved.intake == intake
            }
          }
        }
      }
    }
  }

  var input = cursor.new(fields)
  bytes: Size? = if is_old { none } else { varints.read(edit input) }
  halves = if is_old { Histogram.new() } else { Histogram.decode(edit input) }
  now = try Time.of(varints.read(edit input))
  tally = Histogram.decode(edit input)
  (reversals, survey) = try Archive.decode(edit input, spare)

  if not input.is_at_end() or halves.largest > tally.largest { return none }
  if not intake.is_possible_at(now) { return none }

  // These are the readings that the tallied cycles can have taken.
  tallied_readings = now - reversals.size
  if halves.total() > tallied_readings or tally.total() > (tallied_readings - halves.total()) / 2 {
    return none
  }

  Saved { bytes, now, tally, halves, reversals, survey, intake }
}
