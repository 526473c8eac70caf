// A log as bytes, for downloading it or for carrying on after a power cut.
//
//   4 bytes   "SLG1"
//   varint    the time of the next reading
//   2 bytes   the cutoff
//   varints   the histogram's counts, from range 1 to the cutoff's bin
//   varint    the tick
//   1 byte    0 if there are no reversals, 1 if the first swing rises, and otherwise 2
//   varint    the first reversal's time, in ticks    (these five are left out after a 0)
//   2 bytes   its strain
//   varint    the number of swings
//   bytes     their headers, last first, as in core/packed.stet
//   bytes     their bodies, padded to a whole byte
//   4 bytes   the CRC-32 of all the above
//
// Varints are LEB128, and other numbers are little-endian.

part of strainlog

const magic = "SLG1"
const checksum_size = 4

pub type RestoreError = not_a_log | damaged | no_room

RestoreError is Shown {
  fn text(self) -> Text {
    match self {
      :not_a_log => "these bytes aren't a strain log"
      :damaged => "the saved log is damaged"
      :no_room => "the saved log's open swings don't fit in the memory given"
    }
  }
}

type Saved { now: Time, tally: Histogram, reversals: Archive }

pub fn StrainLog.save(self) -> List<u8> {
  var reversals = Archive.new(packed.room_for(@history.size), @history.tick())
  for reversal in @replay() {
    if not reversals.push(reversal) { panic("a swing took more than its largest size") }
  }

  Saved { now: @now, tally: @history.tally, reversals }.encode()
}

// Reads a saved log. To carry on logging, pass the same `bytes` as it was made with. With fewer, it
// may remove more cycles to fit. With none, it takes about as much room as the saved log needs.
pub fn StrainLog.restore(input: [u8], bytes: Size? = none) -> StrainLog fails RestoreError {
  Saved { now, tally, reversals } = Saved.decode(input)
  var log = StrainLog { history: History.resume(bytes else input.size, reversals.tick, tally) }

  // The reversals are logged again, so no input can put the stack in an impossible state.
  var bookmark = Bookmark.new()
  for _ in 0..reversals.size {
    reversal = reversals.read(edit bookmark)
    if reversal.time >= now { fail :damaged }
    log.now = reversal.time
    log.add(reversal.strain) catch refusal {
      if refusal is :full { fail :no_room }
      panic("a time before the saved clock was refused")
    }
  }

  log.now = now
  log
}

fn Saved.encode(self) -> List<u8> {
  var output = copy magic.bytes
  leb128.put(edit output, u64(@now))
  @tally.encode(edit output)
  @reversals.encode(edit output)
  output.put_le32(crc.crc32(0, output))
  output
}

fn Saved.decode(input: [u8]) -> Saved fails RestoreError {
  if not input.starts_with(magic) { fail :not_a_log }
  end = input.size - checksum_size
  if end < magic.size or input.le32(end) != crc.crc32(0, input[..end]) { fail :damaged }

  saved = Saved.decode_fields(input[magic.size..end]) catch cursor.Error(_) { fail :damaged }
  saved else fail :damaged
}

fn Saved.decode_fields(fields: [u8]) -> Saved? {
  var input = cursor.new(fields)
  now = try Time.of(input.varint_size())
  tally = Histogram.decode(edit input)
  reversals = try Archive.decode(edit input)

  // Each cycle took two readings.
  if tally.total() > now / 2 or not input.is_at_end() { return none }
  Saved { now, tally, reversals }
}
