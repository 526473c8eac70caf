// The layout of a save. Each format has the fields of the one before it, and more.
//
//   From   Size      Field
//   SLG1   4 bytes   the format's name
//
//   SLG3   1 byte    1 if there's a screen, and otherwise 0
//          6 bytes   its lowest strain, its highest and its step   (these five only follow a 1)
//          varint    its wait
//          varint    when it was set, or the last skip ended
//          2 bytes   the last reading
//          varint    the first time after the latest wait
//          varint    the number of outages
//          varint    the time at which a screened reading would join the newest one
//          each      its first time, last time and count as varints, then its lowest and highest
//
//   SLG4   once      the loss, which is written like an outage
//
//   SLG2   varint    the log's bytes
//          2 bytes   the largest range of a tallied half cycle
//          varints   the half cycles' counts, from range 1 to that range's bin
//
//   SLG1   varint    the time of the next reading
//          2 bytes   the cutoff
//          varints   the whole cycles' counts, from range 1 to the cutoff's bin
//          varint    the tick
//          1 byte    0 if there are no reversals, 1 if the first swing rises, and otherwise 2
//          varint    the first reversal's time, in ticks           (these five don't follow a 0)
//          2 bytes   its strain
//          varint    the number of swings
//          bytes     their headers, last first, as in core/packed.stet
//          bytes     their bodies, padded to a whole byte
//          4 bytes   the CRC-32 of all the above
//
// Varints are LEB128, and other numbers are little-endian.

pub const magic_size = 4

// All of these are read, but `slg1` is no longer written.
pub table Format | magic: Str | has_bytes_and_halves: Bool | has_screening: Bool | has_loss: Bool {
  slg1           | "SLG1"     | false                      | false               | false
  slg2           | "SLG2"     | true                       | false               | false
  slg3           | "SLG3"     | true                       | true                | false
  slg4           | "SLG4"     | true                       | true                | true
}

// Returns the format that some bytes start with.
pub fn Format.at_start_of(input: [u8]) -> Format? {
  Format.all.first_where(format => input.starts_with(format.magic))
}
