// Saves that earlier versions of the package wrote, and that every later one has to open.

import codec

// The readings 0, 500 and 0, with a tick of 100.
pub fn slg1() -> List<u8> { from_hex("534c47310300006401000000020808f4f42b46c737") }

// The same readings with a tick of 1, in a log of 1,000 bytes. It's from before there were screens.
pub fn slg2() -> List<u8> {
  from_hex("534c4732e80700000300000101000000021818f4411f46bfd0d6")
}

// A log of 0 bytes with a screen, an outage and a loss. tests/saved.tests has its readings.
pub fn slg4() -> List<u8> {
  from_hex(
    "534c47340130f8d007c4090100dc0527012724260300002823222302d7fb2a04"
      + "0000002700000a02004c04210b0b0b1b0b0b0b0b0b0b0b0b0b1b0b0b0b0b0b0b"
      + "0b0b0b1b0b0b0b0b0b0b0b0b0b97a8c42422f188462c22118728440c22107fe8"
      + "c31ef270873acc210ef18636ac210d6728c318c2f0852ec416b27005fdd4594b"
  )
}

fn from_hex(digits: Str) -> List<u8> { codec.from_hex(digits) else panic("that isn't hex") }
