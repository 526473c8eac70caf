// Saves that earlier versions of the package wrote, and that every later one has to open.

import codec

// The readings 0, 500 and 0, with a tick of 100.
pub fn slg1() -> List<u8> { from_hex("534c47310300006401000000020808f4f42b46c737") }

// The same readings with a tick of 1, in a log of 1,000 bytes. It's from before there were screens.
pub fn slg2() -> List<u8> {
  from_hex("534c4732e80700000300000101000000021818f4411f46bfd0d6")
}

fn from_hex(digits: Str) -> List<u8> { codec.from_hex(digits) else panic("that isn't hex") }
