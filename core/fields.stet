// Reads and writes numbers at any bit position in a block of memory, lowest bit first.

must not panic

part proofs/fields

// A field can be reached by a single 64-bit load.
pub const max_width = 56

pub type Width = Int where 0 <= it <= max_width

pub spec fn is_set(memory: [u8], bit: Int) -> Bool {
  0 <= bit < 8 * memory.size and has_bit(memory[bit / 8], bit % 8)
}

// The number that some bits stand for.
pub spec fn value_at(memory: [u8], bit: Int, width: Width) -> u64 {
  opaque

  claim result <= ones(width)
  claim if is_readable(memory, bit) {
    every k in 0..64 {
      has_bit(result, k) == (k < width and is_set(memory, bit + k))
    }
  }

  if not is_readable(memory, bit) { return 0 }
  word_has_bits(memory, bit / 8)
  extract(memory.load_le64(bit / 8), bit % 8, width)
}

pub spec fn is_readable(memory: [u8], bit: Int) -> Bool { 0 <= bit and bit / 8 + 8 <= memory.size }

pub spec fn has_same_bits(a: [u8], b: [u8], start: Int, end: Int) -> Bool {
  every bit in start..end { is_set(a, bit) == is_set(b, bit) }
}

pub fn read(memory: [u8], bit: Size, width: Width) -> Int {
  proved require is_readable(memory, bit)

  claim result == value_at(memory, bit, width)

  Int(extract(memory.load_le64(bit / 8), bit % 8, width))
}

// This leaves the bits after the field alone, since a rewrite may not have read them yet.
pub fn write(edit memory: [u8], bit: Size, width: Width, value: Size) {
  proved require is_readable(memory, bit), value <= ones(width)

  claim value_at(memory, bit, width) == value
  claim has_same_bits(old memory, memory, 0, bit)
  claim has_same_bits(old memory, memory, bit + width, 8 * memory.size)

  word = inserted(memory.load_le64(bit / 8), bit % 8, width, u64(value))
  memory.store_le64(bit / 8, word)
  proof {
    prove memory.load_le64(bit / 8) == word
    word_has_bits(old memory, bit / 8)
    word_has_bits(memory, bit / 8)
    same_bits_are_equal(value_at(memory, bit, width), u64(value))
  }
}

pub inline fn write_word(edit memory: [u8], at: Size, word: u64) {
  require at + 8 <= memory.size

  claim every bit in 0..8 * at + 64 {
    is_set(memory, bit)
      == if bit < 8 * at { is_set(old memory, bit) } else { has_bit(word, bit - 8 * at) }
  }

  memory.store_le64(at, word)
}

pub inline fn write_half_word(edit memory: [u8], at: Size, half: u32) {
  require at + 4 <= memory.size

  claim every bit in 0..8 * at + 32 {
    is_set(memory, bit)
      == if bit < 8 * at { is_set(old memory, bit) } else { has_bit(half, bit - 8 * at) }
  }

  memory.store_le32(at, half)
}

type Shift = Int where 0 <= it < 8

inline fn extract(word: u64, shift: Shift, width: Width) -> u64 {
  claim result <= ones(width) by bits
  claim every k in 0..64 {
    has_bit(result, k) == (k < width and has_bit(word, shift + k))
  } by bits

  (word >> shift) & ones(width)
}

inline fn inserted(word: u64, shift: Shift, width: Width, value: u64) -> u64 {
  claim if value <= ones(width) {
    every k in 0..64 {
      has_bit(result, k)
        == if shift <= k < shift + width { has_bit(value, k - shift) } else { has_bit(word, k) }
    }
  } by bits

  (word & ~(ones(width) << shift)) | (value << shift)
}

pub fn ones(width: Width) -> u64 { (u64(1) << width) - 1 }
