// Packs chosen strains together, by one shuffle for each eight.

import ./marks { bits_of, is_marked, place, rank }
import ./rainflow { Strain }

pub const group_size = 8

// For each mask, the positions of its set bits.
const set_bits = find_set_bits()

fn find_set_bits() -> [[u16; group_size]; 256] {
  var positions = [[u16(0); group_size]; 256]
  for mask in 0..256 {
    for k in 0..group_size {
      if (mask >> k) % 2 == 1 { positions[mask][(mask % (1 << k)).count_ones()] = u16(k) }
    }
  }

  positions
}

const is_table_right = lists_set_bits(set_bits)

fn lists_set_bits(positions: [[u16; group_size]; 256]) -> Bool {
  every mask in 0..256 {
    every k in 0..group_size {
      (mask >> k) % 2 == 0 or positions[mask][ones_below(u8(mask), k)] == k
    }
  }
}

fn ones_below(mask: u8, lane: Size) -> Size {
  require lane <= group_size

  claim result == rank(bits_of(mask), lane) and result <= lane

  var count = 0
  for k in 0..lane { count += Int((mask >> k) % 2) }

  count
}

// Returns the strains from `at` on whose bits are set in `mask`, followed by filler.
pub inline fn chosen(strains: [Strain], at: Size, mask: u8) -> [Strain; group_size] {
  require at + group_size <= strains.size

  spec lanes = bits_of(mask)

  claim every i in 0..rank(lanes, 64) {
    i < group_size and result[i] == strains.get(at + place(lanes, i))
  }

  prove every i in 0..rank(lanes, group_size) {
    set_bits[mask][i] == place(lanes, i) and place(lanes, i) < group_size
  } by {
    marks.place_is_marked(lanes, i, group_size)
    prove is_table_right
    prove ones_below(mask, place(lanes, i)) == i and (Int(mask) >> place(lanes, i)) % 2 == 1
  }

  var group = [i16(0); group_size], packed = [i16(0); group_size]
  for k in 0..group_size { group[k] = strains[at + k] }
  for k in 0..group_size { packed[k] = group[set_bits[mask][k] % group_size] }
  packed
}

pub inline fn store(edit strains: [Strain], at: Size, group: [Strain; group_size]) {
  require at + group_size <= strains.size

  claim every i in 0..strains.size {
    strains[i] == if at <= i < at + group_size { group[i - at] } else { (old strains)[i] }
  }

  for k in 0..group_size { strains[at + k] = group[k] }
}
