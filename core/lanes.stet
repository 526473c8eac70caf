// Packs chosen strains together, by one shuffle for each eight.

import ./rainflow { Strain }

pub const group_size = 8

// For each mask, the positions of its set bits.
const set_bits = find_set_bits()

fn find_set_bits() -> [[u16; group_size]; 256] {
  var positions = [[u16(0); group_size]; 256]
  for mask in 0..256 {
    for k in 0..group_size {
      if (mask >> k) % 2 == 1 { positions[mask][(mask % (1 << k)).count_ones()] = u16(k) }
    }
  }

  positions
}

// Returns the strains from `at` on whose bits are set in `mask`, followed by filler.
pub inline fn chosen(strains: [Strain], at: Size, mask: u8) -> [Strain; group_size] {
  require at + group_size <= strains.size

  var group = [i16(0); group_size], packed = [i16(0); group_size]
  for k in 0..group_size { group[k] = strains[at + k] }
  for k in 0..group_size { packed[k] = group[set_bits[mask][k] % group_size] }
  packed
}

pub inline fn store(edit strains: [Strain], at: Size, group: [Strain; group_size]) {
  require at + group_size <= strains.size

  for k in 0..group_size { strains[at + k] = group[k] }
}
