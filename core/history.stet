// The reversals that survive, in their original order. The newest few are kept unpacked.

import ./archive { Archive, Bookmark, Tick }
import ./rainflow { Reversal }

const recent_size = 32

pub type History {
  pub readonly size: Size = 0,
  older: Archive,

  // A ring of the reversals from `older.size` on. One slot is free unless the history is full.
  recent: [Reversal; recent_size] = [Reversal { time: 0, strain: 0 }; recent_size],
}

pub fn History.new(bytes: Size, tick: Tick) -> History {
  History { older: Archive.new(bytes, tick) }
}

pub fn History.tick(self) -> Tick { @older.tick }

// Returns false, and changes nothing, if there's no room for the reversal.
pub fn History.push(edit self, reversal: Reversal) -> Bool {
  if @is_ring_full() { return false }
  @recent[@size % recent_size] = reversal
  @size += 1
  if @is_ring_full() { _ = @older.push(@recent[@older.size % recent_size]) }
  true
}

// Returns the reversal with this index. A pass starts at 0 with a new bookmark, and goes in order.
pub fn History.read(self, index: Size, edit bookmark: Bookmark) -> Reversal {
  if index < @older.size { @older.read(edit bookmark) } else { @recent[index % recent_size] }
}

fn History.is_ring_full(self) -> Bool { @size - @older.size == recent_size }
