// A hash table of remainders, which takes all of its memory at the start and never grows. Keys may
// repeat. They're numbered in the order that they're added, and a lookup gives those numbers.

pub const bytes_per_key = 12
pub const bytes_per_slot = 4
pub const max_keys = (1 << 32) - 1

// The keys that hash to one slot form a chain, from the newest to the oldest. A link is a key's
// number plus 1, or 0 at the end of the chain.
pub type KeyTable { newest: List<u32>, keys: List<u64>, older: List<u32>, pub readonly size: Size }

pub fn KeyTable.new(capacity: Size, slots: Size) -> KeyTable {
  require capacity <= max_keys, slots > 0

  KeyTable {
    newest: List.filled(slots, u32(0)),
    keys: List.filled(capacity, u64(0)),
    older: List.filled(capacity, u32(0)),
    size: 0,
  }
}

pub inline fn KeyTable.is_full(self) -> Bool { @size == @keys.size }

pub inline fn KeyTable.add(edit self, key: u64) {
  slot = slot_of(hash(key), @newest.size)
  @keys[@size] = key
  @older[@size] = @newest[slot]
  @size += 1
  @newest[slot] = u32(@size)
}

// Calls visit with the number of each key that equals this one.
pub inline fn KeyTable.each_match(self, key: u64, visit: fn(Int)) {
  var link: Int = @newest[slot_of(hash(key), @newest.size)]
  while link != 0 {
    if @keys[link - 1] == key { visit(link - 1) }
    link = @older[link - 1]
  }
}

pub fn KeyTable.clear(edit self) {
  @newest.fill(0)
  @size = 0
}

// Mixes every bit of the key into the top bits. The factor is 2^64 over the golden ratio.
pub inline fn hash(key: u64) -> u64 { key *% 0x9e37_79b9_7f4a_7c15 }

// Scales a hash to 0..slots, so that a table needn't be rounded up to a power of two.
pub inline fn slot_of(hashed: u64, slots: Size) -> Int { Int(hashed.mul_high(u64(slots))) }
