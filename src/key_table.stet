// A hash table of remainders, kept in words that the caller provides. Keys may repeat.
//
// A slot is two words, a key and its value. No value is 0, so a table of zeros is empty. The caller
// has to leave at least one slot empty, since that's what ends a lookup.

pub const words_per_slot = 2

pub inline fn add(edit table: [u64], key: u64, value: u64) {
  require value != 0

  var at = home(table, key)
  while table[at + 1] != 0 { at = after(table, at) }
  table[at] = key
  table[at + 1] = value
}

// Calls visit with each value that was added under this key.
pub inline fn each_match(table: [u64], key: u64, visit: fn(u64)) {
  var at = home(table, key)
  while table[at + 1] != 0 {
    if table[at] == key { visit(table[at + 1]) }
    at = after(table, at)
  }
}

// Mixes every bit of the key into the top bits. The factor is 2^64 over the golden ratio.
pub inline fn hash(key: u64) -> u64 { key *% 0x9e37_79b9_7f4a_7c15 }

// Scales a hash to 0..slots, so that a table needn't be rounded up to a power of two.
pub inline fn slot_of(hashed: u64, slots: Size) -> Int { Int(hashed.mul_high(u64(slots))) }

inline fn home(table: [u64], key: u64) -> Int {
  words_per_slot * slot_of(hash(key), table.size / words_per_slot)
}

inline fn after(table: [u64], at: Int) -> Int {
  if at + words_per_slot == table.size { 0 } else { at + words_per_slot }
}
