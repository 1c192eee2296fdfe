// A hash table of remainders, kept in words that the caller provides. Keys may repeat.
//
// A slot is two words, a key and its value. No value is 0, so a table of zeros is empty. The caller
// has to leave at least one slot empty, since that's what ends a lookup.

pub const words_per_slot = 2

// The slot that begins at this word is in use.
spec fn is_full(table: [u64], at: Int) -> Bool {
  0 <= at < table.size - 1 and at % 2 == 0 and table[at + 1] != 0
}

pub spec fn holds(table: [u64], key: u64, value: u64) -> Bool {
  any at in 0..table.size {
    is_full(table, at) and table[at] == key and table[at + 1] == value
  }
}

// A lookup that goes from `start` to `end`, and perhaps round the table's end, passes this slot.
spec fn is_passed(at: Int, start: Int, end: Int) -> Bool {
  at % 2 == 0 and if start <= end { start <= at < end } else { at >= start or at < end }
}

// No empty slot comes between a key and its home.
pub spec fn is_in_order(table: [u64]) -> Bool {
  table.size % 2 == 0 and table.size <= 1 << 48 and every end in 0..table.size {
    if is_full(table, end) {
      every at in 0..table.size {
        if is_passed(at, home(table.size, table[end]), end) { is_full(table, at) }
      }
    }
  }
}

pub inline fn add(edit table: [u64], key: u64, value: u64) {
  require value != 0
  claim if is_in_order(old table) { is_in_order(table) and holds(table, key, value) }
  claim every other: u64 {
    every its_value: u64 {
      if holds(old table, other, its_value) { holds(table, other, its_value) }
    }
  }

  var at = home(table.size, key)
  while table[at + 1] != 0 {
    invariant at % 2 == 0
    invariant every passed in 0..table.size {
      if table.size % 2 == 0 and is_passed(passed, home(table.size, key), at) {
        is_full(table, passed)
      }
    }

    at = after(table, at)
  }

  table[at] = key
  table[at + 1] = value
}

// Returns the greatest value that was added under this key, or 0 if there's none.
pub inline fn greatest(table: [u64], key: u64) -> u64 {
  claim every value: u64 {
    if is_in_order(table) and holds(table, key, value) { result >= value }
  }

  var at = home(table.size, key), found: u64 = 0
  while table[at + 1] != 0 {
    invariant at % 2 == 0
    invariant every passed in 0..table.size - 1 {
      if is_passed(passed, home(table.size, key), at) and table[passed] == key {
        found >= table[passed + 1]
      }
    }

    if table[at] == key { found = max(found, table[at + 1]) }
    at = after(table, at)
  }

  found
}

// Calls visit with each value that was added under this key.
pub inline fn each_match(table: [u64], key: u64, visit: fn(u64)) {
  var at = home(table.size, key)
  while table[at + 1] != 0 {
    if table[at] == key { visit(table[at + 1]) }
    at = after(table, at)
  }
}

// Mixes every bit of the key into the top bits. The factor is 2^64 over the golden ratio.
pub inline fn hash(key: u64) -> u64 { key *% 0x9e37_79b9_7f4a_7c15 }

// Scales a hash to 0..slots, so that a table needn't be rounded up to a power of two.
pub inline fn slot_of(hashed: u64, slots: Size) -> Int { Int(hashed.mul_high(u64(slots))) }

inline fn home(words: Size, key: u64) -> Int {
  words_per_slot * slot_of(hash(key), words / words_per_slot)
}

inline fn after(table: [u64], at: Int) -> Int {
  if at + words_per_slot == table.size { 0 } else { at + words_per_slot }
}
