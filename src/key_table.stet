// A flat hash table that numbers the different keys in the order that they're first filed.
//
// It uses linear probing, and never grows. Spare slots follow the last one that a key can hash to,
// so a search never has to wrap around.
import ./group_key { GroupKey }
import ./sampling { Key }

const empty = -1

// Each slot is empty, or has a position in `keys`.
pub type KeyTable {
  home_count: Size,
  slots: List<Int>,
  pub readonly keys: List<GroupKey>,
  places: ProofOnly<List<Int>> = proof_only([]),  // keys[i] is filed in slot places[i].
}
  // No key is filed twice.
  claim every i in 0..@keys.size {
    every j in 0..i { @keys[i] != @keys[j] }
  }

  // A search for a key meets no empty slot on the way to it.
  claim @places.size == @keys.size
  claim every i, place in @places {
    home_slot(@keys[i], @home_count) <= place < @slots.size
      and @slots[place] == i
      and every slot in home_slot(@keys[i], @home_count)..place { @slots[slot] != empty }
  }

// Makes a table with room for `capacity` different keys.
pub fn KeyTable.new(capacity: Size) -> KeyTable {
  claim result.keys.is_empty()

  home_count = 2 * capacity
  KeyTable { home_count, slots: List.filled(home_count + capacity, empty), keys: [] }
}

// Returns the key's position in `keys`, after adding it if it's new.
pub fn KeyTable.file(edit self, key: GroupKey) -> Size {
  claim result < @keys.size and @keys[result] == key
  claim @keys == if result < (old @keys).size { old @keys } else { old @keys + [key] }

  var slot = home_slot(key, @home_count)
  while @slots[slot] != empty {
    // Each slot that the search has passed holds some other key.
    invariant every passed in home_slot(key, @home_count)..slot {
      0 <= @slots[passed] < @keys.size and @keys[@slots[passed]] != key
    }

    if @keys[@slots[slot]] == key { return @slots[slot] }
    slot += 1
  }

  @slots[slot] = @keys.size
  @keys.push(key)
  @places = proof_only(@places + [slot])
  @keys.size - 1
}

fn home_slot(key: GroupKey, home_count: Size) -> Size {
  var hash: u64 = 0
  match key {
    :formula(own) => mix(edit hash, own)
    :solutions(set) => for solution in set.keys { mix(edit hash, solution) }
  }

  Int(hash.mul_high(u64(home_count)))
}

// A key needs mixing, since an answer such as 7 has the same small value at every point. The factor
// is 2^64 over the golden ratio.
fn mix(edit hash: u64, key: Key) {
  for value in key {
    hash = (hash.rotate_left(32) ^ u64(value)) *% 0x9e37_79b9_7f4a_7c15
  }
}
