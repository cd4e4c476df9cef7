// A set of keys. It's kept as a sorted list, so that equal sets are stored and hashed alike.
import ./sampling { Key }

pub type KeySet { pub readonly keys: List<Key> }
  claim every j in 0..@keys.size {
    every i in 0..j { rank(@keys[i]) < rank(@keys[j]) }
  }

pub fn KeySet.of(take keys: List<Key>) -> KeySet {
  claim every key: Key { result.keys.has(key) == (old keys).has(key) }

  keys.sort_by(key => rank(key))
  keys.dedup()
  KeySet { keys }
}

pub fn KeySet.has(self, key: Key) -> Bool {
  claim result == @keys.has(key)

  @keys.get(@keys.partition_point(own => rank(own) < rank(key))) == key
}

// The prover follows a sort by tuples, but not one by arrays.
fn rank(key: Key) -> (Int, Int, Int, Int) { (key[0], key[1], key[2], key[3]) }

pub proof fn same_keys_make_one_set(a: KeySet, b: KeySet) {
  require every key in a.keys { b.keys.has(key) }
  require every key in b.keys { a.keys.has(key) }
  claim a == b
}
