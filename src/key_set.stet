// A set of keys. It's kept as a sorted list, so that equal sets are stored and hashed alike.
import ./sampling { Key }

pub type KeySet { pub readonly keys: List<Key> }

pub fn KeySet.of(take keys: List<Key>) -> KeySet {
  keys.sort()
  keys.dedup()
  KeySet { keys }
}

pub fn KeySet.has(self, key: Key) -> Bool {
  @keys.get(@keys.partition_point(own => own < key)) == key
}
