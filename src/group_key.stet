// What the answers in one group have in common: a formula's key, or those of a list of solutions.
import ./key_set { KeySet }
import ./sampling { Key }

pub type GroupKey = formula(Key) | solutions(KeySet)
