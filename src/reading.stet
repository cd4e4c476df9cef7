// How the answers to one question are read.
import ./capitals { Forgiven }
import ./tokens { Letter }

pub data Reading {
  unknown: Letter?,  // If there is one, each answer is a list of solutions for it.
  forgiven: Forgiven,
}

// Reads every letter as it was typed.
pub fn Reading.strict(unknown: Letter?) -> Reading {
  Reading { unknown, forgiven: capitals.none_forgiven }
}

pub fn Reading.is_list(self) -> Bool { @unknown is not none }

pub fn Reading.is_unknown(self, typed: Letter) -> Bool { @unknown == @forgiven.read(typed) }
