// The capitals that are read as their small letters, wherever they stand in an answer.
//
// No text is changed. A forgiven capital is given its small letter's value at every test point, so
// it can't part answers that are equal as typed, or make `pi` of `PI`.
import ./exact { Letters }
import ./tokens { Letter, first_capital, letter_count }

// The flags are for A to Z.
pub data Forgiven { flags: [Bool; first_capital] }

pub const none_forgiven = Forgiven { flags: [false; first_capital] }

// Returns the letter that a typed one is read as.
pub fn Forgiven.read(self, typed: Letter) -> Letter {
  is_forgiven = first_capital <= typed < tokens.pi and @flags[typed - first_capital]
  if is_forgiven { typed - first_capital } else { typed }
}

// Without `--phones`, every letter is read as itself.
claim every letter: Letter { none_forgiven.read(letter) == letter }

// Says whether each forgiven capital has the value of its small letter.
pub spec fn Forgiven.is_tied(self, letters: Letters) -> Bool {
  every letter in 0..letter_count { letters[letter] == letters[@read(letter)] }
}

pub fn Forgiven.tie(self, letters: Letters) -> Letters {
  claim @is_tied(result)

  // Any other letter keeps its own value.
  claim every letter in 0..letter_count { result[letter] == letters[@read(letter)] }

  var tied = letters
  for letter in 0..letter_count { tied[letter] = letters[@read(letter)] }
  tied
}

// Says whether two texts are the same, but for the case of a first letter whose capital is
// forgiven.
pub spec fn Forgiven.are_alike(self, a: [u8], b: [u8]) -> Bool {
  a == b or @is_capitalized(a, b) or @is_capitalized(b, a)
}

pub spec fn Forgiven.is_capitalized(self, typed: [u8], meant: [u8]) -> Bool {
  typed.size > 0
    and meant.size > 0
    and 'a' <= meant[0] <= 'z'
    and typed[0] - 'A' == meant[0] - 'a'
    and @flags[meant[0] - 'a']
    and typed[1..] == meant[1..]
}
