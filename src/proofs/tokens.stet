// Shows that a forgiven capital at the start of a formula changes nothing but its first word.
part of tokens

// Returns the words that the tokenizer finds. Unlike `spelling.words`, this goes by `first_token`
// itself, so it covers any formula, and only shows that each word depends on nothing before it.
pub spec fn words_of(text: [u8]) -> [Word]? {
  decreases text.size

  (char, size) = text.decode_char(0) else return []
  if is_space(char) { return words_of(text[size..]) }
  (kind, length) = try first_word(text)
  if not 0 < length <= text.size { return none }
  [spelling.word(kind, text[..length])] + try words_of(text[length..])
}

pub spec fn first_word(text: [u8]) -> (Kind, Int)? {
  rest = try text.utf8()
  (char, size) = try rest.decode_char(0)
  if first_token(rest, char, size) returns _ {
    first_token(rest, char, size) catch _ { none }
  } else {
    none
  }
}

// Says whether the words are the same, but for a first letter that's read the same.
pub spec fn are_alike(a: [Word], b: [Word], forgiven: Forgiven) -> Bool {
  a.first() is some(:symbol(:letter(one)))
    and b.first() is some(:symbol(:letter(other)))
    and forgiven.read(one) == forgiven.read(other)
    and a[1..] == b[1..]
}

pub proof fn a_capital_changes_one_word(a: Str, b: Str, forgiven: Forgiven) {
  require forgiven.are_alike(a, b), a != b
  claim (words_of(a) is none) == (words_of(b) is none)
  claim if words_of(a) is some(these) and words_of(b) is some(those) {
    are_alike(these, those, forgiven)
  }

  prove every name in function_names {
    a.starts_with_no_case_ascii(name) == b.starts_with_no_case_ascii(name)
  }

  first_word_is_a_letter(a)
  first_word_is_a_letter(b)
  prove (first_word(a) is none) == (first_word(b) is none)
  some((one, length)) = first_word(a) else return
  some((other, other_length)) = first_word(b) else return
  prove length == other_length
  prove a.bytes[length..] == b.bytes[length..]
}

proof fn first_word_is_a_letter(text: Str) {
  require text.size > 0, text[0].is_letter()
  claim first_word(text) == spelling.first_letter(text)
}
