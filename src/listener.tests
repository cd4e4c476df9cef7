// Writes down what is spoken, as a listener would. It calls none of the program's code.
import ./plain

// What a listener would write down. "Squared" and "cubed" are complete, as superscripts are, but
// what follows "to the power" may have a power of its own. Two superscripts can't be in a row.
const dictation = [
  ("then squared", "then ^2"),
  ("then cubed", "then ^3"),
  ("open bracket", "("),
  ("close bracket", ")"),
  ("open square bracket", "["),
  ("close square bracket", "]"),
  ("open curly bracket", "\{"),
  ("close curly bracket", "}"),
  ("plus", "+"),
  ("minus", "-"),
  ("times", "*"),
  ("divided by", "/"),
  ("to the power", "^"),
  ("squared", "²"),
  ("cubed", "³"),
  ("capital X", "X"),
]

pub fn in_symbols(spoken: Str) -> Text {
  var heard = copy spoken
  for (words, symbol) in dictation { heard = heard.replace(words, symbol) }
  heard
}

pub fn written_down(spoken: Str) -> Text {
  var heard = in_symbols(spoken)

  // "Then" says that the power before it is complete too.
  while heard.cut_text(" then ") is (before, some(after)) {
    heard = "{with_last_power_raised(before)} {after}"
  }

  heard
}

fn with_last_power_raised(text: Str) -> Text {
  if not text[text.size - 1].is_digit() { return text }
  (base, some(exponent)) = text.cut_last('^') else return text
  base + plain.raised(exponent.replace(" ", ""))
}
