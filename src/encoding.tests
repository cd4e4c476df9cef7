import server/scenarios
import ./tool { output, output_for_file }

test "a spreadsheet's \"Unicode text\" is read" with scenarios {
  ascii = "Ana\tx + 1\r\nBen\t1 + x\r\n"
  saved = concat([[u8(0xff), 0xfe], ascii.bytes.flat_map(byte => [byte, 0])])
  expect output_for_file("", saved)
    == "2 answers: 1 group.\n\nGroup 1: 2 answers.\nx plus 1\nFrom Ana, Ben.\n"
}

type ByteOrder = low_first | high_first

fn as_utf16(units: [u16], order: ByteOrder) -> List<u8> {
  marked: List<u16> = [u16(0xfeff)] + units
  marked.flat_map(unit => if order == :low_first { unit.le_bytes() } else { unit.be_bytes() })
}

// Some of these have a line feed, a tab or a colon among their bytes in UTF-16.
table Piece  | text: Str {
  line       | "\r\n"
  soft_break | "\u{2028}"
  new_page   | "\u{c}"
  mark       | "\u{feff}"
  tab        | "\t"
  name       | "Zoë: "
  lookalikes | "\u{10a}\u{90a}\u{3a09}"
  pair       | "𠮷"
  number     | "1. "
  formula    | "πr² − 1"
}

test "the same text gives the same report in UTF-8 and in UTF-16" (pieces: List<Piece>, rest: Text)
    with scenarios {
  text = pieces.map(piece => piece.text).join("") + rest
  expected = output("", text)
  for order in ByteOrder.all {
    saved = as_utf16(text.to_utf16(), order)
    expect output_for_file("", saved) == expected
    expect output("", saved) == expected
  }
}

test "half of a surrogate pair spoils only the answer or the name that it's in" with scenarios {
  (half, order) = (each(u16(0xd800), 0xdfff), each(ByteOrder.all))
  text = "A:x\nB:x\n"
  for at in 0..=text.size {
    units = text[..at].to_utf16() + [half] + text[at..].to_utf16()
    expect output("", as_utf16(units, order)) == output("", "{text[..at]}\u{fffd}{text[at..]}")
  }
}

test "an odd last byte is a replacement character" with scenarios {
  (text, byte) = (each("", "A: x\nB: x", "A: x\n", "A: x\nB: 𠮷"), each(u8(0), '\n', 'x', 0xd8))
  saved = as_utf16(text.to_utf16(), each(ByteOrder.all)) + [byte]
  expect output("", saved) == output("", "{text}\u{fffd}")
}
