// Turns the input's bytes into text.

// The bytes are UTF-8, unless they begin with UTF-16's byte order mark. Whatever is damaged becomes
// a replacement character, so it spoils only the answer or the name that it's in.
pub fn decode(input: [u8]) -> Text {
  match input {
    [0xff, 0xfe, ..] => from_utf16(input[2..], (low, high) => (u16(high) << 8) | low)
    [0xfe, 0xff, ..] => from_utf16(input[2..], (high, low) => (u16(high) << 8) | low)
    else => input.utf8_lossy()
  }
}

fn from_utf16(bytes: [u8], unit_of: fn(u8, u8) -> u16) -> Text {
  units = List.filled_by(bytes.size / 2, i => unit_of(bytes[2 * i], bytes[2 * i + 1]))
  var text = Text.from_utf16(units)
  if bytes.size % 2 == 1 { text.push_char('\u{fffd}') }
  text
}

// Says whether the bytes are a byte order mark and then the units, with each one's low byte at
// `low`.
spec fn is_saved_as(input: [u8], units: [u16], low: Int) -> Bool {
  (low == 0 or low == 1)
    and input.size == 2 + 2 * units.size
    and input[low] == 0xff
    and input[1 - low] == 0xfe
    and every i, unit in units {
      input[2 + 2 * i + low] + 256 * input[3 + 2 * i - low] == unit
    }
}

// A text is read back exactly, whether it was saved as UTF-8 or as UTF-16 in either byte order.
pub proof fn either_encoding_gives_the_text(text: Str, utf16: [u8], low: Int) {
  require is_saved_as(utf16, text.to_utf16(), low)

  claim decode(text) == text
  claim decode(utf16) == text

  utf16_round_trip(text)
}
