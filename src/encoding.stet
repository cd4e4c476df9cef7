// Turns the input's bytes into text.

// The bytes are UTF-8, unless they begin with UTF-16's byte order mark. Whatever is damaged becomes
// a replacement character, so it spoils only the answer or the name that it's in.
pub fn decode(input: [u8]) -> Text {
  match input {
    [0xff, 0xfe, ..] => from_utf16(input[2..], (low, high) => (u16(high) << 8) | low)
    [0xfe, 0xff, ..] => from_utf16(input[2..], (high, low) => (u16(high) << 8) | low)
    else => input.utf8_lossy()
  }
}

fn from_utf16(bytes: [u8], unit_of: fn(u8, u8) -> u16) -> Text {
  units = List.filled_by(bytes.size / 2, i => unit_of(bytes[2 * i], bytes[2 * i + 1]))
  var text = Text.from_utf16(units)
  if bytes.size % 2 == 1 { text.push_char('\u{fffd}') }
  text
}
