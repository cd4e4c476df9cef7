// Reads the class's answers: one to a line, with an optional name before a colon or a tab.
// In a numbered list, a line with no other name goes by its number.
import unicode
import ./tokens

// The name is empty if the line has none.
pub data Answer { line_number: Int, name: Str, text: Str }

const separators = ascii_set(":\t")
const digits = ascii_set("0123456789")

pub fn read(text: Str) -> List<Answer> {
  var answers = List<Answer>()
  for index, line in lines(text) {
    if tokens.trim(line).is_empty() { continue }
    (name, rest) = cut_name(line)
    answers.push(Answer { line_number: index + 1, name, text: tokens.trim(rest) })
  }

  answers
}

// Returns the line's name, which may be empty, and what follows it.
fn cut_name(line: Str) -> (Str, Str) {
  (name, rest) = if name_end(line) is some(at) {
    (tokens.trim(line[..at]), line[at + 1..])
  } else {
    ("", line)
  }

  if name.is_empty() and cut_list_number(line) is some(parts) { parts } else { (name, rest) }
}

// Finds the first colon or tab that isn't in a ratio. `3:4` is one, but the letter makes `S1:4` a
// name and an answer.
fn name_end(line: Str) -> Size? {
  var start: Size = 0  // There's no letter before this.
  loop {
    at = start + try line[start..].find_in(separators)
    is_ratio = tokens.is_between_digits(line, at, ':')
    if not is_ratio or line[start..at].chars.any(unicode.is_letter) { return at }

    start = at + 1
  }
}

// Cuts `3. x` or `3) x` into "3" and " x", whatever its indent. With no space, `3.x` is a product,
// and with no more text, `3.` is a number.
fn cut_list_number(line: Str) -> (Str, Str)? {
  (_, item) = unicode.split_prefix_where(line, tokens.is_space)
  mark = item.skip(0, digits)
  if mark == 0 or item.get(mark) is not some('.' | ')') { return none }

  rest = item[mark + 1..]
  (gap, _) = try rest.decode_char(0)

  // A tab makes the number and its mark a first column, as they would be with no indent.
  if gap == '\t' { return (item[..=mark], rest) }
  if tokens.is_space(gap) and not tokens.trim(rest).is_empty() {
    (item[..mark], rest)
  } else {
    none
  }
}

// A form feed beside a line's ending only starts a new page, so it doesn't count as another line.
fn lines(text: Str) -> List<Str> {
  text.lines().flat_map(line => unicode.split_where(line.trim_chars("\u{c}"), is_line_break))
}

// Spreadsheets and word processors end lines with these, as well as with LF and CR LF.
fn is_line_break(char: Char) -> Bool {
  char is '\r' | '\u{b}' | '\u{c}' | '\u{85}' | '\u{2028}' | '\u{2029}'
}
