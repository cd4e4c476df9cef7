// Reads the class's answers: one to a line, with an optional name before a colon or a tab.
import unicode
import ./tokens

// The name is empty if the line has none.
pub data Answer { line_number: Int, name: Str, text: Str }

const separators = ascii_set(":\t")

pub fn read(text: Str) -> List<Answer> {
  var answers = List<Answer>()
  for index, line in lines(text) {
    if tokens.trim(line).is_empty() { continue }
    (name, rest) = if line.find_in(separators) is some(at) {
      (line[..at], line[at + 1..])
    } else {
      ("", line)
    }

    answers.push(Answer {
      line_number: index + 1,
      name: tokens.trim(name),
      text: tokens.trim(rest),
    })
  }

  answers
}

// A form feed beside a line's ending only starts a new page, so it doesn't count as another line.
fn lines(text: Str) -> List<Str> {
  text.lines().flat_map(line => unicode.split_where(line.trim_chars("\u{c}"), is_line_break))
}

// Spreadsheets and word processors end lines with these, as well as with LF and CR LF.
fn is_line_break(char: Char) -> Bool {
  char is '\r' | '\u{b}' | '\u{c}' | '\u{85}' | '\u{2028}' | '\u{2029}'
}

test "names are optional, and blank lines are skipped but counted" {
  expect read("\u{feff}Ana: x + 1\r\n \n 2x \nBo Li\tx:2\nCy:") == [
    Answer { line_number: 1, name: "Ana", text: "x + 1" },
    Answer { line_number: 3, name: "", text: "2x" },
    Answer { line_number: 4, name: "Bo Li", text: "x:2" },
    Answer { line_number: 5, name: "Cy", text: "" },
  ]
}

test "each kind of line ending keeps two answers apart" {
  (first, second) = (each("\n", "\r\n", "\r"), each("\n", "\r\n", "\r"))
  expect read("x + 1{first}x - 1{second}{second}Ana: y{first}") == [
    Answer { line_number: 1, name: "", text: "x + 1" },
    Answer { line_number: 2, name: "", text: "x - 1" },
    Answer { line_number: 4, name: "Ana", text: "y" },
  ]
}

test "a name ends at the first colon or tab" {
  expect read(each("Ana : x\t+ y:2", "Ana\tx\t+ y:2"))
    == [Answer { line_number: 1, name: "Ana", text: "x\t+ y:2" }]
}
