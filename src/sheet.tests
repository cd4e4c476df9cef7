import ./plain { Tree }

// Returns every character that the tokenizer passes over.
fn skipped_chars() -> List<Char> {
  var skipped = List<Char>()
  for code in 0..=0x10ffff {
    char = Char.of(u32(code)) else continue
    found = tokens.split("{char}") catch _ { continue }
    if found.is_empty() { skipped.push(char) }
  }

  skipped
}

// This asks Unicode which characters are spaces, and doesn't use the program's list of breaks.
fn is_space_within_a_line(char: Char) -> Bool {
  char == '\t' or unicode.category(char) is :space_separator | :format
}

test "whatever the formulas would skip, other than a space within a line, keeps answers apart" {
  var joiners = List<Int>()
  for char in skipped_chars() {
    texts = read("Ana: x + 1{char}x - 1").map(answer => copy answer.text)
    if is_space_within_a_line(char) {
      expect texts == ["x + 1{char}x - 1"]
    } else if texts != ["x + 1", "x - 1"] {
      joiners.push(Int(char))
    }
  }

  expect joiners == []
}

test "a space around a name or an answer, or on a line of its own, changes nothing" {
  plain = read("\nAna:x\n\ny\nBo:")
  spaces = skipped_chars().filter(char => is_space_within_a_line(char) and char != '\t')
  noticed = spaces.filter(s => read("\n{s}Ana{s}:{s}x{s}\n{s}\n{s}y{s}\nBo:{s}") != plain)
  expect noticed.map(char => Int(char).hex(4)) == []
}

table Ending          | text: Str {
  line_feed           | "\n"
  windows             | "\r\n"
  carriage_return     | "\r"
  vertical_tab        | "\u{b}"
  form_feed           | "\u{c}"
  new_page            | "\n\u{c}"
  next_line           | "\u{85}"
  line_separator      | "\u{2028}"
  paragraph_separator | "\u{2029}"
}

table Line | text: Str    | name: Str {
  nameless | "x - 1"      | ""
  colon    | "Ana: x - 1" | "Ana"
  tab      | "Bo\tx - 1"  | "Bo"
}

test "every line is one answer, however the lines end" (lines: List<(Line, Ending)>) {
  text = lines.map(((line, ending)) => "{line.text}{ending.text}").join("")
  expect read(text) == List.filled_by(lines.size, i => Answer {
    line_number: i + 1,
    name: lines[i].0.name,
    text: "x - 1",
  })
}

test "numbering a list changes none of its answers" (items: List<(u32, Tree)>) {
  (indent, mark) = (each("", "  ", "\t"), each(". ", ") ", ".   ", ")\u{a0}"))
  names = items.map(((number, _)) => "{number}")
  texts = items.map(((_, tree)) => copy tree.typed().trim())
  lines = List.filled_by(items.size, i => "{indent}{names[i]}{mark}{texts[i]}")
  expect read(lines.join("\n")) == List.filled_by(items.size, i => Answer {
    line_number: i + 1,
    name: names[i],
    text: texts[i],
  })
}

table Gap  | text: Str {
  tab      | "\t"
  space    | " "
  no_break | "\u{a0}"
}

test "an indent never changes how a list's item is read" (
  indent: List<Gap>,
  number: u32,
  tree: Tree,
) {
  (mark, formula) = (each(".", ")"), copy tree.typed().trim())
  item = "{number}{mark}" + each(
    " {formula}",
    "\t{formula}",
    "\t\t{formula}\t",
    "\t",
    "\t{formula}\t1",
    "\tAna: {formula}",
    "\t3:4",
  )

  expect read(indent.map(gap => gap.text).join("") + item) == read(item)
}

test "no part of a formula on a line of its own is taken for a name" (tree: Tree) {
  line = each("", "3.", "3.0 ", ".5 ", "(3) ", "- ", "x. ", ". ") + tree.typed().trim()
  expect read(line) == [Answer { line_number: 1, name: "", text: line }]
}

fn name_and_text(line: Str) -> (Str, Str) {
  [answer] = read(line) else panic("a line is one answer")
  (answer.name, answer.text)
}

test "a list's number is the name only if there's an answer after it, and no other name" {
  expect name_and_text("007. 2. x") == ("007", "2. x")
  expect name_and_text(each("3.", "3. ", "3.\u{a0}")) == ("", "3.")
  expect name_and_text("3)x") == ("", "3)x")
  expect name_and_text("1. Ana: x") == ("1. Ana", "x")
  expect name_and_text("Ben: 2. x") == ("Ben", "2. x")
  expect name_and_text("3.\tx") == ("3.", "x")
  expect name_and_text("\t3.\tx") == ("3.", "x")
  expect name_and_text("3. x\t") == ("3. x", "")
}

test "any other line that begins with a tab has no name" {
  rest = each("3\tx", "3.x\t1", "3.5\tx", ".\tx", "(3)\tx", "a)\tx", "Ben\tx", "Ben\t3.\tx", "3.")
  expect name_and_text("\t{rest}") == ("", rest)
}

test "a ratio is kept whole, as an answer or as a name" (first: u16, second: u16, more: List<u8>) {
  (before, after) = (each("", "-", "(", "0.", "1/", "2 + "), each("", ")", "x", " or so"))
  ratio = "{before}{first}:{second}{more.map(part => ":{part}").join("")}{after}"
  expect name_and_text(ratio) == ("", ratio)
  expect name_and_text("7. {ratio}") == ("7", ratio)
  for separator in [": ", " :", "\t"] {
    expect name_and_text("17{separator}{ratio}") == ("17", ratio)
    expect name_and_text("{ratio}{separator}4") == (ratio, "4")
  }
}

test "a colon between digits ends a name just when a letter of some alphabet comes earlier" {
  var misread = List<Int>()
  for code in 0x21..=0x10ffff {
    char = Char.of(u32(code)) else continue
    category = unicode.category(char)
    if char == ':' or is_line_break(char) or category is :unassigned | :private_use { continue }
    line = "({char} 1:4"
    expected = if category.label.starts_with("L") { "4" } else { line[..] }
    if name_and_text(line).1 != expected { misread.push(code) }
  }

  expect misread.first_items(5) == []
}

test "a colon ends a name unless it has a digit directly on each side" {
  expect name_and_text(each("3:x", "3 :x", "3: x")) == ("3", "x")
  expect name_and_text("3:-4") == ("3", "-4")
  expect name_and_text("3:") == ("3", "")
  expect name_and_text(":4") == ("", "4")
  expect name_and_text("3\t4") == ("3", "4")
  expect name_and_text("1:2 b3:4") == ("1:2 b3", "4")
}
