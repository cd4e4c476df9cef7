import server/scenarios
import ./plain { Tree }
import ./tool { output, output_for_file, report_for }

// Lines

test "names are optional, and blank lines are skipped but counted" {
  expect read("\u{feff}Ana: x + 1\r\n \n 2x \nBo Li\tx:2\nCy:") == [
    Answer { line_number: 1, name: "Ana", text: "x + 1" },
    Answer { line_number: 3, name: "", text: "2x" },
    Answer { line_number: 4, name: "Bo Li", text: "x:2" },
    Answer { line_number: 5, name: "Cy", text: "" },
  ]
}

test "each kind of line ending keeps two answers apart" {
  (first, second) = (each("\n", "\r\n", "\r"), each("\n", "\r\n", "\r"))
  expect read("x + 1{first}x - 1{second}{second}Ana: y{first}") == [
    Answer { line_number: 1, name: "", text: "x + 1" },
    Answer { line_number: 2, name: "", text: "x - 1" },
    Answer { line_number: 4, name: "Ana", text: "y" },
  ]
}

// Returns every character that the tokenizer passes over.
fn skipped_chars() -> List<Char> {
  var skipped = List<Char>()
  for code in 0..=0x10ffff {
    char = Char.of(u32(code)) else continue
    found = tokens.split("{char}") catch _ { continue }
    if found.is_empty() { skipped.push(char) }
  }

  skipped
}

// This asks Unicode which characters are spaces, and doesn't use the program's list of breaks.
fn is_space_within_a_line(char: Char) -> Bool {
  char == '\t' or unicode.category(char) is :space_separator | :format
}

test "whatever the formulas would skip, other than a space within a line, keeps answers apart" {
  var joiners = List<Int>()
  for char in skipped_chars() {
    texts = read("Ana: x + 1{char}x - 1").map(answer => copy answer.text)
    if is_space_within_a_line(char) {
      expect texts == ["x + 1{char}x - 1"]
    } else if texts != ["x + 1", "x - 1"] {
      joiners.push(Int(char))
    }
  }

  expect joiners == []
}

test "a space around a name or an answer, or on a line of its own, changes nothing" {
  plain = read("\nAna:x\n\ny\nBo:")
  spaces = skipped_chars().filter(char => is_space_within_a_line(char) and char != '\t')
  noticed = spaces.filter(s => read("\n{s}Ana{s}:{s}x{s}\n{s}\n{s}y{s}\nBo:{s}") != plain)
  expect noticed.map(char => Int(char).hex(4)) == []
}

table Ending          | text: Str {
  line_feed           | "\n"
  windows             | "\r\n"
  carriage_return     | "\r"
  vertical_tab        | "\u{b}"
  form_feed           | "\u{c}"
  new_page            | "\n\u{c}"
  next_line           | "\u{85}"
  line_separator      | "\u{2028}"
  paragraph_separator | "\u{2029}"
}

table Line | text: Str    | name: Str {
  nameless | "x - 1"      | ""
  colon    | "Ana: x - 1" | "Ana"
  tab      | "Bo\tx - 1"  | "Bo"
}

test "every line is one answer, however the lines end" (lines: List<(Line, Ending)>) {
  text = lines.map(((line, ending)) => "{line.text}{ending.text}").join("")
  expect read(text) == List.filled_by(lines.size, i => Answer {
    line_number: i + 1,
    name: lines[i].0.name,
    text: "x - 1",
  })
}

test "answers on either side of a word processor's line break aren't multiplied together" {
  line_break = each("\u{b}", "\u{2028}")
  expect report_for("x + 1{line_break}x - 1", :as_typed, "2x - 1")
    .starts_with("2 answers: 2 groups.\nModel: 2x - 1\nMatched by 0 answers.\n")
}

test "joining files that begin with a byte order mark adds no answer and hides no repeated name" {
  files = ["\u{feff}Ana: x\n", "\u{feff}\n", "\u{feff}Ana: x\n"]
  expect report_for(files.join(""), :as_typed)
    == "2 answers: 1 group.\n\nGroup 1: 2 answers.\nx\nFrom Ana on line 1, Ana on line 3.\n"
}

// Names

fn name_and_text(line: Str) -> (Str, Str) {
  [answer] = read(line) else panic("a line is one answer")
  (answer.name, answer.text)
}

test "a name ends at the first colon or tab" {
  expect read(each("Ana : x\t+ y:2", "Ana\tx\t+ y:2"))
    == [Answer { line_number: 1, name: "Ana", text: "x\t+ y:2" }]
}

test "a colon ends a name unless it has a digit directly on each side" {
  expect name_and_text(each("3:x", "3 :x", "3: x")) == ("3", "x")
  expect name_and_text("3:-4") == ("3", "-4")
  expect name_and_text("3:") == ("3", "")
  expect name_and_text(":4") == ("", "4")
  expect name_and_text("3\t4") == ("3", "4")
  expect name_and_text("1:2 b3:4") == ("1:2 b3", "4")
}

test "no part of a formula on a line of its own is taken for a name" (tree: Tree) {
  line = each("", "3.", "3.0 ", ".5 ", "(3) ", "- ", "x. ", ". ") + tree.typed().trim()
  expect read(line) == [Answer { line_number: 1, name: "", text: line }]
}

test "any other line that begins with a tab has no name" {
  rest = each("3\tx", "3.x\t1", "3.5\tx", ".\tx", "(3)\tx", "a)\tx", "Ben\tx", "Ben\t3.\tx", "3.")
  expect name_and_text("\t{rest}") == ("", rest)
}

// Numbered lists

test "the numbers of a list are names, and not factors" with scenarios {
  input = "1. x + 1\n2) 1 + x\n3. x + 1\n4. 3x + 1\n3.0x + 1.\n"
  expect output("--model '3x + 1'", input) == """
    5 answers: 2 groups.
    Model: 3 x plus 1
    Matched by 2 answers.

    Group 1: 3 answers.
    Differs from the model.
    x plus 1
    From 1, 2, 3.

    Group 2: 2 answers.
    Matches the model.
    3 x plus 1
    From 4, line 5.

    """
}

test "a numbered line keeps any other name, and may hold a ratio" with scenarios {
  input = "1. Ana: 2x\n2.x\n2.\n7. 2\n7. x + x\nBen: 2. x\n12. 3:4\n"
  expect output("--as-typed", input) == """
    7 answers: 2 groups, 1 unreadable.

    Group 1: 4 answers.
    2x
    From 1. Ana, 7 on line 5, Ben, line 2.

    Group 2: 2 answers.
    2
    From 7 on line 4, line 3.

    Unreadable: 1 answer.
    Reason: it has an unknown symbol.
    3:4
    From 12.

    """
}

test "a blank item is its number, and other notations are read as arithmetic" with scenarios {
  input = """
    1. 4
    2. 2·5
    3. 10
    4.
    5. 0.1(6)
    6. 0.6
    7. x^1/2
    8. x/2
    9. (1+i)^2
    10. 2i

    """

  expect output("--as-typed", input) == """
    10 answers: 6 groups.

    Group 1: 2 answers.
    4
    From 1, line 4.

    Group 2: 2 answers.
    10
    From 2, 3.

    Group 3: 2 answers.
    0.6
    From 5, 6.

    Group 4: 2 answers.
    x/2
    From 7, 8.

    Group 5: 1 answer.
    (1+i)^2
    From 9.

    Group 6: 1 answer.
    2i
    From 10.

    """
}

test "a list's number is the name only if there's an answer after it, and no other name" {
  expect name_and_text("007. 2. x") == ("007", "2. x")
  expect name_and_text(each("3.", "3. ", "3.\u{a0}")) == ("", "3.")
  expect name_and_text("3)x") == ("", "3)x")
  expect name_and_text("1. Ana: x") == ("1. Ana", "x")
  expect name_and_text("Ben: 2. x") == ("Ben", "2. x")
  expect name_and_text("3.\tx") == ("3.", "x")
  expect name_and_text("\t3.\tx") == ("3.", "x")
  expect name_and_text("3. x\t") == ("3. x", "")
}

test "numbering a list changes none of its answers" (items: List<(u32, Tree)>) {
  (indent, mark) = (each("", "  ", "\t"), each(". ", ") ", ".   ", ")\u{a0}"))
  names = items.map(((number, _)) => "{number}")
  texts = items.map(((_, tree)) => copy tree.typed().trim())
  lines = List.filled_by(items.size, i => "{indent}{names[i]}{mark}{texts[i]}")
  expect read(lines.join("\n")) == List.filled_by(items.size, i => Answer {
    line_number: i + 1,
    name: names[i],
    text: texts[i],
  })
}

table Gap  | text: Str {
  tab      | "\t"
  space    | " "
  no_break | "\u{a0}"
}

test "an indent never changes how a list's item is read" (
  indent: List<Gap>,
  number: u32,
  tree: Tree,
) {
  (mark, formula) = (each(".", ")"), copy tree.typed().trim())
  item = "{number}{mark}" + each(
    " {formula}",
    "\t{formula}",
    "\t\t{formula}\t",
    "\t",
    "\t{formula}\t1",
    "\tAna: {formula}",
    "\t3:4",
  )

  expect read(indent.map(gap => gap.text).join("") + item) == read(item)
}

test "a list with a tab on each side of its numbers is read" with scenarios {
  input = "\t1.\tx + 1\n \t\t2)\t1 + x\n\t3. x+1\n\t4.\t\n\t5.\tx\t1\n\tBen\tx + 1\n\t7.\tabcde\n"

  expect output("--model 'x + 1'", input) == """
    7 answers: 2 groups, 3 unreadable.
    Model: x plus 1
    Matched by 3 answers.

    Group 1: 3 answers.
    Matches the model.
    x plus 1
    From 1., 2), 3.

    Group 2: 1 answer.
    Differs from the model.
    a b c d e
    From 7..

    Unreadable: 1 answer.
    Reason: it is blank.
    From 4..

    Unreadable: 1 answer.
    Reason: it has more than one column.
    x tab 1
    From 5..

    Unreadable: 1 answer.
    Reason: it has more than one column.
    Ben tab x plus 1
    From line 6.

    """
}

// Columns

test "a row with a third column is unreadable, and its tabs are spoken" with scenarios {
  rows = "Ben\tLopez\tx + 1\nDi\tx + 1\t-1\nCy\tx + 1\t\nEve\t\t1 + x\nFay\t\t\n"
  expect output_for_file("--model 'x + 1'", rows) == """
    5 answers: 1 group, 3 unreadable.
    Model: x plus 1
    Matched by 2 answers.

    Group 1: 2 answers.
    Matches the model.
    x plus 1
    From Cy, Eve.

    Unreadable: 1 answer.
    Reason: it has more than one column.
    Lopez tab x plus 1
    From Ben.

    Unreadable: 1 answer.
    Reason: it has more than one column.
    x plus 1 tab minus 1
    From Di.

    Unreadable: 1 answer.
    Reason: it is blank.
    From Fay.

    """
}

test "a third column outranks any other reason, and its tab is shown as a space" with scenarios {
  input = "Ana: sqrt(R)\t5\nBen\t2\tx\nCy: 2\tx\nDi:\t2 x\n"
  expect output("--as-typed", input) == """
    4 answers: 1 group, 3 unreadable.

    Group 1: 1 answer.
    2 x
    From Di.

    Unreadable: 2 answers.
    Reason: it has more than one column.
    2 x
    From Ben, Cy.

    Unreadable: 1 answer.
    Reason: it has more than one column.
    sqrt(R) 5
    From Ana.

    """
}

test "a tab in an answer is shown as a space, and a line of no-break spaces is blank" {
  expect report_for("\u{a0}\u{a0}\nAna: x\t+ 1", :as_typed) == """
    1 answer: 0 groups, 1 unreadable.

    Unreadable: 1 answer.
    Reason: it has more than one column.
    x + 1
    From Ana.

    """
}

// Any two of these would be a polynomial if they were joined, unless one is empty or broken.
table Cell | text: Str {
  empty    | ""
  spaces   | " \u{a0}\u{200b}"
  surname  | "Lopez"
  sum      | "x + 1"
  negative | "-1"
  bracket  | "(x)"
  broken   | "y = sin(1/0"
}

test "a row is read just as its one filled cell would be, and is unreadable if it has more" {
  start = each("Ana\t", "Ana: ", "\t")
  (first, second) = (each(Cell.all), each(Cell.all))
  for third in Cell.all {
    cells = [first, second, third]
    filled = cells.filter(cell => cell is not :empty | :spaces)
    report = report_for("{start}{cells.map(cell => cell.text).join("\t")}", :spoken)
    if filled.size > 1 {
      expect report.starts_with("1 answer: 0 groups, 1 unreadable.\n")
      expect report.contains("\nReason: it has more than one column.\n")
    } else {
      expect report == report_for("{start}{filled.first()?.text else ""}", :spoken)
    }
  }
}

// Ratios

test "a ratio is unreadable, and is not a name and an answer" with scenarios {
  input = "3:4\n1:4\nAna: 3:4\n17: 4\nS1:4\n10:32\t2 + 2\nЮ2:4\n"
  expect output("--model 4", input) == """
    7 answers: 1 group, 3 unreadable.
    Model: 4
    Matched by 4 answers.

    Group 1: 4 answers.
    Matches the model.
    4
    From 17, S1, 10:32, Ю2.

    Unreadable: 2 answers.
    Reason: it has an unknown symbol.
    3 colon 4
    From Ana, line 1.

    Unreadable: 1 answer.
    Reason: it has an unknown symbol.
    1 colon 4
    From line 2.

    """
}

test "a ratio is kept whole, as an answer or as a name" (first: u16, second: u16, more: List<u8>) {
  (before, after) = (each("", "-", "(", "0.", "1/", "2 + "), each("", ")", "x", " or so"))
  ratio = "{before}{first}:{second}{more.map(part => ":{part}").join("")}{after}"
  expect name_and_text(ratio) == ("", ratio)
  expect name_and_text("7. {ratio}") == ("7", ratio)
  for separator in [": ", " :", "\t"] {
    expect name_and_text("17{separator}{ratio}") == ("17", ratio)
    expect name_and_text("{ratio}{separator}4") == (ratio, "4")
  }
}

test "a colon between digits ends a name just when a letter of some alphabet comes earlier" {
  var misread = List<Int>()
  for code in 0x21..=0x10ffff {
    char = Char.of(u32(code)) else continue
    category = unicode.category(char)
    if char == ':' or is_line_break(char) or category is :unassigned | :private_use { continue }
    line = "({char} 1:4"
    expected = if category.label.starts_with("L") { "4" } else { line[..] }
    if name_and_text(line).1 != expected { misread.push(code) }
  }

  expect misread.first_items(5) == []
}
