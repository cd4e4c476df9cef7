import ./problem { Problem }
import ./plain { runs_of, x }
import ./tool { mark_for, report_for }

test "a tab in the model is only a space" {
  style = each(Style.all)
  expect report_for("1 + x", style, "x\t+ 1") == report_for("1 + x", style, "x + 1")
}

table problem_case(problem: Problem) -> (Str, Str) {
  :blank            => ("", "it is blank")
  :columns          => ("2\tx", "it has more than one column")
  :unknown_symbol   => ("x!", "it has an unknown symbol")
  :equation         => ("y = x", "it has an equals sign")
  :function         => ("cos x", "it uses a function")
  :missing_operand  => ("x +", "a number or a letter is missing")
  :missing_operator => ("x2", "an operator is missing before a number")
  :unmatched        => ("(x]", "its brackets do not match")
  :bad_exponent     => ("2^n", "an exponent is not a plain whole number")
  :huge_exponent    => ("x^9^9^9", "an exponent is too large")
  :divides_by_zero  => ("1/(x - x)", "it always divides by zero")
  :unclear_comma    => ("2,5", "a comma between digits is unclear")
  :words            => ("0 solutions", "it has words in it")
  :not_plain        => ("2x = 6", "it is not a plain solution")
}

test "each kind of unreadable answer is given its reason" {
  problem = each(Problem.all)
  (answer, reason) = problem_case(problem)
  unknown: Letter? = if problem is :unclear_comma | :words | :not_plain { x } else { none }
  expect report_for("Ana: {answer}", :as_typed, none, unknown) == """
    1 answer: 0 groups, 1 unreadable.

    Unreadable: 1 answer.
    Reason: {reason}.
    {if answer.is_empty() { "" } else { "{answer.replace("\t", " ")}\n" }}From Ana.

    """
}

// Answers with one `kind` belong together. Its `note` is the line below the heading, when the model
// is 2x - 6.
table Typed         | text: Str | kind: Int | note: Str {
  expanded          | "2x - 6"  | 0         | "Matches the model."
  factored          | "2(x-3)"  | 0         | "Matches the model."
  fewest_characters | "2×x−6"   | 0         | "Matches the model."
  flipped           | "2x + 6"  | 1         | "Likely mistake: flipped the sign of 6."
  flipped_again     | "6+x+x"   | 1         | "Likely mistake: flipped the sign of 6."
  wrong             | "x²"      | 2         | "Differs from the model."
  broken            | "x +"     | 3         | "Reason: a number or a letter is missing."
  broken_again      | "x+"      | 4         | "Reason: a number or a letter is missing."
  undefined         | "1/0"     | 5         | "Reason: it always divides by zero."
}

fn Typed.is_readable(self) -> Bool { @kind < 3 }

type Student = ana | ben | cy | di | nameless

data Entry { student: Student, typed: Typed }

fn plain_authors(class: [Entry], members: [Int]) -> Text {
  var authors = members.filter(i => class[i].student != :nameless).map(i => {
    student = class[i].student
    is_shared = class.count(entry => entry.student == student) > 1
    if is_shared { "{student.name} on line {i + 1}" } else { "{student.name}" }
  })

  lines = members.filter(i => class[i].student == :nameless).map(i => "{i + 1}")
  if lines.size == 1 { authors.push("line {lines[0]}") }
  if lines.size > 1 { authors.push("lines {lines.join(", ")}") }
  authors.join(", ")
}

// Returns the positions of each kind's answers, the commonest kind first and then the earliest.
fn plain_batches(class: [Entry], is_readable: Bool) -> List<List<Int>> {
  var batches = List<List<Int>>()
  for size in reverse 1..=class.size {
    for first, entry in class {
      members =
        List.filled_by(class.size, i => Int(i)).filter(i => class[i].typed.kind == entry.typed.kind)
      if entry.typed.is_readable() == is_readable and members.size == size and members[0] == first {
        batches.push(members)
      }
    }
  }

  batches
}

fn counted(count: Int, noun: Str) -> Text { "{count} {noun}{if count == 1 { "" } else { "s" }}" }

fn plain_block(class: [Entry], heading: Str, members: [Int]) -> Text {
  var shortest = class[members[0]].typed
  for i in members {
    if class[i].typed.text.char_count() < shortest.text.char_count() { shortest = class[i].typed }
  }

  "\n{heading}: {counted(members.size, "answer")}.\n{shortest.note}\n{shortest.text}\n"
    + "From {plain_authors(class, members)}.\n"
}

test "the whole report agrees with a plain version" (class: List<Entry>) {
  groups = plain_batches(class, true)
  unreadable = class.count(entry => not entry.typed.is_readable())
  var expected = "{counted(class.size, "answer")}: {counted(groups.size, "group")}"
  if unreadable > 0 { expected.add(", {unreadable} unreadable") }
  expected.add(".\nModel: 2x - 6\n")
  expected.add("Matched by {counted(class.count(entry => entry.typed.kind == 0), "answer")}.\n")
  for i, members in groups { expected.add(plain_block(class, "Group {i + 1}", members)) }
  for members in plain_batches(class, false) {
    expected.add(plain_block(class, "Unreadable", members))
  }

  lines = class.map(entry => {
    "{if entry.student == :nameless { "" } else { "{entry.student.name}: " }}{entry.typed.text}"
  })

  expect report_for(lines.join("\n"), :as_typed, "2x - 6") == expected
}

test mark_for {
  "±3", "-3, 3", x          => "Matches the model."
  "0", "±0", x              => "Matches the model."
  "x\t=\t1\tor 2", "2;1", x => "Matches the model."
  "2", "-2, -2", x          => "Likely mistake: flipped the sign of the whole answer."
  "0, 2", "-2, 0", x        => "Likely mistake: flipped the sign of the whole answer."
  "1, 2", "-1", x           => "Differs from the model."
  "x = 2/3", "1.5, 3/2", x  => "Likely mistake: inverted the fraction 2/3."
  "π + 1 = x", "1", x       => "Likely mistake: left out π."
  "2/3", "3/2, 1", x        => "Differs from the model."
  "2/3, 2/3", "3/2", x      => "Differs from the model."
  "2/3 ± 0", "3/2", x       => "Differs from the model."
  "1, 2, 2", "1, 1", x      => "Partly right: 1 of 2 solutions."
  "1, 1", "±1, 3, 3", x     => "Partly right: 1 of 1 solution, and 2 extra."
  "0", "none", x            => "Differs from the model."
}

// These are a formula, its solutions and how it's spoken. They overlap, so lists often do too.
table Root | text: Str   | values: (Int, Int) | spoken: Str {
  zero     | "y - y"     | (0, 0)             | "y minus y"
  one      | "1"         | (1, 1)             | "1"
  two      | "4/2"       | (2, 2)             | "4 divided by 2"
  less_one | "1+-2"      | (-1, -1)           | "1 plus minus 2"
  less_two | "−2.0"      | (-2, -2)           | "minus 2.0"
  ones     | "+-1"       | (1, -1)            | "plus or minus 1"
  twos     | "±2"        | (2, -2)            | "plus or minus 2"
  evens    | "(1 +/- 1)" | (2, 0)             | "open bracket 1 plus or minus 1 close bracket"
}

// The formula goes in place of the underscore.
table Frame | text: Str | spoken: Str {
  alone     | "_"       | "_"
  equals    | "=_"      | "equals _"
  named     | "x = _"   | "x equals _"
  reversed  | "_=x"     | "_ equals x"
}

table Link  | text: Str | spoken: Str {
  comma     | ", "      | " comma "
  semicolon | ";"       | " semicolon "
  word_or   | " Or "    | " or "
  word_and  | " and "   | " and "
  comma_or  | ",or "    | " comma or "
  comma_and | " , AND " | " comma and "
}

// The first place's link isn't used.
data Place { link: Link, frame: Frame, root: Root }
type Places = List<Place> where it.size <= 4

fn typed_and_spoken(places: Places) -> (Text, Text) {
  if places.is_empty() { return ("No solutions", "No solutions") }
  var typed = "", spoken = ""
  for i, place in places {
    if i > 0 {
      typed.add(place.link.text)
      spoken.add(place.link.spoken)
    }

    typed.add(place.frame.text.replace("_", place.root.text))
    spoken.add(place.frame.spoken.replace("_", place.root.spoken))
  }

  (typed, spoken)
}

fn plain_solutions(places: Places) -> Set<Int> {
  Set.of(places.flat_map(place => [place.root.values.0, place.root.values.1]))
}

// This leaves out the likely mistakes that only a model of one formula has.
fn plain_mark(wanted: Set<Int>, given: Set<Int>) -> Text {
  if given == wanted { return "Matches the model." }
  if given == Set.of(wanted.map(value => -value)) {
    return "Likely mistake: flipped the sign of the whole answer."
  }

  (shared, extra) = (given.intersection(wanted).size, given.difference(wanted).size)
  if shared == 0 { return "Differs from the model." }
  "Partly right: {shared} of {counted(wanted.size, "solution")}"
    + if extra == 0 { "." } else { ", and {extra} extra." }
}

test "lists are grouped, marked and spoken as a plain version says" (
  wanted: Places,
  class: [Places],
) {
  (model_text, model_words) = typed_and_spoken(wanted)
  answers = class.map(typed_and_spoken)
  positions = List.filled_by(class.size, i => i)
  input = positions.map(i => "S{i}: {answers[i].0}").join("\n")
  report = report_for(input, :spoken, model_text, x)
  expect report.lines()[1] == "Model: {model_words}"

  is_one_formula = wanted is [only] and only.root.values.0 == only.root.values.1
  for places in class {
    given = plain_solutions(places)
    members = positions.filter(i => plain_solutions(class[i]) == given)
    shortest = members.min_by(i => answers[i].0.char_count()) else panic("it's a member itself")
    block = "\n{answers[shortest].1}\nFrom {members.map(i => "S{i}").join(", ")}.\n"
    expect report.contains(block)

    mark = plain_mark(plain_solutions(wanted), given)
    may_be_a_slip = is_one_formula and given.size == 1 and mark == "Differs from the model."
    if not may_be_a_slip { expect report.contains("\n{mark}{block}") }
  }
}

const list_pieces = [
  "x", "=", "2", "y", "±", "+", "-", "/", "^", ",", ";", "or", "(", ")", "π", " ",
]

test "any short run of pieces is either unreadable, or can be spoken and matches itself" {
  first = list_pieces[each(0..list_pieces.size)]
  var unreadable = List<Text>()
  for text in runs_of(first, list_pieces) {
    report = report_for("A: {text}", :spoken, text, x) catch Problem(_) {
      unreadable.push("A: {text}")
      continue
    }

    expect (text, report.lines()[2]) == (text, "Matched by 1 answer.")
  }

  expect report_for(unreadable.join("\n"), :spoken, none, x).contains(" answers: 0 groups, ")
}
