import ./plain { Tree }
import ./sheet
import ./tokens { Letter }

// No tree that is small enough to be generated is zero here, unless it is zero everywhere.
const far: plain.Values = [
  1_000_000_007, 999_999_999_989, 73_939_133_719, 5_915_587_277_041, 314_159_265_359,
]

fn asking(model_text: Str?, unknown: Letter?) -> Question {
  Question.new(model_text, unknown, from_phones: false)
}

fn review_of(lines: [Text], seed: Int = 1) -> Review {
  review(sheet.read(lines.join("\n")), asking(none, none), seed)
}

fn Review.members(self) -> List<List<Size>> { @groups.map(group => group.members) }

test "each answer is in a group or is unreadable" {
  found = review_of(["x - 1", "2(x + 1)", "x +", "2x + 2", "1/(x - x)"])
  expect found.members() == [[1, 3], [0]]
  expect found.unreadable == [
    Unreadable { position: 2, problem: :missing_operand },
    Unreadable { position: 4, problem: :divides_by_zero },
  ]
}

test "every letter is an unknown of its own, and so is pi" (seed: u32) {
  alphabet = "abcdefghijklmnopqrstuvwxyzABCDEFGHIJKLMNOPQRSTUVWXYZ"
  letters = alphabet.char_list().map(letter => "{letter}") + ["pi"]
  expect review_of(letters.map(letter => "{letter} r^2"), seed).groups.size == 53
  expect review_of(["pi", "p i", "π", "i p", "Pi", "3.141592653589793"], seed).members()
    == [[0, 2, 4], [1, 3], [5]]
}

test "answers that agree at three of the four points are kept apart" {
  points = review_of([]).sample.points
  spared = points[each(0..4)]
  factors = points.filter(point => point != spared).map(point => "(a - {point.letters[0]})")
  expect review_of(["0", factors.join("")]).members() == [[0], [1]]
}

// This equals 2a, but can't be worked out at the sample's last point.
fn trap_for(sample: Sample) -> Text {
  root = sample.points[3].letters[0]
  "2a(a - {root})/(a - {root})"
}

test "each chance division by zero brings new points for everyone" (seed: u32) {
  var rng = random.new(seed)
  (first, second, third) = (
    Sample.draw(edit rng, capitals.none_forgiven),
    Sample.draw(edit rng, capitals.none_forgiven),
    Sample.draw(edit rng, capitals.none_forgiven),
  )
  expect review_of(["2a", "1/0"], seed).sample == first

  found = review_of(["2a", trap_for(second), trap_for(first), "a + a"], seed)
  expect found.sample == third
  expect found.members() == [[0, 1, 2, 3]]
}

test "a polynomial is grouped even if it divides by every prime in the sample" {
  product = review_of([]).sample.points.map(point => "{point.prime.value()}").join("*")
  expect review_of(["x", "{product}x/({product})", "0"]).members() == [[0, 1], [2]]
}

test "rewriting by the laws of algebra never changes the group" (a: Tree, b: Tree, seed: u32) {
  (p, q) = ("({a.typed()})", "({b.typed()})")
  found = review_of(
    [
      "({p} + {q})^2",
      "{q}² + 2{p}{q} + {p}{p}",
      "({p} - {q})**2 + {q}{p}/0.25",
      "({p} + {q})^2 + 1",
    ],
    seed,
  )

  is_defined = a.value(far) is not none and b.value(far) is not none
  if is_defined {
    expect found.members() == [[0, 1, 2], [3]]
  } else {
    expect found.unreadable.size == 4
  }
}

test "answers share a group just when their exact values agree" (trees: List<Tree>, seed: u32) {
  values = trees.map(tree => tree.value(far))
  found = review_of(trees.map(tree => tree.typed()), seed)
  for i, value in values {
    homes = found.groups.filter(group => group.members.has(i))
    expect homes.size == Int(value is not none)
    expect found.unreadable.count(entry => entry.position == i) == Int(value is none)
    ratio = value else continue
    for j, other in values {
      expect homes[0].members.has(j) == (other is some(theirs) and theirs.equals(ratio))
    }
  }
}

fn review_against(model_text: Str, lines: Str) -> Review {
  review(sheet.read(lines), asking(model_text, none), 1)
}

test "a chance zero in the model, or in one of its mistakes, brings new points too" {
  first = review_of([]).sample
  root = first.points[0].letters[0]
  text = each("2a(a - {root})/(a - {root})", "2a(a + {root})/(a + {root})")
  found = review_against(text, "2a")
  expect found.sample != first
  expect found.verdict(found.groups[0]) == :correct
}

test "a slip that changes nothing isn't called a mistake" {
  found = review_against(each("0", "x - x", "(x - y)^1 + y - x"), "0")
  expect found.verdict(found.groups[0]) == :correct
}

test "an answer is called correct just when it equals the model" (wanted: Tree, given: Tree) {
  exact = wanted.value(far) else return
  ratio = given.value(far) else return
  found = review_against(wanted.typed(), "{given.typed()}\n1({wanted.typed()})")
  for group in found.groups {
    expect (found.verdict(group) == :correct) == (group.members.has(1) or ratio.equals(exact))
  }
}

test "a subtraction in a raised exponent isn't taken for a power of a power" {
  found = review_against("3/x³", "3x³⁻¹")
  expect found.unreadable == [Unreadable { position: 0, problem: :bad_exponent }]
}

const exponent_pieces = ["1", "2", "0", "-", "+", " ", "\u{200b}", "(", ")", ""]

// Returns whether the answer is unreadable, or else is grouped with the same power after a caret.
fn is_never_misread(exponent: Str) -> Bool {
  found = review_of(["x{plain.raised(exponent)}", "x^({exponent})"])
  found.unreadable.any(entry => entry.position == 0) or found.members() == [[0, 1]]
}

test "a raised exponent means what it would after a caret, or else it's unreadable" {
  var exponents = plain.runs_of(exponent_pieces[each(0..exponent_pieces.size)], exponent_pieces)
  exponents.retain(exponent => exponent.bytes.any(byte => byte.is_digit()))
  expect exponents.filter(exponent => not is_never_misread(exponent)) == []
}

const z = plain.letter('z')

fn review_of_lists(lines: [Text], model_text: Str = "none", seed: Int = 1) -> Review {
  review(sheet.read(lines.join("\n")), asking(model_text, z), seed)
}

test "a chance zero in any solution, or in the model's, brings new points for everyone" {
  first = review_of([]).sample
  trap = "1 or {trap_for(first)}"
  (answer, model_text) = each((trap, "1, 2a"), ("1, 2a", trap))
  found = review_of_lists(["2a; 1", answer], model_text)
  expect found.sample != first
  expect found.members() == [[0, 1]] and found.verdict(found.groups[0]) == :correct
}

test "solutions that agree at three of the four points aren't taken for repeats" {
  points = review_of([]).sample.points
  spared = points[each(0..4)]
  factors = points.filter(point => point != spared).map(point => "(a - {point.letters[0]})")
  expect review_of_lists(["0", "0 or {factors.join("")}"]).members() == [[0], [1]]
}

test "lists with the same sum or the same product are kept apart" {
  expect review_of_lists(["none", "0", "±1", "0, ±1", "2, 3", "1, 4", "1, 6", "5", "6"]).groups.size
    == 9
}

test "order, repeats and spelling don't count, but each solution does" (
  a: Tree,
  b: Tree,
  seed: u32,
) {
  (p, q) = ("({a.typed()})", "({b.typed()})")
  lines = [
    "z = {p} ± {q}",
    "{p} - {q} or {q} + {p} = z",
    "+-{q} + {p}; {p} + {q}",
    "{p} + {q}",
    "{p} ± {q}, {p}",
  ]
  found = review_of_lists(lines, seed: seed)
  has_words = (p + q).bytes.split_where(byte => not byte.is_letter()).any(run => run.size >= 5)
  if not has_words and a.value(far) is not none and b.value(far) is some(offset) {
    expect found.members()
      == if offset.top.is_zero() { [[0, 1, 2, 3, 4]] } else { [[0, 1, 2], [3], [4]] }
  } else {
    expect found.unreadable.size == 5
  }
}
