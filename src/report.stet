// Words the review for a teacher who listens to it, or sees only a small part of it at once.
//
// There are no columns or rules, each fact has its own line, and the names come last so that
// they're easy to skip.
import printf
import ./grouping { Group }
import ./model { Model, Verdict }
import ./question { Question }
import ./reading { Reading }
import ./review { Review, Unreadable }
import ./sheet { Answer }
import ./speech
import ./unreadable_speech

// Words suit a screen reader, and the typed symbols take less room under a magnifier.
pub type Style = spoken | as_typed

type Report {
  answers: [Answer],
  reading: Reading,
  style: Style,
  name_counts: Map<Str, Int>,
  text: Text = "",
}

pub fn write(answers: [Answer], question: Question, review: Review, style: Style) -> Text {
  var report = Report { answers, reading: question.reading, style, name_counts: Map() }
  for answer in answers { report.name_counts.increment(answer.name) }

  report.add_totals(review)
  if question.model is some(given) { report.add_model(given, review) }
  for index, group in review.groups {
    report.add_line("")
    report.add_line("Group {index + 1}: {answer_count(group.members.size)}.")
    if question.model is some(given) { report.add_verdict(given, review.verdict(group)) }
    report.add_members(group)
  }

  report.add_unreadable(review.unreadable)
  report.text
}

fn answer_count(count: Size) -> Text { count.with_noun("answer", "answers") }

fn Report.add_totals(edit self, review: Review) {
  var line = "{answer_count(@answers.size)}: {review.groups.size.with_noun("group", "groups")}"
  if not review.unreadable.is_empty() {
    line.add(", {review.unreadable.size.with_commas()} unreadable")
  }

  @add_line("{line}.")
}

fn Report.add_model(edit self, model: Model, review: Review) {
  matching = review.groups.first_where(group => review.verdict(group) == :correct)
  @add_line("Model: {@answer(model.text, model.reading)}")
  @add_line("Matched by {answer_count(matching?.members.size else 0)}.")
}

fn Report.add_verdict(edit self, model: Model, verdict: Verdict?) {
  match verdict {
    none => @add_line("Differs from the model.")
    some(:correct) => @add_line("Matches the model.")
    some(:negated) => @add_line("Likely mistake: flipped the sign of the whole answer.")
    some(:mistake(mistake)) => {
      part = @formula(model.text_of(mistake))
      @add_line("Likely mistake: {mistake.description()} {part}.")
    }
    some(:partly_right(overlap)) => {
      wanted = overlap.wanted.with_noun("solution", "solutions")
      extra = if overlap.extra == 0 { "" } else { ", and {overlap.extra.with_commas()} extra" }
      @add_line("Partly right: {overlap.shared.with_commas()} of {wanted}{extra}.")
    }
  }
}

// The shortest answer stands for the group, since it's the quickest to hear.
fn Report.add_members(edit self, group: Group) {
  shortest = group.members.min_by(position => @answers[position].text.char_count())
    else panic("a group has a member")

  @add_line(@answer(@answers[shortest].text, @reading))
  @add_authors(group.members)
}

// Answers that were typed alike are listed together, so that each is heard once.
fn Report.add_unreadable(edit self, unreadable: [Unreadable]) {
  batches = unreadable.group_by(entry => @answers[entry.position].text).values()
  for batch in batches.sorted_by(entries => -entries.size) {
    (text, problem) = (@answers[batch[0].position].text, batch[0].problem)
    @add_line("")
    @add_line("Unreadable: {answer_count(batch.size)}.")
    @add_line("Reason: {problem.reason}.")
    if problem != :blank {
      @add_line(if @style == :spoken { unreadable_speech.speak(text) } else { text })
    }

    @add_authors(batch.map(entry => entry.position))
  }
}

fn Report.answer(self, text: Str, reading: Reading) -> Text {
  if not reading.is_list() { return @formula(text) }
  if @style == :spoken { speech.solution_list(text, reading) } else { text }
}

fn Report.formula(self, text: Str) -> Text {
  if @style == :spoken { speech.formula(text) } else { text }
}

// Lists the names, and then the line numbers of the answers that have none.
fn Report.add_authors(edit self, positions: [Size]) {
  var authors = "", lines = List<Int>()
  for position in positions {
    answer = @answers[position]
    if answer.name.is_empty() {
      lines.push(answer.line_number)
    } else if @name_counts.get(answer.name) == 1 {
      authors.add("{answer.name}, ")
    } else {
      authors.add("{answer.name} on line {answer.line_number}, ")
    }
  }

  if not lines.is_empty() {
    authors.add(if lines.size == 1 { "line " } else { "lines " })
  }

  for number in lines { authors.add("{number}, ") }
  @add_line("From {authors.trim_suffix(", ")}.")
}

// Students type the names and the answers, so nothing in them may control the terminal.
fn Report.add_line(edit self, line: Str) {
  if line.has('\t') { return @add_line(line.replace("\t", " ")) }
  @text.add(printf.replace_control_chars(line))
  @text.push('\n')
}
