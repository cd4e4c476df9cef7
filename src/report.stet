// Words the review for a teacher who listens to it, or sees only a small part of it at once.
//
// There are no columns or rules, each fact has its own line, and the names come last so that
// they're easy to skip.
import printf
import ./grouping { Group }
import ./review { Review, Unreadable }
import ./sheet { Answer }
import ./speech

// Words suit a screen reader, and the typed symbols take less room under a magnifier.
pub type Style = spoken | as_typed

type Report { answers: [Answer], style: Style, name_counts: Map<Str, Int>, text: Text = "" }

pub fn write(answers: [Answer], review: Review, style: Style) -> Text {
  var report = Report { answers, style, name_counts: Map() }
  for answer in answers { report.name_counts.increment(answer.name) }

  groups = review.groups.size.with_noun("group", "groups")
  unreadable = if review.unreadable.is_empty() {
    ""
  } else {
    ", {review.unreadable.size.with_commas()} unreadable"
  }

  report.add_line("{answer_count(answers.size)}: {groups}{unreadable}.")

  for index, group in review.groups { report.add_group(index + 1, group) }
  for index, entry in review.unreadable { report.add_unreadable(index + 1, entry) }
  report.text
}

fn answer_count(count: Size) -> Text { count.with_noun("answer", "answers") }

fn Report.add_group(edit self, number: Int, group: Group) {
  shortest = group.members.min_by(position => @answers[position].text.char_count())
    else panic("a group has a member")

  @add_line("")
  @add_line("Group {number}: {answer_count(group.members.size)}.")
  @add_line(@formula(@answers[shortest].text))
  @add_authors(group.members)
}

fn Report.add_unreadable(edit self, number: Int, entry: Unreadable) {
  text = @answers[entry.position].text
  @add_line("")
  @add_line("Unreadable {number}: {entry.problem.reason}.")
  if entry.problem != :blank {
    @add_line(if @style == :spoken { speech.unreadable(text) } else { text })
  }

  @add_authors([entry.position])
}

fn Report.formula(self, text: Str) -> Text {
  if @style == :spoken { speech.formula(text) } else { text }
}

// Lists the names, and then the line numbers of the answers that have none.
fn Report.add_authors(edit self, positions: [Size]) {
  var authors = List<Text>(), lines = List<Text>()
  for position in positions {
    answer = @answers[position]
    if answer.name.is_empty() {
      lines.push("{answer.line_number}")
    } else if @name_counts.get(answer.name) == 1 {
      authors.push(answer.name)
    } else {
      authors.push("{answer.name} on line {answer.line_number}")
    }
  }

  if not lines.is_empty() {
    authors.push("{if lines.size == 1 { "line" } else { "lines" }} {lines.join(", ")}")
  }

  @add_line("From {authors.join(", ")}.")
}

// Students type the names and the answers, so nothing in them may control the terminal.
fn Report.add_line(edit self, line: Str) {
  @text.add(printf.replace_control_chars(line.replace("\t", " ")))
  @text.push('\n')
}
