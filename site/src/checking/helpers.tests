// The ways that tests describe homework, once it's split and once it's marked.
import ./homework { Finding, Marking, Row, mark }
import ./rows { PastedRow }
import ./splitting { split_problems }

// Each row with its line number, and a bar between problems, as in "1:2x=4 2:x=2[✓] | 4:3x=9".
pub fn outline(homework: Str) -> Text {
  split_problems(homework)
    .map(problem => problem.rows.map(row => "{row.number}:{with_notes(row)}").join(" "))
    .join(" | ")
}

// The rows of a single line, with a bar between them.
pub fn rows_in(line: Str) -> Text { split_problems(line)[0].rows.map(with_notes).join(" | ") }

fn with_notes(row: PastedRow) -> Text { row.text + row.notes.map(note => "[{note}]").join("") }

pub fn markings(homework: Str) -> List<Marking> {
  split_problems(homework).map(problem => mark(problem))
}

// What's said of a problem's rows, and what its solver is handed.
pub data Report { marks: List<Text>, sound_lines: List<Text>? }

pub fn reports(homework: Str) -> List<Report> { reports_without(homework, _ => false) }

pub fn reports_without(homework: Str, is_left_out: fn(Row) -> Bool) -> List<Report> {
  markings(homework).map(marking => Report {
    marks: marking.rows.filter(row => not is_left_out(row)).map(row => described(row.finding)),
    sound_lines: marking.sound_lines()?.lines.map(line => line.text),
  })
}

pub fn described(finding: Finding) -> Text {
  match finding {
    :problem(written) => "{written.text()} is the problem"
    :not_checked(written) => "{written.text()} isn't checked"
    :follows(written) => "{written.text()} follows"
    :faulty(found) => "{found.after.text()} doesn't follow from {found.before.text}"
    :rounded(it) => "{it.answer.text} is {it.is_right()} under {it.before.text}"
    :rounded_not_checked(answer) => "{answer.text} isn't checked"
    :check(check) => "{check.written.text()} is {check.is_true()}"
    :problem_again(written) => "{written.text()} is the problem again"
    :note => "note"
    :unreadable(_) => "unreadable"
  }
}
