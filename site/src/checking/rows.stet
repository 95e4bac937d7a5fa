// Makes the rows of pasted homework: one for each step, check or rounded answer, with its notes.
import ../reading/reader { is_continued }
import ../reading/signs { has_relation }
import ../reading/spaces { plainly_spaced }
import ./check_word { CheckWord, after_check_word, is_check_word }
import ./labels { Labeled, take_labels }
import ./notes { step_start, take_notes, unbracketed }
import ./parts { parts_of, with_rounding_apart }

// The number is the line's place in what was pasted, counting blank lines. The text is what's
// marked, just as it was typed, and is empty if there are only notes.
pub data PastedRow {
  number: Int,
  text: Text,
  notes: List<Text> = [],
  check_word: CheckWord = :absent,
}

pub fn PastedRow.is_note(self) -> Bool { @text.is_empty() }

// Whether it's the first mathematics after the word "Check", and so may be the problem again.
pub fn PastedRow.opens_check(self) -> Bool {
  @check_word != :absent or after_check_word(@text) is not none
}

// Whether the word leaves the row nothing to be but a check or the problem again. From a line
// above, it only does that to a row that would otherwise run on past it.
pub fn PastedRow.is_called_check(self) -> Bool {
  after_check_word(@text) is not none
    or @check_word == :in_note
    or (@check_word == :just_above and is_continued(@text))
}

// The text, unless the row is called a check.
pub fn PastedRow.as_working(self) -> Str? {
  if @is_called_check() { none } else { @text }
}

// Whether a row that can't be read would be a problem's own line, if it came first.
pub fn PastedRow.may_be_problem(self) -> Bool { has_relation(@text) and not @is_called_check() }

// Whether it goes on from the row above, as "= 4" does.
pub fn PastedRow.continues(self) -> Bool { is_continued(@text) and not @is_called_check() }

pub fn PastedRow.without_check_word(self) -> Str { after_check_word(@text) else @text }

// How a row is quoted if it should have been a check, so that the student sees why.
pub fn PastedRow.with_check_word(self) -> Text {
  if after_check_word(@text) is none { "Check: {@text}" } else { @text }
}

// A line's rows, and what it has that may set it off from those above. A label on the word "Check"
// alone sets nothing off, so it doesn't count.
pub data PastedLine {
  rows: List<PastedRow>,
  follows_gap: Bool,
  has_heading: Bool,
  has_label: Bool,
  numbering: Text?,
}

pub fn pasted_lines(homework: Str) -> List<PastedLine> {
  claim result.flat_map(line => line.rows) == typed_rows(plainly_spaced(homework).lines())

  var pasted = List<PastedLine>(), follows_gap = false, check_word = CheckWord.absent
  plain = plainly_spaced(homework)
  lines = plain.lines()
  for index, line in lines {
    invariant pasted.flat_map(it => it.rows) == typed_rows(lines[..index])
    invariant check_word == check_word_under(lines[..index])

    labeled = take_labels(line)
    rows = rows_of(labeled, index + 1, check_word)
    check_word = pass_down(check_word, labeled, rows)
    pasted.push(PastedLine {
      rows,
      follows_gap,
      has_heading: labeled.has_heading,
      has_label: labeled.has_label and not says_check(labeled),
      numbering: labeled.number.map(typed => Text(typed)),
    })

    follows_gap = labeled.text.is_empty()
  }

  pasted
}

// Whether the line would be cut into several steps, or into a step and its rounding.
pub fn has_several_rows(line: Str) -> Bool {
  rows_of(take_labels(plainly_spaced(line)), 1, :absent).size > 1
}

// Where the word "Check" is for the next line, given where it was for this one.
fn pass_down(above: CheckWord, line: Labeled, rows: [PastedRow]) -> CheckWord {
  if rows.is_empty() or rows[0].is_note() {
    return if says_check(line) { :just_above } else { above }
  }

  first = rows[0]
  if not first.opens_check() { return :absent }

  // With the word in front of it, an answer in words can't be read, and so is no mathematics.
  text = if first.is_called_check() { first.with_check_word() } else { first.text }
  if step_start(text) is none { :further_up } else { :absent }
}

// Whether the line is just "Check", apart from any notes.
fn says_check(line: Labeled) -> Bool { is_check_word(take_notes(line.text).text) }

fn rows_of(line: Labeled, number: Int, above: CheckWord) -> List<PastedRow> {
  spec typed =
    parts_of("{line.lead_in_word}{line.text}").flat_map(part => with_rounding_apart(part.text))
  claim if line.text.is_empty() or line.text.lower_ascii() is "check" | "check:" {
    result.is_empty()
  } else {
    result.size == typed.size
      and every at, row in result { row.number == number and is_row_for(row, typed[at]) }
  }

  if line.text.is_empty() or is_check_word(line.text) { return [] }
  cut = parts_of("{line.lead_in_word}{line.text}").flat_map(part => with_rounding_apart(part.text))
  List.filled_by(cut.size, at => row_of(cut[at], number, if at == 0 { above } else { :absent }))
}

fn row_of(part: Str, number: Int, above: CheckWord) -> PastedRow {
  claim result.number == number and is_row_for(result, part)

  outer = take_notes(part)
  inner = unbracketed(outer.text).map(take_notes)
  (bare, notes) = (inner?.text else outer.text, (inner?.notes else []) + outer.notes)
  PastedRow {
    number,
    text: if is_check_word(bare) { "" } else { bare },
    notes: notes.map(note => Text(note)),
    check_word: if after_check_word(outer.before) is none { above } else { :in_note },
  }
}

// The row has the part's text, without its notes or the brackets of an answer in words.
spec fn is_row_for(row: PastedRow, part: Str) -> Bool {
  outer = take_notes(part).text
  bare = if unbracketed(outer) is some(inside) { take_notes(inside).text } else { outer }
  if bare.lower_ascii() is "check" | "check:" { return row.text.is_empty() }
  row.text == bare
}

// The rows of all the lines, in order, each with its own line's number.
pub spec fn typed_rows(lines: [Str]) -> [PastedRow] {
  last = lines.last() else return []
  above = lines[..lines.size - 1]
  typed_rows(above) + rows_of(take_labels(last), lines.size, check_word_under(above))
}

spec fn check_word_under(lines: [Str]) -> CheckWord {
  last = lines.last() else return :absent
  line = take_labels(last)
  above = check_word_under(lines[..lines.size - 1])
  rows = rows_of(line, lines.size, above)
  if (rows.first()?.text else "").is_empty() {
    return if above == :just_above or says_check(line) { :just_above } else { above }
  }

  has_step = if rows[0].is_called_check() {
    step_start(rows[0].with_check_word()) is not none
  } else {
    step_start(rows[0].text) is not none
  }

  if rows[0].opens_check() and not has_step { :further_up } else { :absent }
}
