// Makes the rows of pasted homework: one for each step, check or rounded answer, with its notes.
import ../reading/reader { is_continued }
import ../reading/spaces { plainly_spaced }
import ./check_word { after_check_word, is_check_word }
import ./labels { Labeled, take_labels }
import ./notes { take_notes, unbracketed }
import ./parts { parts_of, with_rounding_apart }

// The number is the line's place in what was pasted, counting blank lines. The text is what's
// marked, and is empty if there are only notes.
pub data PastedRow { number: Int, text: Text, notes: List<Text> = [] }

pub fn PastedRow.is_note(self) -> Bool { @text.is_empty() }

// Whether the line would be cut into several steps, or into a step and its rounding.
pub fn has_several_rows(line: Str) -> Bool {
  rows_of(take_labels(plainly_spaced(line)), 1, false).size > 1
}

pub spec fn worded_lines(lines: [Str]) -> [PastedRow] {
  last = lines.last() else return []
  above = lines[..lines.size - 1]
  worded_lines(above) + rows_of(take_labels(last), lines.size, ends_in_check_word(above))
}

pub spec fn ends_in_check_word(lines: [Str]) -> Bool {
  last = lines.last() else return false
  labels = take_labels(last)
  follows = ends_in_check_word(lines[..lines.size - 1])
  (rows_of(labels, lines.size, follows).first()?.text else "").is_empty()
    and (follows or says_check(labels))
}

pub fn rows_of(labels: Labeled, number: Int, follows_check_word: Bool) -> List<PastedRow> {
  spec typed =
    parts_of("{labels.lead_in_word}{labels.text}").flat_map(part => with_rounding_apart(part.text))
  claim if labels.text.is_empty() or labels.text.lower_ascii() is "check" | "check:" {
    result.is_empty()
  } else {
    result.size == typed.size
      and every at, row in result { row.number == number and is_row_for(row, typed[at]) }
  }

  if labels.text.is_empty() or is_check_word(labels.text) { return [] }
  line = "{labels.lead_in_word}{labels.text}"
  cut = parts_of(line).flat_map(part => with_rounding_apart(part.text))
  List.filled_by(cut.size, at => row_of(cut[at], number, follows_check_word and at == 0))
}

// The row has the part's text, without its notes or the brackets of an answer in words.
spec fn is_row_for(row: PastedRow, part: Str) -> Bool {
  outer = take_notes(part).text
  bare = if unbracketed(outer) is some(inside) { take_notes(inside).text } else { outer }
  if bare.lower_ascii() is "check" | "check:" { return row.text.is_empty() }
  row.text == bare or row.text == "Check: ".bytes + bare.bytes
}

// "Check" is put back in front of a line that it leads up to, if it's in a note, or if the line
// would otherwise run on from the one above the word.
fn row_of(part: Str, number: Int, follows_check_word: Bool) -> PastedRow {
  claim result.number == number and is_row_for(result, part)

  outer = take_notes(part)
  inner = unbracketed(outer.text).map(take_notes)
  (bare, notes) = (inner?.text else outer.text, (inner?.notes else []) + outer.notes)
  needs_word =
    after_check_word(outer.before) is not none or (follows_check_word and is_continued(bare))
  text: Text = match bare {
    _ if is_check_word(bare) => ""
    _ if needs_word and after_check_word(bare) is none => "Check: {bare}"
    else => bare
  }

  PastedRow { number, text, notes: notes.map(note => Text(note)) }
}

// Whether the line is just "Check", apart from any notes.
pub fn says_check(labels: Labeled) -> Bool { is_check_word(take_notes(labels.text).text) }
