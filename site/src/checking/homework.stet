// Marks a student's working, line by line.
import ../algebra/line { Line, have_same_solutions }
import ../method/method { is_answer }
import ../reading/reader { read_below }
import ../reading/trouble { Unreadable }
import ./fault { Fault, find_fault }
import ./pasted { PastedLine }

pub type Finding = problem(Line) | follows(Line) | faulty(Fault) | unreadable(Unreadable)

pub data Row { source: PastedLine, finding: Finding }

pub fn Row.line(self) -> Line? {
  match @finding {
    :problem(written) | :follows(written) => written
    :faulty(found) => found.after
    :unreadable(_) => none
  }
}

// Each line is compared with the last one that could be read, so one slip is only marked once.
pub fn mark(lines: [PastedLine]) -> List<Row> {
  claim result.size == lines.size
  claim every index in 1..result.size { is_marked_fairly(result[index - 1], result[index]) }

  var rows = List<Row>(), previous: Line? = none
  for source in lines {
    invariant if rows.last()?.line() is some(last) { identical(previous, some(last)) }

    row = Row { source, finding: examine(source.text, previous) }
    if row.line() is some(written) { previous = written }
    rows.push(row)
  }

  rows
}

spec fn is_marked_fairly(above: Row, row: Row) -> Bool {
  (some(before), some(after)) = (above.line(), row.line()) else return true
  if have_same_solutions(before, after) {
    row.finding is :follows(_)
  } else {
    row.finding is :faulty(_)
  }
}

fn examine(text: Str, previous: Line?) -> Finding {
  claim if previous is some(above) {
    match result {
      :problem(_) => false
      :follows(written) => have_same_solutions(above, written)
      :faulty(found) => not have_same_solutions(above, found.after)
      :unreadable(_) => true
    }
  }

  after = read_below(text, previous) catch reason { return :unreadable(reason) }
  before = previous else return :problem(after)
  if find_fault(before, after) is some(found) { :faulty(found) } else { :follows(after) }
}

// The lines from the problem up to the first fault.
pub fn sound_lines(rows: [Row]) -> List<Line> {
  rows[..first_fault(rows) else rows.size].filter_map(row => row.line())
}

pub fn first_fault(rows: [Row]) -> Int? { rows.find_where(row => row.finding is :faulty(_)) }

pub type Verdict = faulty_at(Int) | unreadable_at(Int) | not_started | unfinished | solved

pub fn verdict(rows: [Row]) -> Verdict {
  // Working with a bad line is never called right, and the line that's named is the first faulty
  // one.
  claim if result is :solved | :unfinished {
    every row in rows { row.finding is :problem(_) | :follows(_) }
  }

  claim every index in 0..rows.size {
    if is_first_fault(rows, index) { result == :faulty_at(rows[index].source.number) }
  }

  if first_fault(rows) is some(index) { return :faulty_at(rows[index].source.number) }
  if rows.first_where(row => row.finding is :unreadable(_)) is some(row) {
    return :unreadable_at(row.source.number)
  }

  if rows.size <= 1 { return :not_started }
  if rows.last()?.line() is some(last) and is_answer(last) { :solved } else { :unfinished }
}

spec fn is_first_fault(rows: [Row], index: Int) -> Bool {
  require 0 <= index < rows.size

  rows[index].finding is :faulty(_)
    and every earlier in 0..index { not (rows[earlier].finding is :faulty(_)) }
}
