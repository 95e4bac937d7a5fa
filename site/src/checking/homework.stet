// Marks a student's working, line by line.
import ../algebra/chain { Chain, all_follow }
import ../algebra/line { Line, have_same_solutions }
import ../method/method { is_answer }
import ../reading/reader { read_below }
import ../reading/trouble { Unreadable }
import ./fault { Fault, find_fault }
import ./pasted { PastedLine }

pub type Finding = problem(Line) | follows(Line) | faulty(Fault) | unreadable(Unreadable)

pub data Row { source: PastedLine, finding: Finding }

pub fn Row.line(self) -> Line? {
  claim (result is none) == (@finding is :unreadable(_))

  match @finding {
    :problem(written) | :follows(written) => written
    :faulty(found) => found.after
    :unreadable(_) => none
  }
}

// Each line is compared with the last one that could be read, so one slip is only marked once.
pub type Marking { pub readonly rows: List<Row> }
  claim is_marked_fairly(@rows)

pub fn mark(lines: [PastedLine]) -> Marking {
  claim result.rows.map(row => row.source) == lines

  // Nobody is marked on a line that they didn't write.
  claim every row in result.rows {
    if row.line() is some(written) { written.text == row.source.text }
  }

  var rows = List<Row>(), previous: Line? = none
  for source in lines {
    invariant previous == last_read(rows)

    row = Row { source, finding: examine(source.text, previous) }
    if row.line() is some(written) { previous = written }
    rows.push(row)
  }

  Marking { rows }
}

spec fn is_marked_fairly(rows: [Row]) -> Bool {
  every index, row in rows {
    is_fair(row.finding, row.source.text, last_read(rows[..index]))
  }
}

spec fn last_read(rows: [Row]) -> Line? {
  (try rows.last()).line() else last_read(rows[..rows.size - 1])
}

// Whether this is the right finding for the text, under the last line that could be read.
spec fn is_fair(finding: Finding, text: Str, previous: Line?) -> Bool {
  after = read_below(text, previous) catch reason { return finding == :unreadable(reason) }
  before = previous else return finding == :problem(after)
  if have_same_solutions(before, after) { return finding == :follows(after) }
  finding is :faulty(found) and found.before == before and found.after == after
}

fn examine(text: Str, previous: Line?) -> Finding {
  claim is_fair(result, text, previous)

  after = read_below(text, previous) catch reason { return :unreadable(reason) }
  before = previous else return :problem(after)
  if find_fault(before, after) is some(found) { :faulty(found) } else { :follows(after) }
}

// The readable lines from the problem up to the first fault, or none if no line can be read.
pub fn Marking.sound_lines(self) -> Chain? {
  claim (result is none) == every row in @rows { row.finding is :unreadable(_) }
  claim if result is some(sound) {
    sound.lines == lines_of(@rows[..first_fault(@rows) else @rows.size])
  }

  end = first_fault(@rows) else @rows.size
  proof faultless_rows_agree(@rows, end)
  lines = @rows[..end].filter_map(row => row.line())
  if lines.is_empty() { none } else { Chain(lines) }
}

spec fn lines_of(rows: [Row]) -> [Line] { rows.filter_map(row => row.line()) }

// Each line has the solutions of the one before, and so of the first.
proof fn faultless_rows_agree(rows: [Row], end: Int) {
  require is_marked_fairly(rows), 0 <= end <= rows.size
  require every index in 0..end { rows[index].finding is not :faulty(_) }

  claim last_read(rows[..end]) == lines_of(rows[..end]).last()
  claim all_follow(lines_of(rows[..end]))

  if end > 0 { faultless_rows_agree(rows, end - 1) }
}

pub fn first_fault(rows: [Row]) -> Int? {
  claim match result {
    some(index) => 0 <= index < rows.size and is_first_fault(rows, index)
    none => every row in rows { row.finding is not :faulty(_) }
  }

  rows.find_where(row => row.finding is :faulty(_))
}

pub type Verdict = faulty_at(Int) | unreadable_at(Int) | not_started | unfinished | solved

pub fn Marking.verdict(self) -> Verdict {
  // A student is told of a fault just when some readable line doesn't have the problem's solutions.
  claim (result is :faulty_at(_)) == not all_follow(lines_of(@rows))

  // Working with a bad line is never called right, and the line that's named is the first faulty
  // one.
  claim if result is :solved | :unfinished {
    every row in @rows { row.finding is :problem(_) | :follows(_) }
  }

  claim every index in 0..@rows.size {
    if is_first_fault(@rows, index) { result == :faulty_at(@rows[index].source.number) }
  }

  // Each verdict is only given when it's true.
  claim match result {
    :faulty_at(number) => any index in 0..@rows.size {
      is_first_fault(@rows, index) and @rows[index].source.number == number
    }
    :unreadable_at(number) => any index in 0..@rows.size {
      is_first_unreadable(@rows, index) and @rows[index].source.number == number
    }
    :not_started => @rows.size <= 1 and are_right(@rows)
    :unfinished | :solved => @rows.size > 1
  }

  claim if result is :solved | :unfinished { (result == :solved) == ends_in_answer(@rows) }

  proof faults_change_the_solutions(@rows)
  if first_fault(@rows) is some(index) { return :faulty_at(@rows[index].source.number) }
  if @rows.first_where(row => row.finding is :unreadable(_)) is some(row) {
    return :unreadable_at(row.source.number)
  }

  if @rows.size <= 1 { return :not_started }
  if @rows.last()?.line() is some(last) and is_answer(last) { :solved } else { :unfinished }
}

spec fn is_first_fault(rows: [Row], index: Int) -> Bool {
  require 0 <= index < rows.size

  rows[index].finding is :faulty(_)
    and every earlier in 0..index { not (rows[earlier].finding is :faulty(_)) }
}

spec fn is_first_unreadable(rows: [Row], index: Int) -> Bool {
  require 0 <= index < rows.size

  rows[index].finding is :unreadable(_) and are_right(rows[..index])
}

spec fn are_right(rows: [Row]) -> Bool {
  every row in rows { row.finding is :problem(_) | :follows(_) }
}

spec fn ends_in_answer(rows: [Row]) -> Bool {
  rows.last()?.line() is some(last) and is_answer(last)
}

// The first faulty line differs from the one before, and so from the problem.
proof fn faults_change_the_solutions(rows: [Row]) {
  require is_marked_fairly(rows)
  claim (first_fault(rows) is none) == all_follow(lines_of(rows))

  lines = lines_of(rows)
  end = first_fault(rows) else rows.size
  faultless_rows_agree(rows, end)
  if end < rows.size and rows[end].finding is :faulty(found) {
    prove rows == rows[..end] + [rows[end]] + rows[end + 1..]
    prove last_read(rows[..end]) == found.before
    prove not have_same_solutions(lines[0], lines[lines_of(rows[..end]).size])
  }
}
