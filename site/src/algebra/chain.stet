import ./line { Line, have_same_solutions }

// A problem, and then any number of lines that follow from it.
pub type Chain { pub readonly lines: List<Line> }
  claim @lines.size > 0
  claim all_follow(@lines)

pub spec fn all_follow(lines: [Line]) -> Bool {
  every later in lines { have_same_solutions(lines[0], later) }
}

pub fn Chain.new(lines: [Line]) -> Chain {
  proved require lines.size > 0
  proved require all_follow(lines)
  claim result.lines == lines

  Chain { lines }
}

pub fn Chain.problem(self) -> read Line { @lines[0] }
