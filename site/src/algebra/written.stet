// A line as a student writes it, which may run on, as "2x = 7 - 3 = 4" does.
import ./expression { Span }
import ./line { Comparison, Line, disagreement, have_same_solutions }
import ./ratio { Ratio }

// A link is two sides and the sign between them, and has the text of the whole line. The ends are
// the first and last sides, with a text of their own.
pub type Written {
  pub readonly links: List<Line>,
  pub readonly ends: Line,
  pub readonly whole: Line,  // Any line that's true just when every link is.
}
  claim @links.size > 0
  claim every x: Ratio { @whole.statement.is_true_at(x) == are_true_at(@links, x) }
  claim if @links.size == 1 { @ends == @links[0] }

pub spec fn are_true_at(links: [Line], x: Ratio) -> Bool {
  every link in links { link.statement.is_true_at(x) }
}

pub fn Written.new(line: Line) -> Written {
  claim result.links == [line] and result.ends == line

  Written { links: [line], ends: line, whole: line }
}

// At most one of the links may be an inequality.
pub fn Written.run_on(links: List<Line>, ends: Line) -> Written {
  require links.size > 1
  claim result.links == links and result.ends == ends

  var whole = links[0]
  for done in 1..links.size { whole = both(whole, links[done]) }

  Written { links, ends, whole }
}

fn both(first: Line, second: Line) -> Line {
  claim every x: Ratio {
    result.statement.is_true_at(x)
      == (first.statement.is_true_at(x) and second.statement.is_true_at(x))
  }

  match (first.solutions, second.solutions) {
    (:no_solution, _) | (_, :every_number) => first
    (_, :no_solution) | (:every_number, _) => second
    (:bounded(bound), _) if bound.relation == :equal => if second.solutions.has(bound.value) {
      first
    } else {
      impossible(first.letter)
    }
    (_, :bounded(bound)) if bound.relation == :equal => if first.solutions.has(bound.value) {
      second
    } else {
      impossible(first.letter)
    }
    else => panic("a line has only one inequality")
  }
}

fn impossible(letter: Char) -> Line {
  Line("no solution", letter, :no_solution) catch _ { panic("words are linear") }
}

pub fn Written.text(self) -> Str { @links[0].text }

pub fn Written.runs_on(self) -> Bool { @links.size > 1 }

// Both the whole line and its ends have the solutions of the line before.
pub spec fn Written.follows(self, before: Line) -> Bool {
  have_same_solutions(before, @ends)
    and every x: Ratio { before.statement.is_true_at(x) == are_true_at(@links, x) }
}

pub fn Written.agrees_with(self, before: Line) -> Bool {
  claim result == @follows(before)

  disagreement(before, @whole) is none and disagreement(before, @ends) is none
}

// The link whose sign joins the ends.
pub fn main_link(links: [Line]) -> Line {
  links.first_where(link => link.sides()?.relation != :equal) else links[0]
}

// Where a term or the sign of the ends stands in the whole line.
pub fn Written.place_of(self, part: Span) -> Span {
  if not @runs_on() { return part }
  (first, last, ends) = (sides_of(@links[0]), sides_of(@links[@links.size - 1]), sides_of(@ends))
  if part == ends.relation_span { return sides_of(main_link(@links)).relation_span }
  if part.from < ends.relation_span.from {
    part.moved(first.left.span.from - ends.left.span.from)
  } else {
    part.moved(last.right.span.from - ends.right.span.from)
  }
}

pub fn sides_of(link: Line) -> Comparison { link.sides() else panic("words don't run on") }
