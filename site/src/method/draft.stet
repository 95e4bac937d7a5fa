// The method writes each line out as text and reads it back, as it would a student's. So the line
// that's shown is always the line that's checked.
import ../algebra/expression { Expression, Span }
import ../algebra/line { Comparison, Line }
import ../algebra/ratio { Ratio }
import ../algebra/relation { Relation }
import ../reading/reader { read_line }
import ../reading/tokens { has_sign, has_sign_at }
import ./step { Flight, Step }
import ./terms { Term, sum_at, terms_of }

// The line that a move starts from.
pub type Start {
  pub readonly line: Line,
  pub readonly sides: Comparison,
  pub readonly left: List<Term>,
  pub readonly right: List<Term>,
}
  claim @line.statement == :comparison(@sides)
  claim add_up_to(@left, @sides.left) and add_up_to(@right, @sides.right)

pub spec fn add_up_to(terms: [Term], side: Expression) -> Bool {
  terms.size > 0 and every x: Ratio {
    side.value_at(x) is some(value) and value.equals(sum_at(terms, x))
  }
}

pub fn start_from(line: Line) -> Start? {
  claim match result {
    some(start) => start.line == line
    none => line.sides() is none
  }

  sides = try line.sides()
  Start { line, sides, left: terms_of(sides.left), right: terms_of(sides.right) }
}

pub spec fn Start.keeps_relation(self, move: Step?) -> Bool {
  if move is some(step) { step.line.has_relation(@sides.relation) } else { true }
}

pub fn Start.terms(self) -> List<Term> { @left + @right }

// A term of the next line, and the terms that it's made from.
pub data Entry { term: Term, origins: List<Span>, is_active: Bool, label: Text = "" }

pub spec fn terms_in(entries: [Entry]) -> [Term] { entries.map(entry => entry.term) }

pub fn copied(term: Term) -> Entry { Entry { term, origins: [term.span], is_active: false } }

pub fn changed(term: Term, label: Str = "") -> Entry {
  Entry { term, origins: [term.span], is_active: true, label }
}

pub type Draft { start: Start, text: Text = "", flights: List<Flight> = [] }
  claim every method { keeps_signs(old self, self) }

pub spec fn Draft.has_sign(self, relation: Relation) -> Bool { has_sign(@text, relation) }

pub spec fn keeps_signs(before: Draft, after: Draft) -> Bool {
  every relation: Relation {
    if before.has_sign(relation) { after.has_sign(relation) }
  }
}

pub fn Draft.new(start: Start) -> Draft { Draft { start } }

pub fn Draft.of_sides(
  start: Start,
  left: [Entry],
  right: [Entry],
  is_reversed: Bool = false,
) -> Draft {
  spec relation = start.sides.relation
  claim result.has_sign(if is_reversed { relation.reversed() } else { relation })

  var draft = Draft(start)
  draft.write_side(left)
  draft.write_relation(
    if is_reversed { start.sides.relation.reversed() } else { start.sides.relation }
  )
  draft.write_side(right)
  draft
}

pub fn Draft.write(edit self, text: Str) {
  claim @text == old @text + text

  @text.add(text)
}

pub fn Draft.write_from(edit self, origins: [Span], text: Str, is_active: Bool, label: Str = "") {
  claim @text == old @text + text

  target = Span { from: @text.size, to: @text.size + text.size }
  @flights.push(Flight { origins, target, is_active, label })
  @write(text)
}

pub fn Draft.write_side(edit self, entries: [Entry]) {
  if entries.is_empty() { @write("0") }
  letter = @start.line.letter
  for index, entry in entries {
    if index > 0 { @write(" ") }
    text = if index == 0 { entry.term.written(letter) } else { entry.term.written_after(letter) }
    @write_from(entry.origins, text, entry.is_active, label: entry.label)
  }
}

pub fn Draft.write_relation(edit self, relation: Relation) {
  claim @has_sign(relation)

  is_reversed = relation != @start.sides.relation
  origin = @start.sides.relation_span
  @write(" ")
  @write_from(
    [origin],
    relation.symbol,
    is_reversed,
    label: if is_reversed { "reverses" } else { "" },
  )
  @write(" ")
}

pub fn Draft.finish(self, name: Str, explanation: Str) -> Step {
  claim result.name == name and result.line.text == @text
  claim every relation: Relation {
    if @has_sign(relation) { result.line.has_relation(relation) }
  }

  line = read_line(@text, @start.line.letter) catch _ {
    panic("the method wrote an unreadable line")
  }

  Step { line, author: :method, name, explanation, flights: @flights }
}
