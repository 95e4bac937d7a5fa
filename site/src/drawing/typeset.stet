// Sets a line as a textbook would, with stacked fractions and brackets that stretch. Doing that
// here, and not in the browser, means that every term's place is known without measuring.
import ../algebra/expression { Expression, Span }
import ../algebra/line { Line }
import ../algebra/rounding { RoundedAnswer }
import ../algebra/written { sides_of }
import ./geometry { Area, around }

pub const em = 40.0

// From the middle of a relation's sign to either side.
const sign_room = 0.68 * em

pub type Shape = upright | letter | relation | words | bar | open | close

// One thing to draw, and the part of the line's text that it stands for.
pub data Mark { shape: Shape, text: Text = "", area: Area, span: Span }

// The marks are in reading order, and the middle of the relation's sign is at the origin.
pub fn set_line(line: Line) -> List<Mark> {
  sides = line.sides()
    else return centered(glyphs(:words, line.answer(), Span { from: 0, to: line.text.size }))

  sign = glyphs(:relation, sides.relation.symbol, sides.relation_span)
  related(set(sides.left, line), sign, set(sides.right, line))
}

// Whether the two look the same, however they were typed.
pub fn are_set_alike(first: Line, second: Line) -> Bool { looks_of(first) == looks_of(second) }

fn looks_of(line: Line) -> List<(Shape, Text, Area)> {
  set_line(line).map(mark => (mark.shape, mark.text, mark.area))
}

pub fn set_rounded(answer: RoundedAnswer) -> List<Mark> {
  span = Span { from: 0, to: answer.text.size }
  unknown = glyphs(:letter, "{answer.letter}", span)
  related(unknown, glyphs(:relation, "≈", span), glyphs(:upright, answer.numeral, span))
}

fn related(left: [Mark], sign: [Mark], right: [Mark]) -> List<Mark> {
  moved(left, -sign_room - extent(left).right, 0.0)
    + centered(sign)
    + moved(right, sign_room - extent(right).left, 0.0)
}

// Sets a line that may run on, with its first sign at the origin.
pub fn set_links(links: [Line]) -> List<Mark> {
  var marks = set_line(links[0])
  for link in links[1..] {
    sides = sides_of(link)
    middle = extent(marks).right + sign_room
    sign = centered(glyphs(:relation, sides.relation.symbol, sides.relation_span))
    right = set(sides.right, link)
    marks += moved(sign, middle, 0.0) + moved(right, middle + sign_room - extent(right).left, 0.0)
  }

  marks
}

// The room that these lines need to have their first signs lined up. That's none if one is so long
// that shrinking it to fit would make them all hard to read.
pub fn shared_column(lines: [List<Mark>]) -> Area? {
  column = around(lines.map(marks => extent(marks)))
  if column.width() <= 18.0 * em { column } else { none }
}

pub fn extent(marks: [Mark]) -> Area { around(marks.map(mark => mark.area)) }

pub fn moved(marks: [Mark], dx: F64, dy: F64) -> List<Mark> {
  marks.map(mark => Mark { ..mark, area: mark.area.moved(dx, dy) })
}

pub fn within(marks: [Mark], span: Span) -> List<Mark> {
  marks.filter(mark => span.covers(mark.span))
}

fn set(part: Expression, line: Line) -> List<Mark> {
  span = part.span
  match part.form {
    :number(_) => glyphs(:upright, line.text[span.from..span.to], span)
    :unknown => glyphs(:letter, "{line.letter}", span)
    :bracket(inner) => bracketed(set(inner, line), span)
    :plus(_) | :minus(_) => set_signed(part, line, 0.02 * em)
    :sum(first, second) => beside(set(first, line), 0.26 * em, set_signed(second, line, 0.22 * em))
    :product(first, second) => set_product(first, second, line)
    :quotient(top, bottom) => stacked(set_bare(top, line), set_bare(bottom, line), span)
  }
}

fn set_signed(term: Expression, line: Line, gap: F64) -> List<Mark> {
  match term.form {
    :plus(inner) | :minus(inner) => {
      span = Span { from: term.span.from, to: inner.span.from }
      sign = glyphs(:upright, if term.form is :minus(_) { "−" } else { "+" }, span)
      beside(sign, gap, set_operand(inner, line))
    }
    else => set(term, line)
  }
}

// Two signs never stand side by side, so 2 − −3 is set as 2 − (−3).
fn set_operand(part: Expression, line: Line) -> List<Mark> {
  marks = set(part, line)
  if part.form is :plus(_) | :minus(_) { bracketed(marks, part.span) } else { marks }
}

// A fraction bar does the job of a bracket.
fn set_bare(part: Expression, line: Line) -> List<Mark> {
  if part.form is :bracket(inner) { set(inner, line) } else { set(part, line) }
}

fn set_product(first: Expression, second: Expression, line: Line) -> List<Mark> {
  is_fraction = first.form is :bracket(inner) and inner.form is :quotient(_, _)
  left = if is_fraction { set_bare(first, line) } else { set(first, line) }
  right = set_operand(second, line)
  between = Span { from: first.span.to, to: second.span.from }
  if line.text[between.from..between.to].is_blank() { return beside(left, 0.03 * em, right) }
  beside(beside(left, 0.16 * em, glyphs(:upright, "×", between)), 0.16 * em, right)
}

fn glyphs(shape: Shape, text: Str, span: Span) -> List<Mark> {
  width = if shape == :words { 0.42 * F64(text.size) } else { text.char_list().sum(advance) }
  [
    Mark {
      shape,
      text,
      span,
      area: Area { left: 0.0, top: -em / 2.0, right: width * em, bottom: em / 2.0 },
    },
  ]
}

// These are about the widths in Times, in ems.
table advance(char: Char) -> F64 {
  '.'                     => 0.25
  'm' or 'w' or 'A'..='Z' => 0.74
  '0'..='9' or 'a'..='z'  => 0.5
  else                    => 0.58
}

fn beside(left: [Mark], gap: F64, right: [Mark]) -> List<Mark> {
  left + moved(right, extent(left).right + gap - extent(right).left, 0.0)
}

fn centered(marks: [Mark]) -> List<Mark> { moved(marks, -extent(marks).center().x, 0.0) }

fn bracketed(inside: [Mark], span: Span) -> List<Mark> {
  area = extent(inside).grown(0.0, 0.03 * em).moved(0.0, 0.03 * em)
  width = 0.34 * em
  open = Mark {
    shape: :open,
    span,
    area: Area { ..area, left: area.left - width, right: area.left },
  }

  close = Mark {
    shape: :close,
    span,
    area: Area { ..area, left: area.right, right: area.right + width },
  }

  [open] + inside + [close]
}

fn stacked(top: [Mark], bottom: [Mark], span: Span) -> List<Mark> {
  half = max(extent(top).width(), extent(bottom).width()) / 2.0 + 0.14 * em
  bar = Mark { shape: :bar, span, area: Area { left: -half, top: -1.0, right: half, bottom: 1.0 } }
  above = moved(centered(top), 0.0, -extent(top).bottom - 0.07 * em)
  below = moved(centered(bottom), 0.0, -extent(bottom).top + 0.1 * em)
  above + [bar] + below
}
