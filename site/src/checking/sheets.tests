// Generated homework, written by a student who knows which lines belong to which problem.
import ./rows { PastedRow }
import ./splitting { PastedProblem }

pub type Sheet { pub readonly text: Text = "", pub readonly problems: List<PastedProblem> = [] }

pub fn Sheet.new() -> Sheet { Sheet {} }

// The problem may begin with some of the lines that were last written.
pub fn Sheet.begin_problem(edit self, lines_back: Int = 0) {
  var taken = List<PastedRow>()
  for _ in 0..lines_back {
    taken.insert(0, @problems[@problems.size - 1].rows.pop() else panic("too few lines"))
  }

  @problems.push(PastedProblem { rows: taken })
}

pub fn Sheet.write(edit self, line: Str, prefix: Str = "") { @add("{prefix}{line}", line, []) }

pub fn Sheet.write_note(edit self, note: Str, prefix: Str = "") {
  @add("{prefix}{note}", "", [note])
}

pub fn Sheet.write_remark(edit self, remark: Remark, prefix: Str = "") {
  if remark == :words {
    @write_note(remark.typed, prefix: prefix)
  } else {
    @write(remark.typed, prefix: prefix)
  }
}

fn Sheet.add(edit self, typed: Str, text: Str, notes: List<Text>) {
  @text.add("{typed}\n")
  number = @text.bytes.count(byte => byte == '\n')
  @problems[@problems.size - 1].rows.push(PastedRow { number, text, notes })
}

pub table Numeral | typed: Str {
  point           | "12."
  bracket         | "2)"
  letter          | "b)"
  bracketed       | "(b)"
  in_brackets     | "(12)"
  letter_point    | "b."
  subquestion     | "1b)"
  capital         | "K)"
  roman           | "(iv)"
  after_count     | "2(b)"
  after_stop      | "2. (ii)"
}

// What comes between a number and the line that it numbers.
pub table Spacing | typed: Str {
  space           | " "
  tab             | "\t"
  new_line        | "\n"
  blank_line      | " \r\n\r\n"
  lead_in         | " Solve:\n"
}

pub data Label { numeral: Numeral, spacing: Spacing }

pub fn Label.typed(self) -> Text { "{@numeral.typed}{@spacing.typed}" }

// What sets a line off from the one above.
pub type Break = gap | step | numbered(Label)

pub fn Break.typed(self) -> Text {
  match self {
    :gap => "\n"
    :step => "Step 2: "
    :numbered(label) => label.typed()
  }
}

// None of these can be read as a step of a Question. The first is a note.
pub table Remark | typed: Str {
  words          | "take 3 from both sides"
  conclusion     | "the answer is 3"
  substitution   | "Check: 2(2) + 3 = 7"
  chain          | "1 < x < 3"
  interval       | "x ∈ (-3, ∞)"
  other_letter   | "2n + 3 = 7"
}

pub type Letter = x | y
pub type Kind = equation | inequality | impossible
pub type Small = Int where 2 <= it <= 9
pub data Question { letter: Letter, kind: Kind, factor: Small, root: Small }

// The problem, two steps and the answer.
pub fn Question.lines(self) -> List<Text> {
  (x, a, b) = (@letter.name, @factor, @factor * @root)
  match @kind {
    :equation => ["{a}{x} + 3 = {b + 3}", "{a}{x} = {b + 3} - 3", "{a}{x} = {b}", "{x} = {@root}"]
    :inequality => ["{b} - {a}{x} < 0", "-{a}{x} < -{b}", "{b} < {a}{x}", "{@root} < {x}"]
    :impossible => [
      "{a}({x} + {@root}) = {a}{x}",
      "{a}{x} + {b} = {a}{x}",
      "0{x} = {b}",
      "no solution",
    ]
  }
}
