// A step is a line, with the name of the move that led to it and where each of its terms came from.
import ../algebra/expression { Span }
import ../algebra/line { Line }

pub type Author = problem | method | student

// What's at the origins, in the line before, becomes what's at the target, in this line. An active
// flight is one that the move is about, and the rest are just copied down.
pub data Flight { origins: List<Span>, target: Span, is_active: Bool, label: Text = "" }

// A multiplier and the terms of its bracket, in the line before.
pub data Spread { multiplier: Span, terms: List<Span> }

pub data Step {
  line: Line,
  author: Author,
  name: Text,
  explanation: Text,
  flights: List<Flight> = [],
  spread: Spread? = none,
  canceled: List<Span> = [],
}
