import ./fraction { Fraction }
import ./ratio { Ratio }

pub table Relation | symbol: Str | words: Str {
  equal            | "="         | "equal to"
  less             | "<"         | "less than"
  at_most          | "≤"         | "less than or equal to"
  greater          | ">"         | "greater than"
  at_least         | "≥"         | "greater than or equal to"
}

pub fn Relation.reversed(self) -> Relation {
  claim every a: Ratio {
    every b: Ratio { result.relates(b, a) == @relates(a, b) }
  }

  match self {
    :equal => :equal
    :less => :greater
    :at_most => :at_least
    :greater => :less
    :at_least => :at_most
  }
}

pub spec fn Relation.relates(self, left: Ratio, right: Ratio) -> Bool {
  match self {
    :equal => left.equals(right)
    :less => left.is_below(right)
    :at_most => left.is_below(right) or left.equals(right)
    :greater => right.is_below(left)
    :at_least => right.is_below(left) or left.equals(right)
  }
}

pub fn Relation.holds(self, left: Fraction, right: Fraction) -> Bool {
  claim result == @relates(left.ratio(), right.ratio())

  order = left.compare(right)
  match self {
    :equal => order == 0
    :less => order < 0
    :at_most => order <= 0
    :greater => order > 0
    :at_least => order >= 0
  }
}

// Each sign, and each relation's name, has its usual meaning.
pub proof fn relations_are_named(relation: Relation, a: Ratio, b: Ratio) {
  claim relation.relates(a, b)
    == if a.is_below(b) {
      relation.symbol is "<" | "≤"
    } else if b.is_below(a) {
      relation.symbol is ">" | "≥"
    } else {
      relation.symbol is "=" | "≤" | "≥"
    }

  claim relation.relates(a, b)
    == if a.is_below(b) {
      relation.words.starts_with("less than")
    } else if b.is_below(a) {
      relation.words.starts_with("greater than")
    } else {
      relation.words.ends_with("equal to")
    }
}
