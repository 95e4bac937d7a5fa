// What's marked on a number line.
import ../algebra/fraction { Fraction }
import ../algebra/line { Line }
import ../algebra/ratio { Ratio }

pub data Dot { value: Fraction, is_hollow: Bool }

// The rays start at the dot, or in the middle of the line if there's none.
pub data Shading { dot: Dot?, goes_left: Bool, goes_right: Bool }

// This is how a student reads the picture.
pub spec fn Shading.marks(self, x: Ratio) -> Bool {
  dot = @dot else return @goes_left and @goes_right
  if x.is_below(dot.value.ratio()) { return @goes_left }
  if dot.value.ratio().is_below(x) { return @goes_right }
  not dot.is_hollow
}

pub fn Shading.new(line: Line) -> Shading {
  claim every x: Ratio { result.marks(x) == line.statement.is_true_at(x) }
  claim if result.dot is none { result.goes_left == result.goes_right }

  match line.solutions {
    :no_solution => Shading { dot: none, goes_left: false, goes_right: false }
    :every_number => Shading { dot: none, goes_left: true, goes_right: true }
    :bounded(bound) => Shading {
      dot: Dot { value: bound.value, is_hollow: bound.relation is :less | :greater },
      goes_left: bound.relation is :less | :at_most,
      goes_right: bound.relation is :greater | :at_least,
    }
  }
}
