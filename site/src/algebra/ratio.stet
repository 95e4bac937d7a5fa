// The numbers that claims speak of. None of this runs, and it shares nothing with the code that it
// judges.

// Any rational number, with no limit on its size. It needn't be in lowest terms.
pub spec data Ratio { top: Int, bottom: Int } where bottom > 0

pub spec fn Ratio.equals(self, other: Ratio) -> Bool { @top * other.bottom == other.top * @bottom }

pub spec fn Ratio.is_below(self, other: Ratio) -> Bool { @top * other.bottom < other.top * @bottom }

pub spec fn Ratio.negated(self) -> Ratio { Ratio { top: -@top, bottom: @bottom } }

pub spec fn Ratio.plus(self, other: Ratio) -> Ratio {
  Ratio { top: @top * other.bottom + other.top * @bottom, bottom: @bottom * other.bottom }
}

pub spec fn Ratio.times(self, other: Ratio) -> Ratio {
  Ratio { top: @top * other.top, bottom: @bottom * other.bottom }
}

pub spec fn Ratio.inverse(self) -> Ratio {
  require @top != 0

  if @top > 0 {
    Ratio { top: @bottom, bottom: @top }
  } else {
    Ratio { top: -@bottom, bottom: -@top }
  }
}

pub spec fn Ratio.numeral(self) -> [u8] {
  above = if @top < 0 { "−".bytes + decimal(-@top) } else { decimal(@top) }
  if @bottom == 1 { above } else { above + "/" + decimal(@bottom) }
}
