// Exact fractions, for claims about what the rounded arithmetic stands for. They're never reduced.
import big { power }

pub spec data Ratio { top: Int, bottom: Int }

pub spec fn Ratio.whole(number: Int) -> Ratio { Ratio { top: number, bottom: 1 } }

pub spec fn Ratio.plus(self, other: Ratio) -> Ratio {
  Ratio { top: @top * other.bottom + other.top * @bottom, bottom: @bottom * other.bottom }
}

pub spec fn Ratio.minus(self, other: Ratio) -> Ratio {
  Ratio { top: @top * other.bottom - other.top * @bottom, bottom: @bottom * other.bottom }
}

pub spec fn Ratio.times(self, other: Ratio) -> Ratio {
  Ratio { top: @top * other.top, bottom: @bottom * other.bottom }
}

pub spec fn Ratio.scaled(self, factor: Int) -> Ratio {
  Ratio { top: @top * factor, bottom: @bottom }
}

pub spec fn Ratio.over(self, divisor: Int) -> Ratio {
  Ratio { top: @top, bottom: @bottom * divisor }
}

pub spec fn Ratio.to_the(self, exponent: Int) -> Ratio {
  Ratio { top: power(@top, exponent), bottom: power(@bottom, exponent) }
}

// This is for fractions whose bottoms are above 0.
pub spec fn Ratio.is_at_most(self, other: Ratio) -> Bool {
  @top * other.bottom <= other.top * @bottom
}
