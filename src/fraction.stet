// Exact fractions, for uncertainties that are divided by a coverage factor or a square root.
// They're never reduced, which would cost more than it saves.
import big { Integer }

pub type Fraction { numerator: Integer, denominator: Integer }
  claim @numerator.value() >= 0 and @denominator.value() > 0

pub fn Fraction.new(take numerator: Integer, take denominator: Integer) -> Fraction {
  require numerator.sign() >= 0, denominator.sign() > 0
  claim result.value() == ratio(numerator.value(), denominator.value())

  Fraction { numerator, denominator }
}

pub fn whole(take number: Integer) -> Fraction {
  require number.sign() >= 0
  claim result.value() == ratio(number.value(), 1)

  Fraction(number, Integer.from_int(1))
}

pub fn zero() -> Fraction { whole(Integer.from_int(0)) }

pub fn Fraction.plus(self, other: Fraction) -> Fraction {
  claim result.value() == @value().plus(other.value())

  numerator = @numerator.mul(other.denominator).add(other.numerator.mul(@denominator))
  Fraction { numerator, denominator: @denominator.mul(other.denominator) }
}

pub fn Fraction.times(self, other: Fraction) -> Fraction {
  claim result.value() == @value().times(other.value())

  Fraction {
    numerator: @numerator.mul(other.numerator),
    denominator: @denominator.mul(other.denominator),
  }
}

pub fn Fraction.squared(self) -> Fraction {
  claim result.value() == @value().squared()

  @times(self)
}

pub fn Fraction.over(self, other: Fraction) -> Fraction {
  require other.numerator.sign() > 0
  claim result.value() == @value().over(other.value())

  Fraction {
    numerator: @numerator.mul(other.denominator),
    denominator: @denominator.mul(other.numerator),
  }
}

pub fn Fraction.rounded_down(self) -> Integer {
  claim @value().rounds_down_to(result.value())

  (@numerator.div_rem_floor(@denominator) else panic("a denominator isn't zero")).quotient
}

pub fn Fraction.rounded_up(self) -> Integer {
  claim @value().rounds_up_to(result.value())

  division = @numerator.div_rem_floor(@denominator) else panic("a denominator isn't zero")
  division.quotient.add_int(division.remainder.sign())
}

// What the claims mean.

// The number above / below.
pub spec data Ratio { above: Int, below: Int }

pub spec fn ratio(above: Int, below: Int) -> Ratio { Ratio { above, below } }

pub spec fn Fraction.value(self) -> Ratio { ratio(@numerator.value(), @denominator.value()) }

pub spec fn Ratio.plus(self, other: Ratio) -> Ratio {
  ratio(@above * other.below + other.above * @below, @below * other.below)
}

pub spec fn Ratio.times(self, other: Ratio) -> Ratio {
  ratio(@above * other.above, @below * other.below)
}

pub spec fn Ratio.over(self, other: Ratio) -> Ratio {
  ratio(@above * other.below, @below * other.above)
}

pub spec fn Ratio.squared(self) -> Ratio { @times(self) }

pub spec fn Ratio.rounds_down_to(self, whole: Int) -> Bool {
  whole * @below <= @above < (whole + 1) * @below
}

pub spec fn Ratio.rounds_up_to(self, whole: Int) -> Bool {
  (whole - 1) * @below < @above <= whole * @below
}
