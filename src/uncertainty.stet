// An uncertainty in the form that it's printed in, and the standard uncertainty that this means.
// Values count steps of 10^-40, as a Number's do, but needn't be whole.
import big { Integer }
import ./fraction { Fraction, Ratio, ratio }
import ./number { AtLeastOne, Positive }

// A half-width is divided by the square root of this (GUM 4.3.7 and 4.3.9).
pub table Distribution | squared_divisor: Int {
  rectangular          | 3
  triangular           | 6
  u_shaped             | 2
}

pub type Uncertainty =
  | standard(Positive)
  | expanded(Positive, coverage_factor: AtLeastOne)
  | half_width(Positive, Distribution)

pub type Certified = Uncertainty where it is not :half_width(..)

// The printed amount, over its coverage factor if it has one. If it's certified, that's the
// standard uncertainty.
pub fn Uncertainty.quotient(self) -> Fraction {
  claim result.value() == @exact_quotient()

  match self {
    :standard(amount) | :half_width(amount, _) => fraction.whole(amount.units)
    :expanded(amount, factor) => {
      Fraction(amount.units.mul(number.power_of_ten(number.places)), factor.units)
    }
  }
}

// The square of the standard uncertainty, which is a fraction even where that isn't.
pub fn Uncertainty.variance(self) -> Fraction {
  claim result.value() == @exact_variance()

  square = @quotient().squared()
  :half_width(_, distribution) = self else return square
  square.over(fraction.whole(Integer.from_int(distribution.squared_divisor)))
}

// What the claims mean.

pub spec fn Uncertainty.exact_quotient(self) -> Ratio {
  match self {
    :standard(amount) | :half_width(amount, _) => ratio(amount.units.value(), 1)
    :expanded(amount, factor) =>
      ratio(amount.units.value() * big.power(10, 40), factor.units.value())
  }
}

pub spec fn Uncertainty.exact_variance(self) -> Ratio {
  claim result.above > 0 and result.below > 0

  square = @exact_quotient().squared()
  match self {
    :standard(_) | :expanded(..) => square
    :half_width(_, :rectangular) => square.over(ratio(3, 1))
    :half_width(_, :triangular) => square.over(ratio(6, 1))
    :half_width(_, :u_shaped) => square.over(ratio(2, 1))
  }
}
