// An uncertainty in the form that it's printed in, and the standard uncertainty that this means.
// Values count steps of 10^-40, as a Number's do, but needn't be whole.
import big { Integer }
import ./fraction { Fraction, Ratio, ratio }
import ./number { AtLeastOne, Positive }

// A half-width is divided by the square root of this (GUM 4.3.7 and 4.3.9).
pub table Distribution | squared_divisor: Int {
  rectangular          | 3
  triangular           | 6
  u_shaped             | 2
}

pub type Uncertainty =
  | standard(Positive)
  | expanded(Positive, coverage_factor: AtLeastOne)
  | half_width(Positive, Distribution)

pub type Certified = Uncertainty where it is not :half_width(..)

// The square of the standard uncertainty, which is a fraction even where that isn't.
pub fn Uncertainty.variance(self) -> Fraction {
  claim result.value() == @exact_variance()

  match self {
    :standard(amount) => fraction.whole(amount.units).squared()
    :expanded(amount, factor) => {
      Fraction(amount.units.mul(number.power_of_ten(number.places)), factor.units).squared()
    }
    :half_width(amount, distribution) => {
      Fraction(amount.units.mul(amount.units), Integer.from_int(distribution.squared_divisor))
    }
  }
}

// What the claims mean.

pub spec fn Uncertainty.exact_variance(self) -> Ratio {
  claim result.above > 0 and result.below > 0

  match self {
    :standard(amount) => ratio(amount.units.value(), 1).squared()
    :expanded(amount, factor) => {
      ratio(amount.units.value() * big.power(10, 40), factor.units.value()).squared()
    }
    :half_width(amount, distribution) => {
      square = amount.units.value() * amount.units.value()
      match distribution {
        :rectangular => ratio(square, 3)
        :triangular => ratio(square, 6)
        :u_shaped => ratio(square, 2)
      }
    }
  }
}
