// Rounding a square root up to two significant digits. The root itself is never worked out, since
// it's seldom exact. Candidates are squared instead.
import big { Integer }
import ./fraction { Fraction, Ratio }
import ./number

pub type Digits = Int where 10 <= it <= 99

// The whole number `digits` × 10^exponent.
pub data TwoDigits { digits: Digits, exponent: Size }

pub spec fn TwoDigits.value(self) -> Int { @digits * big.power(10, @exponent) }

pub fn TwoDigits.integer(self) -> Integer {
  claim result.value() == @value()

  number.power_of_ten(@exponent).mul_int(@digits)
}

pub spec fn reaches_root(candidate: Int, square: Ratio) -> Bool {
  candidate * candidate * square.below >= square.above
}

// Whether `rounded` is the least number of two significant digits that isn't below the root.
pub spec fn is_root_rounded_up(rounded: TwoDigits, square: Ratio) -> Bool {
  reaches_root(rounded.value(), square) and every other: TwoDigits {
    if reaches_root(other.value(), square) { rounded.value() <= other.value() }
  }
}

pub fn root_rounded_up(square: Fraction) -> TwoDigits {
  claim is_root_rounded_up(result, square.value())

  // A candidate's square is whole, so it reaches the fraction exactly if it reaches this.
  whole = square.rounded_up()
  if whole.compare(Integer.from_int(100)) < 0 { panic("a root below 10 has no whole exponent") }

  var exponent: Size = 0
  var step = Integer.from_int(1)

  // An ordinary root has over 120 digits, so most of the way is taken ten digits at a time.
  while is_below_root(step.mul_int(99_000_000_000), whole) {
    invariant step.value() == big.power(10, exponent)
    invariant exponent == 0 or not reaches_root(99 * big.power(10, exponent - 1), square.value())

    exponent += 10
    step = step.mul_int(10_000_000_000)
  }

  while is_below_root(step.mul_int(99), whole) {
    invariant step.value() == big.power(10, exponent)

    // This shows that no smaller exponent would do.
    invariant exponent == 0 or not reaches_root(99 * big.power(10, exponent - 1), square.value())

    exponent += 1
    step = step.mul_int(10)
  }

  var digits: Digits = 10
  while is_below_root(step.mul_int(digits), whole) {
    // This shows that no smaller digits would do.
    invariant digits == 10 or not reaches_root((digits - 1) * step.value(), square.value())

    digits += 1
  }

  rounded = TwoDigits { digits, exponent }
  prove every other: TwoDigits {
    if reaches_root(other.value(), square.value()) { rounded.value() <= other.value() }
  } by {
    nothing_lies_between(rounded, other, square.value())
  }

  rounded
}

fn is_below_root(candidate: Integer, square: Integer) -> Bool {
  claim result == (candidate.value() * candidate.value() < square.value())

  candidate.mul(candidate).compare(square) < 0
}

// If the number just before `rounded` is below the root, so is every other that's less than it.
proof fn nothing_lies_between(rounded: TwoDigits, other: TwoDigits, square: Ratio) {
  require square.below > 0
  require rounded.exponent == 0
    or not reaches_root(99 * big.power(10, rounded.exponent - 1), square)
  require rounded.digits == 10
    or not reaches_root((rounded.digits - 1) * big.power(10, rounded.exponent), square)
  claim if reaches_root(other.value(), square) { rounded.value() <= other.value() }

  if other.exponent < rounded.exponent {
    powers_grow(other.exponent, rounded.exponent - 1)
    more_reaches_too(other.value(), 99 * big.power(10, rounded.exponent - 1), square)
  } else if other.exponent > rounded.exponent {
    powers_grow(rounded.exponent + 1, other.exponent)
  } else {
    // With the same exponent, a lesser number has smaller digits.
    more_reaches_too(other.value(), (rounded.digits - 1) * big.power(10, rounded.exponent), square)
  }
}

pub proof fn more_reaches_too(candidate: Int, other: Int, square: Ratio) {
  require square.below > 0
  claim if 0 <= candidate <= other and reaches_root(candidate, square) {
    reaches_root(other, square)
  }
}

proof fn powers_grow(low: Int, high: Int) {
  require 0 <= low <= high
  claim big.power(10, low) <= big.power(10, high)
}
