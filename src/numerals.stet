// What a printed number means to its reader, for claims. None of this runs.
import big

// The number `digits` / 10^places.
spec data Numeral { digits: Int, places: Int }

// Reads digits with at most one point, which has a digit before it.
spec fn numeral(text: [u8]) -> Numeral? {
  claim if result is some(number) { number.places >= 0 }

  point = text.find('.') else text.size
  fraction = text[min(point + 1, text.size)..]
  digits = text[..point] + fraction
  if point == 0 or not are_digits(digits) { return none }
  Numeral { digits: value_of_digits(digits, 10), places: fraction.size }
}

pub spec fn are_digits(text: [u8]) -> Bool {
  every c in text { '0' <= c <= '9' }
}

// Whether the text says exactly `units` / 10^places.
pub spec fn spells(text: [u8], units: Int, places: Int) -> Bool {
  numeral(text) is some(number)
    and number.digits * big.power(10, places) == units * big.power(10, number.places)
}

// Whether the first text is the larger number, or none if either isn't a number.
pub spec fn exceeds(text: [u8], other: [u8]) -> Bool? {
  (first, second) = (try numeral(text), try numeral(other))
  first.digits * big.power(10, second.places) > second.digits * big.power(10, first.places)
}

pub proof fn texts_compare_by_value(
  text: [u8],
  other: [u8],
  units: Int,
  other_units: Int,
  places: Int,
) {
  require spells(text, units, places), spells(other, other_units, places)
  claim exceeds(text, other) == some(units > other_units)

  if numeral(text) is some(first) and numeral(other) is some(second) {
    cross_multiply(
      first.digits,
      big.power(10, first.places),
      second.digits,
      big.power(10, second.places),
      units,
      other_units,
      big.power(10, places),
    )
  }
}

// Fractions that equal two with a common denominator compare as those numerators do.
proof fn cross_multiply(a: Int, b: Int, c: Int, d: Int, x: Int, y: Int, common: Int) {
  require b > 0, d > 0, common > 0, a * common == x * b, c * common == y * d
  claim (a * d > c * b) == (x > y)

  prove (a * d - c * b) * common == (x - y) * (b * d)
  prove b * d > 0
}

pub proof fn in_finer_steps(text: [u8], units: Int, places: Int, more: Int) {
  require places >= 0, more >= 0, spells(text, units, places)
  claim spells(text, units * big.power(10, more), places + more)

  big.exponents_add(10, places, more)
}

pub proof fn zeros_after(digits: [u8], zeros: [u8]) {
  require every c in zeros { c == '0' }
  claim value_of_digits(digits + zeros, 10)
    == value_of_digits(digits, 10) * big.power(10, zeros.size)

  if zeros.size > 0 { zeros_after(digits, zeros[..zeros.size - 1]) }
}

pub proof fn zeros_before(zeros: [u8], digits: [u8]) {
  require every c in zeros { c == '0' }
  claim value_of_digits(zeros + digits, 10) == value_of_digits(digits, 10)
  decreases zeros.size + digits.size

  if digits.size > 0 {
    zeros_before(zeros, digits[..digits.size - 1])
  } else if zeros.size > 0 {
    zeros_before(zeros[..zeros.size - 1], digits)
  }
}

pub proof fn whole_number(digits: [u8], zeros: [u8]) {
  require every c in zeros { c == '0' }
  claim if digits.size > 0 and are_digits(digits) {
    spells(digits + zeros, value_of_digits(digits, 10) * big.power(10, zeros.size), 0)
  }

  zeros_after(digits, zeros)
}

pub proof fn fraction(digits: [u8], point: Int) {
  require 0 < point <= digits.size
  claim if are_digits(digits) {
    spells(
      digits[..point] + ['.'] + digits[point..],
      value_of_digits(digits, 10),
      digits.size - point,
    )
  }

  text = digits[..point] + ['.'] + digits[point..]
  prove if are_digits(digits) { text.find('.') == some(point) }
  prove text[..point] + text[point + 1..] == digits
}

// Restates digits × 10^(exponent - places) in steps of 10^-places.
pub proof fn in_steps(text: [u8], digits: Int, exponent: Int, places: Int) {
  require exponent >= 0, places >= 0
  require spells(text, digits * big.power(10, exponent - places), max(places - exponent, 0))
  claim spells(text, digits * big.power(10, exponent), places)

  if exponent >= places {
    in_finer_steps(text, digits * big.power(10, exponent - places), 0, places)
    big.exponents_add(10, exponent - places, places)
  } else {
    in_finer_steps(text, digits, places - exponent, exponent)
  }
}
