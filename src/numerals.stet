// What a printed number means to its reader, for claims. None of this runs.
import big

// The number `digits` / 10^places.
spec data Numeral { digits: Int, places: Int }

// Reads digits with at most one point, which has a digit before it.
spec fn numeral(text: [u8]) -> Numeral? {
  claim if result is some(number) { number.places >= 0 }

  point = text.find('.') else text.size
  fraction = text[min(point + 1, text.size)..]
  digits = text[..point] + fraction
  if point == 0 or not are_digits(digits) { return none }
  Numeral { digits: value_of_digits(digits, 10), places: fraction.size }
}

pub spec fn are_digits(text: [u8]) -> Bool {
  every c in text { '0' <= c <= '9' }
}

// Whether the text says exactly `units` / 10^places.
pub spec fn spells(text: [u8], units: Int, places: Int) -> Bool {
  numeral(text) is some(number)
    and number.digits * big.power(10, places) == units * big.power(10, number.places)
}

// Whether the first text is the larger number, or none if either isn't a number.
pub spec fn exceeds(text: [u8], other: [u8]) -> Bool? {
  (first, second) = (try numeral(text), try numeral(other))
  first.digits * big.power(10, second.places) > second.digits * big.power(10, first.places)
}

pub proof fn texts_compare_by_value(
  text: [u8],
  other: [u8],
  units: Int,
  other_units: Int,
  places: Int,
) {
  require spells(text, units, places), spells(other, other_units, places)
  claim exceeds(text, other) == some(units > other_units)
}

pub proof fn in_finer_steps(text: [u8], units: Int, places: Int, more: Int) {
  require places >= 0, more >= 0, spells(text, units, places)
  claim spells(text, units * big.power(10, more), places + more)
}

// Zeros after some digits multiply their value by a power of ten, and zeros before them do nothing.
pub proof fn zeros_after(digits: [u8], zeros: [u8]) {
  require every c in zeros { c == '0' }
  claim value_of_digits(digits + zeros, 10)
    == value_of_digits(digits, 10) * big.power(10, zeros.size)

  if zeros.size > 0 { zeros_after(digits, zeros[..zeros.size - 1]) }
}

pub proof fn zeros_before(zeros: [u8], digits: [u8]) {
  require every c in zeros { c == '0' }
  claim value_of_digits(zeros + digits, 10) == value_of_digits(digits, 10)
  decreases zeros.size + digits.size

  if digits.size > 0 {
    zeros_before(zeros, digits[..digits.size - 1])
  } else if zeros.size > 0 {
    zeros_before(zeros[..zeros.size - 1], digits)
  }
}

pub proof fn whole_number(digits: [u8], zeros: [u8]) {
  require every c in zeros { c == '0' }
  claim if digits.size > 0 and are_digits(digits) {
    spells(digits + zeros, value_of_digits(digits, 10) * big.power(10, zeros.size), 0)
  }

  zeros_after(digits, zeros)
}

// Restates digits × 10^(exponent - places) in steps of 10^-places.
pub proof fn in_steps(text: [u8], digits: Int, exponent: Int, places: Int) {
  require exponent >= 0, places >= 0
  require spells(text, digits * big.power(10, exponent - places), max(places - exponent, 0))
  claim spells(text, digits * big.power(10, exponent), places)

  if exponent >= places {
    big.exponents_add(10, exponent - places, places)
  } else {
    in_finer_steps(text, digits, places - exponent, exponent)
  }
}
