// Exact decimal numbers. Floats won't do here, because the rules round down and up: 3 × 0.1 is a
// little over 0.3 as a float, and so would be rounded up to 0.31 and flagged.
import big { Integer }
import decimal
import ./numerals { are_digits, spells }

// A number may have this many digits on each side of its point.
pub const places = 40

// `units` counts steps of 10^-places.
pub type Number { pub readonly units: Integer }

pub type Positive = Number where it.units.sign() > 0, "must be more than 0"
pub type NonZero = Number where it.units.sign() != 0, "can't be 0"
pub type AtLeastOne = Number where it.units.compare(power_of_ten(places)) >= 0, "must be at least 1"

pub Number is Equal

pub Number is Shown {
  fn text(self) -> Text {
    claim if @units.value() > 0 { spells(result, @units.value(), places) }

    if @units.is_zero() { return "0" }
    all_digits = @units.magnitude.decimal()
    last = all_digits.bytes.find_last_where(digit => digit != '0') else panic("it isn't zero")
    sign = if @units.negative { "-" } else { "" }
    proof {
      spec digits = all_digits[..last + 1]
      spec zeros = all_digits[last + 1..]
      prove digits + zeros == all_digits
      numerals.zeros_after(digits, zeros)
      numerals.in_steps(
        with_point(all_digits[..last + 1], zeros.size - places),
        value_of_digits(digits, 10),
        zeros.size,
        places,
      )
    }

    sign + with_point(all_digits[..last + 1], all_digits.size - 1 - last - places)
  }
}

pub Number is FromText {
  is_number = true
  misfit = "must be a number with at most 40 digits on each side of its point"

  // Reads text such as "-0.5" or "1.2e-7", and never rounds it.
  fn read(text: Str) -> Number? {
    written = try decimal.split(text)
    (digits, exponent) = written.significant()
    if digits.is_empty() { return Number { units: Integer.from_int(0) } }
    if exponent < -places or digits.size + exponent > places { return none }

    magnitude = (try Integer.parse_decimal(digits)).mul(power_of_ten(exponent + places))
    Number { units: if written.is_negative { magnitude.neg() } else { magnitude } }
  }
}

pub fn power_of_ten(exponent: Size) -> Integer {
  claim result.value() == big.power(10, exponent)

  Integer.from_int(10).pow(exponent)
}

// Writes `digits` × 10^exponent without an exponent. It keeps any zeros that end `digits`, since
// they're significant in an uncertainty such as 0.10.
pub fn with_point(digits: Str, exponent: Int) -> Text {
  claim if digits.size > 0 and are_digits(digits) {
    spells(result, value_of_digits(digits, 10) * big.power(10, exponent), max(-exponent, 0))
  }

  proof numerals.whole_number(digits, "0".repeat(exponent))
  if exponent >= 0 { return digits + "0".repeat(exponent) }
  padded = digits.pad_start(1 - exponent, '0')
  point = padded.size + exponent
  proof numerals.zeros_before(repeated_byte('0', 1 - exponent - digits.char_count()), digits)
  "{padded[..point]}.{padded[point..]}"
}
